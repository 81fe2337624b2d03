import ./code
import ./samples { expanded, faults_of, find, package_of }

// Replaces the n in an expression with the constant c.
fn with_constant(expression: Str) -> List<Text> {
  package = package_of("const c int = 0; var n int; var _ = {expression}; var _ = c")
  constant = code.quote(package, find(package, "c"))
  faults_of(package, [code.replacing(package, find(package, "n"), constant)])
}

test "an edit is rejected if it makes a constant that Go would work out differently" {
  expect with_constant(each("-float64(n)", "-1.0 * float64(n)")) == [Hazard.float_operation.harm]
  expect with_constant(each("1<<n == 0", "(1<<n) / 2")) == [Hazard.untyped_shift.harm]
}

test "the constants that were already there are allowed" {
  expect with_constant(each("1<<n", "1<<3 + n", "-1.0 + float64(n)", "len(*new([1]int)) + n")) == []
  expect expanded(
    "w",
    `const k = 2.0; func w() float64 { return -k / 3 }; func f() { const k = 1.0; print(k*2, w()) }`,
  ) == "const k2 = 1.0; print(k2*2, -k/3)"
}
