import ./samples { find, package_of }

// Returns how `argument` fits in the place of the parameter a, which has the given type.
fn fit_of(argument: Str, type_name: Str, statement: Str) -> Fit {
  package = package_of("""
    func larger[T int | float64](x, y T) T \{ return max(x, y) }
    var _ {type_name} = {argument}
    func f(a, b {type_name}, n int) \{ {statement} }
    """)
  place = find(package, "a")
  expression = package.part(package.nodes[package.roots[0]].children[2], :other)
  value = Value.of(package, package.part(expression, :values), Code(), package.type_of(place))
  values = Map.of_pairs([(package.nodes[place].declaration else panic("a is declared"), value)])
  Substitution { package, values }.fit(place)
}

test "an untyped constant is converted unless its place gives it the right type" {
  expect fit_of("3", "int", "print(a)") == :as_is
  expect fit_of("3", "int64", "print(a)") == :converted
  expect fit_of("3", "int64", each("b = a", "print(b * a)", "f(a, b, n)", "print(n << a)"))
    == :as_is
  expect fit_of(
    "3",
    "int",
    each("print(int8(a << n))", "print(int8(1<<n / a))", "print(larger(a, 2.0))"),
  ) == :converted
  expect fit_of("nil", "error", "b = a") == :as_is
  expect fit_of("nil", "*int", "print(any(a))") == :converted
}

test "constant arithmetic is left untyped only while it's small and whole" {
  expect fit_of("3", "int", each("print(a*2 + 1)", "print(-a / 2)", "print(a > 2)")) == :as_is
  expect fit_of("3", "int", each("print(a / 2.0)", "print(a + 'b')", "print(max(a, 1))"))
    == :converted
  expect fit_of("1 << 62", "int", "print(a * 4 / 8)") == :converted
}

test "a constant stays in a variable if arithmetic at compile time could change the answer" {
  expect fit_of("0", "float64", "print(-a)") == :in_variable
  expect fit_of("0", "int", "print(-float64(a))") == :in_variable
  expect fit_of("64", "int", "print(uint64(1<<a - 1))") == :in_variable
  expect fit_of("0", "float64", "print(a * b)") == :as_is
}
