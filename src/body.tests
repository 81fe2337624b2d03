import ./samples { package_of }

// Describes each use of the parameter a.
fn uses_in(statements: Str) -> Text {
  package = package_of("""
    var global int
    func act(...int) int \{ global++; return 0 }
    func f(a int, b bool, array [2]int) \{ {statements} }
    """)
  body = Body.of(package, Effects.of(package), package.functions()[1])
  body.parameters[0].usages
    .map(usage => {
      var words = if usage.is_certain { "certain" } else { "maybe" }
      if usage.may_repeat { words += " repeated" }
      if usage.follows_read { words += " after-read" }
      if usage.follows_action { words += " after-action" }
      words
    })
    .join(", ")
}

test "an operand comes before the call or the assignment that it's for" {
  expect uses_in("act(act(a))") == "certain"
  expect uses_in("global = a") == "certain after-read"
  expect uses_in("n := 1; n++; act(n, a); act(a)") == "certain, certain after-action"
  expect uses_in(`if n := a; b { act(n) }`) == "certain"
}

test "a call beside a use may come first, even from its right" {
  expect uses_in("_ = a + act()") == "certain after-action"
  expect uses_in("_ = global + a") == "certain after-read"
}

test "a use that may be skipped isn't certain" {
  statements =
    each(`if b { act(a) }`, `if b { return }; act(a)`, "_ = b && a > 0", `switch 1 { case a: }`)
  expect uses_in(statements) == "maybe"
  expect uses_in(`_ = len([1]int{a})`) == "maybe"
}

test "a use in a loop follows the actions at the loop's end" {
  expect uses_in(`for range a { act() }`) == "certain"
  expect uses_in(`for b { _ = a }`) == "maybe repeated"
  expect uses_in(`for b { _ = a; act() }`) == "maybe repeated after-action"
  expect uses_in(`again: _ = a; act(); goto again`) == "maybe repeated after-action"
}
