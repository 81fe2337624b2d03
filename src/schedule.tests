import ./samples { expanded, outcome_of }

const prelude = `
  import "errors"
  func a(n int) error {
    if n == 1 { return errors.New("a") }
    return nil
  }
  func b(n int) error {
    if err := a(n); err != nil { print(err); return err }
    return nil
  }
  func c(n int) error {
    if err := b(n); err != nil { return err }
    return nil
  }
  func passOn(n int) error { return c(n) }
  func early(n int) error {
    if n == 2 { return nil }
    return a(n)
  }
  func last(n int) error {
    if err := b(n); err != nil { return err }
    return early(n)
  }
  func noisy(n int) int { print(1); print(2); print(3); print(4); return n }
  `

const all = "a b c passOn early last noisy"

fn program(statements: Str) -> Text { "{prelude}\nfunc f(x int) \{\n{statements}\n}" }
fn folded(statements: Str) -> Text { expanded(all, program(statements), may_fold: true) }

test "a return is still known to fail once an inner call has been folded around it" {
  expect folded("if e := {each("b", "c", "passOn")}(x); e != nil \{ panic(e) }")
    == `if x == 1 { err := errors.New("a"); print(err); panic(err) }`
}

test "an inner call is folded however long the handlers come to be together" {
  expect folded(`if e := c(x); e != nil { x++; x++; x++; return }`)
    == `if x == 1 { err := errors.New("a"); print(err); x++; x++; x++; return }`
}

test "and even if the outer call isn't checked" {
  expect folded(`e := b(x); print(e)`)
    == `var e error; if x == 1 { err := errors.New("a"); print(err); e = err } else { e = nil }; print(e)`
}

test "a handler is measured before the calls in it are expanded" {
  expect folded(`if e := a(noisy(x)); e != nil { panic(noisy(0)) }`).ends_with(
    `if x == 1 { _ = errors.New("a"); print(1); print(2); print(3); print(4); panic(0) }`
  )
}

test "the returns of a call that a wrapper ends with aren't taken for failures" {
  expect folded(`if e := last(noisy(x)); e != nil { x++; x++; panic(e) }`)
    .contains(`x++; x++; panic(err) }; var result error; if x == 2 { result = nil } else`)
}

test "the report counts the folds inside other wrappers" {
  report = outcome_of("a b", program(`if e := b(x); e != nil { return }`), may_fold: true).report
  expect report[1] == "b: expanded 3 calls (3 folded), and removed it"
}
