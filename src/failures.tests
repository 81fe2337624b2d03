import ./golang { Source }
import ./removal { Unchecked }
import ./samples { package_of_files }

const prelude = `
  import ("errors"; "fmt")
  type T struct{}
  func (*T) Error() string { return "" }
  func try() (int, error) { return 0, fmt.Errorf("%w", errors.ErrUnsupported) }
  `

// Returns the tests that w's second result meets at all of its early returns. `other` goes in b.go,
// which has a build constraint, and `unchecked` in a file that isn't built.
fn tests_met(text: Str, other: Str = "", unchecked: Str = "") -> List<Test> {
  package = package_of_files(["{prelude}\n{text}", other])
  survey = Survey.of(package, Set.of(["w"]), Set.of(["b.go"]))
  words = Unchecked.of(package, [Source { name: "c.go", text: unchecked }])
  find(package, survey, Sentinels.of(package, survey, words))
    .filter(failure => failure.result == 1)
    .map(failure => failure.test)
}

fn fails_after(statements: Str, declarations: Str = "") -> Bool {
  wrapper = "func w(c bool, p *T) (n int, err error) \{\n{statements}\nreturn 0, nil\n}"
  tests_met("{declarations}\n{wrapper}") == [:not_nil]
}

fn is_sentinel(declarations: Str) -> Bool { fails_after(`if c { return 0, bad }`, declarations) }

test "a new error surely fails, and so does false" {
  value = each(`errors.New("")`, `(fmt.Errorf(""))`, `&T{}`, `&(T{})`)
  expect fails_after("if c \{ return 0, {value} }")
  expect tests_met(`func w() (int, bool) { for { return 0, false }; return 0, true }`)
    == [:is_false]
}

test "every early return has to fail, and there has to be one" {
  value = each("nil", "err", "p", "new(T)", "errors.Join()", "errors.ErrUnsupported")
  expect not fails_after("if c \{ return 0, &T\{} }; if !c \{ return 0, {value} }")
  expect not fails_after(each("", `if c { return }`, `if c { return try() }`))
  expect tests_met(`func w(false bool) (int, bool) { for { return 0, false }; return 0, true }`)
    == []
  expect tests_met(`func w(c bool) (int, bool) { if c { return 0, false }; panic(0) }`) == []
}

test "a variable fails inside its own test" {
  statements = each(
    `if n, err = try(); err != nil { return }`,
    `if _, e := try(); c {} else if e != nil { print(e); if c { return 0, e }; e = nil }`,
    `if p != nil { *p = T{}; return 0, p }`,
    `for { if err != nil { return }; n, err = try() }`,
    `func() { n, err = try() }(); if err != nil { n++; return }`,
    `show := func() { print(err) }; if err != nil { show(); return }`,
  )

  expect fails_after(statements)
}

test "but not if it might have changed since" {
  statements = each(
    `if err != nil {} else { return }`,
    `if err != nil || c { return }`,
    `if err != nil { n, err = try(); return }`,
    `if err != nil { var err error; return 0, err }`,
    `if err != nil { for _, err = range []error{nil} { return } }`,
    `if err != nil { for { if c { return }; err = nil } }`,
    `if err != nil { again: if c { return }; err = nil; goto again }`,
    `clear := func() int { err = nil; return 0 }; if err != nil { return clear(), err }`,
    `at := &err; if err != nil { *at = nil; return }`,
  )

  expect not fails_after(statements)
  expect not is_sentinel(`var bad error`)
  expect not fails_after(`if last != nil { return 0, last }`, "var last error")
}

test "a package-level variable fails if it always holds a failure" {
  declarations = each(
    `var bad = errors.New("")`,
    `var (a, b = try(); _, bad error = nil, &T{})`,
    `var bad = &T{}; func g() { *bad = T{}; _ = bad.Error() }`,
  )

  expect is_sentinel(declarations)
}

test "but not if anything could give it another value" {
  declarations = each(
    `var _, bad = try()`,
    `var good = &T{}; var bad = good`,
    `var bad = &T{}; func g() { (bad) = nil }`,
    `var bad = &T{}; var at = &bad`,
  )

  expect not is_sentinel(declarations)
  wrapper = `func w() (int, any) { for { return 0, bad }; return 0, nil }`
  expect tests_met("var bad = &T\{}; {wrapper}") == [:not_nil]
  expect tests_met("var bad = &T\{}; {wrapper}".replace("bad", "Bad")) == []
  expect tests_met("var bad = &T\{}; {wrapper}", unchecked: "bad = nil") == []
  expect tests_met(wrapper, other: `var bad = &T{}`) == []
  expect tests_met("", other: "var bad = &T\{}; {wrapper}") == [:not_nil]
}

test "or if a method could read it before it's set" {
  method =
    each(`func (U) run() error { return bad }`, `type A = U; func (A) run() error { return bad }`)
  types = "type U int; type Runner interface\{ run() error }; var runner Runner = U(0); {method}"
  expect not is_sentinel("{types}; var early = runner.run(); var bad = errors.New(\"\")")
  expect is_sentinel("{types}; var bad = errors.New(\"\"); var late = runner.run()")
}
