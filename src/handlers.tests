import ./samples { expanded, outcome_of }

const prelude = `
  import "errors"
  type T struct{ n int }
  func (*T) Error() string { return "" }
  var bad = errors.New("bad")
  func next() int { print(); return 0 }
  func try() (int, error) { panic(0) }
  `

fn program(wrapper: Str, statements: Str) -> Text {
  "{prelude}\n{wrapper}\nfunc f(x int, t T) (out error) \{\n{statements}\nreturn nil\n}"
}

// Folds w, and returns the statements of f before its last return.
fn folded(wrapper: Str, statements: Str) -> Text {
  expanded("w", program(wrapper, statements), may_fold: true).trim_suffix("; return nil")
}

// Returns what `return values` becomes, where n and err are read only by the handler.
fn copy_of(handler: Str, values: Str) -> Text {
  wrapper = "func w(a int) (int, error) \{\nif a < 0 \{\nreturn {values}\n}\nreturn 1, nil\n}"
  first = if names.words_in(handler).has("n") { "n" } else { "_" }
  whole = folded(wrapper, "if {first}, err := w(x); err != nil \{\n{handler}\n}")
  whole.trim_prefix("if x < 0 \{ ").trim_suffix(" }")
}

test "returned values are substituted where that's safe" {
  expect copy_of("print(n, n); return err", "a, &T\{}") == "print(x, x); return &T\{}"
  expect copy_of("panic([]any\{2 * n, err})", "a + 1, bad") == "panic([]any\{2 * (x + 1), bad})"
  expect copy_of("print(n / 2.0); panic(err.Error())", "3, &T\{}")
    == "print(int(3) / 2.0); panic(error(&T\{}).Error())"
}

test "and otherwise go through variables of the copy's own" {
  expect copy_of("print(n); return err", "0, bad") == "err := bad; print(0); return err"
  expect copy_of("print(n, err); return err", "0, &T\{}")
    == "err := error(&T\{}); print(0, err); return err"
  expect copy_of("panic([]any\{err, n})", `next(), errors.New("")`)
    == `n, err := next(), errors.New(""); panic([]any{err, n})`
  expect copy_of("n++; panic(n)", "0, bad") == "n := 0; n++; panic(n)"
  expect copy_of("panic(func() int \{ return n })", "a, bad")
    == "n := x; panic(func() int \{ return n })"
}

test "a value isn't moved past the handler's changes, or under its names" {
  expect copy_of("x++; panic(n)", "a, bad") == "n := x; x++; panic(n)"
  expect copy_of("x := 2; panic(n + x)", "a, bad") == "n := x; x := 2; panic(n + x)"
  expect copy_of("err := &T\{n}; return err", "next(), bad") == "err := &T\{next()}; return err"
  expect copy_of("err := []error\{err, err}; panic(err)", "0, &T\{}")
    == "err2 := error(&T\{}); err := []error\{err2, err2}; panic(err)"
}

test "a value that isn't wanted is evaluated only if that does something" {
  expect copy_of("return nil", each("0, bad", "a, &T\{}", "T\{}.n, bad")) == "return nil"
  expect copy_of("return nil", "next(), bad") == "_ = next(); return nil"
  expect copy_of("return nil", "1 / a, bad") == "_ = 1 / x; return nil"
}

test "a copy that doesn't compile is tried again with variables" {
  expect folded(positive, "if n, err := w(x); err != nil \{ panic(1 / n) }")
    == `a := x; if a < 0 { n := 0; panic(1 / n) }`
}

const positive = `
  func w(a int) (int, error) {
    if a < 0 { return 0, bad }
    return a, nil
  }
  `

test "a copy assigns to what can be seen from outside it" {
  expect folded(positive, "n, out := w(x)\nif out != nil \{ return }\nprint(n)")
    == `if x < 0 { out = bad; return }; n, out := x, nil; print(n)`
  expect folded(positive, "n, out := w(x)\nif out != nil \{ panic(&n) }")
    == `if x < 0 { var n int; n, out = 0, bad; panic(&n) }; out = nil`
  expect folded(positive, "if make([]int, 1)[next()], out = w(x); out != nil \{ return }")
    == "tmp := make([]int, 1); tmp2 := next(); "
      + `if x < 0 { tmp[tmp2], out = 0, bad; return }; tmp[tmp2], out = x, nil`
}

test "the variables that stay keep their types and values" {
  expect folded(positive, "n, err := w(x)\nif err != nil \{ return err }\nprint(n, err)")
    == `if x < 0 { return bad }; n, err := x, error(nil); print(n, err)`
  wrapper = `func w() *T { if next() > 0 { return &T{} }; return nil }`
  expect folded(wrapper, "if out = w(); out != nil \{ return }")
    == `if next() > 0 { out = &T{}; return }; if out = (*T)(nil); out != nil { return }`
}

test "a last return that may fail is followed by the check" {
  wrapper =
    `func w() (int, error) { _, err := try(); if err != nil { return 0, err }; return try() }`
  expect folded(wrapper, "n, err := w()\nif err != nil \{ return err }\nprint(n)")
    == `_, err2 := try(); if err2 != nil { return err2 }; n, err := try(); if err != nil { return err }; print(n)`
  expect folded(wrapper, "if x > 0 \{} else if _, e := w(); e != nil \{ return e }")
    == `if x > 0 { } else { _, err := try(); if err != nil { return err }; if _, e := try(); e != nil { return e } }`
}

test "a bare return gives the named results, which are declared only if they're needed" {
  wrapper = `func w() (n int, e error) { if _, e = try(); e != nil { return }; return 1, nil }`
  expect folded(wrapper, "n, err := w()\nif err != nil \{ return err }\nprint(n)")
    == `var e error; if _, e = try(); e != nil { return e }; n := 1; print(n)`
}

test "the wrapper's names give way to those that the handler needs" {
  wrapper = `func w() error { for t, out := range "ab" { if out > 0 { print(t); return bad } }; return nil }`
  expect folded(wrapper, "if err := w(); err != nil \{ return &t }")
    == `for t2, out := range "ab" { if out > 0 { print(t2); return &t } }`
  expect folded(wrapper, "out = w()\nif out != nil \{ return }").starts_with("for t, out2 :=")
}

test "no comment is lost, and each copy has the handler's" {
  wrapper = "func w(a int) error \{\nif a < 0 \{ return bad }\nif a > 9 \{\nreturn bad // big\n}\nreturn nil // fine\n}"
  statements =
    "err := w(x) // call\n// Give up.\nif err != nil \{\n// Pass it on.\nreturn err // as it is\n}"
  after = outcome_of("w", program(wrapper, statements), may_fold: true).changes[0].after
  expect after.count(each("// Pass it on.", "// as it is")) == 2
  expect after.count(each("// big", "// fine", "// call", "// Give up.")) == 1
}

test "a call that can't be folded is expanded as usual, and the report counts the others" {
  text = program(positive, """
    if _, err := w(1); err != nil \{ return err }
    \{
    n, err := w(x)
    if err != nil \{ if x > 0 \{ goto end }; return err }
    print(n)
    end:
    }
    """)

  expect outcome_of("w", text, may_fold: true).report
    == ["w: expanded 2 calls (1 folded), and removed it"]
  expect outcome_of("w", text).report == ["w: expanded 2 calls, and removed it"]
}

const searching = `
  func w(a int) error {
    if a < 0 { return bad }
    switch a { case 1: return bad }
    for range a { return bad }
    return nil
  }
  `

test "a break or a continue gets a label where the wrapper would catch it" {
  expect folded(searching, "for x > 0 \{\nif err := w(x); err != nil \{ continue }\n}")
    == `outer: for x > 0 { if x < 0 { continue }; switch x { case 1: continue }; for range x { continue outer } }`
  expect folded(
    searching,
    "own: for x > 0 \{\nif err := w(x); err != nil \{ break }\ncontinue own\n}",
  ).contains(`{ break }; switch x { case 1: break own }; for range x { break own }`)
  expect folded(positive, "for x > 0 \{\nif _, err := w(x); err != nil \{ break }\n}")
    == `for x > 0 { if x < 0 { break } }`
}

test "a statement gets one label, which no other has" {
  check = `if err := w(x); err != nil { break }`
  after = folded(searching, "for x > 0 \{\n{check}\n{check}\n}\nswitch \{\ndefault:\n{check}\n}")
  expect after.starts_with("outer: for") and after.contains("outer2: switch")
  expect after.count("break outer ") == 4 and after.count("break outer2 ") == 2
}

test "a call in a statement's header is expanded before that gets its label" {
  text = program(
    "{searching}\nfunc a() int \{ return b() }\nfunc b() int \{ print(); return 1 }",
    "switch y := x; a() \{\ncase y:\nif err := w(x); err != nil \{ break }\n}",
  )

  expect expanded("w a b", text, may_fold: true)
    .starts_with("\{ y := x; print(); outer: switch 1 \{")
}

test "each copy has its own of the handler's labels" {
  after = folded(searching, "if err := w(x); err != nil \{\nspin: for \{ break spin }\nreturn\n}")
  expect after.count(each("break spin2", "break spin3", "break spin4")) == 1
}

const forced =
  `func w(a int, force bool) error { if !force && a > 0 { return bad }; print(); return nil }`

test "what flags leave of a wrapper decides whether its call is folded" {
  wrapper = `func w(a int, skip bool) error { if skip && a > 1 { return nil }; if a > 0 { return bad }; return nil }`
  expect folded(wrapper, `if err := w(x, false); err != nil { return err }`)
    == `if x > 0 { return bad }`
  expect folded(wrapper, `if err := w(x, true); err != nil { return err }`).contains("err != nil")
}

test "it's folded even if they take away every early return" {
  expect folded(forced, "if err := w(x, true); err != nil \{\n// goes\nreturn err\n}") == "print()"
  wrapper = `func w(on bool) error { if on { return bad } else { return nil } }`
  expect folded(wrapper, `if err := w(true); err != nil { return err }`)
    == `if err := bad; err != nil { return err }`

  // It never had any.
  wrapper2 = `func w(on bool) error { if on { print() }; return nil }`
  expect folded(wrapper2, `if err := w(true); err != nil { return err }`)
    == `print(); if err := error(nil); err != nil { return err }`
}

test "that goes for the early returns of a wrapper inside it" {
  layers = each(
    `func v(a int, force bool) error { return w(a, force) }`,
    `func v(a int, force bool) error { if err := w(a, force); err != nil { return err }; return nil }`,
  )

  outer = `func u(a int, force bool) error { return v(a, force) }`
  text = program("{forced}\n{layers}\n{outer}", `if err := u(x, true); err != nil { return err }`)
  expect expanded("u v w", text, may_fold: true) == "print(); return nil"
}

test "a variable or a label that only dropped handlers name goes with them" {
  (before, after) = each(
    ("n := next(); CHECK \{ panic(n) }; CHECK \{ panic(n) }", "_ = next(); print(); print()"),
    ("n := next(); CHECK \{ panic(n) }; print(n)", "n := next(); print(); print(n)"),
    ("n := next(); if err := w(n, true); err != nil \{ panic(n) }", "n := next(); _ = n; print()"),
    ("for n := range 3 \{ CHECK \{ panic(n) } }", "for n := range 3 \{ print(); _ = n }"),
    ("outer: for \{ for \{ CHECK \{ break outer } } }", "for \{ for \{ print() } }"),
  )

  expect folded(forced, before.replace("CHECK", "if err := w(x, true); err != nil")) == after
}

test "a fold that comes to nothing leaves no blank line" {
  wrapper = `func w(on bool) error { if !on { return bad }; return nil }`
  check = `if err := w(true); err != nil { return err }`
  text = program(wrapper, "{check}\nif x > 0 \{\n} else {check}")
  after = outcome_of("w", text, may_fold: true).changes[0].after
  expect after.ends_with("(out error) \{\n\tif x > 0 \{\n\t} else \{\n\t}\n\treturn nil\n}\n")
}
