import ./samples { find, package_of }

const prelude = `
  import ("log"; "os")
  type T struct{ err error }
  func (T) Fatal() {}
  func w() (int, error) { return 0, nil }
  func try() (int, bool) { return 0, true }
  var _, _ = log.Print, os.Exit
  `

fn check_in(statements: Str, call: Str = "w()") -> Check? {
  package = package_of(
    "{prelude}\nfunc f(n int, ok bool, err, other error, t T) \{\nfor \{\n{statements}\n}\n}"
  )
  Check.of(package, find(package, call))
}

fn is_handler(statements: Str) -> Bool {
  check_in("n, err = w()\nif err != nil \{\n{statements}\n}") is not none
}

test "a call is checked by the if that it's the init of, or that comes next" {
  statements = each(
    `if _, err := w(); err != nil { return }`,
    `if ok {} else if n, err = w(); err != nil { return }`,
    `_, err := w(); if err != nil { return }`,
    `t.err, (err) = nil, nil; n, (err) = (w()); if ((err) != nil) { return }`,
    `again: n, err = w(); if err != nil { return }; goto again`,
    `switch { case ok: n, err = w(); if err != nil { return } }`,
  )

  expect check_in(statements) is some(Check { tested: 1, test: :not_nil, .. })
  expect check_in(`n, ok = try(); if !ok { return }`, "try()")?.test == :is_false
}

test "any other call isn't checked" {
  statements = each(
    `n, err = w()`,
    `var _, err = w(); if err != nil { return }`,
    `n, err = w(); n++; if err != nil { return }`,
    `n, err = w(); if n++; err != nil { return }`,
    `n, err = w(); again: if err != nil { return }; goto again`,
    `{ n, err = w() }; if err != nil { return }`,
    `for n, err = w(); ok; { if err != nil { return } }`,
    `n, err = w(); if err != nil { return } else { n++ }`,
    `n, err = w(); if err == nil { return }`,
    `n, err = w(); if err != other { return }`,
    `n, err = w(); if nil != err { return }`,
    `n, err = w(); if err != nil && ok { return }`,
    `n, err = w(); if other != nil { return }`,
    `n, t.err = w(); if t.err != nil { return }`,
    `nil := other; n, err = w(); if err != nil { return }`,
  )

  expect check_in(statements) is none
}

test "a handler ends by leaving" {
  expect is_handler(each("return", "break", "continue", "panic(err)", "os.Exit(1)"))
  expect is_handler(
    each("log.Fatal(err)", `log.Fatalf("")`, "log.Fatalln()", "log.Default().Fatal()")
  )
  expect not is_handler(each("", "print(err)", "log.Print(err)", "t.Fatal()", `if ok { return }`))
  expect not is_handler(each("panic := t.Fatal; panic()", "again: n++; goto again"))
}

test "a handler has at most four statements, counting nested ones" {
  three = each(
    "n++; n++; n++",
    `if ok { n++ } else { n-- }`,
    `if n++; ok { n++ }`,
    `switch err.(type) { case nil: n++; default: n-- }`,
    `defer func() { n++; n++ }()`,
    `{ again: for { break again } }`,
  )

  expect is_handler("{three}; return") and not is_handler("{three}; n++; return")
}
