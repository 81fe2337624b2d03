import ./samples { folds_in, package_of }

const failing = `(any, error) { if c { return 0, &T{} }; return 1, nil }`

// `wrapper` has w's results and its body.
fn fold_of(wrapper: Str, statements: Str) -> Fold? {
  package = package_of("""
    type T struct\{}
    func (*T) Error() string \{ return "" }
    var c bool
    var all func(func() bool)
    func w() {wrapper}
    func f(n any, err error, ok bool, p *error) \{ {statements} }
    """)

  folds_in(package).first()
}

test "a call is folded only if what fails is what's tested" {
  expect fold_of(failing, `n, err = w(); if err != nil { return }`) is not none
  expect fold_of(failing, `n, err = w(); if n != nil { return }`) is none
}

test "the check goes only if the last return leaves nothing to handle" {
  (ending, statements, keeps_check) = each(
    (`error { if c { return &T{} }; return (nil) }`, "err = w(); if err != nil", false),
    (`error { if c { return &T{} }; return &T{} }`, "err = w(); if err != nil", true),
    (`(e error) { if c { return &T{} }; return }`, "err = w(); if err != nil", true),
    (`*T { if c { return &T{} }; return nil }`, "if t := w(); t != nil", false),
    (`*T { if c { return &T{} }; return nil }`, "err = w(); if err != nil", true),
    (`bool { if c { return false }; return true }`, "if ok = w(); !ok", false),
    (`bool { if c { return false }; true := c; return true }`, "if ok = w(); !ok", true),
  )

  expect fold_of(ending, "{statements} \{ return }")?.keeps_check == keeps_check
}

test "a call isn't folded if its handler might then run at another time, or act differently" {
  from_iterator = `error { for range all { return &T{} }; return nil }`
  expect fold_of(from_iterator, `if err = w(); err != nil { return }`) is none
  expect fold_of(failing, `n, err = w(); if err != nil { type U int; panic(U(0)) }`) is none
  pair = `(error, error) { if c { return &T{}, nil }; return nil, nil }`
  expect fold_of(pair, `p = &err; err, *p = w(); if err != nil { return }`) is none
  expect fold_of(pair, `err, *p = w(); if err != nil { return }`) is not none
  expect fold_of(pair, `err, err = w(); if err != nil { return }`) is none
}
