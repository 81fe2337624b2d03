import ./samples { folds_in, package_of }

const prelude = `
  type T struct{ n int }
  var global int
  func w() (int, bool) { if global > 0 { return 0, false }; return 1, true }
  `

// Returns what becomes of the first target of the last call to w.
fn first_target(statements: Str) -> Text {
  package = package_of("{prelude}\nfunc f(t T) (named int) \{\n{statements}\nreturn\n}")
  all = folds_in(package)
  fates = Fates.of(package, Survey.of(package, Set.of(["w"]), Set()), all, Set())
  check = all[all.size - 1].check
  if fates.must_assign(package, check, 0) { return "assigned in a copy" }
  if fates.by_variable[check.variables()[0]].is_dropped() { "dropped" } else { "kept" }
}

test "a variable that only its check reads is dropped" {
  handler = each("print(n)", "defer func() \{ print(&n) }()")
  expect first_target("n, ok := w(); if !ok \{ {handler}; return 1 }") == "dropped"
}

test "one that's read later is kept, though a copy that leaves its scope needn't assign to it" {
  statements = each(
    `n, ok := w(); if !ok { return }; print(&n)`,
    `n := 1; n, ok := w(); if !ok { return }; print(n)`,
    `for { n := 1; n, ok := w(); if !ok { continue }; print(n) }`,
    `n := 1; n, ok := w(); if !ok { for { break }; return }; print(n)`,
  )

  expect first_target(statements) == "kept"
}

test "a copy assigns to whatever could be seen from outside it" {
  statements = each(
    `named, ok := w(); if !ok { return 1 }`,
    `var ok bool; global, ok = w(); if !ok { return }`,
    `var ok bool; t.n, ok = w(); if !ok { return }`,
    `n := 1; defer func() { print(n) }(); n, ok := w(); if !ok { return }`,
    `n := 1; defer print(&n); n, ok := w(); if !ok { return }`,
    `for n, ok := 0, true; n < 9; { n, ok = w(); if !ok { continue } }`,
    `n, ok := 0, true; switch { default: n, ok = w(); if !ok { break } }; print(n)`,
    `n := 1; again: print(n); n, ok := w(); if !ok { if t.n > 0 { goto again }; return }`,
    `var n any; n, ok := w(); if !ok { print(n); return }`,
  )

  expect first_target(statements) == "assigned in a copy"
}
