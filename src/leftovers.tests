import ./samples { expanded }

const prelude = `
  import "errors"
  var bad = errors.New("bad")
  func try() (int, error) { panic(0) }
  func same(n int) int { return n }
  func w() (int, error) {
    n, err := try()
    if err != nil { return 0, err }
    return n, nil
  }
  `

const check = `if err != nil { return err }`
const first = `n, err := try(); if err != nil { return err }`
const numbered = `n, err2 := try(); if err2 != nil { return err2 }`

// Each CHECK in the statements stands for the usual one.
fn folded(statements: Str) -> Text {
  text = "{prelude}\nfunc f() error \{\n{statements.replace("CHECK", check)}\nreturn nil\n}"
  expanded("w", text, may_fold: true).trim_suffix("; return nil")
}

test "a variable goes once all of its checks have, and frees its name" {
  expect folded("a, err := w(); CHECK; b, err := w(); CHECK; print(a, b)")
    == "{first}; a := n; n2, err2 := try(); if err2 != nil \{ return err2 }; b := n2; print(a, b)"
}

test "so does its declaration" {
  (declaration, rest) = each(
    ("var a int\nvar err error // the latest", "var a int"),
    ("var a int\nvar (\nerr error\n)", "var a int"),
    ("var (\nerr error\na int\n)", "var (; a int; )"),
    ("var err, a = bad, 1", "var a = 1"),
    ("var a, err = try()", "var a, _ = try()"),
    ("a, err := 1, error(nil)", "a := 1"),
    ("a := 1\nerr := bad\nerr = nil", "a := 1"),
    ("a := 1\n_, err := try()", "a := 1; _, _ = try()"),
  )

  expect folded("{declaration}\na, err = w(); CHECK; print(a)")
    == "{rest}; {first}; a = n; print(a)"
}

test "it stays if anything else reads it, or if it can't be taken out" {
  expect folded("_, err := w(); CHECK; _, err = try(); CHECK")
    == "{numbered}; _, err := n, error(nil); _, err = try(); {check}"
  expect folded("for _, err := range []error\{} \{ _, err = w(); CHECK }")
    == "for _, err := range []error\{} \{ {numbered}; _, err = n, nil; _ = err }"
}

test "a fold waits for another that shares its variable" {
  text = prelude.replace("w()", "w(int)")
    + "\nfunc f() error \{ a, err := w(1); {check}; a, err = w(same(a)); {check}; return nil }"
  expect expanded("w same", text, may_fold: true).starts_with("{first}; a := n; ")
}

test "an argument isn't dropped if it's the last use of a variable whose check goes" {
  text = "{prelude}\nfunc ignore(error) \{}\nfunc f() error \{ _, err := w(); {check}; ignore(err); return nil }"
  expect expanded("w ignore", text, may_fold: true)
    == "{numbered}; _, err := n, error(nil); _ = err; return nil"
}
