import ./samples { expanded, reason_for }

fn with_wrapper(wrapper: Str, statements: Str) -> Text {
  expanded(
    "w",
    "{wrapper}\nfunc try() (int, error) \{ panic(0) }\nfunc f(x int) int \{\n{statements}\n}",
  )
}

const sign = `
  func w(n int) int {
    if n < 0 { return -1 }
    if n == 0 { return 0 }
    return 1
  }
  `

test "returns stay as they are if the caller returns the result" {
  expect with_wrapper(sign, "return w(x)")
    == `if x < 0 { return -1 }; if x == 0 { return 0 }; return 1`
}

test "guards become an if-else chain that assigns to the caller's variable" {
  expect with_wrapper(sign, "s := w(x); return s")
    == `var s int; if x < 0 { s = -1 } else if x == 0 { s = 0 } else { s = 1 }; return s`
  expect with_wrapper(sign, "x = w(x); return x")
    == `if x < 0 { x = -1 } else if x == 0 { x = 0 } else { x = 1 }; return x`
}

test "elsewhere the result goes in a new variable" {
  expect with_wrapper(sign, "return 2 * w(x)")
    == `var result int; if x < 0 { result = -1 } else if x == 0 { result = 0 } else { result = 1 }; `
      + "return 2 * result"
  expect with_wrapper(sign, `{ x := w(x); return x }`).ends_with("x := result; return x }")
}

test "a switch gets a default" {
  wrapper = "func w(n int) int \{\nswitch n \{\ncase 1:\nreturn 2\n}\nreturn 3\n}"
  expect with_wrapper(wrapper, "x = w(x); return x")
    == `switch x { case 1: x = 2; default: x = 3 }; return x`
}

test "a guard with nothing to do is negated" {
  expect with_wrapper("func w(n int) \{\nif n < 0 \{ return }\nprint(n)\n}", "w(x); return 0")
    == `if x >= 0 { print(x) }; return 0`
  expect with_wrapper(
    "func w(n float64) \{\nif n < 0 \{ return }\nprint(n)\n}",
    "w(float64(x)); return 0",
  ) == `n := float64(x); if !(n < 0) { print(n) }; return 0`
  expect with_wrapper("func w(b bool) \{\nif b \{ return }\nprint()\n}", "w(x<1||x>2); return 0")
    == `if !(x < 1 || x > 2) { print() }; return 0`
}

test "a return in a loop breaks out of a labeled switch" {
  wrapper = `func w(n int) int { for i := range n { if i*i > n { return i } }; return 0 }`
  expect with_wrapper(wrapper, "x = w(x); return x")
    == `wDone: switch { default: for i := range x { if i*i > x { x = i; break wDone } }; x = 0 }; return x`
}

test "the rest isn't nested if that would give it another variable" {
  wrapper = `
    func w() error {
      _, err := try()
      if err != nil { return err }
      n, err := try()
      print(n)
      return err
    }
    `
  expect with_wrapper(wrapper, "err := w(); print(err); return 0")
    == `var err error; wDone: switch { default: _, err2 := try(); if err2 != nil { err = err2; break wDone }; `
      + `n, err2 := try(); print(n); err = err2 }; print(err); return 0`
}

test "named results are declared, and set if a closure can see them" {
  expect with_wrapper(`func w() (n int, _ error) { n++; return }`, "x, _ = w(); return x")
    == "var n int; var result error; n++; x, _ = n, result; return x"
  expect with_wrapper(`func w() (n int) { go func() { print(n) }(); return 2 }`, "return w()")
    == `var n int; go func() { print(n) }(); n = 2; return n`
}

test "a named result that a closure can see isn't hidden where it has to be set" {
  wrapper = `func w() (n int) { go func() { print(n) }(); { n := 1; return n } }`
  expect with_wrapper(wrapper, "return w()")
    == `var n int; go func() { print(n) }(); { n2 := 1; n = n2; return n }`
}

test "labels in different blocks of a function don't clash" {
  wrapper = `func w(n int) { for { if n > 0 { return } } }`
  after = with_wrapper(wrapper, `{ w(x) }; { w(x) }; return 0`)
  expect after.contains("break wDone }") and after.contains("break wDone2 }")
}

test "a bare return whose results are discarded needs no branch" {
  wrapper = "func w(a int) (n int) \{\nif a > n \{\nprint()\nreturn\n}\nreturn\n}"
  expect with_wrapper(wrapper, each("w(x); return 0", "_ = w(x); return 0"))
    == `var n int; if x > n { print() }; return 0`
}

test "a result that's returned from an iterator's loop isn't handed over until the iterator ends" {
  wrapper = `var all func(func() bool); func w() int { for range all { return 1 }; return 2 }`
  copied = "var result int; wDone: switch \{ default: for range all \{ result = 1; break wDone }; "
    + "result = 2 }"
  expect with_wrapper(wrapper, "x = w(); return x") == "{copied}; x = result; return x"
  expect with_wrapper(wrapper, "return w()") == "{copied}; return result"
  expect reason_for(
    "w",
    `func w() (n int) { for range func(func() bool) { n++ } { return 1 }; return }; func f() { w() }`,
  ) == "an iterator could still change its results after it returns"
}
