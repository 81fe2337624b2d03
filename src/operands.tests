import ./reasons { Reason }
import ./samples { expanded, reason_for }

const types = `
  type T struct{ n int }
  type Outer struct{ *T }
  func (t T) get() int { return t.n }
  func (t *T) add(n int) { t.n += n; use(t) }
  func (t T) spoil() { t.n = 0; use(&t) }
  func use(*T) {}
  func pair() (*T, int) { panic(0) }
  `

fn with_methods(statements: Str) -> Text {
  expanded("T.get T.add T.spoil", "{types}\nfunc f(v T, p *T, o Outer) \{\n{statements}\n}")
}

test "a receiver has its address taken, or is dereferenced, as the call did" {
  expect with_methods("v.add(1)") == "v.n += 1; use(&v)"
  expect with_methods("print(p.get(), v.get(), o.get())") == "print(p.n, v.n, o.T.n)"
  expect with_methods("p.spoil()") == "t := *p; t.n = 0; use(&t)"
}

test "a receiver that's reached through a pointer is found only once" {
  expect with_methods("p2 := &o; p2.add(1)") == "p2 := &o; t := p2.T; t.n += 1; use(t)"
}

test "a method expression is left alone" {
  expect reason_for("T.get", "{types}\nvar _ = T.get(T\{})") == Reason.method_expression.text
}

test "the last arguments are passed on as they are, or made into a slice" {
  text = `
    func log(string, ...any) {}
    func warn(format string, args ...any) { log("!"+format, args...) }
    func count(args ...int) int { return len(args) }
    `
  expect expanded(
    "warn",
    text + `; func f(s string, a []any) { warn(s); warn(s, 1, nil); warn(s, a...) }`,
  ) == `log("!" + s); log("!"+s, 1, nil); log("!"+s, a...)`
  expect expanded("count", text + `; func f() { print(count(), count(1, 2)) }`)
    == `print(len([]int(nil)), len([]int{1, 2}))`
}

test "several results that are passed on are unpacked first" {
  expect expanded("w", types + `; func w(t *T, n int) { print(n, t) }; func f() { w(pair()) }`)
    == "arg, arg2 := pair(); print(arg2, arg)"
}

test "a pointer to a variable is written as that variable where it's followed" {
  text =
    `type T struct{ n int }; func w(p *int, t *T) { *p += t.n }; func f(n int, t T) { w(&n, &t) }`
  expect expanded("w", text) == "n += t.n"
}
