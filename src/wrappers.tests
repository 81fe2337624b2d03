import ./samples { package_of }

fn refusal_of(take name: Text, text: Str) -> Reason? {
  wrappers = find(package_of(text), Set.of([name])).values()
  expect wrappers.size == 1
  wrappers[0].refusal
}

test "recursion is found through other functions, methods and function values" {
  expect refusal_of("f", `func f() { f() }`) == :recursive
  expect refusal_of("f", `func f() { g() }; func g() { h := f; h() }`) == :recursive
  expect refusal_of(
    "T.M",
    `type T[K any] int; func (t *T[K]) M() { g() }; func g() { new(T[int]).M() }`,
  ) == :recursive
  expect refusal_of("f", `func f() { g() }; func g() { g() }`) is none
}

test "a function that depends on having a frame of its own is refused" {
  expect refusal_of("f", `func f(b bool) { if b { defer print() } }`) == :defers
  expect refusal_of("f", `func f() { go func() { defer print() }() }`) == :defers
  expect refusal_of("f", `func f() any { return recover() }`) == :recovers
  expect refusal_of("f", `import "runtime"; func f() { runtime.Caller(1) }`) == :inspects_stack
  expect refusal_of("f", `func f() any { type key int; return key(0) }`) == :declares_type
  expect refusal_of("f", `func f()`) == :has_no_body
  expect refusal_of("f", `func f(recover func()) { recover() }`) is none
}

test "a function is refused if a directive changes what its calls do" {
  expect refusal_of("f", "//go:uintptrescapes\nfunc f(p uintptr) \{}") is not none
  expect refusal_of("f", "//go:noinline\nfunc f(p uintptr) \{}") is none
}

test "recursion is found through a type parameter's method" {
  text = `
    type T int
    func (t T) m() { w(t) }
    func w[V interface{ m() }](v V) { v.m() }
    func (t T) other() { w(t) }
    `
  expect refusal_of(each("T.m", "w"), text) == :recursive
  expect refusal_of("T.other", text) is none
}
