import ./samples { expanded, package_of }

fn refusal_of(take name: Text, text: Str) -> Reason? {
  wrappers = find(package_of(text), Set.of([name])).values()
  expect wrappers.size == 1
  wrappers[0].refusal
}

test "recursion is found through other functions, methods and function values" {
  expect refusal_of("f", `func f() { f() }`) == :recursive
  expect refusal_of("f", `func f() { g() }; func g() { h := f; h() }`) == :recursive
  expect refusal_of(
    "T.M",
    `type T[K any] int; func (t *T[K]) M() { g() }; func g() { new(T[int]).M() }`,
  ) == :recursive
  expect refusal_of("f", `func f() { g() }; func g() { g() }`) is none
}

test "a function that depends on having a frame of its own is refused" {
  expect refusal_of("f", `func f(b bool) { if b { defer print() } }`) == :defers
  expect refusal_of("f", `func f() { go func() { defer print() }() }`) == :defers
  expect refusal_of("f", `func f() any { return recover() }`) == :recovers
  expect refusal_of("f", `import "runtime"; func f() { runtime.Caller(1) }`) == :inspects_stack
  expect refusal_of("f", `func f() any { type key int; return key(0) }`) == :declares_type
  expect refusal_of("f", `func f()`) == :has_no_body
  expect refusal_of("f", `func f(recover func()) { recover() }`) is none
}

test "a function is refused if a directive changes what its calls do" {
  expect refusal_of("f", "//go:uintptrescapes\nfunc f(p uintptr) \{}") is not none
  expect refusal_of("f", "//go:noinline\nfunc f(p uintptr) \{}") is none
}

test "recursion is found through a type parameter's method" {
  text = `
    type T int
    func (t T) m() { w(t) }
    func w[V interface{ m() }](v V) { v.m() }
    func (t T) other() { w(t) }
    `
  expect refusal_of(each("T.m", "w"), text) == :recursive
  expect refusal_of("T.other", text) is none
}

test "a wrapper is refused if a log call skips it" {
  text = `
    import ("fmt"; "log")
    func logf(f string, a ...any) { log.Output(2, fmt.Sprintf(f, a...)) }
    func drain() { logf("draining %d", 1) }
    func main() { log.SetFlags(log.Lshortfile); drain() }
    `
  expect refusal_of("logf", text) == :inspects_stack
  expect refusal_of("drain", text) is none
}

test "a wrapper beyond those that are skipped is still expanded" {
  text = `
    import ("log"; "os")
    var logger = log.New(os.Stdout, "", log.Lshortfile)
    func emit(level, text string) { logger.Output(3, level+text) }
    func info(text string) { emit("I ", text) }
    func f() { announce("db-1") }
    func announce(host string) { info("draining " + host) }
    `
  expect refusal_of(each("emit", "info"), text) == :inspects_stack
  expect expanded("emit info announce", text) == `info("draining " + "db-1")`
}

test "if the count isn't a constant, every function that can reach the call is skipped" {
  text = `
    import "runtime"
    func who(skip int) string {
      pc, _, _, _ := runtime.Caller(skip)
      return runtime.FuncForPC(pc).Name()
    }
    func note(text string) { println(who(2), text) }
    func drain() { note("draining"); other() }
    func other() {}
    func main() { drain() }
    `
  expect refusal_of(each("who", "note", "drain"), text) == :inspects_stack
  expect refusal_of("other", text) is none
}

test "a test's helper is refused, and its callers aren't" {
  text = `
    import "testing"
    func check(t *testing.T, ok bool) { t.Helper(); if !ok { t.Error("bad") } }
    func step(t *testing.T) { check(t, false) }
    `
  expect refusal_of("check", text) == :inspects_stack
  expect refusal_of("step", text) is none
}
