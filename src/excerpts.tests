// Each package has to come out the same whether or not it's large enough to need an excerpt.
import ./golang { Go, Source }
import ./inliner

const filler = List.filled_by(150, n => "func filler{n}(n int) int \{ n++; return n*n + n*2 + 3 }")

const ptr = `func ptr[T any](v T) *T { return &v }`

// Returns what the first of some files comes to. The second has the wrappers that need imports.
fn result_of(names: Str, text: Str, other: Str = "") -> Text {
  wrappers = "ptr {names}".words().map(name => copy name)
  sources = [
    Source { name: "a.go", text: "package p\n{text}\n{ptr}\n" },
    Source { name: "b.go", text: "package p\n{other}\n" },
  ]

  alone = inliner.run(sources, wrappers, may_fold: true)
  earlier_count = Go.check.calls.size
  large = Source { name: "c.go", text: "package p\n{filler.join("\n")}" }
  expect inliner.run(sources + [large], wrappers, may_fold: true) == alone

  // An excerpt was used.
  expect Go.check.calls[earlier_count..].any(call => call.args.sources[2].text.size < 20)
  alone.changes[0].after
}

test "a stub has side effects just if its function does" {
  after = result_of(
    "swap",
    `
      var count int
      func calm() int { return deep() }; func deep() int { return count }
      func loud() int { return deeper() }; func deeper() int { count++; return count }
      func swap(a, b int) int { return b - a }
      func f() { print(ptr(1), ptr(2), swap(calm(), calm()), swap(loud(), loud())) }
      `,
  )

  expect after.contains("a, b := loud(), loud()") and not after.contains(":= calm(), calm()")
}

test "and no longer does once what it calls has lost them" {
  _ = result_of(
    "swap maybe",
    `
      func maybe(on bool) int { if on { print() }; return 1 }
      func host() int { _, _, n := ptr(1), ptr(2), maybe(false); return n }
      func between() int { return host() }
      func swap(a, b int) int { return b - a }
      func f() { _ = []any{ptr(1), ptr(2), ptr(3), ptr(4), swap(between(), between())} }
      `,
  )
}

test "a wrapper stays refused if the cause is in a stub" {
  cause = each("w()", `log.Output(3, "")`)
  after = result_of(
    "w",
    "import \"log\"\nvar _ = log.Print\nfunc other() \{ {cause} }; func w() int \{ other(); return 1 }\n"
      + `func f() { print(ptr(1), ptr(2), ptr(3), w()) }`,
  )

  expect after.contains(", w())")
}

test "and another function of its name doesn't" {
  // New names keep clear of those that a wrapper needs, unless it's refused.
  cause = each("defer print()", "other()")
  after = result_of(
    "init",
    "import \"log\"\nvar v2, v3 int\nfunc init() \{ {cause}; print(v2) }\n" + `
      func init() { print(v3) }
      func other() { log.Output(3, "") }
      func f() { print(ptr(1), ptr(2), ptr(3)) }
      `,
  )

  expect after.contains("print(&v, &v2, &v4)")
}

test "a variable that's assigned outside the excerpt doesn't surely fail in it" {
  (statement, is_folded) = each(("errDown = nil", false), ("_ = errDown", true))
  after = result_of(
    "w apply",
    "func reset() \{ {statement} }\n" + `
      func w(n int) error { if n > 0 { return errDown }; return nil }
      func apply(g func(int) error, n int) { if err := g(n); err != nil { panic(err) } }
      func f(n int) { apply(w, n); n++ }
      `,
    `import "errors"; var errDown = errors.New("down")`,
  )

  expect after.contains("panic(errDown)") == is_folded
}

test "a type keeps the methods that an interface needs" {
  _ = result_of(
    "",
    `
      import "fmt"
      type T struct{}; type Inner struct{ T }; type I interface{ hidden() }
      func (T) String() string { return "" }; func (T) hidden() {}; func (T) unused() {}
      func f() { _, _, _ = ptr(1), ptr[fmt.Stringer](Inner{}), ptr[I](Inner{}) }
      `,
  )
}

test "a variable keeps its type when its literal is a stub" {
  _ = result_of(
    "",
    `
      type T struct{ run func() int }
      var sized, keyed, made = [...]T{{}, {run: one}}, map[string]T{"a": {one}}, func() int { return one() }
      func one() int { return 1 }
      func f() { _, _, _, _ = ptr(1), ptr[[2]T](sized), ptr(keyed), ptr(made) }
      `,
  )
}

test "a call that needs an import, or a new variant, waits for the whole package" {
  after = result_of(
    "upper apply mode",
    `
      import strings "bytes"
      func mode(dry bool) string { if dry { return "plan" }; return "kill" }
      func apply(g func(bool) string) string { return g(true) }
      func f() { print(ptr(1), ptr(2), ptr(3), apply(mode), upper("a"), strings.MinRead) }
      `,
    `import "strings"; func upper(s string) string { print(); return strings.ToUpper(s) }; var strings2 int`,
  )

  expect after.contains("strings3.ToUpper") and not after.contains("kill")
}

test "a branch stays for the sake of variables that a narrow excerpt leaves out" {
  after = result_of(
    "stop",
    `
      var first = start()
      var signal = load()
      func start() int { f(); return 1 }; func load() int { print(); return 9 }
      func stop(force bool) { if force { print(signal) } }
      func f() { print(ptr(1), ptr(2), ptr(3), ptr(4)); stop(false) }
      `,
  )

  expect after.contains("if false")
}
