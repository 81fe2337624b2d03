import ./effects { Effects }
import ./golang { Source }
import ./hazards { Hazard }
import ./inliner
import ./reasons { Reason }
import ./samples { expanded, package_of, reason_for }

const helpers = `
  var count int
  func next() int { count++; return count }
  func send(...int) int { count++; return 0 }
  `

// Expands w, where f has the given statements and the variables x, y and p.
fn with_wrapper(wrapper: Str, statements: Str) -> Text {
  expanded("w", "{wrapper}\n{helpers}\nfunc f(x, y int, p *struct\{ n int }) \{\n{statements}\n}")
}

fn reason_with(wrapper: Str, statements: Str) -> Text {
  reason_for("w", "{wrapper}\n{helpers}\nfunc f(x, y int) \{\n{statements}\n}")
}

test "arguments are substituted, in parentheses where they need them" {
  wrapper = `func w(a, b int) int { return a*2-b }`
  expect with_wrapper(wrapper, "print(w(x, y))") == "print(x*2 - y)"
  expect with_wrapper(wrapper, "print(3 * w(x+1, y-1))") == "print(3 * ((x+1)*2 - (y - 1)))"
  expect with_wrapper(wrapper, "print(w(p.n, -y))") == "print(p.n*2 - -y)"
  expect with_wrapper(wrapper, "print(w(w(x, 1), 2))") == "print((x*2-1)*2 - 2)"
}

test "calls are substituted if the body begins by using them in order" {
  expect with_wrapper(`func w(a, b int) int { return send(a, 0, b) }`, "print(w(next(), send()))")
    == "print(send(next(), 0, send()))"
}

test "an argument and a result keep their types" {
  expect with_wrapper(`func w(a float64) any { return a }`, "v := w(1); print(v)")
    == "v := any(float64(1)); print(v)"
  expect with_wrapper(`func w() int { return 3 }`, "print(w() / 2.0, w() / w())")
    == "print(int(3)/2.0, 3/3)"
}

test "a composite literal is kept apart from an if's block" {
  wrapper = `type T struct{ n int }; func w(n int) T { return T{n} }`
  expect with_wrapper(wrapper, `if w(x).n > 0 { print(w(y).n) }`)
    == `if (T{x}).n > 0 { print(T{y}.n) }`
}

test "layers of wrappers are all expanded" {
  text = `
    func a(n int) int { return b(n) + 1 }
    func b(n int) int { return c(n) * 2 }
    func c(n int) int { return -n }
    func f(x int) int { return a(x) }
    `
  expect expanded("a b c", text) == "return -x*2 + 1"
  expect expanded("a c", text) == "return b(x) + 1"
}

test "a call that can't be expanded is explained" {
  expect reason_with(`func w() int { return w() }`, "") == Reason.recursive.text
  expect reason_with(`func w() { defer next() }`, "w()") == Reason.defers.text
  expect reason_with(`func w() { next() }`, each("go w()", "defer w()")) == Reason.go_or_defer.text
  expect reason_with(`import "unsafe"; func w() int { return next() }`, "print(unsafe.Sizeof(w()))")
    == Reason.not_evaluated.text
}

test "a call whose expansion wouldn't compile is left, and doesn't hold up the others" {
  wrapper = `func w(a int) int { return a }`
  statements = `print(w(x)); switch x { case w(1), 1: }; print(w(y))`
  expect with_wrapper(wrapper, statements) == `print(x); switch x { case w(1), 1: }; print(y)`
  expect reason_with(wrapper, statements)
    .starts_with("the result wouldn't pass the checks: duplicate case 1")
}

test "a call gets a temporary if it would run twice, never, late or out of order" {
  expect with_wrapper(`func w(a int) int { return a * a }`, "print(w(next()))")
    == "a := next(); print(a * a)"
  expect with_wrapper(`func w(a int) int { return 1 }`, "print(w(next()))")
    == "_ = next(); print(1)"
  expect with_wrapper(`func w(a int) int { return count + a }`, "print(w(next()))")
    == "a := next(); print(count + a)"
  expect with_wrapper(`func w(a, b int) { send(b, a) }`, "w(next(), send())")
    == "a, b := next(), send(); send(b, a)"
}

test "a read gets a temporary if the body could change it first" {
  wrapper = `func w(a, b int) { next(); send(a, b) }`
  expect with_wrapper(wrapper, "w(count, x)") == "a := count; next(); send(a, x)"
}

test "a variable is still read after a later argument's call, as Go's compiler reads it" {
  expect with_wrapper(`func w(a, b int) { n := a; send(n, b) }`, "w(count, next())")
    == "a, b := count, next(); n := a; send(n, b)"
  expect with_wrapper(`func w(a, b int) { send(-a, b) }`, "w(count, next())")
    == "send(-count, next())"
}

test "a parameter that's changed or captured gets a variable" {
  expect with_wrapper(`func w(x int64) { x++; print(x) }`, "w(1)")
    == "var x2 int64 = 1; x2++; print(x2)"
  expect with_wrapper(`func w(a int) { a = 1 }`, "w(x)") == "a := x; _ = a; a = 1"
  expect with_wrapper(`func w(a int) { go func() { send(a) }() }`, "w(x); x++")
    == `a := x; go func() { send(a) }(); x++`
}

test "calls to the left still come first, and a call to the right still comes last" {
  expect with_wrapper(`func w() int { next(); return 1 }`, "send(send(x), y, w(), next())")
    == "tmp := send(x); next(); send(tmp, y, 1, next())"
  expect with_wrapper(`func w() int { return count }`, "send(w(), next())")
    == "result := count; send(result, next())"
}

test "a map literal to the left is still made first" {
  expect with_wrapper(`func w() int { next(); return 1 }`, `send(map[int]int{1: count}[w()])`)
    == `tmp := map[int]int{1: count}; next(); send(tmp[1])`
}

test "a local name changes if it would capture an argument or clash with another copy" {
  wrapper = `func w(a int) { for x := range 3 { send(a, x) }; n := a; send(n) }`
  expect with_wrapper(wrapper, "w(x); w(y)")
    == `for x2 := range 3 { send(x, x2) }; n := x; send(n); for x := range 3 { send(y, x) }; n2 := y; send(n2)`
}

test "results that aren't wanted are dropped, unless they do something" {
  expect with_wrapper(`func w(a int) (int, error) { return send(a), nil }`, "w(x)") == "send(x)"
  expect with_wrapper(`func w(a int) int { send(a); return a }`, "w(x)") == "send(x)"
  expect with_wrapper(`func w(a int) int { return 1 / a }`, "w(x)") == "_ = 1 / x"
  expect with_wrapper(`func w() { count++ }`, `for ; x < y; w() {}`) == `for ; x < y; count++ { }`
}

test "several results keep their types" {
  expect with_wrapper(
    `func w() (int, error) { return next(), nil }`,
    "n, err := w(); print(n, err)",
  ) == "n, err := next(), error(nil); print(n, err)"
}

test "if constants make the direct expansion invalid, they go in variables" {
  expect with_wrapper(`func w(a int) { if a != 0 { send(count / a) } }`, "w(0)")
    == `a := 0; if a != 0 { send(count / a) }`
}

test "a call that needs statements is left where there's no room for them" {
  expect reason_with(`func w(a int) int { return a * a }`, "_ = x > 0 && w(next()) > 0")
    == Reason.short_circuit.text
}

test "no comment is lost" {
  wrapper = "func w(a int) int \{\n// Careful.\nreturn a + /* one */ 1 // At most.\n}"
  expect with_wrapper(wrapper, "print(w(x /* why */))")
    == "print(x + /* one */ 1 /* why */ /* Careful. */ /* At most. */)"
  expect with_wrapper(
    "func w(a int) \{\n// First.\nsend(a) // Second.\n}",
    "w(/* why */ x); print()",
  ) == "/* why */; // First.; send(x) // Second.; print()"
}

test "written code is rejected if it loses, repeats or reorders an argument's side effect" {
  package = package_of(
    helpers + `; var c chan int; var _ = send(next(), -<-c, len(c), func() int { return send() }())`
  )
  call = package.nodes[package.names["send"][1]].parent
  actions = Effects.of(package).actions_inside(package, call)
  expect actions.map(action => package.source(action))
    == ["next()", "<-c", `func() int { return send() }()`]

  quoted = package.parts(call, :args).map(argument => code.quote(package, argument))
  order: List<Size> =
    each([0, 1, 2, 3], [0, 1, 3], [2, 0, 2, 1, 3], [1, 0, 3], [0, 1], [0, 1, 1, 3], [])
  written = code.joined(order.map(at => copy quoted[at]), ", ").between(" ", "").trimmed()
  expect keeps_actions([code.replacing(package, call, written)], actions)
    == (order.filter(at => at != 2) == [0, 1, 3])
}

test "a composite literal isn't left bare in a loop's post statement" {
  expect reason_with(`var t [1]int; func w() { t = [1]int{1} }`, `for ; ; w() {}`)
    == Reason.loop_header.text
  expect with_wrapper(`func w() { send([]int{1}...) }`, `for ; ; w() {}`)
    == `for ; ; send([]int{1}...) { }`
}

test "an array is still evaluated where only its length is wanted" {
  expect with_wrapper(`func w(a *[2]int) [2]int { return *a }`, `var a *[2]int; print(len(w(a)))`)
    == `var a *[2]int; tmp := *a; print(len(tmp))`
  expect with_wrapper(`var all [][2]int; func w(a int) int { return a }`, `for range all[w(x)] {}`)
    == `tmp := all[x]; for range tmp { }`
  expect with_wrapper(`var all [][2]int; func w[A [2]int](a A) { print(len(a)) }`, `w(all[x])`)
    == `a := all[x]; print(len(a))`
}

test "a generic wrapper isn't expanded if that would lose a negative zero" {
  wrapper = "func w[T int | float64]() T \{ return {each("-T(0)", "T(0) * -1")} }"
  expect reason_with(wrapper, "print(w[float64]())")
    == "the result wouldn't pass the checks: {Hazard.float_operation.harm}"
  expect reason_with(wrapper, "print(w[int]())") == "none"
  expect with_wrapper(`func w[T float64](a T) T { return T(2) * a }`, "print(w(float64(x)))")
    == "print(float64(2) * float64(x))"
}

test "a call is left if expanding it would set the package's variables in another order" {
  text = `
    type T struct{}
    func (T) m() int { return late }
    func w[V interface{ m() int }](v V) int { return v.m() }
    func next() int { print(); return 1 }
    var early, late = w(T{}), next()
    func f() { print(w(T{}), w(T{})) }
    `
  expect reason_for("w", text).ends_with("the package's variables would be set in another order")
  expect expanded("w", text) == `print(T{}.m(), T{}.m())`
}

test "a generic function can change a slice or a map that it's given" {
  expect with_wrapper(
    `func w[S ~[]int](s S, a int) { s[0] = 9; send(a) }`,
    `s := []int{1}; w(s, s[0])`,
  ) == `s := []int{1}; s2, a := s, s[0]; s2[0] = 9; send(a)`
  expect with_wrapper(
    `func bump[M ~map[int]int](m M) int { m[0]++; return m[0] }; func w(a, b int) { send(b, a) }`,
    `m := map[int]int{}; w(bump(m), bump(m))`,
  ) == `m := map[int]int{}; a, b := bump(m), bump(m); send(b, a)`
}

test "a generic unsafe.Sizeof doesn't evaluate its operand" {
  expect with_wrapper(
    `import "unsafe"; func w[T any](a T) uintptr { return unsafe.Sizeof(a) }`,
    "print(w(next()))",
  ) == "a := next(); print(unsafe.Sizeof(a))"
  expect reason_with(
    `import "unsafe"; func w[T any](a T) T { next(); return a }`,
    `}; func g[T any](a T) { print(unsafe.Sizeof(w(a)))`,
  ) == Reason.not_evaluated.text
}

test "an array that's only measured isn't evaluated for the sake of an argument" {
  expect with_wrapper(`var all [][2]int; func w(a int) { print(len(all[a])) }`, `w(min(x, y))`)
    == `a := min(x, y); print(len(all[a]))`
}

test "a generic function that's passed or returned keeps its type arguments" {
  half = `func half[T int | float64](n T) T { return n / 2 }; `
  expect with_wrapper(half + `func w(f func(float64) float64) { print(f(1)) }`, "w(half)")
    == "print(half[float64](1))"
  expect with_wrapper(half + `func w() func(float64) float64 { return half }`, "print(w()(1))")
    == "var result func(float64) float64; result = half; print(result(1))"
}

test "an expression isn't made constant if Go would then work it out differently" {
  wrapper = each(
    `func w[T float64]() T { return -(T(0) + T(0)) }`,
    `func w[T int]() float64 { return -float64(T(0)) }`,
    `func w[T int]() bool { return 1<<T(64) == 0 }`,
    `func w[T [2]int]() int { var p *T; return len(*p) }`,
  )

  expect with_wrapper(wrapper, "print(w())") == "unchanged"
}

test "several constant results keep their types in min and max" {
  expect with_wrapper(`func w() (int, int) { return 1, 3 }`, "print(max(w()) / 2.0)")
    == "print(max(int(1), int(3)) / 2.0)"
}

test "a generic type's literal isn't put in a header, where go/format would drop its parentheses" {
  wrapper = `type L[T any] []T; func w(a int) L[int] { return L[int]{a} }`
  expect with_wrapper(wrapper, `for range w(x) {}`)
    == `a := x; result := L[int]{a}; for range result { }`
}

test "a function that does nothing in this build may have side effects in another" {
  sources = [
    Source {
      name: "a.go",
      text: `package p; func w(a, b int) { print(b, a) }; func f() { w(n(1), n(2)) }`,
    },
    Source {
      name: "b.go",
      text: "//go:build !debug\n\npackage p; func n(a int) int \{ return a }",
    },
  ]

  expect inliner.run(sources, ["w"]).changes[0].after.contains("a, b := n(1), n(2)")
}

test "a loop whose variable is captured isn't copied to a file for another version of Go" {
  sources = [
    Source {
      name: "a.go",
      text: `package p; func w(s []int) { for i := range s { go func() { print(i) }() } }`,
    },
    Source { name: "b.go", text: "//go:build go1.18\n\npackage p; func f() \{ w(nil) }" },
  ]

  expect inliner.run(sources, ["w"]).changes.is_empty()
}

test "a type that ends in a function's parameters is put in parentheses for a conversion" {
  expect with_wrapper(`func w() []func() { return nil }`, "print(len(w()))")
    == "print(len(([]func())(nil)))"
  expect with_wrapper(`func w() []func() int { return nil }`, "print(len(w()))")
    == "print(len([]func() int(nil)))"
}

test "a call inside a literal's field keeps its order" {
  wrapper = `type Job struct{ id int }; func w(a, b Job) int { return b.id - a.id }`
  expect with_wrapper(wrapper, `n := w(Job{id: next()}, Job{id: next()}); println(n)`)
    == `a, b := Job{id: next()}, Job{id: next()}; n := b.id - a.id; println(n)`
}

test "a function keeps its order, whichever kind of node is its only side effect" {
  statement = each(
    "jobs <- n",
    "<-jobs",
    "count = n",
    "count++",
    "close(jobs)",
    "go func() \{}()",
    "defer func() \{}()",
    "select \{ case jobs <- n: default: }",
    "select \{}",
    "for range jobs \{}",
    "for count = range n \{}",
  )

  wrapper = """
    var jobs = make(chan int, 2)
    func post(n int) int \{ {statement}; return n }
    func w(a, b int) int \{ return b - a }
    """
  expect with_wrapper(wrapper, "n := w(post(1), post(2)); println(n, <-jobs, <-jobs)")
    == "a, b := post(1), post(2); n := b - a; println(n, <-jobs, <-jobs)"
}

test "a range's variable is copied inside a closure, since the loop may go on meanwhile" {
  wrapper = `var release chan bool; func w(host string) { <-release; println("restart", host) }`
  expect with_wrapper(wrapper, `for _, host := range []string{"db-1"} { go func() { w(host) }() }`)
    == `for _, host := range []string{"db-1"} { `
      + `go func() { host2 := host; <-release; println("restart", host2) }() }`
}

test "a parallel table test still checks each of its rows" {
  text = "//go:build go1.21\n\n" + `
    package p
    import "testing"
    func check(t *testing.T, port int) { t.Parallel(); if port < 0 { t.Error("bad port", port) } }
    func TestPorts(t *testing.T) {
      for _, port := range []int{-1, 80} { t.Run("", func(t *testing.T) { check(t, port) }) }
    }
    `
  after = inliner.run([Source { name: "a_test.go", text }], ["check"]).changes[0].after
  expect after.contains("port2 := port\n\t\t\tt.Parallel()\n\t\t\tif port2 < 0 \{")
}

test "an argument that isn't used is still put in its interface before the next one's call" {
  wrapper = `type T struct{ n int }; var xs []int; func w(v any, b int) { print(b) }`
  expect with_wrapper(wrapper, "w(&T\{xs[count]}, next())")
    == `_, b := any(&T{xs[count]}), next(); print(b)`
}
