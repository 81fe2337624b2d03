#!/usr/bin/env python3
"""Tries every pair of arguments on every small body, and checks that Go prints what it did before.

The proof about arguments starts from what each one can do, and when the body uses it. Random bodies
seldom let an argument be substituted, so these are each about as near to that edge as they can be.
"""
import itertools

import compare

PRELUDE = """package main

type T struct{ n int }
type Getter interface{ Get(int) int }

var g int
var list []int
var grid [4]int
var table map[int]int
var shared, missing *T
var nobody Getter
var text string
var data []byte
var number, pointer any

func (t T) Get(n int) int { return tick(t.n + n) }
func tick(n int) int { g++; list[1] += g; shared.n += g; table[1] += g; print("t", n, " "); return g & 3 }
func peek() int { return g }
func add(a, b int) int { return a + b }
func use(ns ...int) int { for _, n := range ns { print(n, ",") }; return tick(0) }
func ready() chan int { c := make(chan int, 1); c <- tick(3); return c }
func twice(yield func(int) bool) { _ = yield(tick(4)) && yield(tick(5)) }
func spoil() {
	tick(9)
	list, text, data, number, pointer = []int{7, 8}, "longer", []byte{7, 8}, 7, &T{7}
}
func show(v any, _ int) int {
	switch v := v.(type) {
	case int: return v
	case bool: if v { return 1 }
	case string: return len(v)
	case []byte: return len(v)
	case []int: return v[0]
	case *[1]int: return v[0]
	case *T: return v.n
	case T: return v.n
	case [3]int: return v[0]
	case map[int]int: return v[0]
	case func(int) int: return v(0)
	}
	return 0
}
func showAsIs[V any](v V, n int) int { return show(v, n) }
func run(name string, f func(x int) int) {
	g, list, grid, table, shared = 1, []int{1, 2, 3, 4}, [4]int{}, map[int]int{}, &T{1}
	text, data, number, pointer = "a", []byte{1}, 1, &T{1}
	defer func() { println(" ", recover() != nil, g, list[0], list[1], grid[1], table[1], shared.n) }()
	print(name, ": ")
	print(f(2))
}
"""

# One that's fixed, two that read, one that panics, two that act, and one that reads and acts.
ARGUMENTS = ["x", "g", "peek()", "list[9]", "tick(1)", "<-ready()", "shared.n + tick(2)"]

BODIES = [
    # In order, out of order, twice and never.
    "return use(a, b)", "return use(b, a)", "return a + b", "return b - a", "return use(a, a, b)",
    "return use(a)", "return use(b)", "return 1", "return use(use(a), b)", "return use(a, use(b))",
    "return add(a, 1) + b", "return a + add(b, 1)", "return min(a, 9) + b", "return a + min(b, 9)",
    "n := a; return use(n, b)", "n, m := a, b; return use(m, n)", "var n = a; var m = b; return n - m",
    "n := a; n++; m := b; return n - m", "return []int{a, b}[0]", "return map[int]int{0: a}[b&0]",
    "return T{a}.Get(b)", "return any(a).(int) + b", "return len(make([]int, a&3)) + b",
    # After the body has read, changed or risked something.
    "return use(g, a, b)", "return use(a, g, b)", "return use(a, b, g)", "return use(peek(), a, b)",
    "return use(a, b, tick(6))", "return use(a, tick(6), b)", "tick(6); return use(a, b)",
    "g++; return a + b", "n := g; return use(a, b, n)", "g = a; return b", "g += a; return b",
    "list[1] = a; return b", "list[a&3] = b; return 1", "table[a] = b; return 1", "table[a]++; return b",
    "g, list[0] = a, b; return g", "shared.n = a; return b", "missing.n = a + b; return 1",
    "_ = missing.n; return a + b", "return missing.n + a + b", "return missing.Get(a + b)",
    "return nobody.Get(a + b)", "n := 0; n /= n; return a + b", "n := -1; return 1<<n + a + b",
    "var v any; n := v.(int); return n + a + b", "v := any(list); _ = v == v; return a + b",
    "var s []int; _ = [1]int(s); return a + b", "clear(list); return a + b", "delete(table, a); return b",
    "copy(list, list[1:]); return a + b", "panic(a + b)", "p := &g; *p = 7; return a + b",
    "c := make(chan int, 1); c <- a; return <-c + b", "return 60/a + b", "return list[a] + b",
    "n := 0; p := &n; *p = a; return n + b", "s := grid[:]; s[1] = a; return b",
    "var v any = []int{}; switch v { case v: }; return a + b",
    # Where it may not be reached.
    "if a > 0 { return b }; return 1", "if a > 9 { return b }; return 1", "if n := a; n > b { use() }; return 1",
    "if a < 9 { return 1 }; return b", "if a < 9 {} else if b > 0 { use() }; return 1",
    "if a > 9 && b > 0 { use() }; return 1", "if a < 9 || b > 0 { use() }; return 1",
    "if (a > 1 && true) == (b > 0) { use() }; return 1", "{ use(a, b) }; return 1",
    "switch a { case b: use() }; return 1", "switch 0 { case a * 0, b: use() }; return 1",
    "switch n := a; b { case n: use() }; return 1", "switch any(a + b).(type) { case int: use() }; return 1",
    "select { case ready() <- a + b: default: }; return 1", "select { case list[a&3] = <-ready(): }; return b",
    "goto end; use(a, b); end: return 1", "return len([2]int{a, b})", "for range [2]int{a, b} {}; return 1",
    "for i := range [][2]int{{}}[a*0+b*0] { use(i) }; return 1",
    # Where it may be reached again.
    "for range 2 { use(a, b) }; return 1", "for range a & 3 { use() }; return b",
    "for i := a + b; i < 4; i++ { use(i) }; return 1", "for i := 0; i < (a+b)&1+2 && i < 5; i++ {}; return 1",
    "for i := 0; i < 3; i += (a+b)&0 + 1 {}; return 1", "for list[a&3] = range 3 {}; return b",
    "for range twice { _ = a + b }; return 1", "n := 0; again: n += (a+b)&0 + 1; if n < 3 { goto again }; return n",
    "f := func() int { return a + b }; return f() + f()", "return func() int { tick(6); return a }() + b",
    # Where the parameter is a variable.
    "a++; return use(a, b)", "p := &b; *p += a; return b", "a, b = b, a; return a - b",
]

CALLERS = ["return CALL", "return use(tick(7), CALL, tick(8)) + x", "CALL; return 0"]

# Each of these is evaluated to the left of a call that changes it, and as the argument beside one.
NEIGHBORS = [
    "g", "-g + 1", "g > 1", "g > 1 && x > 0", "list[0]", "table[1]", "shared.n", "len(list)", "min(g, 9)",
    "list[:1]", "append(list, 1)", "[]int{g}", "map[int]int{0: g}", "&T{g}", "text + text", "[]byte(text)",
    "string(data)", "(*[1]int)(list)", "[1]int(list)[0]", "number.(int)", "pointer.(*T)", "shared.Get",
    "make([]byte, g)", "int(int8(g))", "peek()", "<-ready()", "[3]int{g}", "shared", "*shared",
]
WRAPPERS = {f"w{n}": f"(a, b int) int {{ {body} }}" for n, body in enumerate(BODIES)} | {
    "wSpoil": "() int { spoil(); return 0 }",
    "wShow": "[V any](v V, n int) int { kept := v; return show(kept, n) }",
    "wBox": "[V any](v V, n int) int { return show(v, n) }"}


def statements():
    """Yields the body of each case, and something to tell it by."""
    for number, (n, a, b) in enumerate(itertools.product(range(len(BODIES)), ARGUMENTS, ARGUMENTS)):
        # Seven doesn't divide by three, so each argument meets each caller on both sides.
        yield CALLERS[number % len(CALLERS)].replace("CALL", f"w{n}({a}, {b})"), BODIES[n]
    for neighbor in NEIGHBORS:
        for call in "show(%s", "show(any(%s)", "showAsIs(%s", "wShow(%s":
            yield f"return {call % neighbor}, wSpoil())", "a neighbor"
        yield f"return wBox({neighbor}, func() int {{ spoil(); return 0 }}())", "a neighbor"


def program():
    lines, runs = [PRELUDE] + [f"func {name}{rest}" for name, rest in WRAPPERS.items()], []
    for number, (statement, note) in enumerate(statements()):
        lines.append(f"func case{number}(x int) int {{ {statement} }}")
        runs.append(f'{{"{statement} with {note}", case{number}}},')
    lines += ["var cases = []struct{ name string; f func(int) int }{", *runs, "}"]
    return "\n".join(lines) + "\nfunc main() { for _, c := range cases { run(c.name, c.f) } }\n"


report = compare.check_files({"main.go": program()}, WRAPPERS).report
counts = {"wSpoil": 4 * len(NEIGHBORS), "wShow": len(NEIGHBORS), "wBox": len(NEIGHBORS)}
assert report.splitlines() == [
    f"{name}: expanded {counts.get(name, len(ARGUMENTS) ** 2)} calls, and removed it" for name in WRAPPERS], report
