#!/usr/bin/env python3
"""Tries each small condition, and each awkward body, with every value of its flags and other parts.

Each has to do what it did, and no branch that the flags alone rule out may be left.
"""
import itertools

import compare

PRELUDE = """
func ask(n int, answer bool) bool { print("ask", n, " "); return answer }
func next() int { print("next "); return 1 }
func each(f func(a, b bool, p *bool)) {
	for n := range 8 {
		func() {
			defer func() { print(recover() != nil, "; ") }()
			f(n&1 > 0, n&2 > 0, map[int]*bool{4: new(bool)}[n&4])
		}()
	}
}
"""

# Each has its text, and its value if the flags settle that.
PARTS = [("on", True), ("!on", False), ("a", None), ("ask(N, b)", None), ("*p", None)]


def joined(left, right):
    for stop in False, True:
        values = left[1], right[1]
        value = stop if stop in values else values[0] if values[0] == values[1] else None
        yield f"{left[0]} {'||' if stop else '&&'} {right[0]}", value


def conditions():
    pairs = [each for left, right in itertools.product(PARTS, PARTS) for each in joined(left, right)]
    groups = [(f"({text})", value) for text, value in pairs]
    groups += [(f"!({text})", None if value is None else not value) for text, value in pairs]
    longer = [each for group, part in itertools.product(groups, PARTS)
              for each in itertools.chain(joined(group, part), joined(part, group))]
    return [each for each in pairs + longer if "on" in each[0]]


def test(text, value):
    for number in range(text.count("N")):
        text = text.replace("N", str(number), 1)
    first, second = ["dead" if value is False else "then", "dead" if value is True else "else"]
    return f'if {text} {{ print("{first}") }} else {{ print("{second}") }}; return 0'


# These are the wrapper's statements, where DEAD never runs.
BODIES = [
    "if on { n := next(); print(n) }; n := 2; if !on { DEAD }; return n",
    "n := 1; { if on { n := n + 1; print(n) }; n++ }; return n",
    "n := next(); if on { n, m := 2, 3; print(n, m) }; return n",
    "if n := next(); !on { DEAD } else if n := n + 1; a { return n } else if on { return -n }; return 0",
    "if a { return 1 } else if n := next(); !on { DEAD; return n }; return 2",
    "if on { return 1 }; DEAD; return 2",
    "if a { goto late }; if on { return 1 }; DEAD\nearly: return 2\nlate: if b { goto early }; return 3",
    "if !on { DEAD; goto end }; if on { return 1 }\nend: DEAD; return 2",
    "if a { goto end }; if on { n := next(); print(n) }\nend: return 1",
    "n := 0\nagain: if on { m := n; n++; print(m) }; if n < 2 { goto again }; return n",
    "outer: for i := range 2 { for j := range 2 { if !on { DEAD; print(j); continue outer }; if on { break }; next() }; print(i) }; return 0",
    "switch { case a: if on { return 1 }; DEAD; fallthrough; case b: if !on { DEAD }; fallthrough; default: next() }; return 0",
    "c := make(chan int, 1); c <- 1; select { case n, ok := <-c: if !on { DEAD; print(n, ok) } }; return len(c)",
    "var (\nm, n = next(), 2\nk int\n); k = m; f := func() { n = 3 }; f(); if !on { DEAD; print(k, n) }; return 0",
    "var list *[2]int; for _, n := range list { if !on { DEAD; print(n) } }; return 0",
    "for n := next(); a; { if !on { DEAD; print(n) }; break }; switch n := next(); { case b: if !on { print(n) } }; return 0",
    "if func() bool { if on { return a }; DEAD; return b }() && on { return 1 }; return 2",
    "if a && // why\non && /* and */ b { // so\nnext() // there\n} /* or */ else if !on { DEAD }; if on { next() // last\n}; return 1",
    "if a { on = false }; if on { return 1 }; return 2",
    "q := &on; *q = a; if on { return 1 }; return 2",
    "clear := func() { on = b }; for range 2 { if on { next() }; clear() }; return 0",
    "if on := a; on { return 1 }; if on { return 2 }; DEAD; return 3",
]

bodies = [test(*each) for each in conditions()] + [body.replace("DEAD", 'print("dead")') for body in BODIES]
cases = [(f"func w#(on, a, b bool, p *bool) int {{\n{body}\n}}", "each(func(a, b bool, p *bool) { print(w#(true, a, b, p)) })")
         for body in bodies]
result = compare.check(PRELUDE, cases)
assert result.reasons == []

# main has each case's old text as its title.
assert '"dead"' not in result.package.read("main.go").partition("func main() {")[0]
