#!/usr/bin/env python3
"""Returns from inside loops over iterators, which go on running after the return statement."""
import compare

PRELUDE = """
var g int
var watched *int

func looks(yield func(int) bool) { yield(1); print(*watched, " ") }
func changes(yield func(int) bool) { yield(1); *watched += 10 }
func cleansUp(yield func(int) bool) { defer func() { *watched *= 3 }(); yield(1) }
func fails(yield func(int) bool) { yield(1); panic(0) }
func rescue() { recover() }
"""

ITERATORS = ["looks", "changes", "cleansUp", "fails"]
WRAPPERS = [
    "(all func(func(int) bool)) int { for n := range all { return n }; return 2 }",
    "(all func(func(int) bool)) (r int) { for r = range all { return }; return }",
    "(all func(func(int) bool)) int { for range 2 { for n := range all { if n > 0 { return n } } }; return 2 }",
    "[I ~func(func(int) bool)](all I) int { for n := range all { return n }; return 2 }",
]
WATCHING_ITS_RESULT = "(all func(func(int) bool)) (r int) { watched = &r; for n := range all { return n }; return }"

# Each is the rest of a function, which begins with watched pointing at g.
CALLERS = [
    "int { g = CALL; return g }", "int { n := 5; watched = &n; n = CALL; return n }", "int { n := CALL; return n }",
    "int { return CALL }", "int { defer rescue(); return CALL }", "(n int) { watched = &n; return CALL }",
    "(n int) { defer rescue(); n = CALL; return }", "int { return 1 + CALL }", "int { CALL; return g }",
]


def cases(wrappers):
    return [(f"func w#{wrapper}; func f#() {caller.replace('CALL', f'w#({iterator})')}",
             "g, watched = 7, &g; defer func() { print(g) }(); print(f#())")
            for wrapper in wrappers for iterator in ITERATORS for caller in CALLERS]


reasons = compare.check(PRELUDE, cases(WRAPPERS + [WATCHING_ITS_RESULT])).reasons
assert reasons == ["an iterator could still change its results after it returns"] * len(cases([WATCHING_ITS_RESULT]))
