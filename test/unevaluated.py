#!/usr/bin/env python3
"""Puts a parameter, and then a call, in each place where Go may want only an expression's type."""
import compare

PRELUDE = """import "unsafe"

var rows [][2]int
var g, _ = 7, unsafe.Sizeof(0)

type Pair[T any] struct { first T; n int }

func next() int { g++; print("next "); return g }
"""

# X is an int, and T is a type parameter. Every index of rows would panic.
PLACES = [
    "print(unsafe.Sizeof(X))", "print(unsafe.Sizeof(T(X)))", "print(unsafe.Alignof(T(X)))",
    "print(unsafe.Offsetof(Pair[T]{n: X}.n))", "print(unsafe.Sizeof(Pair[T]{n: X}), next())",
    "print(unsafe.Sizeof(T(rows[X][0])))", "print(len([2]T{T(X)}))", "print(len(rows[X]))", "print(cap(&rows[X]))",
    "for range rows[X] { print(1) }", "for i := range rows[X] { print(i) }", "for i, _ := range &rows[X] { print(i) }",
    "for _, n := range rows[X] { print(n) }", "for range [2]T{T(X)} { print(1) }",
]
ARGUMENTS = ["x", "g", "x + 1", "min(x, 9)", "*new(int)", "rows[x][0]", "next()"]
BODIES = ["return a", "return a + g", "next(); return a", "return 1"]


def cases():
    for argument in ARGUMENTS:
        for place in PLACES:
            yield f"func w#[T int](a int) {{ {place.replace('X', 'a')} }}", f"x := 1; w#[int]({argument}); print(x)"
            for body in BODIES:
                yield (f"func w#(a int) int {{ {body} }}; "
                       f"func f#[T int](x int) {{ {place.replace('X', f'w#({argument})')} }}", "f#[int](1)")


# Just the calls inside unsafe's operands are left.
reasons = compare.check(PRELUDE, list(cases())).reasons
assert all(reason.endswith("so it never runs") for reason in reasons), set(reasons)
assert len(reasons) == sum("unsafe" in place for place in PLACES) * len(ARGUMENTS) * len(BODIES), len(reasons)
