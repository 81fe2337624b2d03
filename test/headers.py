#!/usr/bin/env python3
"""Brings each kind of composite literal into each header, where its brace could start the block."""
import compare

PRELUDE = """import "image"

type Plain struct{ X int }
type One[A any] struct{ X int }
type Two[A, B any] struct{ X int }

var _ image.Point

func pass[T any](v T) T { return v }
"""

TYPES = ["Plain", "image.Point", "struct{ X int }", "One[int]", "Two[int, bool]"]

# V is a value of the type T, and z is another.
HEADERS = [
    "if V == z { print(1) }", "if (V.X > 0) { print(1) }", "if ((z != V)) { print(1) }", "if v := V; v.X > 0 { print(1) }",
    "if pass(V).X > 0 { print(1) }", "switch V { case z: print(1) }", "switch (V.X) { case 1: print(1) }",
    "switch any(V).(type) { case T: print(1) }", "for range V.X { print(1) }", "for range (V.X + 1) { print(1) }",
    "for v := V; v.X < 3; v.X++ { print(1) }", "for (V.X < z.X) { z.X--; print(1) }",
]


def cases():
    for kind in TYPES:
        for header in HEADERS:
            header = f"z := {kind}{{X: 2}}; _ = z; " + header.replace("T", kind)
            yield f"func w#(n int) {kind} {{ return {kind}{{X: n}} }}", header.replace("V", "w#(1)")
            yield f"func w#(a {kind}) {{ {header.replace('V', 'a')} }}", f"w#({kind}{{X: 1}})"


assert (reasons := compare.check(PRELUDE, list(cases())).reasons) == [], reasons
