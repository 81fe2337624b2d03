#!/usr/bin/env python3
"""Checks that a value that nothing uses panics just when it did, and prevents the same calls.

Each value is beside a call that makes it start or stop panicking, and is left unused in each way
that an expansion has.
"""
import compare

PRELUDE = """
type T struct{ n int }
type Shown interface{ show() }

func (T) show() {}

var n int
var list, flags, bytes, boxes = []int{1}, []bool{true}, []byte{1}, []T{{1}}
var pointers, values = []*T{{1}}, []any{1}

func flip() int { n = 1 - n; print("flip "); return n }
"""

# A type, and a value for it that panics if n is 1.
VALUES = [("any", value) for value in [
    "list[n]", "flags[n]", "bytes[n]", "boxes[n]", "pointers[n]", "*pointers[n]", "values[n]", "values[n].(int)",
    "&T{list[n]}", "T{list[n]}", "[3]int{list[n]}", "[]int{list[n]}", "map[int]int{0: list[n]}", "&list[n]",
    "list[n] > 0", "complex(float64(list[n]), 0)", "list[n+1:]", "boxes[n].show", "1 / (1 - n)",
]] + [("Shown", "&T{list[n]}"), ("Shown", "T{list[n]}"), ("*T", "&T{list[n]}"), ("int", "list[n]")]

# The wrapper and its call, where K is the type and V the value.
WAYS = [
    ("func w#(v K, b int) { print(b) }", "w#(V, flip())"),
    ("func w#(_ K, b int) { print(b) }", "w#(V, flip())"),
    ("func w#(K, int) {}", "w#(V, flip())"),
    ("func w#(b int, v K) { print(b) }", "w#(flip(), V)"),
    ("func w#(v K, _ ...int) {}", "w#(V, 0, flip())"),
    ("func w#(_ ...K) {}", "w#(V, func() (none K) { flip(); return }())"),
    ("func w#[A any](v A, b int) { print(b) }", "w#[K](V, flip())"),
    ("func w#(v K, b int, on bool) { if on { _ = v }; print(b) }", "w#(V, flip(), false)"),
    ("func w#(v, b any) { var _, _ any = v, b }", "w#((K)(V), flip())"),
    ("func w#(v K, b int) (K, int) { return v, b }", "w#(V, flip())"),
    ("func w#() (K, int) { return V, flip() }", "w#()"),
    ("func w#() (K, int) { if n > 5 { panic(n) }; return V, flip() }", "_, b := w#(); print(b)"),
    ("func w#() (v K, b int) { if n > 5 { return }; return V, flip() }", "_, b := w#(); print(b)"),
    ("func w#(on bool) { var v K; var b int; v, b = V, flip(); if on { _ = v }; print(b) }", "w#(false)"),
    ("func w#(on bool) { var v K; v, b := V, flip(); if on { _ = v }; print(b) }", "w#(false)"),
    ("func w#(on bool) { var v, b any = (K)(V), flip(); if on { _ = v }; _ = b }", "w#(false)"),
    ("func w#() (K, int, bool) { if n < 5 { return V, flip(), false }; return V, 0, true }",
     "if _, b, ok := w#(); !ok { print(b); return }"),
    ("func w#() (K, int, bool) { if n > 5 { return V, 0, false }; return V, flip(), true }",
     "_, b, ok := w#(); if !ok { return }; print(b)"),
    ("func w#() (v K, ok bool) { if n > 5 { return v, false }; return v, true }",
     "var v K; var b int; v, b = V, flip(); print(b); v, ok := w#(); if !ok { _ = v; return }"),
]


def cases():
    for kind, value in VALUES:
        for way in WAYS:
            wrapper, call = (part.replace("V", value).replace("K", kind) for part in way)
            yield from ((wrapper, f"n = {start}; {call}") for start in (0, 1))

    # An untyped shift takes its type from its place. As an int, this one would divide by zero.
    yield "func w#(v uint64) {}", "n = 63; w#(1 / (1<<n>>n + 1))"
    yield "func w#() uint64 { return 1 / (1<<n>>n + 1) }", "n = 63; w#()"


for options in [], ["--fold"]:
    assert (reasons := compare.check(PRELUDE, list(cases()), options=options).reasons) == [], reasons
