#!/usr/bin/env python3
"""Has a conversion written to each type of up to three layers, in each way that one can come about."""
import itertools

import compare

PRELUDE = 'import "reflect"\n\nfunc show(v any) { print(reflect.TypeOf(v).String(), " ") }'

LAYERS = ["[]%s", "*%s", "map[int]%s", "chan %s", "<-chan %s", "chan<- %s", "func() %s", "func(%s)", "func() (n %s)"]
CORES = ["int", "func()", "func /* ) */ ()", "struct{ n int \")\" }", "func(struct{ n int \"(\" })"]

# X is the whole type. It's also the outermost layer Y around T, which is a type parameter for Z.
WAYS = [
    ("func w#() X { return nil }", "show(w#())"),
    ("func w#(a X) { show(a) }", "w#(nil)"),
    ("func w#(a, b X) { a, b = b, a; show(a) }", "w#(nil, nil)"),
    ("func w#(a ...X) { show(a) }", "w#()"),
    ("func w#[T X]() { show(T(nil)) }", "w#[X]()"),
    ("func w#[T any]() Y { return nil }", "show(w#[Z]())"),
    ("func w#[T any]() { show(CONVERT(nil)) }", "w#[Z]()"),
]


def cases():
    for outer, inner, core in itertools.product(LAYERS, ["%s"] + LAYERS, CORES):
        if inner != "%s" and core not in CORES[:2]:
            continue
        # The wrapper's own conversion has parentheses only if it needs them.
        convert = outer % "T" if outer.startswith(("[]", "map", "chan")) else f"({outer % 'T'})"
        parts = {"X": outer % (inner % core), "Y": outer % "T", "Z": inner % core}
        for way in WAYS:
            yield tuple("".join(parts.get(c, c) for c in text.replace("CONVERT", convert)) for text in way)


assert (reasons := compare.check(PRELUDE, list(cases())).reasons) == [], (len(reasons), set(reasons))
