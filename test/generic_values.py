#!/usr/bin/env python3
"""Passes and returns generic functions that get their type arguments from where they're put."""
import compare

PRELUDE = """import ("cmp"; "fmt"; "time")

var _, _ = cmp.Compare[int], time.Now

func kind[A any](a, b A) int { print(fmt.Sprintf("%T ", &a)); return 0 }
func kinds[A, B any](a A, b B) int { print(fmt.Sprintf("%T %T ", &a, &b)); return 0 }
func use[A any](f func(A, A) int) { var zero A; f(zero, zero) }
func next() int { print("next "); return 1 }
"""

TYPES = ["int", "float64", "int8", "time.Duration"]
FUNCTIONS = ["kind", "kind[T]", "kinds", "kinds[T]", "kinds[T, T]", "cmp.Compare"]

# F is a function of two Ts.
WRAPPERS = [
    ("(f F) { print(f(1, 2)) }", "w#(X)"), ("(f F) { print(f(1, 2), f(3, 4), f == nil) }", "w#(X)"),
    ("(f F) { use(f) }", "w#(X)"), ("(f F) { g := f; g(1, 2) }", "w#(X)"), ("(f F) {}", "w#(X)"),
    ("(f F, n int) { f(1, 2); func() { f(T(n), 2) }() }", "w#(X, next())"),
    ("(fs ...F) { fs[1](1, 2) }", "w#(X, X)"), ("(f F) F { return f }", "w#(X)(1, 2)"),
    ("[V any](f func(V, V) int, v V) { f(v, v); use(f) }", "w#[T](X, 1)"),
    ("() F { return X }", "w#()(1, 2)"), ("() F { return X }", "f := w#(); f(1, 2)"),
    ("() (F, int) { return X, 1 }", "f, _ := w#(); f(1, 2)"),
    ("(n int) F { if n > 0 { return X }; return nil }", "w#(next())(1, 2)"),
]


def cases():
    for kind in TYPES:
        for function in FUNCTIONS:
            for parts in WRAPPERS:
                wrapper, call = (part.replace("F", "func(T, T) int").replace("X", function).replace("T", kind)
                                 for part in parts)
                yield f"func w#{wrapper}", call


assert (reasons := compare.check(PRELUDE, list(cases())).reasons) == [], reasons
