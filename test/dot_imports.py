#!/usr/bin/env python3
"""Copies each kind of dot-imported name into files that know its package by each kind of name."""
import itertools

import compare

# A path, its package's name, one of its values, and a wrapper that has the local variable {v}.
WRAPPERS = [
    ("strings", "strings", "Clone", 'w#(n int) int { {v} := Repeat("a", n); return len(ToUpper({v})) }'),
    ("strings", "strings", "Clone", "w#({v} int) int { {v}++; var b struct{ Builder }; return b.Builder.Len() + {v} }"),
    ("math", "math", "Abs", "w#(n int) int { return int(Pi * float64(n)) }"),
    ("os", "os", "Args", "w#(n int) int { {v} := &Args; return len(*{v}) + n }"),
    ("image", "image", "Pt", "w#(n int) int { if {v} := (Point{X: n}); {v} != (Point{}) { return {v}.X }; return 0 }"),
    ("time", "time", "Now", "w#(n Duration) Month { return Month(n) + March }"),
    ("slices", "slices", "Max[[]int]", "w#[T int](n T) T { return Max([]T{n, 1}) + Min[[]T]([]T{n}) }"),
    ("math/rand/v2", "rand", "Int", "w#(n uint64) int { {v} := NewPCG(n, n); return New({v}).IntN(99) }"),
    ("unsafe", "unsafe", "Pointer(nil)", "w#(n int) int { return int(Sizeof(Pointer(nil))) + n }"),
]

# What the caller's file has, and what comes before the call.
CALLERS = [
    ("", ""), ('import _ "{path}"', ""), ('import other "{path}"; var _ = other.{value}', ""),
    ('import . "{path}"; var _ = {value}', ""), ('import . "bytes"; var _ = ToUpper', ""),
    ("", "{name} := 1; defer print({name})"), ("", "ToUpper, Pi, Point := 1, 2, 3; print(ToUpper, Pi, Point)"),
]


def check(callers, declarations=""):
    files, cases = {}, list(itertools.product(WRAPPERS, callers, [False, True]))
    for number, ((path, name, value, wrapper), caller, has_clash) in enumerate(cases):
        heading, before = (part.format(path=path, name=name, value=value) for part in caller)
        wrapper = wrapper.replace("{v}", name if has_clash else "v").replace("#", str(number))
        files[f"w{number}.go"] = f'package main\nimport . "{path}"\nfunc {wrapper}\n'
        files[f"f{number}.go"] = f"package main\n{heading}\nfunc f{number}() {{ {before}; println(w{number}(2)) }}\n"
    calls = "; ".join(f"f{number}()" for number in range(len(cases)))
    files["main.go"] = f"package main\n{declarations}\nfunc main() {{ {calls} }}\n"
    result = compare.check_files(files, [f"w{number}" for number in range(len(cases))])
    assert result.reasons == [], (len(result.reasons), set(result.reasons))
    for number in range(len(cases)):
        assert result.package.read(f"w{number}.go") == "package main\n"


check(CALLERS + [('import "{path}"; var _ = {name}.{value}', ""), ('import {name} "errors"; var _ = {name}.New', "")])

# A dot import leaves the package's name free for the package's own declarations.
check(CALLERS, "var strings, math, os int; type image int; func time() {}; const slices, rand, unsafe = 1, 2, 3")
