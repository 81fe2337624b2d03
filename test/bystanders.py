#!/usr/bin/env python3
"""Checks that code which never names a wrapper neither changes a result nor makes it slow.

Each shape takes a round for each of its calls. Beside 30,000 other lines, it has to come out as
it does alone, and take about as long as it does alone plus a single call beside those lines.
To try other random programs, run it as: PROGRAM=... bystanders.py FIRST_SEED COUNT
"""
import random
import sys

import random_folds
import random_programs
from packages import Package

PRELUDE = """package main

import "log"

type Host struct { Port *int; Name *string }

func ptr[T any](v T) *T { return &v }
func same(s string) string { return s }
func say(s string) { log.Print(s) }
func next(n int) int { log.Print(n); return n + 1 }
func pick(n int, on bool) int { if on { return next(n) }; return n }
func (h Host) with(n int) Host { h.Port = &n; return h }
"""
NAMES = ["ptr", "same", "say", "next", "pick", "Host.with"]


def numbered(pattern, count, separator=""):
    return separator.join(pattern.replace("#+1", str(n + 1)).replace("#", str(n)) for n in range(count))


SHAPES = {
    "table": "_ = []Host{\n" + numbered('{ptr(#), ptr("db-#")},\n', 100) + "}",
    "sum": "println(" + numbered('same("#")', 200, " + ") + ")",
    "switch": "switch len(``) + *new(int) {\n" + numbered('case #:\nlog := "#"\nsay(log)\n', 200) + "}",
    "effects": "_ = map[int]int{\n" + numbered("next(#): pick(#, true),\n", 70) + "}",
    "methods": "_ = Host{}" + numbered(".with(#)", 200),
    "nested": "println(" + "next(" * 100 + "0" + ")" * 100 + ")",
}

# Each has a use for main to make, and the lines. They're in main's file if they don't start one.
OTHERS = {
    "apart": ("", "package main\n" + numbered("func f#(n int) int {\nn++\nreturn n * 2\n}\n\n", 6000)),
    "beside": ("", numbered("var v# = f#(1)\n\nfunc f#(n int) int {\nreturn n * 2\n}\n", 6000)),
    "called": ("f0(1)", "package main\nfunc f6000(int) int { main(); return 0 }\n"
               + numbered("func f#(n int) int {\nn++\nreturn f#+1(n)\n}\n\n", 6000)),
    "methods": ("", "package main\n" + numbered("func (h Host) M#(n int) int {\nn++\nreturn n * 2\n}\n\n", 6000)),
    "listed": ("_ = all", f"package main\nvar all = []any{{{numbered('f#, ', 6000)}}}\n"
               + numbered("func f#(n int) int {\nn++\nreturn n * 2\n}\n\n", 6000)),
}


def files_of(statement, use, lines):
    main = f"{PRELUDE}\nfunc main() {{\n{use}\n{statement}\n}}\n\n"
    return {"main.go": main, "rest.go": lines} if lines.startswith("package") else {"main.go": main + lines}


for (shape, statement), kind in zip(SHAPES.items(), [*OTHERS, *OTHERS]):
    use, lines = OTHERS[kind]
    alone = Package(files_of(statement, use, "package main\nvar all []any\nfunc f0(int) int { panic(0) }")).expand(NAMES)
    single = Package(files_of("say(``)", use, lines)).expand(NAMES)
    beside = Package(files_of(statement, use, lines)).expand(NAMES)
    assert beside.package.read("main.go").startswith(alone.package.read("main.go")), f"{shape}, {kind}"
    assert beside.report == alone.report, f"{shape}, {kind}"
    fair = alone.seconds + single.seconds
    assert beside.seconds < 3 * fair, f"{shape}, {kind}: {beside.seconds:.1f} s, against {fair:.1f}"

# Random programs have the most ways for one function to bear on how another is expanded.
first, count = map(int, sys.argv[1:] or [0, 2])
for seed in range(first, first + count):
    program, options = [(random_programs.program, []), (random_folds.program, ["--fold"])][seed % 2]
    files, names = program(random.Random(seed))
    alone = Package(files).expand(names, options)
    beside = Package(files | {"rest.go": OTHERS["apart"][1]}).expand(names, options)
    assert all(beside.package.read(name) == alone.package.read(name) for name in files), f"seed {seed}"
    assert beside.report == alone.report, f"seed {seed}"
