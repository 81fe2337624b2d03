#!/usr/bin/env python3
"""Checks that an argument keeps the value that it had at the call, in each version of Go.

A closure makes the call in a goroutine. The wrapper waits there while the variable is changed in
each way that Go has, and only then looks at its parameter.
"""
import compare

PRELUDE = """package main

type Box struct{ n int }

// Each goroutine waits on a channel of its own, so that they go on in the order that they started.
var entered, done = make(chan chan bool), make(chan bool)
var releases []chan bool

func (b *Box) bump() { b.n++ }
func wait() { release := make(chan bool); entered <- release; <-release }
func start(f func()) { go func() { f(); done <- true }(); releases = append(releases, <-entered) }
func finish() { for _, release := range releases { release <- true; <-done }; releases = nil }
func ready() chan int { c := make(chan int, 2); c <- 1; c <- 2; close(c); return c }

func plain(n int) { wait(); print(n) }
func twice(n int) { print(n); wait(); print(n) }
func layered(n int) { plain(n) }
func flagged(n int, on bool) { if on { wait() }; print(n) }
func late(n int) int { wait(); return n }
func checked(n int) (int, bool) { wait(); if n > 0 { return n, false }; return 0, true }
func (b Box) method() { wait(); print(b.n) }
"""
NAMES = ["plain", "twice", "layered", "flagged", "late", "checked", "Box.method"]

# START runs the closure, and each has an int for that to pass.
CHANGES = [
    ("for v := range []int{1, 2} { START }", "v"), ("for _, v := range []int{1, 2} { START }", "v"),
    ("for k, v := range [2]int{1, 2} { START }", "k + v"), ("for v := range ready() { START }", "v"),
    ('for _, v := range "ab" { START }', "int(v)"), ("for _, v := range []Box{{1}, {2}} { START }", "v.n"),
    ("for _, v := range []*Box{{1}, {2}} { START }", "v.n"),
    ("for _, v := range []int{1, 2} { func() { START }() }", "v"),
    ("var v int; for _, v = range []int{1, 2} { START }", "v"), ("for v := 1; v < 3; v++ { START }", "v"),
    ("v := 1; START; v = 2", "v"), ("v := 1; START; (v) += 2", "v"), ("v := 1; START; v, u := 2, 3; _ = u", "v"),
    ("v := 1; START; select { case v = <-ready(): v++ }", "v"), ("v := 1; START; func() { v++ }()", "v"),
    ("v := 1; p := &v; START; *p = 2", "v"), ("v := Box{1}; START; v.n = 2", "v.n"),
    ("v := Box{1}; START; v.bump()", "v.n"), ("v := [1]int{1}; START; copy(v[:], []int{2})", "v[0]"),
    ("func() (v int) { v = 1; START; return 2 }()", "v"), ("func() (v int) { START; return 2 }()", "v"),
    ("n := 0; again: v := n; START; if n++; n < 2 { goto again }", "v"),
]
CALLS = ["plain(V)", "twice(V)", "layered(V)", "flagged(V, true)", "print(late(V))", "Box{V}.method()",
         "if n, ok := checked(V); !ok { print(n); return }"]

cases = [change.replace("START", f"start(func() {{ {call.replace('V', value)} }})")
         for change, value in CHANGES for call in CALLS]
runs = [f"runCase(`{case}`, func() {{ defer finish(); {case} }})" for case in cases]
main = "\n".join(["package main", compare.RUNNER, "func main() {", *runs, "}"])
for version, constraint in ("1.24", ""), ("1.21", ""), ("1.24", "//go:build go1.21\n\n"):
    files = {"wrappers.go": PRELUDE, "main.go": constraint + main}
    assert (reasons := compare.check_files(files, NAMES, version=version, options=["--fold"]).reasons) == [], reasons
