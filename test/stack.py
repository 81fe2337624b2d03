#!/usr/bin/env python3
"""Looks up the stack in each way, by each count, from under layers of wrappers.

The program prints the statement that Go points it at, which has to be the same one or its copy.
"""
import itertools

import compare

PRELUDE = """import ("log"; . "log"; "os"; "runtime"; "strconv"; "strings")

type T struct{}
type Service struct{ *log.Logger }
type Screen struct{}

var logger, pcs, n = log.New(Screen{}, "", log.Llongfile), make([]uintptr, 1), 0

func init() { log.SetOutput(Screen{}); SetFlags(log.Llongfile) }
func show(_ uintptr, file string, line int, _ bool) {
	text, _ := os.ReadFile(file)
	print(strings.Join(strings.Fields(strings.Split(string(text), "\\n")[line-1]), ""))
}
func showFirst(int) { frame, _ := runtime.CallersFrames(pcs).Next(); show(0, frame.File, frame.Line, true) }
func pair(n int) (int, string) { return n, "" }
func (Screen) Write(entry []byte) (int, error) {
	parts := strings.Split(string(entry), ":")
	line, _ := strconv.Atoi(parts[1])
	show(0, parts[0], line, true)
	return len(entry), nil
}
"""

# A statement, by how much its N is more than the functions that it skips, and whether N can be read from it.
LOOKS = [
    ("show(runtime.Caller(N))", 0, True), ("showFirst(runtime.Callers(N, pcs))", 1, True),
    ('log.Output(N, "")', 1, True), ('(log.Output)(N, "")', 1, True), ('Output(N, "")', 1, True),
    ('logger.Output(N, "")', 1, True), ('Service{logger}.Output(N, "")', 1, True),
    ('(*log.Logger).Output(logger, N, "")', 1, True), ('var l = any(logger).(L)\nl.Output(N, "")', 1, True),
    ("log.Output(pair(N))", 1, False), ('var out = logger.Output\nout(N, "")', 1, False),
]
COUNTS = [("%d", True), ("(%d.0 + 1 - 1)", True), ("n + %d", False)]

# The innermost comes first. Each has the name to choose it by, its heading and a call to it.
LAYERS = [
    ("a", "a#[L interface{ Output(int, string) error }]()", "a#[*log.Logger]()"), ("b", "b#()", "b#()"),
    ("T.c", "(T) c#()", "T{}.c#()"), ("d", "d#(int)", "d#(1)"),
]

cases, left = [], 0
for (look, extra, is_readable), (count, is_constant), skipped in itertools.product(LOOKS, COUNTS, range(len(LAYERS) + 1)):
    statement, declarations = look.replace("N", count % (skipped + extra)), []
    for _, heading, call in LAYERS:
        declarations.append(f"func {heading} {{\n{statement}\n}}")
        statement = call
    cases.append(("\n".join(declarations), statement))
    left += max(skipped, "runtime" in look) if is_readable and is_constant else len(LAYERS)

# Just the calls to the wrappers that are skipped, or that use package runtime themselves, are left.
reasons = compare.check(PRELUDE, cases, [name for name, _, _ in LAYERS]).reasons
assert set(reasons) == {"it looks at the call stack, which would have one frame fewer"}, set(reasons)
assert len(reasons) == left, (len(reasons), left)
