#!/usr/bin/env python3
"""Tries each way for a value to become a constant in each operation that Go treats differently then.

Constants are exact, take their type from what's beside them, and have no negative zero.
"""
import compare

PRELUDE = """import ("fmt"; "unsafe")

var _ = unsafe.Sizeof(0)

func show(v any) { print(fmt.Sprintf("%T %v", v, v)) }
"""

# X is an int. Go treats the first few alike, as long as X keeps its type.
TYPED = ["X / 7.0", "X + 0.0", "X + 'a'", "^X"]
OPERATIONS = TYPED + [
    "-float64(X)", "float32(X) * -1", "float64(X) / -1", "-(float64(X) + 0)", "-complex(float64(X), 0)",
    "-max(float64(X), -1)", "1<<X == 0", "(1<<X)>>62", "1<<X / 4",
    "X * (1 << 62) / 4", "-uint(X)", "int8(X + 100)", "1 / float64(X)",
]

# A wrapper and a statement that come to the operation OP, with X as the number N.
PLAIN = [
    ("() int { return N }", "OP", "w#()"), ("(a int) int { return a }", "OP", "w#(N)"),
    ("(a int) any { return OP }", "w#(N)", "a"), ("() (int, int) { return N, -1 }", "OP", "max(w#())"),
    ("(a string) any { return OP }", 'w#("TEXT")', "len(a)"), ('() string { return "TEXT" }', "OP", "len(w#())"),
    ("[T int]() T { return N }", "OP", "w#[int]()"), ("[T int]() T { return T(N) }", "OP", "w#[int]()"),
    ("[T int](a T) any { return OP }", "w#(N)", "int(a)"),
]

# These have no parameter or result that could go in a variable, so their calls may be left.
FORCED = [
    ("[T int]() any { return OP }", "w#[int]()", "int(T(N))"),
    ("[T float64]() any { return OP }", "w#[float64]()", "int(T(N) + T(0))"),
    ("[A [N]byte]() any { var a A; return OP }", "w#[[N]byte]()", "len(a)"),
    ("[A any]() any { var a A; return OP }", "w#[[N]byte]()", "int(unsafe.Sizeof(a))"),
    ("() [N]byte { return [N]byte{} }", "OP", "len(w#())"),
]
PANICKING = [
    ("[A [N]byte]() any { var p *A; return OP }", "w#[[N]byte]()", "len(*p)"),
    ("[A [N]byte]() any { var rows []A; return OP }", "w#[[N]byte]()", "cap(rows[1])"),
    ("[A [N]byte]() any { var p *A; n := 0; for range *p { n++ }; return OP }", "w#[[N]byte]()", "n"),
    ("[A [N]byte]() any { var rows []A; n := 0; for i := range rows[1] { n += i }; return OP }", "w#[[N]byte]()", "n"),
]


def cases(ways, operations):
    for wrapper, shown, operand in ways:
        for operation in operations:
            for n in 0, 64:
                wrapper_text, shown_text = (
                    part.replace("OP", operation.replace("X", operand)).replace("TEXT", "a" * n).replace("N", str(n))
                    for part in (wrapper, shown))
                yield f"func w#{wrapper_text}", f"show({shown_text})"


compare.check(PRELUDE, [*cases(FORCED, OPERATIONS), *cases(PANICKING, TYPED)])
assert (reasons := compare.check(PRELUDE, [*cases(PLAIN, OPERATIONS), *cases(FORCED, TYPED)]).reasons) == [], reasons
