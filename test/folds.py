#!/usr/bin/env python3
"""Folds each kind of wrapper into each kind of caller, with each kind of handler.

Each case runs with arguments that make it fail in each way, and succeed. The report has to show that
it was folded, or for those that can't be, that it wasn't.
"""
import itertools
import re

import compare

PRELUDE = """import ("errors"; "fmt")

type E struct{ n int }
type Box struct{ n int; err error }

var g int
var last error
var bad = errors.New("bad")

func (e *E) Error() string { if e == nil { return "nil E" }; return fmt.Sprint("E", e.n) }
func (e *E) String() string { g++; return "e" }
func tick() int { g++; print("t", g, " "); return g }
func try(a int) (int, error) { if a == 3 { return tick(), bad }; return tick(), nil }
func typed(a int) (int, *E) { if a == 3 { return 0, &E{3} }; return 1, nil }
func show(values ...any) int { print(fmt.Sprintf("%#v ", fmt.Sprint(values...))); return len(values) }
func same[T any](value T) T { return value }
func all(yield func(int) bool) { defer tick(); yield(1) }
func each(f func(int)) { for a := range 5 { func() { defer func() { show(recover() != nil, g, last) }(); f(a) }() } }
"""

# Each is the rest of a function after its parameter, a.
WRAPPERS = [
    '(int, error) { if a == 0 { return a, errors.New("zero") }; if a == 1 { return tick(), bad }; return a, nil }',
    '(int, error) { if a == 0 { return g, fmt.Errorf("%v %d", &E{}, tick()) }; return g, nil }',
    "(int, error) { n, err := try(a); if err != nil { return n, err }; x := n; return x, err }",
    "(int, error) { for i := range 3 { switch { case i == a: return i, &E{g} } }; return try(a) }",
    "(int, error) { select { default: if a == 1 { return 1 / (a - 1), bad } }; return typed(a) }",
    "(n int, err error) { n = a; if n, err = try(a); err != nil { return }; n++; return }",
    "(n int, _ error) { up := func() int { n++; return n }; if a < 2 { return up(), &E{up()} }; return up(), nil }",
    "(int, error) { if a == 0 { goto fail }; if a > 1 { goto done }; return 1, bad\nfail: return 2, bad\ndone: return 3, nil }",
    "(int, error) { switch err := any(a).(type) { case int: if err == 2 { return err, bad } }; return 4, nil }",
]
UNFOLDABLE = [
    "(int, error) { for n := range all { if a == n { return n, bad } }; return 0, nil }",
    "(int, error) { if a == 0 { return typed(a) }; return 0, nil }",
    "(n int, err error) { if n, err = try(a); err != nil { func() { err = nil }(); return }; return }",
    "(int, error) { if a == 0 { return 0, last }; last = bad; return 0, nil }",
]

# Each is the body of a function with the parameter a, and the results out and result.
CALLERS = [
    "n, err := CALL; if err != nil { HANDLER }; show(n)",
    "n, err := CALL; if err != nil { HANDLER }; show(n, err)",
    "if n, err := CALL; err != nil { _ = n; HANDLER }",
    "var n int; var err error; if a > 3 {} else if n, err = CALL; err != nil { HANDLER }; show(n)",
    "var n int; var err error; defer func() { show(n, err) }(); n, err = CALL; if err != nil { HANDLER }",
    "n, err := 0, last; p := &n; n, err = CALL; if err != nil { *p++; HANDLER }; show(*p)",
    "n, err := tick(), last; func() (out int, result error) { for range 1 { n, err = CALL; if err != nil { HANDLER } }; return }(); show(n, err)",
    "n, err, list := 1, last, []int{0, 0}; list[tick()&1], err = CALL; if err != nil { show(list); HANDLER }; show(n, list)",
    "n, err := 1, any(nil); n, err = CALL; if err != nil { show(n, err); break }; show(n)",
    "n, err := 1, last; out, result = CALL; if result != nil { HANDLER }; show(n, err)",
    "n, err := 1, last; g, last = CALL; if last != nil { HANDLER }; show(n, err)",
    "n, err := 1, last; if a == 4 { goto skip }; a, err = CALL; if err != nil { HANDLER }\nskip: show(n, a)",
    "n, err := 1, last\nagain: n, err = CALL; if err != nil { if a--; a > 0 { goto again }; return n, err }; show(n)",
    "switch n, err := 0, last; { default: n, err = CALL; if err != nil { HANDLER }; fallthrough; case a > 9: show(n) }",
]
HANDLERS = [
    "return n, err", "show(tick(), err, n); continue", "show(n); break", "out, a = n, 9; panic(err)",
    "defer show(n, err); return 7, nil",
]

# These have types of their own. Each has a wrapper, its caller's statements, and whether it's folded.
OTHERS = [
    ("(a int) *E { if a == 0 { return &E{} }; return nil }", "var err error; if err = CALL; err != nil { show(err); break }", True),
    ("(a int) (int8, bool) { if a == 0 { return 100, false }; return 1, true }", "if n, ok := CALL; !ok { show(n + n, ok); break }", True),
    ("(a int) (float64, bool) { if a == 0 { return 0, false }; return 1, a > 2 }", "if n, ok := CALL; !ok { show(-n, 1/n); break }", True),
    ("[T any](a T) (z T, err error) { if g++; g&1 == 0 { return z, bad }; return a, nil }", "n, err := CALL; if err != nil { show(n); break }; show(n)", True),
    ("(a int) (func(int) int, error) { if a == 0 { return same, bad }; return same, nil }", "f, err := CALL; if err != nil { show(f(1)); break }; show(f(2))", True),
    ("(a int) (Box, error) { if a == 0 { return Box{n: a}, bad }; return Box{}, nil }", "if b, err := CALL; err != nil { if b == (Box{}) { show() }; break }", True),
    ("(a int) (*[2]int, error) { if a == 0 { return nil, bad }; return nil, nil }", "if p, err := CALL; err != nil { show(len(p)); show(p[0]); break }", True),
    ("(a int) (Box, error) { if a == 0 { return Box{}, bad }; return Box{}, nil }", "if b, err := CALL; err != nil { b.n++; show(b); break }", True),
    ("(a int) (int, error) { if a == 0 { return g, bad }; return 0, nil }", "g := 5; if n, err := CALL; err != nil { show(n, g); break }", True),
    ("(a int) (error, error) { if a == 0 { return bad, nil }; return nil, bad }", "var err error; p := &err; if err, *p = CALL; err != nil { show(); break }", False),
    ("(a int) error { if a < 2 { return bad }; if a == 2 { return bad }; return nil }",
     "if err := CALL; err != nil { type U int; show(kept == any(U(0))); kept = U(0); break }", False),
]


def case(wrapper, statements):
    caller = f"func f#(a int) (out int, result error) {{\nfor range 2 {{\n{statements}\n}}\nreturn\n}}"
    return (f"var kept# any\nfunc w#{wrapper}\n" + caller.replace("CALL", "w#(a)").replace("kept", "kept#"),
            "g, last = 0, nil; each(func(a int) { show(f#(a)) })")


bodies = sorted({caller.replace("HANDLER", handler) for caller in CALLERS for handler in HANDLERS})
wanted = [("(a int) " + wrapper, body, True) for wrapper, body in itertools.product(WRAPPERS, bodies)]
wanted += [("(a int) " + wrapper, body, False) for wrapper, body in itertools.product(UNFOLDABLE, bodies[::5])]
wanted += OTHERS
result = compare.check(PRELUDE, [case(wrapper, body) for wrapper, body, _ in wanted], options=["--fold"])
assert result.reasons == []
folded = set(map(int, re.findall(r"w(\d+): expanded 1 call \(1 folded\), and removed it", result.report)))
wrong = [each for number, each in enumerate(wanted) if each[2] != (number in folded)]
assert not wrong, f"{len(wrong)} cases were wrongly folded or not, such as {wrong[:5]}"
