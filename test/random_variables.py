#!/usr/bin/env python3
"""Draws packages whose variables are set by way of wrappers with flags.

Each has to print what it did. A branch that flags rule out has to be gone or reported, and has to be
gone if at most one variable does anything as it's set, and that one has no way to see the others.
To try others than the usual ones, run it as: PROGRAM=... random_variables.py FIRST_SEED COUNT
"""
import random
import re
import sys

import compare

PRELUDE = """package main

import "errors"

type Peeker interface{ peek() int }
type Command struct{ run func() int }

var _ = errors.New
var hook Peeker = Command{}

func (Command) peek() int { return 0 }
func say(name string, n int) int { println(name, n); return n + 1 }
func call(run func() int) int { return run() }
func keep(p Peeker) int { hook = p; return 1 }
"""

# A value, and an int that shows whether a variable V has it yet. F is a function, and E an earlier
# variable. The methods of P and K look at any variable, where Go can't see that they do.
IDLE = [
    ("7", "V"), ('"KILL"', "len(V)"), ('map[string]func() int{"run": F}', "len(V)"), ("[]Command{{F}}", "len(V)"),
    ("&Command{run: F}", "count(V != nil)"), ("func() int { return F() }", "count(V != nil)"),
    ('errors.New("no")', "count(V != nil)"), ("[]any{E, F}", "len(V)"),
]
BUSY = [("F()", "V"), ("call(F)", "V"), ('say("V", 0)', "V")]
PRYING = [("Peeker(P{}).peek()", "V"), ("Peeker(K).peek()", "V"), ("keep(P{})", "V"), ("hook.peek()", "V")]

# Wrappers whose DEAD is ruled out. The last can't lose it, since `_ = 1<<63 | 1<<n` overflows.
WRAPPERS = [
    "func W(force bool) { if force { DEAD }; println(`W`) }",
    "func W(force bool) { if !force { println(`W`); return }; DEAD }",
    "func W(force bool) { Winner(force) }\nfunc Winner(force bool) { if force { DEAD } }",
    "func W(force bool) { Winner(force) }\nfunc Winner(force bool) { func() { if force { DEAD } }() }",
    "func W(force bool) { n := 1; var mask uint64; mask = 1<<63 | 1<<n; Winner(force); if force { _ = mask; DEAD } }\n"
    "func Winner(force bool) { if force { DEAD } }",
]


def group(rng, prefix, is_harmless):
    """Returns the declarations of some variables and their code, and what shows their values.

    A variable's code names only those with lower numbers, so that there's no cycle.
    """
    kinds = IDLE if is_harmless else IDLE + BUSY * 3 + PRYING * 2
    choices = [rng.choice(kinds) for _ in range(rng.randint(2, 6))]
    looks = [look.replace("V", f"{prefix}v{n}") for n, (_, look) in enumerate(choices)]
    variables, code = [], []
    for n, (value, _) in enumerate(choices):
        name, earlier, calls = f"{prefix}v{n}", looks[:n] or ["0"], []
        for at in range(rng.randint(1, 2)):
            wrapper = rng.choice(WRAPPERS[:-1] if is_harmless else WRAPPERS)
            code.append(wrapper.replace("W", f"{name}w{at}").replace("DEAD", f'say("dead", {rng.choice(earlier)})'))
            calls += [f"{name}w{at}(false)"] * rng.randint(1, 2)
        code += [f"func {name}f() int {{ {'; '.join(calls)}; return say(`{name}f`, {rng.choice(earlier + ['0'] * n)}) }}",
                 f"type {name}p struct{{}}\nfunc ({name}p) peek() int {{ return say(`{name}p`, {rng.choice(looks)}) }}",
                 f"type {name}t int\nconst (\n_ {name}t = iota\n{name}k\n)",
                 f"func ({name}t) peek() int {{ return say(`{name}t`, {rng.choice(looks)}) }}"]
        words = {"V": name, "F": f"{name}f", "P": f"{name}p", "K": f"{name}k",
                 "E": f"{prefix}v{rng.randrange(n)}" if n else "0"}
        variables.append(f"var {name} = " + re.sub(r"\b[VFPKE]\b", lambda word: words[word[0]], value))
    rng.shuffle(variables)
    return variables, code, looks


def check(seed):
    rng, is_harmless = random.Random(seed), seed % 3 == 0
    groups = [group(rng, f"g{number}", is_harmless) for number in range(12)]
    variables, code, looks = ([line for each in groups for line in each[part]] for part in range(3))
    variables.insert(rng.randrange(len(variables)), 'var _ = say("once", 0)')
    ending = f"func count(b bool) int {{ if b {{ return 1 }}; return 0 }}\nfunc main() {{ println({', '.join(looks)}) }}\n"
    text = "\n".join([PRELUDE, *variables, *code, ending])
    result = compare.check_files({"main.go": text}, re.findall(r"func (\w+w\d\w*)\(", text))
    lines, reasons = result.package.read("main.go").splitlines(), result.reasons
    places = re.findall(r"main.go:(\d+):(\d+): kept a ruled-out", result.report)
    dead = sum(line.count('"dead"') for line in lines)
    assert reasons == [] and dead == len(set(places)) == len(places), f"seed {seed}: {dead} stay, {len(places)} reported"
    assert all(re.match(r"if !?(false|force)", lines[int(line) - 1][int(column) - 1:]) for line, column in places), seed
    assert not (is_harmless and dead), f"seed {seed}: {dead} stay, though the order can't matter"


first, count = map(int, sys.argv[1:] or [0, 12])
for each_seed in range(first, first + count):
    check(each_seed)
