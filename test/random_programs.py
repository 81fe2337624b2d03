#!/usr/bin/env python3
"""Expands the wrappers in random Go programs, and checks that each prints what it did before.

The programs share a few names everywhere, and log every side effect. To try others than the usual
ones, run it as: PROGRAM=... random_programs.py FIRST_SEED COUNT
"""
import os
import random
import re
import subprocess
import sys

PRELUDE = """package main

type T struct{ n int }
type Outer struct{ *T }

var g, h = 1, 2
var shared = &T{3}
var list = []int{4, 5, 6, 7}

func tick(n int) int { g, h, shared.n, list[1] = g+1, h+n, shared.n^n, g; print("t", n, " "); return g % 7 }
func peek() int      { return g + shared.n }
func note(ns ...int) int { for _, n := range ns { print(n, ",") }; return len(ns) }
func pair() (int, int) { return tick(1), tick(2) }
func ready() chan int { c := make(chan int, 1); c <- tick(3); return c }
func number(b bool) int { if b { return 1 }; return 0 }
func run(f func()) { defer func() { println(recover() != nil, g, h, shared.n) }(); f() }
"""
NAMES = ["a", "b", "c", "g", "h", "tmp", "result", "a2", "arg"]
KINDS = ["int", "int", "int", "int", "int8", "float64", "bool", "*T"]


class Writer:
    """Writes one function. Its scopes map each variable's name to its type."""

    def __init__(self, rng, wrappers, parameters, results, has_named_results=False):
        self.rng, self.wrappers, self.results = rng, wrappers, results
        self.has_named_results = has_named_results
        self.scopes = [{"g": "int", "h": "int", "shared": "*T"}, dict(parameters)]

    def variables(self, kind):
        visible = {name: its for scope in self.scopes for name, its in scope.items()}
        return [name for name, its in visible.items() if its == kind]

    def variable(self, kind, otherwise):
        return self.rng.choice(self.variables(kind) or [otherwise])

    def call(self, results, depth):
        fitting = [each for each in self.wrappers if results is None or each["results"] == results]
        if not fitting:
            return None
        wrapper = self.rng.choice(fitting)
        kinds = wrapper["parameters"] + ["int"] * self.rng.randrange(3) * wrapper["is_variadic"]
        arguments = ", ".join(self.argument(kind, depth - 1) for kind in kinds)
        if kinds == ["int", "int"] and self.rng.random() < 0.1:
            arguments = "pair()"
        receiver = self.rng.choice([self.expression("*T", 1), "(Outer{shared})", "(*shared)"])
        return f"{receiver + '.' if wrapper['is_method'] else ''}{wrapper['name']}({arguments})"

    def argument(self, kind, depth):
        constants = {"int": ["0", "3", "-2", "1 << 62"], "int8": ["100", "-1"],
                     "float64": ["0", "1", "0.1"], "bool": ["true"], "*T": ["shared"]}
        if self.rng.random() < 0.25:
            return self.rng.choice(constants[kind])
        return self.expression(kind, depth)

    def expression(self, kind, depth):
        """Returns an expression that isn't constant, so that it's sure to compile."""
        rng = self.rng
        if depth > 0 and rng.random() < 0.3 and (call := self.call([kind], depth)):
            return call
        if self.variables(kind) and (depth <= 0 or rng.random() < 0.3):
            return self.variable(kind, None)
        if depth < -1:
            return {"int": "shared.n", "bool": "(shared.n > 2)", "*T": "shared"}.get(kind, f"{kind}(shared.n)")

        def inner(of=kind):
            return self.expression(of, depth - 1)

        choices = {
            "int": [
                lambda: f"tick({rng.randrange(9)})", lambda: f"tick({inner()})", lambda: "peek()",
                lambda: f"{inner('*T')}.n", lambda: f"list[{inner()}&3]", lambda: "(<-ready())",
                lambda: f"({inner()} {rng.choice('+-*^')} {inner()})", lambda: f"({inner()}*4/8)",
                lambda: f"({inner()} / 2.0)", lambda: f"(- {inner()})", lambda: f"int({inner('int8')})",
                lambda: f"number({inner('bool')})", lambda: f"note({inner()}, {inner()})",
                lambda: f"func() int {{ {self.variable('int', 'shared.n')}++; return {inner()} }}()",
            ],
            "int8": [lambda: f"int8({inner('int')})", lambda: f"({inner()} + {inner()})", lambda: f"({inner()} / 3)"],
            "float64": [lambda: f"float64({inner('int8')})", lambda: f"({inner()} / 2)", lambda: f"(- {inner()})"],
            "bool": [
                lambda: f"({inner('int')} {rng.choice(['<', '==', '>='])} {inner('int')})",
                lambda: f"(1/{inner('float64')} < 2)", lambda: f"!{inner()}",
                lambda: f"({inner()} {rng.choice(['&&', '||'])} {inner()})",
            ],
            "*T": [lambda: "shared", lambda: f"(&T{{{inner('int')}}})"],
        }
        return rng.choice(choices[kind])()

    def observed(self, name, kind):
        return f"print({name}.n)" if kind == "*T" else f"print({name})"

    def block(self, depth, declared=None, may_return=True):
        self.scopes.append(dict(declared or {}))
        self.scopes.append({})
        lines = [self.statement(depth) for _ in range(self.rng.randrange(3))]
        if may_return and self.results is not None and self.rng.random() < 0.5:
            lines.append(self.exit())
        del self.scopes[-2:]
        return "\n".join(lines)

    def exit(self):
        is_shadowed = any(name in scope for scope in self.scopes[2:] for name in self.scopes[1])
        if self.has_named_results and not is_shadowed and self.rng.random() < 0.5:
            return "return"
        if self.results and self.rng.random() < 0.3 and (call := self.call(self.results, 2)):
            return f"return {call}"
        return "return " + ", ".join(self.argument(kind, 2) for kind in self.results)

    def declaration(self):
        rng, scope = self.rng, self.scopes[-1]
        name = rng.choice(NAMES)
        if name in scope:
            return f"{name} = {self.expression(scope[name], 2)}"
        others = [other for other in NAMES if other != name and scope.get(other, "int") == "int"]
        if others and rng.random() < 0.3:
            other, values = rng.choice(others), self.call(["int", "int"], 2) or "pair()"
            scope[name] = scope[other] = "int"
            return f"{name}, {other} := {values}\nnote({name}, {other})"
        kind = rng.choice(KINDS)
        value = self.expression(kind, 3)
        scope[name] = kind
        return rng.choice([f"{name} := ", f"var {name} = "]) + value + "\n" + self.observed(name, kind)

    def statement(self, depth):
        rng, name = self.rng, self.rng.choice(NAMES)

        def number():
            return self.expression("int", 2)

        def with_init(keyword, rest):
            value = number()
            self.scopes.append({name: "int"})
            text = f"{keyword} {name} := {value}; {rest()}"
            self.scopes.pop()
            return text

        def branches():
            return f"{self.expression('bool', 2)} {{\n{self.block(depth - 1)}\n}}"

        simple = [
            self.declaration, self.declaration, lambda: self.call(None, 3) or "tick(0)",
            lambda: self.call([], 3) or "tick(0)", lambda: f"note({number()}, {number()}, {number()})",
            lambda: f"{self.variable('int', 'shared.n')} {rng.choice(['=', '+='])} {number()}",
            lambda: f"{self.expression('*T', 1)}.n = {number()}", lambda: f"list[{number()}&3] = {number()}",
            lambda: f"note({self.call(['int', 'int'], 2) or ''})",
        ]
        compound = [
            lambda: f"if {branches()}", lambda: f"if {branches()}", lambda: f"if {branches()} else if {branches()}",
            lambda: f"if {branches()} else {{\n{self.block(depth - 1)}\n}}",
            lambda: with_init("if", lambda: f"{name} > 2 == {branches()}"),
            lambda: with_init("switch", lambda: f"{name} & {number()} {{\ncase 0:\n{self.block(depth - 1)}\n"
                              f"case {number()}:\n{self.block(depth - 1)}\n}}"),
            lambda: f"for {name} := range {number()} & 3 {{\nprint({name})\n{self.block(depth - 1, {name: 'int'})}\n}}",
        ]
        return rng.choice(simple + compound * (depth > 0))()


def wrapper(rng, number, earlier):
    names = rng.sample(NAMES, len(NAMES))
    kinds = [rng.choice(KINDS) for _ in range(rng.randrange(4))]
    results = rng.choice([[], ["int", "int"], [rng.choice(KINDS)], [rng.choice(KINDS)]])
    info = {"name": f"w{number}", "parameters": kinds, "results": results,
            "is_method": rng.random() < 0.2, "is_variadic": rng.random() < 0.1}
    parameters = [(names.pop(), kind) for kind in kinds]
    named = [(names.pop(), kind) for kind in results] if rng.random() < 0.2 else []
    receiver = [(names.pop(), "*T")] * info["is_method"]
    writer = Writer(rng, earlier, parameters + named + receiver, results, bool(named))
    lines = ["note(rest...)"] * info["is_variadic"]
    lines += [writer.statement(2) for _ in range(rng.choice([0, 0, 0, 1, 1, 2, 3]))]
    lines.append(writer.exit() if results else writer.statement(0))
    signature = [f"{name} {kind}" for name, kind in parameters] + ["rest ...int"] * info["is_variadic"]
    returned = ", ".join([f"{name} {kind}" for name, kind in named] or results)
    heading = "".join(f"({name} *T) " for name, _ in receiver) + f"{info['name']}({', '.join(signature)})"
    return info, f"func {heading} ({returned}) {{\n" + "\n".join(lines) + "\n}\n"


def program(rng):
    wrappers, texts = [], [PRELUDE]
    for number in range(40):
        info, text = wrapper(rng, number, wrappers[:number // 15 * 6])
        wrappers.append(info)
        texts.append(text)
    for number in range(40):
        writer = Writer(rng, wrappers, [], [])
        texts.append(f"func case{number}() {{\n" + "\n".join(writer.statement(1) for _ in range(4)) + "\n}\n")
    texts.append("func main() {\n" + "".join(f"run(case{number})\n" for number in range(40)) + "}\n")
    return "\n".join(texts), [("T." if each["is_method"] else "") + each["name"] for each in wrappers]


def output_of(folder):
    subprocess.run(["go", "build", "-o", f"{folder}/run", f"{folder}/main.go"], check=True)
    return subprocess.run([f"{folder}/run"], check=True, capture_output=True, text=True).stderr.splitlines()


def check(seed):
    text, names = program(random.Random(seed))
    before, after = f"before{seed}", f"after{seed}"
    for folder in before, after:
        os.makedirs(folder, exist_ok=True)
        with open(f"{folder}/main.go", "w") as file:
            file.write(text)
    run = subprocess.run([os.environ["PROGRAM"], "--write", after, *names], capture_output=True, text=True)
    assert run.returncode == 0, f"seed {seed}: {run.stderr}"
    for case, (old, new) in enumerate(zip(output_of(before), output_of(after), strict=True)):
        assert old == new, f"seed {seed}: case{case} printed\n{old}\nand now prints\n{new}"

    # Leaving every call alone would also print the same, and the last checks mustn't hide mistakes.
    for reason in re.findall(r"left a call to \S+: (.*)", run.stderr):
        is_repeated_case = "duplicate case 0" in reason  # Go refuses `case 0` twice, but not `case zero()`.
        assert reason.startswith("it needs statements") or is_repeated_case, f"seed {seed}: {reason}"
    assert sum(map(int, re.findall(r"expanded (\d+)", run.stderr))) > 100, run.stderr


first, count = map(int, sys.argv[1:] or [0, 5])
for each_seed in range(first, first + count):
    check(each_seed)
