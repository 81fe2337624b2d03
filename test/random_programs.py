#!/usr/bin/env python3
"""Expands the wrappers in random Go programs, and checks that each prints what it did before.

The programs share a few names everywhere, and log every side effect. To try others than the usual
ones, run it as: PROGRAM=... random_programs.py FIRST_SEED COUNT
"""
import random
import re
import sys

import compare

PRELUDE = """
type T struct{ n int }
type Outer struct{ *T }
type V struct{ n int }
type Getter interface{ Get() int }
type Number interface{ int | int8 | float64 }

func (t *T) Get() int { return tick(t.n) }
func (v V) Get() int  { return v.n + g }

var g, h = 1, 2
var shared = &T{3}
var list = []int{4, 5, 6, 7}
var grid = [2]int{8, 9}
var table = map[int]int{}
var getter Getter = V{1}

func tick(n int) int {
	g, h, shared.n, list[1], grid[g&1], table[g&3], getter = g+1, h+n, shared.n^n, g, h, n, V{g}
	print("t", n, " ")
	return g % 7
}
func peek() int      { return g + shared.n }
func note(ns ...int) int { for _, n := range ns { print(n, ",") }; return len(ns) }
func pair() (int, int) { return tick(1), tick(2) }
func ready() chan int { c := make(chan int, 1); c <- tick(3); return c }
func number(b bool) int { if b { return 1 }; return 0 }
func show(v any) int {
	switch v := v.(type) {
	case int: print("int ", v); return v
	case int8: print("int8 ", v)
	case float64: print("float64 ", v)
	case bool: print("bool ", v)
	case *T: print("*T ", v == nil)
	case V: print("V ", v.n)
	case [2]int: print("array ", v[0], v[1])
	case nil: print("nil")
	default: print("other")
	}
	return 1
}
func maybe(n int) *T { if n&7 == 0 { return nil }; return shared }
func each(n int) func(func(int) bool) {
	return func(yield func(int) bool) { _ = yield(tick(n)) && yield(tick(n)) }
}
func run(f func() int) { defer func() { println(recover() != nil, g, h, shared.n, grid[0], grid[1], len(table)) }(); print(f()) }
"""
NAMES = ["a", "b", "c", "g", "h", "tmp", "result", "a2", "arg", "bits", "utf8"]
KINDS = ["int"] * 7 + ["int8", "float64", "bool", "*T", "[2]int", "map[int]int", "[]int", "Getter", "any"]
NUMBERS = ["int", "int8", "float64"]  # what a generic function's N can be

GLOBALS = {"g": "int", "h": "int", "shared": "*T", "list": "[]int", "grid": "[2]int",
           "table": "map[int]int", "getter": "Getter"}

# How each file writes a call that needs an import. The same name means different packages.
FILES = {
    "main.go": {'"math/bits"': "bits.Len8(uint8(%s))", '"unicode/utf8"': "utf8.RuneLen(rune(%s))"},
    "b.go": {'utf8 "math/bits"': "utf8.OnesCount(uint(%s))"},
    "c.go": {'bits "unicode/utf8"': "bits.RuneLen(rune(%s))"},
    "d.go": {},
}

# How the reasons begin for which these programs' calls may rightly be left.
FAIR_REASONS = ("it needs statements", "a go or defer", "an iterator could still change its results after it returns")


class Writer:
    """Writes one function. Its scopes map each variable's name to its type."""

    def __init__(self, rng, file, wrappers, parameters, results, has_named_results=False):
        self.rng, self.file, self.wrappers, self.results = rng, file, wrappers, results
        self.has_named_results = has_named_results
        self.kinds = KINDS + ["N"] * 4 * any(kind == "N" for _, kind in parameters)
        self.scopes = [GLOBALS, dict(parameters)]
        self.may_defer = False
        self.labels = iter(["done", "L", "L2", "w0Done"] + [f"label{n}" for n in range(99)])
        self.jumps = []  # the break and continue statements that may be written here

    def variables(self, kind):
        visible = {name: its for scope in self.scopes for name, its in scope.items()}
        return [name for name, its in visible.items() if its == kind]

    def variable(self, kind, otherwise):
        return self.rng.choice(self.variables(kind) or [otherwise])

    def call(self, results, depth):
        number = self.rng.choice(NUMBERS + ["N"] * ("N" in self.kinds))

        def filled(kinds):
            return [number if kind == "N" else kind for kind in kinds]

        fitting = [each for each in self.wrappers if results is None or filled(each["results"]) == results]
        if not fitting:
            return None
        wrapper = self.rng.choice(fitting)
        kinds = filled(wrapper["parameters"]) + ["int"] * self.rng.randrange(3) * wrapper["is_variadic"]
        values, name = [self.argument(kind, depth - 1) for kind in kinds], wrapper["name"]
        if wrapper["is_generic"] and self.rng.random() < 0.5:
            name += f"[{number}]"
        elif wrapper["is_generic"]:
            values[0] = self.expression(number, depth - 1)
        arguments = ", ".join(values)
        if kinds == ["int", "int"] and not wrapper["is_generic"] and self.rng.random() < 0.1:
            arguments = "pair()"
        receiver = self.rng.choice([self.expression("*T", 1), "(Outer{shared})", "(*shared)"])
        return f"{receiver + '.' if wrapper['is_method'] else ''}{name}({arguments})"

    def argument(self, kind, depth):
        constants = {"int": ["0", "3", "-2", "1 << 62"], "int8": ["100", "-1"],
                     "float64": ["0", "1", "0.1"], "bool": ["true"], "*T": ["shared"], "N": ["0", "3"],
                     "any": ["nil", "2", "2.0"], "map[int]int": ["table"]}
        if kind in ("any", "Getter") and self.rng.random() < 0.5:
            return self.expression(self.rng.choice(self.kinds) if kind == "any" else "*T", depth)
        if kind in constants and self.rng.random() < 0.25:
            return self.rng.choice(constants[kind])
        return self.expression(kind, depth)

    def expression(self, kind, depth):
        """Returns an expression that isn't constant, so that it's sure to compile."""
        rng = self.rng
        if depth > 0 and rng.random() < 0.3 and (call := self.call([kind], depth)):
            return call
        if self.variables(kind) and (depth <= 0 or rng.random() < 0.3):
            return self.variable(kind, None)
        if depth < -1:
            return {"int": "shared.n", "bool": "(shared.n > 2)", "*T": "shared"}.get(kind, f"{kind}(int8(shared.n))")

        def inner(of=kind):
            return self.expression(of, depth - 1)

        def imported():
            visible = {name for scope in self.scopes for name in scope}
            calls = [call for call in FILES[self.file].values() if call.split(".")[0] not in visible]
            return rng.choice(calls or ["tick(%s)"]) % inner()

        risks = [
            lambda: f"(60 / ({inner()} & 7))", lambda: f"list[{inner()} & 7 / 7 * 4]", lambda: f"maybe({inner()}).n",
            lambda: f"(shared.n << ({inner()}&7 - 1))", lambda: f"Getter({self.argument('Getter', depth - 1)}).(V).n",
            lambda: f"len(list[{inner()} & 7 / 7 * 5:])",
        ]
        if kind == "int" and rng.random() < 0.04:
            return rng.choice(risks)()
        choices = {
            "int": [
                lambda: f"tick({rng.randrange(9)})", lambda: f"tick({inner()})", lambda: "peek()",
                lambda: f"{inner('*T')}.n", lambda: f"list[{inner()}&3]", lambda: "(<-ready())",
                lambda: f"({inner()} {rng.choice('+-*^')} {inner()})", lambda: f"({inner()}*4/8)",
                lambda: f"({inner()} / 2.0)", lambda: f"(- {inner()})", lambda: f"int({inner('int8')})",
                lambda: f"number({inner('bool')})", lambda: f"note({inner()}, {inner()})",
                lambda: f"func() int {{ {self.variable('int', 'shared.n')}++; return {inner()} }}()",
                imported, imported, lambda: f"{inner('[2]int')}[{inner()}&1]", lambda: f"show({inner('any')})",
                lambda: f"{inner('map[int]int')}[{inner()}&3]", lambda: f"{inner('Getter')}.Get()",
                lambda: f"len({inner(rng.choice(['[]int', 'map[int]int']))})", lambda: f"{inner('[]int')}[0]",
            ],
            "int8": [lambda: f"int8({inner('int')})", lambda: f"({inner()} + {inner()})", lambda: f"({inner()} / 3)"],
            "float64": [lambda: f"float64({inner('int8')})", lambda: f"({inner()} / 2)", lambda: f"(- {inner()})"],
            "bool": [
                lambda: f"({inner('int')} {rng.choice(['<', '==', '>='])} {inner('int')})",
                lambda: f"(1/{inner('float64')} < 2)", lambda: f"!{inner()}",
                lambda: f"({inner()} {rng.choice(['&&', '||'])} {inner()})",
            ],
            "*T": [lambda: "shared", lambda: f"(&T{{{inner('int')}}})"],
            "N": [lambda: f"N({inner('int8')})", lambda: f"({inner()} + {inner()})", lambda: f"({inner()} / 2)"],
            "[2]int": [lambda: "grid", lambda: f"([2]int{{{inner('int')}, {inner('int')}}})"],
            "[]int": [lambda: "list", lambda: "grid[:]", lambda: f"([]int{{{inner('int')}}})"],
            "map[int]int": [lambda: "table", lambda: f"(map[int]int{{1: {inner('int')}}})"],
            "Getter": [lambda: f"Getter({inner('*T')})", lambda: f"Getter(V{{{inner('int')}}})"],
            "any": [lambda: f"any({inner(rng.choice(self.kinds))})"],
        }
        return rng.choice(choices[kind])()

    def observed(self, name, kind):
        ways = {"*T": "print(%s.n)", "[]int": "print(%s[0])", "map[int]int": "print(%s[1])"}
        return ways.get(kind, "show(%s)") % name

    def block(self, depth, declared=None):
        self.scopes.append(dict(declared or {}))
        self.scopes.append({})
        lines = [self.statement(depth) for _ in range(self.rng.randrange(3))]
        if self.jumps and self.rng.random() < 0.3:
            lines.append(self.rng.choice(self.jumps))
        elif self.rng.random() < 0.5:
            lines.append(self.exit())
        del self.scopes[-2:]
        return "\n".join(lines)

    def exit(self):
        is_shadowed = any(name in scope for scope in self.scopes[2:] for name in self.scopes[1])
        if self.has_named_results and not is_shadowed and self.rng.random() < 0.5:
            return "return"
        if self.results and self.rng.random() < 0.3 and (call := self.call(self.results, 2)):
            return f"return {call}"
        return "return " + ", ".join(self.argument(kind, 2) for kind in self.results)

    def declaration(self):
        rng, scope = self.rng, self.scopes[-1]
        name = rng.choice(NAMES)
        if name in scope:
            return f"{name} = {self.expression(scope[name], 2)}"
        others = [other for other in NAMES if other != name and scope.get(other, "int") == "int"]
        if others and rng.random() < 0.3:
            other, values = rng.choice(others), self.call(["int", "int"], 2) or "pair()"
            scope[name] = scope[other] = "int"
            return f"{name}, {other} := {values}\nnote({name}, {other})"
        kind = rng.choice(self.kinds)
        value = self.expression(kind, 3)
        scope[name] = kind
        return rng.choice([f"{name} := ", f"var {name} = "]) + value + "\n" + self.observed(name, kind)

    def statement(self, depth):
        rng, name = self.rng, self.rng.choice(NAMES)

        def number():
            return self.expression("int", 2)

        def with_init(keyword, rest):
            value = number()
            self.scopes.append({name: "int"})
            text = f"{keyword} {name} := {value}; {rest()}"
            self.scopes.pop()
            return text

        def branches():
            return f"{self.expression('bool', 2)} {{\n{self.block(depth - 1)}\n}}"

        def loop(header, first_lines):
            label = next(self.labels)
            self.jumps += ["break", "continue", f"break {label}", f"continue {label}"]
            block = self.block(depth - 1, {name: "int"})
            del self.jumps[-4:]
            is_used = re.search(rf" {label}$", block, re.MULTILINE)
            return f"{label}:\n" * bool(is_used) + f"for {header} {{\n{first_lines}\n{block}\n}}"

        def three_part_loop():
            start = number()
            self.scopes.append({name: "int"})
            post = rng.choice([f"{name} += {number()}", self.call(None, 2) or "", f"{name}++"])
            header = f"{name}, turns := {start}, 0; turns < 2 && {self.expression('bool', 1)}; {post}"
            self.scopes.pop()
            return loop(header, f"turns++\nprint({name})")

        def forward_jump():
            label = next(self.labels)
            return (f"{{\nif {self.expression('bool', 1)} {{\ngoto {label}\n}}\nnote({number()})\n"
                    f"{label}:\nnote({number()})\n}}")

        def backward_jump():
            label = next(self.labels)
            return f"{{\nturns := 0\n{label}:\nnote({number()})\nif turns++; turns < 2 {{\ngoto {label}\n}}\n}}"

        def deferred():
            if not self.may_defer:
                return self.declaration()
            return "defer " + rng.choice([
                f"note({number()}, {number()})", self.call(None, 2),
                f"func() {{ {self.variable('int', 'shared.n')}++; note({number()}) }}()"])

        def type_switch():
            return (f"switch {name} := any({self.expression('any', 2)}).(type) {{\n"
                    f"case int:\nprint({name})\n{{\n{self.block(depth - 1, {name: 'int'})}\n}}\n"
                    f"default:\n{{\n{self.block(depth - 1, {name: 'any'})}\n}}\n}}")

        simple = [
            deferred,
            self.declaration, self.declaration, lambda: self.call(None, 3) or "tick(0)",
            lambda: self.call([], 3) or "tick(0)", lambda: f"note({number()}, {number()}, {number()})",
            lambda: f"{self.variable('int', 'shared.n')} {rng.choice(['=', '+='])} {number()}",
            lambda: f"{self.expression('*T', 1)}.n = {number()}", lambda: f"list[{number()}&3] = {number()}",
            lambda: f"note({self.call(['int', 'int'], 2) or ''})",
            lambda: f"{self.variable(rng.choice(['[2]int', 'map[int]int']), None)}[{number()}&1] = {number()}",
        ]
        compound = [
            lambda: f"if {branches()}", lambda: f"if {branches()}", lambda: f"if {branches()} else if {branches()}",
            lambda: f"if {branches()} else {{\n{self.block(depth - 1)}\n}}",
            lambda: with_init("if", lambda: f"{name} > 2 == {branches()}"),
            lambda: with_init("switch", lambda: f"{name} & {number()} {{\ncase 0:\n{self.block(depth - 1)}\n"
                              f"case {number()}:\n{self.block(depth - 1)}\n}}"),
            lambda: loop(f"{name} := range {number()} & 3", f"print({name})"),
            lambda: loop(f"{name} := range each({number()})", f"print({name})"),
            lambda: loop(f"_, {name} := range {self.expression(rng.choice(['[2]int', '[]int']), 2)}", f"print({name})"),
            three_part_loop, forward_jump, backward_jump, type_switch,
            lambda: f"select {{\ncase {name} := <-ready():\nprint({name})\n{{\n{self.block(depth - 1, {name: 'int'})}\n}}\n}}",
        ]
        return rng.choice(simple + compound * (depth > 0))()


def wrapper(rng, writer_class, file, number, earlier):
    names = rng.sample(NAMES, len(NAMES))
    is_method, is_generic = rng.choice([(True, False), (False, True)] + [(False, False)] * 3)
    choices = KINDS + ["N"] * 6 * is_generic
    kinds = ["N"] * is_generic + [rng.choice(choices) for _ in range(rng.randrange(4))]
    results = rng.choice([[], ["int", "int"], [rng.choice(choices)], [rng.choice(choices)]])
    info = {"name": f"w{number}", "parameters": kinds, "results": results,
            "is_method": is_method, "is_generic": is_generic, "is_variadic": rng.random() < 0.1}
    parameters = [(names.pop(), kind) for kind in kinds]
    named = [(names.pop(), kind) for kind in results] if rng.random() < 0.2 else []
    receiver = [(names.pop(), "*T")] * info["is_method"]
    writer = writer_class(rng, file, earlier, parameters + named + receiver, results, bool(named))
    lines = ["note(rest...)"] * info["is_variadic"]
    lines += [writer.statement(2) for _ in range(rng.choice([0, 0, 0, 1, 1, 2, 3]))]
    lines.append(writer.exit() if results else writer.statement(0))
    signature = [f"{name} {kind}" for name, kind in parameters] + ["rest ...int"] * info["is_variadic"]
    returned = ", ".join([f"{name} {kind}" for name, kind in named] or results)
    heading = "".join(f"({name} *T) " for name, _ in receiver) + info["name"] + "[N Number]" * is_generic
    return info, f"func {heading}({', '.join(signature)}) ({returned}) {{\n" + "\n".join(lines) + "\n}\n"


def case(rng, writer_class, file, number, wrappers):
    """Writes a function that calls the wrappers. Its deferred calls can see and change its result."""
    result = rng.choice(NAMES)
    writer = writer_class(rng, file, wrappers, [(result, "int")], ["int"], has_named_results=True)
    writer.may_defer = True
    lines = [f"defer func() {{ print({result}) }}()"] * rng.randrange(2)
    lines += [writer.statement(1) for _ in range(4)] + [writer.exit()]
    return f"func case{number}() ({result} int) {{\n" + "\n".join(lines) + "\n}\n"


def file_text(file, declarations):
    text = "\n".join(declarations)
    imports = [f"import {spec}\n" for spec, call in FILES[file].items() if call.split("(")[0] in text]
    return "package main\n" + "".join(imports) + text


def program(rng, writer_class=Writer):
    """Returns the files, and the wrappers' names."""
    wrappers, texts = [], {file: [] for file in FILES}
    for number in range(40):
        file = rng.choice(list(FILES))
        info, text = wrapper(rng, writer_class, file, number, wrappers[:number // 15 * 6])
        wrappers.append(info)
        texts[file].append(text)
    for number in range(40):
        file = rng.choice(list(FILES))
        texts[file].append(case(rng, writer_class, file, number, wrappers))
    texts["main.go"] += [PRELUDE, "func main() {\n" + "".join(f"run(case{number})\n" for number in range(40)) + "}\n"]
    names = [("T." if each["is_method"] else "") + each["name"] for each in wrappers]
    return {file: file_text(file, declarations) for file, declarations in texts.items()}, names


def check(seed, texts, names, options=()):
    """Returns the Result."""
    print("seed", seed, file=sys.stderr)  # for the message, if it fails
    result = compare.check_files(texts, names, options=options)

    # Leaving every call alone would also print the same, and the last checks mustn't hide mistakes.
    for reason in result.reasons:
        # Go refuses `case 0` twice, but not `case zero()`, and there may be no room for a variable.
        is_bad_constant = re.search(r"duplicate case .*constant|constant \d+.* overflows", reason)
        assert reason.startswith(FAIR_REASONS) or is_bad_constant, f"seed {seed}: {reason}"
    assert sum(map(int, re.findall(r"expanded (\d+)", result.report))) > 100, result.report
    return result


def seeds():
    first, count = map(int, sys.argv[1:] or [0, 6])
    return range(first, first + count)


if __name__ == "__main__":
    for each_seed in seeds():
        check(each_seed, *program(random.Random(each_seed)))
