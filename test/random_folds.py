#!/usr/bin/env python3
"""Folds the calls in random Go programs, and checks that each prints what it did before.

They're those of random_programs.py, but with wrappers that can fail and callers that check for that.
To try others than the usual ones, run it as: PROGRAM=... random_folds.py FIRST_SEED COUNT
"""
import random
import re

import random_programs as plain

PRELUDE = """
type E struct{ n int }

func (e *E) Error() string { return "" }

var bad error = &E{-1}
var latest error

func fails(n int) error { if tick(n)&3 == 0 { return &E{n} }; return nil }
func weigh(err error) int {
	if e, ok := err.(*E); ok && e != nil { return e.n }
	return number(err != nil) - 8
}
"""
NAMES = plain.NAMES + ["err", "err", "ok", "outer"]
TESTS = {"error": "%s != nil", "bool": "!%s", "*E": "%s != nil"}


class Writer(plain.Writer):
    """If `failure` is set, that's the type of the function's last result, and early returns fail."""

    failure = None

    def expression(self, kind, depth):
        rng = self.rng
        if kind == "int" and self.variables("error") and rng.random() < 0.06:
            return f"weigh({self.variable('error', None)})"
        if kind == "error":
            return rng.choice([self.variable(kind, "latest"), f"fails({self.expression('int', depth - 1)})", "latest"])
        if kind == "*E":
            return self.variable(kind, f"(&E{{{self.expression('int', depth - 1)}}})")
        return super().expression(kind, depth)

    def observed(self, name, kind):
        return f"print(weigh({name}))" if kind in ("error", "*E") else super().observed(name, kind)

    def exit(self, outcome=None):
        if not self.failure:
            return super().exit()
        made = f"&E{{{self.expression('int', 1)}}}"
        failures = {"error": [made, "bad"], "bool": ["false"], "*E": [made]}[self.failure]
        values = [self.argument(kind, self.rng.randrange(3)) for kind in self.results[:-1]]
        return "return " + ", ".join(values + [outcome or self.rng.choice(failures)])

    def ending(self):
        success = "true" if self.failure == "bool" else "nil"
        outcome = self.rng.choice([success] * 3 + [self.expression(self.failure, 1)])
        call = self.rng.random() < 0.2 and self.call(self.results, 2)
        return f"return {call}" if call else self.exit(outcome)

    def guard(self):
        """Returns a statement with a return that sometimes fails."""
        rng, name = self.rng, self.rng.choice(NAMES)
        if self.failure == "error" and rng.random() < 0.4:
            value = f"fails({self.expression('int', 1)})"
            self.scopes.append({name: "error"})
            text = f"if {name} := {value}; {name} != nil {{\n{self.exit(name)}\n}}"
            self.scopes.pop()
            return text
        text = f"if {self.expression('int', 1)}&3 == 1 {{\n{self.exit()}\n}}"
        return rng.choice(["%s", "%s", "for range 2 {\ntick(4)\n%s\n}", "switch {\ndefault:\n%s\n}"]) % text

    def handler_statement(self):
        """Returns a simple statement that isn't a checked call."""
        return super().statement(0)

    def handler(self, tested, kind, unused):
        rng = self.rng
        self.scopes.append({})
        lines = [self.observed(*rng.choice(unused + [(tested, kind)])) for _ in range(rng.randrange(2))]
        lines += [self.handler_statement() for _ in range(rng.choice([0, 0, 1]))]
        is_passed_on = kind == self.failure != "bool" and tested not in self.scopes[-1] and len(lines) < 2
        endings = [self.exit(tested if is_passed_on and rng.random() < 0.5 else None)] * 4
        lines.append(rng.choice(endings + self.jumps * 2 + [f"panic(note({self.expression('int', 1)}))"]))
        self.scopes.pop()
        return "\n".join(lines)

    def checked_call(self):
        rng = self.rng
        results = rng.choice([each["results"] for each in self.wrappers if each.get("fails")])
        call = self.call(results, 2)
        is_init, declares = rng.random() < 0.4, rng.random() < 0.65
        if is_init:
            self.scopes.append({})
        scope, targets, new = self.scopes[-1], [], []
        for at, kind in enumerate(results):
            is_tested = at == len(results) - 1
            if declares:
                reused = [name for name, its in scope.items() if its == kind]
                choices = [name for name in NAMES if name not in scope] + reused * 6
            else:
                choices = [name for name in self.variables(kind) if name != "shared"]  # The runner needs that.
                choices += ["latest"] * (kind in ("error", "*E"))
                choices += ["shared.n", "list[tick(5)&3]"] * (kind == "int")
            name = rng.choice([each for each in choices if each not in targets] + ["_"] * (not is_tested) or ["_"])
            targets.append(name)
            if declares and name != "_" and name not in scope:
                new.append((name, kind))
        scope.update(new)
        tested = targets[-1]
        text = f"{', '.join(targets)} {':=' if new else '='} {call}"
        if not new and declares and is_init or tested == "_":
            check = ""
        else:
            unused = [each for each in new if each[0] != tested]
            seen = "".join(f"{self.observed(*each)}\n" for each in unused)
            is_inside = is_init or rng.random() < 0.2
            kind = "error" if tested == "latest" else results[-1]
            block = f"{{\n{seen * is_inside}{self.handler(tested, kind, unused)}\n}}"
            check = f"{TESTS[kind] % tested} {block}\n{seen * (not is_inside)}"
        if is_init:
            self.scopes.pop()
        if not check:
            return "tick(6)"
        prefix = rng.choice(["", "", "if peek() < 0 {\n} else "])
        return f"{prefix}if {text}; {check}" if is_init else f"{text}\nif {check}"

    def statement(self, depth):
        rng, name = self.rng, self.rng.choice(NAMES)
        if not any(each.get("fails") for each in self.wrappers) or rng.random() < 0.55:
            return super().statement(depth)
        if name not in self.scopes[-1] and rng.random() < 0.15:
            self.scopes[-1][name] = "error"
            watcher = f"defer func() {{ print(weigh({name})) }}()" if self.may_defer else f"print(weigh({name}))"
            return f"var {name} error\n{watcher}"
        return self.checked_call()


def failing_wrapper(rng, writer_class, file, number, earlier):
    names = rng.sample(sorted(set(NAMES)), 7)
    kinds = [rng.choice(plain.KINDS) for _ in range(rng.randrange(3))]
    results = [rng.choice(plain.KINDS) for _ in range(rng.randrange(3))] + [rng.choice(["error"] * 3 + ["bool", "*E"])]
    info = {"name": f"w{number}", "parameters": kinds, "results": results, "fails": True,
            "is_method": False, "is_generic": False, "is_variadic": False}
    parameters = [(names.pop(), kind) for kind in kinds]
    named = [(names.pop(), kind) for kind in results] if rng.random() < 0.3 else []
    writer = writer_class(rng, file, earlier, parameters + named, results)
    writer.failure = results[-1]
    lines = [f"{name} = {writer.expression(kind, 0)}" for name, kind in named[:-1]]
    if named and writer.failure == "error":
        lines.append(f"if {named[-1][0]} = fails(7); {named[-1][0]} != nil {{\nreturn\n}}")
    for is_guard in rng.sample([True, True, False, False, False], rng.randrange(4)) + [True]:
        lines.append(writer.guard() if is_guard else writer.statement(1))
    lines.append(writer.ending())
    signature = ", ".join(f"{name} {kind}" for name, kind in parameters)
    returned = ", ".join([f"{name} {kind}" for name, kind in named] or results)
    return info, f"func w{number}({signature}) ({returned}) {{\n" + "\n".join(lines) + "\n}\n"


def case(rng, writer_class, file, number, wrappers):
    writer = writer_class(rng, file, wrappers, [("out", "int")], ["int"], has_named_results=True)
    writer.may_defer = True
    lines = ["defer func() { print(out, weigh(latest)) }()"] * rng.randrange(2)
    lines += [writer.statement(2) for _ in range(4)] + [writer.exit()]
    return f"func case{number}() (out int) {{\n" + "\n".join(lines) + "\n}\n"


def program(rng, writer_class=Writer, plain_class=plain.Writer):
    """Returns the files, and the wrappers' names. `plain_class` writes the wrappers that can't fail."""
    wrappers, texts = [], {file: [] for file in plain.FILES}
    for number in range(24):
        file = rng.choice(list(plain.FILES))
        write, its_class = (failing_wrapper, writer_class) if number % 4 else (plain.wrapper, plain_class)
        info, text = write(rng, its_class, file, number, wrappers[:number // 8 * 4])
        wrappers.append(info)
        texts[file].append(text)
    for number in range(40):
        file = rng.choice(list(plain.FILES))
        texts[file].append(case(rng, writer_class, file, number, wrappers))

    # Each case runs several times, since the state that it starts from decides which calls fail.
    runs = "".join(f"for range 6 {{ run(case{number}) }}\n" for number in range(40))
    texts["main.go"] += [plain.PRELUDE, PRELUDE, f"func main() {{\n{runs}}}\n"]
    names = [("T." if each["is_method"] else "") + each["name"] for each in wrappers]
    return {file: plain.file_text(file, declarations) for file, declarations in texts.items()}, names


if __name__ == "__main__":
    for seed in plain.seeds():
        report = plain.check(seed, *program(random.Random(seed)), ["--fold"]).report
        assert sum(map(int, re.findall(r"\((\d+) folded", report))) > 40, report
