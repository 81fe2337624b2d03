#!/usr/bin/env python3
"""Gives flags to the wrappers in random Go programs, and checks that each prints what it did before.

They're those of random_programs.py and random_folds.py. Each wrapper also takes `on`, which is always
a true flag, `off`, which is always a false one, and `either`, which may be either or not a flag at all.
A branch that the first two rule out prints "dead", and none of those may be copied to a caller.
To try others than the usual ones, run it as: PROGRAM=... random_flags.py FIRST_SEED COUNT
"""
import random
import re

import random_folds as folds
import random_programs as plain


class Tests:
    """Adds ifs with flags to what a Writer writes in a wrapper."""

    def condition(self, depth):
        """Returns one, and its value if `on` and `off` settle that."""
        rng = self.rng
        if depth == 0 or rng.random() < 0.3:
            others = [("either", None), (self.expression("bool", 1), None)]
            return rng.choice([("on", True), ("off", False)] * 2 + others)
        left, first = self.condition(depth - 1)
        if rng.random() < 0.25:
            return f"!({left})", None if first is None else not first
        (right, second), stop = self.condition(depth - 1), rng.random() < 0.5
        value = stop if stop in (first, second) else first if first == second else None
        return f"({left} {'||' if stop else '&&'} {right})", value

    def branch(self, depth, is_dead):
        return "{\n" + 'print("dead")\n' * is_dead + self.block(depth - 1) + "\n}"

    def test(self, depth, is_dead=False):
        rng, init = self.rng, ""
        self.scopes.append({})
        if rng.random() < 0.2:
            name, value = rng.choice(plain.NAMES), self.expression("int", 1)
            self.scopes[-1][name] = "int"
            init = f"{name} := {value}; "
        condition, value = self.condition(2)
        text = f"if {init}{condition} {self.branch(depth, is_dead or value is False)}"
        if init:
            text = text.replace("{\n", f"{{\nnote({name})\n", 1)
        if rng.random() < 0.5:
            text += " else " + rng.choice([self.test, self.branch])(depth, is_dead or value is True)
        self.scopes.pop()
        return text

    def observed(self, name, kind):
        statement = super().observed(name, kind)
        return f"if either {{\n{statement}\n}}" if not self.may_defer and self.rng.random() < 0.5 else statement

    def statement(self, depth):
        # Only the callers may defer, and they have no flags.
        if not self.may_defer and depth > 0 and self.rng.random() < 0.5:
            return self.test(depth)
        return super().statement(depth)


class PlainWriter(Tests, plain.Writer):
    pass


class FoldWriter(Tests, folds.Writer):
    def guard(self):
        condition, value = self.condition(1)
        return f"if {condition} {{\n" + 'print("dead")\n' * (value is False) + f"{super().guard()}\n}}"

    def handler_statement(self):
        """Here a handler may have a checked call of its own."""
        return self.statement(0)


def with_flags(rng, text):
    """Adds the three parameters to a file's wrappers, and their arguments to its calls."""
    def in_function(function):
        choices = ["true, false, true", "true, false, false", "true, false, (shared.n > 2)"]
        if not function.startswith("func case"):
            choices += ["on, off, either", "on, off, either", "on, (off), !either", "true, off, on"]
        heading, _, body = function.partition("\n")
        heading = re.sub(r"\bw\d+(\[N Number])?\(", lambda found: f"{found[0]}on, off, either bool, ", heading)
        body = re.sub(r"(\bw\d+(\[\w+])?\()(pair\(\)\))?", lambda found: (
            f"{found[1]}{rng.choice(choices)}, {'tick(1), tick(2))' * bool(found[3])}"), body)
        return f"{heading}\n{body}"

    return "".join(map(in_function, re.split(r"(?m)^(?=func \w|func \(\w+ \*T\) )", text)[1:]))


def check(seed):
    rng = random.Random(seed)
    if seed % 2 == 0:
        (texts, names), options = plain.program(rng, PlainWriter), []
    else:
        (texts, names), options = folds.program(rng, FoldWriter, PlainWriter), ["--fold"]
    texts = {file: re.split(r"(?m)^func ", text)[0] + with_flags(rng, text) for file, text in texts.items()}
    assert sum(text.count('"dead"') for text in texts.values()) > 5
    result = plain.check(seed, texts, names, options)
    for file in texts:
        for function in re.findall(r"(?ms)^func case.*?^}", result.package.read(file)):
            assert '"dead"' not in function, f"seed {seed}: {function}"


for each_seed in plain.seeds():
    check(each_seed)
