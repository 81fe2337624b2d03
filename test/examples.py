#!/usr/bin/env python3
"""Checks that `go test` runs the same examples, and expects the same output of them.

Each kind of comment is put at each place in a wrapper, and around its call.
"""
import itertools
import re

from packages import Package

COMMENTS = ["// A note.", "// output: other", "/* Unordered output: other */", "/*\nA note.\n*/"]

# Each @ is a place for a comment on a line of its own, and each ~ for one that ends a line.
WRAPPERS = [
    ("(n int) {\n@\nfmt.Println(n) ~\n@\n}", "W(1)"),
    ("(n int) {\n@\n}", "W(1)"),
    ("(n int) error {\nfmt.Println(n)\n@\nreturn nil ~\n}", "W(1)"),
    ("(n int) int {\n@\nreturn n + ~\n1\n}", "fmt.Println(W(1))"),
    ("(n int) {\nif n > 1 {\n@\nreturn ~\n} ~\n@\nfmt.Println(n)\n}", "W(1)"),
    ("(n int) {\nfunc() {\n@\nfmt.Println(n)\n}()\n}", "W(1)"),
    ("(n struct {\nn int ~\n}) {\nn.n++\n}", "W(struct{ n int }{1})"),
    ("(on bool) {\n@\nif on {\nfmt.Println(1)\n}\n@\n}", "W(false)"),
    ("(n int) {\ninner(n) ~\n}", "W(1)"),
    ("(n int) bool {\nif n > 1 {\n@\nreturn false\n}\n@\nreturn true ~\n}", "if ok := W(1); !ok {\nreturn\n}"),
]
INNER = "func inner(n int) {\nfmt.Println(n)\n// Output: inner\n}"
ENDINGS = ["", "// Output: 1", "// Unordered output: 2", "// Output:"]

# The example's own comments mustn't run together either, if what was between them goes.
CALLERS = ["// A note.\nCALL\nENDING", "CALL // A note.\nENDING", "// A note.\nCALL\nCALL\nENDING"]


def cases():
    for (wrapper, call), comment, ending in itertools.product(WRAPPERS, COMMENTS, ENDINGS):
        for place in re.finditer("[@~]", wrapper):
            yield wrapper[:place.start()] + comment + wrapper[place.end():], f"{call}\n{ending}"
    for (wrapper, call), caller, ending in itertools.product(WRAPPERS, CALLERS, ENDINGS):
        yield wrapper, caller.replace("CALL", call).replace("ENDING", ending)


def results(package):
    """Returns what `go test` says of each example that it runs."""
    run = package.go("test", "-v", "-vet=off", may_fail=True)
    assert "=== RUN" in run.stdout, run.stderr
    reports = re.sub(r" \(\d+\.\d+s\)", "", run.stdout[:run.stdout.index("\nFAIL\n") + 1]).split("=== RUN")[1:]
    return {report.split()[0]: report for report in reports}


lines, names = ['package p\nimport "fmt"', INNER], ["inner"]
for number, (wrapper, body) in enumerate(cases()):
    names.append(f"w{number}")
    lines.append(f"func w{number}" + re.sub("@\n|~", "", wrapper))
    lines.append(f"func Example_n{number}() {{\n{body.replace('W(', f'w{number}(').strip()}\n}}")
package = Package({"a_test.go": "\n\n".join(lines) + "\n"})
before = results(package)
report = package.expand(names, ["--fold"]).report
assert report.count("removed it") == len(names), report
after = results(package)
changed = [name for name in before | after if before.get(name) != after.get(name)]
assert not changed, f"{len(changed)} of {len(names) - 1} examples changed: {changed[:10]}"
