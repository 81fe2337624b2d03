#!/usr/bin/env python3
"""Puts each compiler directive in each place above a wrapper. go/types doesn't look at them, but Go does."""
import itertools

import compare

HARMLESS = ["//go:noinline", "//go:nosplit", "//go:fix inline"]
BINDING = ["//go:uintptrescapes", "//go:norace", "//go:nocheckptr"]  # These change what a call does.
FOR_THE_FILE = ["//go:generate echo #", "//go:linkname now# runtime.nanotime"]

PLACES = ["%s\n", "%s\n\n", "// About it.\n//\n%s\n", "%s\n// About it.\n", "%s\n\n// About it.\n", "%s\n\n// Aside.\n\n"]
BEFORE = ["", "var _ int\n", "func _() {} // Beside.\n"]
AFTER = ["", "var _ int\n", "func _() {}\n"]

files, calls, staying = {"empty.s": ""}, [], {}
for number, (directive, place, before, after) in enumerate(
        itertools.product(HARMLESS + BINDING + FOR_THE_FILE, PLACES, BEFORE, AFTER)):
    text = f'package main\nimport "unsafe"\n{before}{place % directive}func w#(unsafe.Pointer) {{}}\n{after}'
    if "linkname" in directive:
        text += "func now#() int64\n"
        calls.append(f"println(now{number}() > 0)")
    name = f"file{number}.go"
    files[name] = text.replace("#", str(number))
    calls.append(f"w{number}(nil)")
    staying[name] = [] if directive in HARMLESS else [directive.replace("#", str(number))]
files["main.go"] = "package main\nfunc main() {\n" + "\n".join(calls) + "\n}\n"

result = compare.check_files(files, [f"w{number}" for number in range(len(staying))])
assert len(result.reasons) == len(BINDING) * len(PLACES) * len(BEFORE) * len(AFTER), set(result.reasons)
for name, directives in staying.items():
    text = result.package.read(name)
    assert [line for line in text.splitlines() if line.startswith("//go:")] == directives, text
    assert all((comment in text) == (comment in files[name]) for comment in ["Aside", "Beside"]), text
