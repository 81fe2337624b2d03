#!/usr/bin/env python3
"""Has patch and git apply a diff of files with odd names. Each must do just what --write does."""
import itertools
import os
import pathlib
import subprocess

NAMES = ["".join(parts) + ".go" for parts in itertools.product(["", "a", " ", "é", "-", "  ", "2020-01-01"], repeat=3)]
SOURCES = {name: f"package p\n\nvar _ = w({number})\n" for number, name in enumerate(NAMES) if name != ".go"}
SOURCES["w.go"] = "package p\n\nfunc w(n int) int { return -n }\n"


def after(folder, command, diff=None):
    os.mkdir(folder)
    for name, text in SOURCES.items():
        pathlib.Path(folder, name).write_text(text)
    printed = subprocess.run(command, cwd=folder, input=diff, check=True, capture_output=True).stdout
    return printed, {path.name: path.read_text() for path in pathlib.Path(folder).iterdir()}


diff, _ = after("printed", [os.environ["PROGRAM"], ".", "w"])
_, written = after("written", [os.environ["PROGRAM"], "--write", ".", "w"])
assert all(written[name] != text for name, text in SOURCES.items())
assert after("patched", ["patch", "--batch", "-p1"], diff)[1] == written
assert after("applied", ["git", "apply"], diff)[1] == written
