#!/usr/bin/env python3
"""Checks that the first example in README.md runs as it's shown."""
import os
import pathlib
import re
import subprocess

top = pathlib.Path(__file__).resolve().parent.parent
source, command, diff, report = re.findall(r"(?ms)^```\w+\n(.*?)^```$", (top / "README.md").read_text())[:4]
program, folder, *names = command.split()
assert program == "tmp/main" and (top / folder / "main.go").read_text() == source
run = subprocess.run([os.environ["PROGRAM"], folder, *names], cwd=top, capture_output=True, text=True)
assert (run.returncode, run.stdout, run.stderr) == (0, diff, report), run
