"""A helper for the scripts that run a Go program before and after its wrappers are expanded."""
import os
import subprocess
import tempfile

RUNNER = """
func runCase(name string, f func()) {
	defer func() { println(" panicked:", recover() != nil) }()
	print(name, ": ")
	f()
}
"""


def output(folder, tags):
    subprocess.run(["go", "build", "-buildvcs=false", "-tags", tags, "-o", "run"], cwd=folder, check=True)
    return subprocess.run([f"{folder}/run"], check=True, capture_output=True, text=True).stderr.splitlines()


def check_files(files, names, builds=("",), version="1.24", options=()):
    """Checks that the package prints what it did, with each of `builds` as its tags.

    Returns its folder, and the reason for each call that was left. The report is saved as `report`.
    """
    folder = tempfile.mkdtemp(dir=".")
    for name, text in (files | {"go.mod": f"module sample\ngo {version}\n"}).items():
        with open(f"{folder}/{name}", "w") as file:
            file.write(text)
    before = [line for tags in builds for line in output(folder, tags)]
    run = subprocess.run([os.environ["PROGRAM"], "--write", *options, folder, *names], capture_output=True, text=True)
    assert run.returncode == 0, run.stderr
    with open("report", "w") as file:
        file.write(run.stderr)
    after = [line for tags in builds for line in output(folder, tags)]
    changed = [f"{old}\n{new}" for old, new in zip(before, after, strict=True) if old != new]
    assert not changed, f"{len(changed)} of {len(before)} cases changed:\n" + "\n".join(changed[:10])
    return folder, [line.split(": ", 2)[2] for line in run.stderr.splitlines() if ": left a call to " in line]


def check(prelude, cases, names=("w",), options=()):
    """Does that for one file, and returns the reasons.

    A case is some declarations, and statements to run. Each # in them, or in a name, becomes the
    case's number.
    """
    lines, runs = ["package main", prelude, RUNNER], []
    for number, (declarations, statements) in enumerate(cases):
        lines.append(f"{declarations}\nfunc case#() {{\n{statements}\n}}".replace("#", str(number)))
        title = f"{declarations} with {statements}".replace("\n", "; ")
        runs.append(f"runCase(`{title}`, case{number})")
    lines += ["func main() {", *runs, "}"]
    numbered = [f"{name}{number}" for name in names for number in range(len(cases))]
    return check_files({"main.go": "\n".join(lines)}, numbered, options=options)[1]
