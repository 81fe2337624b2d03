"""A helper for the scripts that run a Go program before and after its wrappers are expanded."""
from packages import Package

RUNNER = """
func runCase(name string, f func()) {
	defer func() { println(" panicked:", recover() != nil) }()
	print(name, ": ")
	f()
}
"""


def check_files(files, names, builds=("",), version="1.24", options=()):
    """Checks that the package prints what it did, with each of `builds` as its tags. Returns the Result."""
    package = Package(files, version)
    before = [line for tags in builds for line in package.output(tags)]
    result = package.expand(names, options)
    after = [line for tags in builds for line in package.output(tags)]
    changed = [f"line {number} was\n{old}\nand is now\n{new}"
               for number, (old, new) in enumerate(zip(before, after, strict=True), 1) if old != new]
    assert not changed, f"{len(changed)} of {len(before)} lines changed:\n" + "\n".join(changed[:10])
    return result


def check(prelude, cases, names=("w",), options=()):
    """Does that for one file, main.go.

    A case is some declarations, and statements to run. Each # in them, or in a name, becomes the
    case's number.
    """
    lines, runs = ["package main", prelude, RUNNER], []
    for number, (declarations, statements) in enumerate(cases):
        lines.append(f"{declarations}\nfunc case#() {{\n{statements}\n}}".replace("#", str(number)))
        title = f"{declarations} with {statements}".replace("\n", "; ")
        runs.append(f"runCase(`{title}`, case{number})")
    lines += ["func main() {", *runs, "}"]
    numbered = [f"{name}{number}" for name in names for number in range(len(cases))]
    return check_files({"main.go": "\n".join(lines)}, numbered, options=options)
