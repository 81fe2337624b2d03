#!/usr/bin/env python3
"""Checks that a package with build constraints does what it did in each of its builds."""
import compare


def file(constraint, text):
    return f"{constraint}\n\npackage main\n{text}\n"


# Each is a declaration as it is in this build, as it is with the tag `other`, and a use of it.
VARIANTS = [
    ("func w() int { return 1 }", "func w() int { return 2 }", "func main() { println(w()) }"),
    ("func n(a int) int { return a }", "func n(a int) int { println(a); return a }",
     "func w(a, b int) { println(b, a) }; func main() { w(n(1), n(2)) }"),
    ("func (T) n(a int) int { return a }", "func (T) n(a int) int { println(a); return a }",
     "type T int; func m(a int) int { return T(0).n(a) }; func w(a, b int) { println(b, a) }; "
     "func main() { w(m(1), m(2)) }"),
    ("func hook() {}", "func hook() { g++ }", "var g int; func w(a int) { hook(); println(a) }; func main() { w(g) }"),
    ("func n() int { return g }", "func n() int { g++; return g }",
     "var g int; func w() int { a := g; return a }; func main() { println(n(), w(), n()) }"),
]
for constraint in "//go:build %s", "// +build %s":
    for here, other, use in VARIANTS:
        files = {"main.go": file("", use), "a.go": file(constraint % "!other", here),
                 "b.go": file(constraint % "other", other)}
        compare.check_files(files, ["w"], builds=["", "other"])

# A constraint can also set a file's version of Go. Since 1.22, each turn has its own loop variable.
LOOPS = [
    "for i := 0; i < 2; i++ { keep(func() int { return i }) }",
    "for _, n := range []int{1, 2} { p := &n; keep(func() int { return *p }) }",
    "for _, a := range [][1]int{{1}, {2}} { s := a[:]; keep(func() int { return s[0] }) }",
    "for i := 0; i < 2; i++ { n := i; keep(func() int { return n }) }",
]
MAIN = """var kept []func() int
func keep(f func() int) { kept = append(kept, f) }
func main() { run(); for _, f := range kept { println(f()) } }
"""
names = [f"w{number}" for number in range(len(LOOPS))]
for module, constraint, left in ("1.24", "go1.18", 3), ("1.21", "go1.22 && !other", 3), ("1.24", "!other", 0):
    files = {"main.go": file("", MAIN + "\n".join(f"func {name}() {{ {loop} }}" for name, loop in zip(names, LOOPS))),
             "a.go": file(f"//go:build {constraint}", f"func run() {{ {'(); '.join(names)}() }}")}
    assert len(reasons := compare.check_files(files, names, version=module).reasons) == left, reasons
