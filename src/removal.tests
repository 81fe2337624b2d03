import ./inliner
import ./reasons { Reason }
import ./samples { files_after, outcome_of }

fn ending(names: Str, text: Str) -> Text {
  outcome_of(names, text).report.last() else panic("no report")
}

test "a wrapper goes with its comment, and so do the imports that only it used" {
  wrapper = "import \"os\"\n\n// w quits.\nfunc w() \{ os.Exit(1) } // At once.\n\nvar kept int"
  expect files_after("w", [wrapper, `func f() { w() }`]) == [
    "package main\n\nvar kept int\n",
    "package main\n\nimport \"os\"\n\nfunc f() \{\n\tos.Exit(1)\n}\n",
  ]
}

test "a wrapper goes with its semicolon" {
  gap = each("", " ", " /* one */ ", "/* one *//* two */")
  expect files_after("w", ["func w() \{}{gap}; var v int"]) == ["package main\n\nvar v int\n"]
}

test "a wrapper goes if only other unused wrappers use it" {
  expect ending("outer inner", `func outer() { defer inner() }; func inner() {}`)
    == "inner: expanded 0 calls, and removed it"
}

test "a wrapper stays while anything might use it" {
  expect ending("w", "func w() \{}\nvar hook = w\nfunc f() \{ w() }")
    == "w: expanded 1 call, and kept it: it's still used at a.go:5:12"
  expect ending("T.w", `type T int; func (T) w() {}; func f(v any) { v.(interface{ w() }).w() }`)
    .ends_with("it may be called through an interface")
  expect ending("T.String", `type T int; func (T) String() string { return "" }`)
    .ends_with("it may be called through an interface")
  expect ending(each("main", "init"), `func init() {}; func main() {}`)
    .ends_with("Go itself calls it")
  expect ending("w", "import _ \"unsafe\"\n//go:linkname w other.w\nfunc w() \{}")
    .ends_with("a.go mentions it where that can't be checked")
}

test "a wrapper stays if another package or platform might use it" {
  sources = [
    Source { name: "a.go", text: `package p; func W() {}; func w() {}` },
    Source { name: "a_plan9.go", text: `package p; func f() { w() }` },
  ]

  expect inliner.run(sources, ["W", "w"]).report == [
    "W: expanded 0 calls, and kept it: it's exported, so another package may use it",
    "w: expanded 0 calls, and kept it: a_plan9.go mentions it where that can't be checked",
  ]
}

test "a wrapper stays if assembly calls it" {
  sources = [
    Source { name: "a.go", text: `package p; func w() {}` },
    Source { name: "a.s", text: "CALL ·w(SB)" },
  ]
  expect inliner.run(sources, ["w"]).changes.is_empty()
}

test "a wrapper for one platform isn't copied into a file for all of them" {
  sources = [
    Source { name: "a.go", text: `package p; var V = w()` },
    Source { name: "b.go", text: "//go:build !plan9\n\npackage p; func w() int \{ return 1 }" },
  ]

  outcome = inliner.run(sources, ["w"])
  expect outcome.changes.is_empty()
    and outcome.report[0] == "a.go:1:20: left a call to w: {Reason.other_platforms.text}"
}

test "an old-style build constraint counts too" {
  sources = [
    Source { name: "a.go", text: `package p; var V = w()` },
    Source { name: "b.go", text: "// +build !plan9\n\npackage p; func w() int \{ return 1 }" },
  ]

  expect inliner.run(sources, ["w"]).changes.is_empty()
}

test "a wrapper's own directives go with it, and its file's stay" {
  expect files_after("w", ["//go:noinline\n\n// w is.\nfunc w() \{}\n\nvar v int"])
    == ["package main\n\nvar v int\n"]
  expect files_after("w", ["// w is.\n//go:generate stringer\nfunc w() \{}\n\nvar v int"])
    == ["package main\n\n//go:generate stringer\n\nvar v int\n"]
}
