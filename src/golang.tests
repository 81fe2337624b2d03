fn problems_in(text: Str) -> List<Problem> { Go.check([Source { name: "a.go", text }]).problems }

test "a package may import the standard library, and nothing else" {
  expect problems_in(`package p; import "strings"; var S = strings.ToUpper("a")`).is_empty()
  for path in ["example.com/x", "C", "../src/fmt", "./fmt"] {
    expect problems_in("package p; import _ \"{path}\"")[0].message.contains("only the standard")
  }
}

test "syntax errors and type errors have their places" {
  expect problems_in("package p; var = 1")[0].offset == 15
  expect problems_in("package p; var x = y")
    == [Problem { file: 0, offset: 19, message: "undefined: y", is_unused_import: false }]
  expect problems_in(`package p; import "errors"; import e "errors"`).map(p => p.is_unused_import)
    == [true, true]
}

test "a package that's wrong in an odd way isn't described" {
  checked = Go.check([
    Source {
      name: "a.go",
      text: `package p; func f(x any) { switch x.y := x.(type) { default: } }`,
    },
  ])
  expect not checked.problems.is_empty() and checked.nodes.is_empty()
}

test "a file's name and constraints decide whether it belongs" {
  expect Go.classify(Source { name: "a.go", text: "package p" }) == :always
  expect Go.classify(Source { name: "a_test.go", text: "package p" }) == :always
  expect Go.classify(Source { name: "a_test.go", text: "package p_test" }) == :excluded
  expect Go.classify(Source { name: "a_plan9.go", text: "package p" }) == :excluded
  expect Go.classify(Source { name: "a.go", text: "//go:build !plan9\n\npackage p" })
    == :conditional
}

expect Go.format("package p;var x=1") == "package p\n\nvar x = 1\n"
