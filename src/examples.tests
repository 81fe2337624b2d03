import ./inliner
import ./samples { files_after, sources_of }

test "a wrapper's comment doesn't turn an example off" {
  wrapper = "func w(host string) error \{\nprintln(host)\n// Halting can't fail.\nreturn nil\n}"
  text = "{wrapper}\nfunc Example() \{\nw(`db-1`)\n// Output: db-2\n}"
  expect files_after("w", [text], are_tests: true)
    == ["package main\n\nfunc Example() \{\n\tprintln(`db-1`)\n\t// Output: db-2\n}\n"]
}

test "nor on, though other functions still get it" {
  comment = "// output: one line for each disk\n"
  (is_test, heading, is_example) = each(
    (true, "Example()", true),
    (true, "Example_wipe()", true),
    (true, "ExampleHost_Wipe()", true),
    (true, "TestWipe()", false),
    (true, "Examples()", false),
    (true, "Example(n int)", false),
    (false, "Example()", false),
  )

  copied = if is_example { "" } else { "\t{comment}" }
  text = "func w() \{\n{comment}println()\n}\nfunc {heading} \{\nw()\n}"
  expect files_after("w", [text], are_tests: is_test)
    == ["package main\n\nfunc {heading} \{\n{copied}\tprintln()\n}\n"]
}

test "an example gets what it would if the wrapper had no comments" {
  // Each @ is a place for a comment on a line of its own, and each ~ for one that ends a line.
  (wrapper, call) = each(
    ("(n int) \{ ~\n@\nprint(n) ~\n@\nprint(n, ~\n@\nn)\n@\n}", "w(1)"),
    ("(n int) int \{\n@\nreturn n + ~\n1 ~\n}", "print(w(1 /* its own */))"),
    ("(n int) \{\nif n > 1 \{\n@\nreturn\n} ~\n@\nprint(n) ~\n}", "w(1)"),
    ("(n int) \{\nif n > 1 \{\nprint()\nreturn\n}\n@\nif n > 0 \{\nprint(n)\n}\n}", "w(1)"),
    ("(on bool) \{\nprint()\n@\nif on \{ ~\n@\nprint(1) ~\n}\n}", "w(true)"),
    (
      "(n int) bool \{\nif n > 1 \{\n@\nreturn false ~\n}\n@\nreturn true ~\n}",
      "if ok := w(1); !ok \{\n// its own\nreturn\n}",
    ),
  )

  (comment, may_fold) = (each("// one", "/* one */", "/* one\ntwo */"), each(false, true))
  text = "func w{wrapper}\nfunc Example() \{\n{call}\n// Output: 1\n}"
  commented = text.replace("@", comment).replace("~", "// last")
  after = files_after("w", [commented], may_fold, are_tests: true)
  expect after
    == files_after("w", [text.replace("@\n", "").replace(" ~", "")], may_fold, are_tests: true)
  expect not after[0].contains("func w")
}

test "a call that comes to nothing leaves an example's output comment in its own group" {
  before = each("// A note.\nw()", "w() // A note.", "// A note.\nw()\nw()")
  text = "func w() \{}\nfunc Example() \{\n{before}\n// Output:\n}"
  expect files_after("w", [text], are_tests: true)
    == ["package main\n\nfunc Example() \{\n\t// A note.\n\n\t// Output:\n}\n"]
  uncommented = "func w() \{}\nfunc Example() \{\nprint()\nw()\n// Output:\n}"
  expect files_after("w", [uncommented], are_tests: true)
    == ["package main\n\nfunc Example() \{\n\tprint()\n\t// Output:\n}\n"]
}

test "a call is left if an example's own comments would come to mean something else" {
  text = "func w() \{}\nfunc Example() \{\n// Output: 1\nw()\n// Never mind.\n}"
  expect inliner.run(sources_of([text], are_tests: true), ["w"]).report[0]
    == "a_test.go:5:1: left a call to w: the result wouldn't pass the checks: "
      + "go test would no longer expect the same of Example"
}

test "a file is refused if go/format would indent the output that an example expects" {
  text = "func w() \{}\nfunc Example() \{\n/*\nOutput:\n1\n2\n*/\n}"
  expect inliner.run(sources_of([text], are_tests: true), ["w"]) fails inliner.InvalidInput {
    messages: ["go/format would change the output that Example expects"],
  }
}
