import ./golang { Source }
import ./inliner
import ./reasons { Reason }
import ./samples { expanded, files_after, reason_for }

const generics = `
  type Box[V any] struct{ v V }
  func (b *Box[T]) reset() { var zero T; b.v = zero }
  func half[T int | float64](n T) T { return n / 2 }
  func as[T ~*int](p *int) any { return T(p) }
  func first[T any](xs []T) T { return xs[0] }
  `

fn with_generics(statements: Str) -> Text {
  expanded("Box.reset half as first", "{generics}\nfunc f(n int, x float64) \{\n{statements}\n}")
}

test "type arguments take the places of type parameters" {
  expect with_generics("print(half(n), half(x), half[float64](1))")
    == "var n2 float64 = 1; print(n/2, x/2, n2/2)"
  expect with_generics("print(as[*int](&n))") == "print(any((*int)(&n)))"
}

test "a wrapper's variable doesn't hide a type argument" {
  expect with_generics("type zero int; var b Box[zero]; b.reset()")
    == "type zero int; var b Box[zero]; var zero2 zero; b.v = zero2"
}

test "a type argument with no name at the call matters only if it has to be written" {
  text = generics + `; func f(b Box[int], xs []int) { int := 1; b.reset(); print(first(xs), int) }`
  expect expanded("Box.reset first", text) == "int := 1; b.reset(); print(xs[0], int)"
  expect reason_for("Box.reset first", text) == Reason.unwritable_type.text
}

// Expands w in a file whose text goes after its package clause, and returns what that comes to.
fn file_after(name: Str, text: Str, may_fold: Bool = false) -> Text {
  sources = [Source { name, text: "package p\n\n{text}\n" }]
  inliner.run(sources, ["w"], may_fold).changes[0].after.trim_prefix("package p\n\n").trim()
}

test "a wrapper's comment doesn't turn an example off" {
  wrapper = "func w(host string) error \{\nprintln(host)\n// Halting can't fail.\nreturn nil\n}"
  expect file_after("a_test.go", "{wrapper}\nfunc Example() \{\nw(`db-1`)\n// Output: db-2\n}")
    == "func Example() \{\n\tprintln(`db-1`)\n\t// Output: db-2\n}"
}

test "nor on, though other functions still get it" {
  comment = "// output: one line for each disk\n"
  (file, heading, is_example) = each(
    ("a_test.go", "Example()", true),
    ("a_test.go", "Example_wipe()", true),
    ("a_test.go", "ExampleHost_Wipe()", true),
    ("a_test.go", "TestWipe()", false),
    ("a_test.go", "Examples()", false),
    ("a_test.go", "Example(n int)", false),
    ("a.go", "Example()", false),
  )

  expect file_after(file, "func w() \{\n{comment}println()\n}\nfunc {heading} \{\nw()\n}")
    == "func {heading} \{\n{if is_example { "" } else { "\t{comment}" }}\tprintln()\n}"
}

test "an example gets what it would if the wrapper had no comments" {
  // Each @ is a place for a comment on a line of its own, and each ~ for one that ends a line.
  (wrapper, call) = each(
    ("(n int) \{ ~\n@\nprint(n) ~\n@\nprint(n, ~\n@\nn)\n@\n}", "w(1)"),
    ("(n int) int \{\n@\nreturn n + ~\n1 ~\n}", "print(w(1 /* its own */))"),
    ("(n int) \{\nif n > 1 \{\n@\nreturn\n} ~\n@\nprint(n) ~\n}", "w(1)"),
    ("(n int) \{\nif n > 1 \{\nprint()\nreturn\n}\n@\nif n > 0 \{\nprint(n)\n}\n}", "w(1)"),
    ("(on bool) \{\nprint()\n@\nif on \{ ~\n@\nprint(1) ~\n}\n}", "w(true)"),
    (
      "(n int) bool \{\nif n > 1 \{\n@\nreturn false ~\n}\n@\nreturn true ~\n}",
      "if ok := w(1); !ok \{\n// its own\nreturn\n}",
    ),
  )

  (comment, may_fold) = (each("// one", "/* one */", "/* one\ntwo */"), each(false, true))
  text = "func w{wrapper}\nfunc Example() \{\n{call}\n// Output: 1\n}"
  commented = text.replace("@", comment).replace("~", "// last")
  expect file_after("a_test.go", commented, may_fold)
    == file_after("a_test.go", text.replace("@\n", "").replace(" ~", ""), may_fold)
}

test "a call that comes to nothing leaves an example's output comment in its own group" {
  before = each("// A note.\nw()", "w() // A note.", "// A note.\nw()\nw()")
  expect file_after("a_test.go", "func w() \{}\nfunc Example() \{\n{before}\n// Output:\n}")
    == "func Example() \{\n\t// A note.\n\n\t// Output:\n}"
  expect file_after("a_test.go", "func w() \{}\nfunc Example() \{\nprint()\nw()\n// Output:\n}")
    == "func Example() \{\n\tprint()\n\t// Output:\n}"
}

test "a call is left if an example's own comments would come to mean something else" {
  text = "package p\nfunc w() \{}\nfunc Example() \{\n// Output: 1\nw()\n// Never mind.\n}"
  expect inliner.run([Source { name: "a_test.go", text }], ["w"]).report[0]
    == "a_test.go:5:1: left a call to w: the result wouldn't pass the checks: "
      + "go test would no longer expect the same of Example"
}

test "a file is refused if go/format would indent the output that an example expects" {
  text = "package p\nfunc w() \{}\nfunc Example() \{\n/*\nOutput:\n1\n2\n*/\n}"
  expect inliner.run([Source { name: "a_test.go", text }], ["w"]) fails inliner.InvalidInput {
    messages: ["go/format would change the output that Example expects"],
  }
}
