import ./code { Code }
import ./samples { faults_of, find, package_of }

// Replaces the 0 in `text` with a copy of its last `moved`.
fn after_copying(text: Str, moved: Str) -> List<Text> {
  package = package_of(text)
  copied = code.quote(package, find(package, moved))
  faults_of(package, [code.replacing(package, find(package, "0"), copied)])
}

test "an edit that keeps every meaning is made" {
  package = package_of(`var a = 1; func f() int { return 0 }; var b = a`)
  change = code.replacing(package, find(package, "0"), code.quote(package, find(package, "a")))
  expect apply(package, [change]).sources[0].text.contains("return a }")
}

test "a name that's captured is caught, even though the result compiles" {
  captured: List<Text> = ["a would refer to another declaration"]
  expect after_copying(`var a = 1; func f(a int) int { return 0 }; var b = a`, "a") == captured
  expect after_copying(`func f(a int) int { return 0 }; func g(a int) int { return a }`, "a")
    == captured
  expect after_copying(`func f(true int) any { return 0 }; var b = true`, "true")
    == ["true would refer to another declaration"]
}

test "a := that would declare a second variable is caught" {
  package = package_of(`func f() { a := 1; a, b := a, 2; print(a, b) }`)
  (first, last) = (find(package, "a, b := a, 2"), find(package, "print(a, b)"))
  edits = [
    code.inserting(0, package.nodes[first].start, Code("\{")),
    code.inserting(0, package.nodes[last].end, Code("}")),
  ]

  expect faults_of(package, edits).size == 2
}

test "a type error is traced to the edit that it's in" {
  package = package_of(`var a int = 0`)
  zero = find(package, "0")
  expect apply(package, [code.replacing(package, zero, Code("1 + missing"))]) fails Rejected {
    faults: [Fault { file: 0, offset: 25, message: "undefined: missing" }],
    leeway: none,
  }
}

test "a syntax error isn't blamed on the edits after it" {
  package = package_of("func f() \{\nprint(0)\nprint(1)\n}\nfunc g() \{\nfor \{\nprint(2)\n}\n}")
  edits = [
    code.replacing(package, find(package, "print(0)"), Code("}}")),
    code.replacing(package, find(package, "2"), Code("3 4")),
  ]

  expect faults_of(package, edits).size == 1
}
