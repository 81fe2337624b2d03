import ./rewriting
import ./samples { body_of_f, find, package_of }

fn package_with(statements: Str) -> Package {
  package_of(
    "func w() int \{ print(); return 0 }\nfunc g(...int) int \{ print(); return 0 }\n"
      + "func f(n int, c chan int) \{\n{statements}\n}"
  )
}

// Puts println() before the call to w.
fn with_statement(statements: Str) -> Text {
  package = package_with(statements)
  call = find(package, "w()")
  gotos = package.nodes.filter(node => node.text == "goto").map(node => node.children[0])
  anchor = Anchor.of(package, call, gotos)
  statement = Code.name("println", :universe("println")).between("", "()")
  n = code.quote(package, package.names["n"][0]).referring()
  body_of_f(rewriting.apply(package, anchor.edits(package, statement, call, n)))
}

test "statements go just before the expression's own" {
  expect with_statement(`if v := w(); v > 0 {}`) == `println(); if v := n; v > 0 { }`
  expect with_statement(`switch v := 1; w() { case v: }`)
    == `{ v := 1; println(); switch n { case v: } }`
  expect with_statement(`if n > 0 {} else if w() > 0 {}`)
    == `if n > 0 { } else { println(); if n > 0 { } }`
  expect with_statement(`L: for range w() { break L }`) == `println(); L: for range n { break L }`
  expect with_statement(`L: g(w()); goto L`) == `L: println(); g(n); goto L`
  expect with_statement(`goto L; g(w()); L: g()`) == `goto L; { println(); g(n) }; L: g()`
}

test "there's no place if the expression doesn't run exactly once" {
  expect with_statement(`_ = n > 0 && w() > 0`) fails Reason.short_circuit
  expect with_statement(each(`for w() > 0 {}`, `for ; ; n = w() {}`)) fails Reason.loop_header
  expect with_statement(
    each(`switch n { case w(): }`, `select { case c <- w(): }`)
  ) fails Reason.case_label
  expect with_statement(`var (a = 1; _ = a + w())`) fails Reason.grouped
  expect with_statement(`L: for range w() { goto L }`) fails Reason.labeled
  expect with_statement(`}; var _ = w(); func _() {`) fails Reason.package_level
}

test "the calls and receives to the left have to be saved" {
  package = package_with(`g(g(1), n, -<-c, g(g(2), w(), g(3)), g(4))`)
  earlier =
    Anchor.of(package, find(package, "w()"), gotos: []).earlier(package, Effects.of(package))
  expect earlier.map(part => package.source(part)) == ["g(1)", "<-c", "g(2)"]
}
