// Compares the check of names with a model of Go's scopes, on drawn functions and drawn edits.
import random
import ./code { Code }
import ./samples { expanded, faults_of, find, package_of, package_of_files }

// Unless a local hides them, these are from another file, the universe and a dot import.
const words: List<Text> = ["global", "true", "Pi"]

// Each of these declares NAME, and opens a block that it's visible in.
const openings: List<(Text, Text)> = [
  (`{ var NAME = 1`, `}`),
  (`{ NAME := 1`, `}`),
  (`{ const NAME = 1`, `}`),
  (`func(NAME int) {`, `}(1)`),
  (`_ = func() (NAME int) {`, `panic(1) }`),
  (`if NAME := 1; 1 > 0 {`, `}`),
  (`for NAME := range 1 {`, `}`),
  (`switch NAME := any(1).(type) { case int: default:`, `}`),
  (`select { case NAME := <-make(chan int):`, `}`),
]

// A place where a word is written, inside some of the function's blocks, by their numbers. A
// declaration is inside its own block.
data Place { word: Text, blocks: List<Size>, is_declaration: Bool }

data Drawn { package: Package, places: List<Place>, nodes: List<NodeId> }

fn draw(edit rng: random.Rng) -> Drawn {
  var text = "", places = List<Place>(), blocks = List<Size>(), closings = List<Text>()
  for _ in 0..12 {
    word = words[rng.below(words.size)]
    if rng.chance(0.4) {
      (opening, closing) = openings[rng.below(openings.size)]
      blocks.push(places.size)
      closings.push(closing)
      places.push(Place { word, blocks, is_declaration: true })
      text.add("{opening.replace("NAME", word)}\n")
    }

    places.push(Place { word, blocks, is_declaration: false })
    text.add("_ = {word}\n")
    if rng.chance(0.3) and blocks.pop() is not none { text.add("{closings.pop() else ""}\n") }
  }

  function = "func f() \{\n{text}{closings.reversed().join("\n")}\n}"
  package = package_of_files(["var global int", "import . \"math\"; var _ = E\n{function}"])
  nodes = package.subtree(package.roots[1]).filter(node => words.has(package.nodes[node].text))
  expect nodes.size == places.size
  Drawn { package, places, nodes }
}

// Returns the place that declares `word` as it's seen from a place, if that's in the function.
fn declaration_of(places: [Place], word: Str, seen_from: Size) -> Size? {
  blocks = places[seen_from].blocks
  blocks[try blocks.find_last_where(block => places[block].word == word)]
}

fn is_rejected(package: Package, edits: [code.Edit]) -> Bool {
  not faults_of(package, edits).is_empty()
}

test "a name may be copied to just the places where it means the same" (seed: Int) {
  var rng = random.new(seed)
  Drawn { package, places, nodes } = draw(edit rng)
  usages = List.filled_by(places.size, at => at).filter(at => not places[at].is_declaration)
  for _ in 0..5 {
    (from, to) = (usages[rng.below(usages.size)], usages[rng.below(usages.size)])
    word = places[from].word
    copied = code.quote(package, nodes[from]).between(";_ = ", "")
    change = code.inserting(1, package.nodes[nodes[to]].end, copied)
    expect is_rejected(package, [change])
      == (declaration_of(places, word, from) != declaration_of(places, word, to))
  }
}

test "a variable may be renamed unless it then hides a name, or is hidden" (seed: Int) {
  var rng = random.new(seed)
  Drawn { package, places, nodes } = draw(edit rng)
  for declaration, declared in places {
    if not declared.is_declaration { continue }
    word = words[rng.below(words.size)]
    var renamed = copy places, edits = List<code.Edit>()
    for at, place in places {
      if declaration_of(places, place.word, at) != declaration { continue }
      renamed[at].word = word
      name = Code.name(word, :local(nodes[declaration]), at == declaration)
      edits.push(code.replacing(package, nodes[at], name))
    }

    changes_meaning = List.filled_by(places.size, at => at).any(at => {
      declaration_of(places, places[at].word, at) != declaration_of(renamed, renamed[at].word, at)
    })

    expect is_rejected(package, edits) == changes_meaning
  }
}

test "a package's name may be copied only to a file where it's the same package" {
  path = each("math/bits", "unicode/utf8")
  package = package_of_files([
    `import p "math/bits"; var _ = p.UintSize`,
    "import p \"{path}\"; var _ = p.{if path == "math/bits" { "UintSize" } else { "UTFMax" }}",
  ])

  (there, here) = (package.names["p"][1], package.names["p"][3])
  expect faults_of(package, [code.replacing(package, here, code.quote(package, there))]).size
    == Int(path != "math/bits")
}

test "a jump can't be copied to another label of the same name" {
  package =
    package_of(`func f() { a: for { print(0); break a } }; func g() { a: for { continue a } }`)
  jump = code.quote(package, find(package, "continue a"))
  expect faults_of(package, [code.replacing(package, find(package, "print(0)"), jump)])
    == ["a would refer to another declaration"]
}

test "a name that ends up in a comment is missed" {
  package = package_of("func f(a int) \{\na++\n}")
  start = package.nodes[find(package, "a++")].start
  expect faults_of(package, [code.inserting(0, start, Code("//"))])
    == ["a would refer to another declaration"]
}

test "a variable can't be declared twice, with some of its uses for each" {
  package = package_of(`func f() { a := 1; { print(0); print(-a) }; print(a) }`)
  again = code.quote(package, find(package, "a := 1"))
  expect faults_of(package, [code.replacing(package, find(package, "print(0)"), again)])
    == ["a would refer to another declaration"]
}

const with_members = `
  type Inner struct{ n int }
  func (Inner) M() {}
  type Promoting struct{ Inner }
  type Hiding struct{ Inner; n int }
  func (Hiding) M() {}
  var inner Inner; var promoting *Promoting; var hiding Hiding
  `

// Replaces the last `before` in `statement` with the declared name `after`.
fn after_swapping(statement: Str, before: Str, after: Str) -> List<Text> {
  package = package_of("{with_members}\nfunc f() \{ {statement} }")
  other = code.quote(package, package.names[after][0]).referring()
  faults_of(package, [code.replacing(package, find(package, before), other)])
}

test "a field or a method has to stay the same one when its operand changes" {
  member = each("n", "M")
  expect after_swapping("_ = inner.{member}", "inner", "promoting") == []
  expect after_swapping("_ = inner.{member}", "inner", "hiding")
    == ["{member} would refer to another declaration"]
}

test "so do the fields of a literal, and a method expression" {
  expect after_swapping(`_ = Inner{n: 1}`, "Inner", "Hiding")
    == ["n would refer to another declaration"]
  expect after_swapping("_ = Inner.M", "Inner", "Promoting") == []
  expect after_swapping("_ = Inner.M", "Inner", "Hiding")
    == ["M would refer to another declaration"]
}

test "a type parameter's method may become any type's" {
  wrapper = `func w[T interface{ M() }](v T) { v.M() }`
  expect expanded("w", "{with_members}\n{wrapper}\nfunc f() \{ w(inner); w(hiding) }")
    == "inner.M(); hiding.M()"
}

test "a name can't be written without saying what it means" {
  package = package_of(`var a = 1; var b = 0`)
  expect faults_of(package, [code.replacing(package, find(package, "0"), Code("a"))])
    == ["a would refer to another declaration"]
}

test "the names in a type argument are checked" {
  package = package_of(`
    import "io"
    type Outer int
    func w[T any]() {}
    func f() {
      type Local int
      w[func(a Outer, b struct{ Local; n int }) io.Reader]()
      _ = 0
      { type Outer string; type Local string; _ = 1 }
    }
    `)
  call = package.nodes[find(package, "w")].parent
  spelling = package.nodes[package.nodes[call].parent].type_arguments[0] else panic("it has a name")
  value = Code.spelled(spelling, call).between("[]", "\{}")
  expect faults_of(package, [code.replacing(package, find(package, "0"), value)]) == []
  expect faults_of(package, [code.replacing(package, find(package, "1"), value)])
    == ["Outer would refer to another declaration", "Local would refer to another declaration"]
}
