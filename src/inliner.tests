// Draws packages, and checks the report and the removals against nothing but the result's text.
import random
import ./golang { Go }
import ./reasons { Reason }

data Function {
  name: Text,
  is_method: Bool,
  is_chosen: Bool,
  defers: Bool,
  is_in_interface: Bool,
  is_in_assembly: Bool,
  named: List<Int>,  // the functions that its body names
}

fn Function.callee(self) -> Text {
  if @is_method { "T(0).{@name}" } else { @name }
}

fn Function.title(self) -> Text {
  if @is_method { "T.{@name}" } else { @name }
}

fn Function.heading(self) -> Text {
  if @is_method { "func (T) {@name}(" } else { "func {@name}(" }
}

data Drawn { is_command: Bool, functions: List<Function>, sources: List<Source> }

// The ways to use a function F. Some are badly spaced, or have a letter that takes two bytes.
const usages: List<Text> = [
  "F(1)",
  "print(  \"é\",F(2),  F(3))",
  "go F(4)",
  "defer F(5)",
  "_ = ok&&F(6) > 0",
  "for F(7) > 9 \{\n}",
  "switch count \{\ncase F(8):\n}",
  "_ = F",
  "func() \{\nF(F(9))\n}()",
]

fn draw_function(edit rng: random.Rng, number: Size, count: Size) -> Function {
  is_method = rng.chance(0.3)
  Function {
    name: if rng.chance(0.2) { "Wrap{number}" } else { "wrap{number}" },
    is_method,
    is_chosen: number == 0 or rng.chance(0.85),
    defers: rng.chance(0.15),
    is_in_interface: is_method and rng.chance(0.3),
    is_in_assembly: rng.chance(0.1),
    named: List
      .filled_by(count, other => other)
      .filter(other => rng.chance(if other > number { 0.25 } else { 0.06 })),
  }
}

fn draw(edit rng: random.Rng) -> Drawn {
  count = 1 + rng.below(6)
  functions = List.filled_by(count, number => draw_function(edit rng, number, count))
  var texts: List<Text> = ["type T int\nvar ok bool\nvar count int\n", "", ""], assembly = ""
  for number, function in functions {
    first = if function.defers {
      "defer print()\n"
    } else if rng.chance(0.5) {
      "print(n)\n"
    } else {
      ""
    }

    sum = function.named.map(other => " + {functions[other].callee()}(n)").join("")
    edit home = texts[rng.below(3)]
    home.add("// About it.\n{function.heading()}n int) int \{\n{first}return n{sum}\n}\n")
    if function.is_in_interface {
      home.add("type I{number} interface\{ {function.name}(int) int }\n")
    }

    if function.is_in_assembly { assembly.add("CALL ·{function.name}(SB)\n") }
  }

  for caller in 0..rng.below(7) {
    usage = if rng.chance(0.1) {
      "var _ = F(10)"
    } else {
      "func f{caller}() \{\n{usages[rng.below(usages.size)]}\n}"
    }

    texts[rng.below(3)].add("{usage.replace("F", functions[rng.below(count)].callee())}\n")
  }

  is_command = rng.chance(0.5)
  var sources: List<Source> = [Source { name: "z.s", text: assembly }]
  for at, text in texts {
    whole = "package {if is_command { "main" } else { "tools" }}\n{text}"
    ending = if rng.chance(0.2) { "\r\n" } else { "\n" }
    sources.push(Source { name: "file{at}.go", text: whole.replace("\n", ending) })
  }

  Drawn { is_command, functions, sources }
}

fn is_recursive(functions: [Function], number: Size) -> Bool {
  var reached = Set.of(functions[number].named)
  for _ in functions {
    for other in reached.keys() { reached.extend(functions[other].named) }
  }

  reached.has(number)
}

data Line { file: Text, number: Int, text: Text }

fn lines_after(sources: [Source], outcome: Outcome) -> List<Line> {
  var lines = List<Line>()
  for source in sources.filter(source => source.name.ends_with(".go")) {
    text = outcome.changes.first_where(change => change.name == source.name)?.after else source.text
    for at, line in text.lines() {
      lines.push(Line { file: source.name, number: at + 1, text: line })
    }
  }

  lines
}

// A place where a function is named, apart from its declaration and an interface's.
data Place { line: Line, column: Size, is_call: Bool }

fn Place.text(self) -> Text { "{@line.file}:{@line.number}:{@column + 1}" }

fn places_of(lines: [Line], function: Function) -> List<Place> {
  callee = function.callee()
  var places = List<Place>()
  for line in lines {
    if line.text.starts_with("func ") { continue }
    for column in 0..line.text.size {
      rest = line.text.bytes[column..].strip_prefix(callee) else continue
      places.push(Place { line, column, is_call: rest.starts_with("(") })
    }
  }

  places
}

// Returns why a call has to be left, or none if nothing stands in its way.
fn reason_at(drawn: Drawn, lines: [Line], number: Size, place: Place) -> Reason? {
  function = drawn.functions[number]
  before = place.line.text[..place.column].trim()
  if is_recursive(drawn.functions, number) { return :recursive }
  if function.defers { return :defers }
  if before is "go" | "defer" { return :go_or_defer }

  heading = try lines.find_where(line => line.text.starts_with(function.heading()))
  if lines[heading + 1].text.trim().starts_with("return") { return none }
  if before.contains("&&") { return :short_circuit }
  match before.words().first() {
    some("for") => :loop_header
    some("case") => :case_label
    some("var") => :package_level
    else => none
  }
}

// Returns how the report should end for a function.
fn ending_for(drawn: Drawn, function: Function, places: [Place]) -> Text {
  is_exported = function.name.starts_with("W")
  if places.first() is some(place) {
    column = place.column + function.callee().size - function.name.size
    "kept it: it's still used at {Place { ..place, column }.text()}"
  } else if function.is_in_assembly {
    "kept it: z.s mentions it where that can't be checked"
  } else if function.is_in_interface or (function.is_method and is_exported) {
    "kept it: it may be called through an interface"
  } else if is_exported and not drawn.is_command {
    "kept it: it's exported, so another package may use it"
  } else {
    "removed it"
  }
}

test "each call that's left is explained at its place, and just the unused wrappers go" (
  seed: Int,
) {
  var rng = random.new(seed)
  drawn = draw(edit rng)
  chosen = drawn.functions.filter(function => function.is_chosen)
  outcome = run(drawn.sources, chosen.map(function => function.title()))
  lines = lines_after(drawn.sources, outcome)
  var explanations = List<Text>(), endings = List<Text>()
  for number, function in drawn.functions {
    is_declared = lines.any(line => line.text.starts_with(function.heading()))
    if not function.is_chosen {
      expect is_declared
      continue
    }

    places = places_of(lines, function)
    for place in places.filter(place => place.is_call) {
      reason = reason_at(drawn, lines, number, place)?.text else "it should have been expanded"
      explanations.push("{place.text()}: left a call to {function.title()}: {reason}")
    }

    ending = ending_for(drawn, function, places)
    expect is_declared == (ending != "removed it")
    endings.push("{function.title()}: {ending}")

    if function.defers or is_recursive(drawn.functions, number) {
      expect outcome.report.any(line => line.starts_with("{function.title()}: expanded 0 calls"))
    }
  }

  calls_end = outcome.report.size - chosen.size
  expect outcome.report[..calls_end].sorted() == explanations.sorted()
  expect outcome.report[calls_end..].map(
    line => "{line.cut(':').0}: {line.cut_text(", and ").1 else ""}"
  ) == endings
}

test "a file that go/format would break is refused" {
  text = "package p\ntype L[T any] []T\nfunc w() \{}\nfunc f() \{ for range (L[int]\{}) \{} }"
  sources = [Source { name: "a.go", text }]
  expect run(sources, ["w"]) fails InvalidInput {
    messages: ["go/format would break a.go, as it does if a generic type's literal is in a header"],
  }
}

// Returns functions that have nothing to do with any wrapper. Each # in `pattern` is a number.
fn bystanders(pattern: Str) -> Text {
  List.filled_by(200, n => pattern.replace("#", "{n}")).join("\n")
}

// Returns how many times over Go has been asked to check some text, in all.
fn times_checked(text: Str) -> Int {
  Go.check.calls.sum(call => call.args.sources.sum(source => source.text.size)) / text.size
}

test "a table's rows don't each take a check of the whole package" {
  rows = List.filled_by(20, n => "\{ptr({n}), ptr(`db`)},\n").join("")
  text = "package p\nfunc ptr[T any](v T) *T \{ return &v }\n"
    + "type Host struct\{ Port *int; Name *string }\nfunc f() any \{ return []Host\{\n{rows}} }\n"
    + bystanders("func f#(n int) int \{\nn++\nreturn n*2 + len(`# is one of many, and long`)\n}")
  expect run([Source { name: "a.go", text }], ["ptr"]).report
    == ["ptr: expanded 40 calls, and removed it"]
  expect times_checked(text) < 12
}
