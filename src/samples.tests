// Helpers that build small packages for the tests.
import ./code { Edit }
import ./failures
import ./foldable { Fold }
import ./sentinels { Sentinels }
import ./survey { Survey }
import ./golang { Go, Source }
import ./inliner { Outcome }
import ./rewriting
import ./syntax { NodeId, Package }

// Loads a package of one file, whose text goes after its package clause.
pub fn package_of(text: Str) -> Package {
  package = Package.load([Source { name: "a.go", text: "package main\n{text}\n" }])
  expect package.problems == []
  package
}

// Returns the last node whose source is `text`.
pub fn find(package: Package, text: Str) -> NodeId {
  nodes = package.subtree(package.roots[0])
  at = nodes.find_last_where(node => package.source(node) == text) else panic("no {text}")
  nodes[at]
}

// Returns the folds for the calls to w.
pub fn folds_in(package: Package) -> List<Fold> {
  survey = Survey.of(package, Set.of(["w"]), Set())
  known = Set.of(failures.find(package, survey, Sentinels { tests: Map() }))
  survey.calls(package).filter_map(call => Fold.of(package, survey, known, call))
}

pub fn outcome_of(names: Str, text: Str, may_fold: Bool = false) -> Outcome {
  inliner.run(
    [Source { name: "a.go", text: "package main\n{text}\n" }],
    names.words().map(name => copy name),
    may_fold,
  )
}

// Returns the formatted body of the function f, on one line.
pub fn body_of_f(package: Package) -> Text {
  f = package.functions().first_where(f => package.part(f, :name).text == "f") else panic("no f")
  text = Go.format("func f() {package.source(package.part(f, :body))}")
  lines =
    text[10..text.size - 1].lines().map(line => line.trim()).filter(line => not line.is_empty())
  lines.join("; ").replace("\{; ", "\{ ").replace("; }", " }").replace(":; ", ": ")
}

// Expands the wrappers in `names`, and returns the body of f.
pub fn expanded(names: Str, text: Str, may_fold: Bool = false) -> Text {
  after = outcome_of(names, text, may_fold).changes.first()?.after else return "unchanged"
  package = Package.load([Source { name: "a.go", text: after }])
  expect package.problems == []
  body_of_f(package)
}

// Returns why the first call that's left was left.
pub fn reason_for(names: Str, text: Str) -> Text {
  line = outcome_of(names, text).report[0]
  (_, some(rest)) = line.cut_text("left a call to ") else return "none"
  rest.cut_text(": ").1 else panic("a reason follows the name")
}

// Returns files that are called a.go, b.go and so on, or a_test.go and so on if they're tests.
pub fn sources_of(texts: [Str], are_tests: Bool = false) -> List<Source> {
  ending = if are_tests { "_test.go" } else { ".go" }
  List.filled_by(texts.size, i => {
    Source { name: "{Char(u8(97 + i))}{ending}", text: "package main\n{texts[i]}\n" }
  })
}

// Returns what such files come to.
pub fn files_after(
  names: Str,
  texts: [Str],
  may_fold: Bool = false,
  are_tests: Bool = false,
) -> List<Text> {
  sources = sources_of(texts, are_tests)
  changes = inliner.run(sources, names.words().map(name => copy name), may_fold).changes
  sources.map(
    source => changes.first_where(change => change.name == source.name)?.after else source.text
  )
}

// Loads a package whose files are called a.go, b.go and so on.
pub fn package_of_files(texts: [Str]) -> Package {
  package = Package.load(sources_of(texts))
  expect package.problems == []
  package
}

// Returns why some edits are rejected, which is nothing if they're made.
pub fn faults_of(package: Package, edits: [Edit]) -> List<Text> {
  _ = rewriting.apply(package, edits) catch e { return e.faults.map(fault => fault.message) }
  []
}
