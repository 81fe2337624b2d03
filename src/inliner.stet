// Expands the wrappers in a package, in rounds. Each round changes the calls that don't overlap,
// and checks the package again, so the next one sees the calls that were inside a wrapper.
import ./catalog { Catalog }
import ./code { Edit }
import ./excerpts { Extent }
import ./flags
import ./formatting
import ./sentinels { Sentinels }
import ./golang { Go, Source }
import ./imports
import ./progress { Progress }
import ./removal { Unchecked, Usage }
import ./report { Report }
import ./rewriting
import ./rounds
import ./survey { Survey }
import ./syntax { NodeId, Package }
import ./variants

pub data Change { name: Text, before: Text, after: Text }

pub data Outcome { changes: List<Change>, report: List<Text> }

pub data InvalidInput { messages: List<Text> }

// What an excerpt can't tell about the package that it's from.
data Whole { sentinels: Set<Text> }

type Inliner {
  package: Package,
  survey: Survey,
  unchecked: Unchecked,
  may_fold: Bool,
  catalog: Catalog = Catalog(),
  progress: Progress = Progress(),
  unedited: List<Source>,     // the files as they were read, or last formatted
  extent: Extent? = :narrow,  // that of the next excerpt, unless even a wide one has failed
  whole: Whole? = none,       // It's there if the package is an excerpt.
}
  claim @survey.describes(@package)

pub fn run(sources: [Source], names: [Text], may_fold: Bool = false) -> Outcome {
  var members = List<Source>(), excluded = List<Source>(), conditional_files = Set<Text>()
  for source in sources {
    membership = Go.classify(source)
    if membership is :conditional { conditional_files.add(source.name) }

    // Go ignores these carriage returns, even in a raw string, and go/format drops them.
    plain = Source { name: source.name, text: source.text.replace("\r\n", "\n") }
    if membership is :excluded { excluded.push(plain) } else { members.push(plain) }
  }

  var package = load(members)
  flags.mark_literals(edit package)
  var inliner = Inliner {
    survey: Survey.of(package, Set.of(names), conditional_files),
    unchecked: Unchecked.of(package, excluded),
    package,
    may_fold,
    unedited: members,
  }

  inliner.check_names()
  left = inliner.finish()
  if inliner.package.problems.first() is some(problem) {
    panic("the finished package doesn't pass type checking: {problem.message}")
  }

  var changes = List<Change>()
  for file, result in inliner.package.sources {
    if result.text == members[file].text { continue }
    original = sources.first_where(source => source.name == result.name) else panic("it was read")
    changes.push(Change { name: result.name, before: original.text, after: result.text })
  }

  Outcome { changes, report: inliner.report(left) }
}

fn load(sources: [Source]) -> Package {
  if sources.is_empty() {
    fail InvalidInput { messages: ["there are no Go files to build"] }
  }

  package = Package.load(sources)
  messages = package.problems.map(problem => {
    "{package.position(problem.file, problem.offset)}: {problem.message}"
  })

  if not messages.is_empty() { fail InvalidInput { messages } }
  package
}

fn Inliner.check_names(self) {
  found = Set.of(@survey.wrappers.values().map(wrapper => wrapper.name))
  unknown = @survey.names.difference(found).keys()
  if not unknown.is_empty() {
    fail InvalidInput { messages: unknown.map(name => "the package has no function named {name}") }
  }
}

fn Inliner.move_to(edit self, take package: Package) {
  @survey = Survey.of(package, @survey.names, @survey.conditional_files, @catalog.names)
  @package = package
}

// Takes steps until there's none to take, and returns why each call that's left was left. The last
// round expands nothing, so its reasons are about the finished text.
fn Inliner.finish(edit self) -> Map<NodeId, Text> {
  loop {
    if @add_variants() { continue }
    left = @expand() else {
      @expand_in_excerpt()
      continue
    }

    has_changed = @remove_variants(left)
      or @tidy(@removals())
      or @tidy(imports.pruning(@package, @survey.conditional_files))
      or @format()
    if not has_changed { return left }
  }
}

// Adds the variants that calls need, and returns whether they needed any. If one can't pass the
// checks, its calls' flags are given up.
fn Inliner.add_variants(edit self) -> Bool {
  batch = @catalog.write_missing(@package, @survey)
  if batch.is_empty() { return false }
  for variant in batch { @progress.note_variant(@package, @survey, variant) }
  (changed, faults) = variants.added(@package, batch)
  @move_to(changed)
  @give_up(@catalog.strike_failed(@package, @survey, faults))
  true
}

// Takes the variants out, and returns whether there were any. The calls that couldn't be expanded
// from them have their flags given up.
fn Inliner.remove_variants(edit self, left: Map<NodeId, Text>) -> Bool {
  var reasons = Map<NodeId, Text>()
  for call, reason in left {
    if @survey.copied_for(@package, call) != @package.callee(call) { reasons[call] = reason }
  }

  @catalog.strike_all(@survey)
  @give_up(reasons)
  @tidy(variants.removing(@package, @survey))
}

// Has some calls get their wrappers' whole bodies, with the ruled-out branches marked for the
// report.
fn Inliner.give_up(edit self, reasons: Map<NodeId, Text>) {
  if not reasons.is_empty() { @move_to(flags.given_up(@package, reasons)) }
}

fn Inliner.removals(self) -> List<Edit> {
  usage = Usage.of(@package)
  var edits = List<Edit>()
  for function, _ in @survey.wrappers {
    if removal.reason_to_keep(@package, usage, @unchecked, function) is none {
      edits.append(removal.removing(@package, @unchecked, function))
    }
  }

  edits
}

// Does one round. If that changes nothing, it returns why each call was left alone.
fn Inliner.expand(edit self) -> Map<NodeId, Text>? {
  if @may_fold { @note_failures() }

  // A new import's name depends on the whole package.
  match take rounds.run(@package, @survey, @progress.known, may_import: @whole is none) {
    :unchanged(left) => left
    :changed(package, plans) => {
      @progress.note_done(@package, @survey, @catalog, plans)
      @move_to(package)
      none
    }
  }
}

// Does the next rounds in an excerpt, if the package is large enough to need one. If their results
// don't pass the checks in the whole package, it's as if they hadn't been done.
fn Inliner.expand_in_excerpt(edit self) {
  extent = @extent else return
  if @survey.calls(@package).is_empty() { return }
  (excerpt, package) = excerpts.cut(@package, @survey, extent) else return
  var inner = Inliner {
    ..self,
    survey: Survey.of(package, @survey.names, @survey.conditional_files, @catalog.names),
    package,
    whole: Whole { sentinels: @sentinel_names() },
  }

  var has_changed = false
  outlook = inner.outlook()
  while inner.catalog.serves_all(inner.package, inner.survey)
      and inner.outlook() == outlook
      and inner.expand() is none {
    has_changed = true
  }

  if not has_changed { return }
  edits = excerpt.edits(@package, excerpts.declarations(inner.package))
  changed = rewriting.apply(@package, edits) catch _ {
    @extent = if extent is :narrow { :wide } else { none }
    return
  }

  @progress = inner.progress
  @move_to(changed)
}

// If either of these changes in an excerpt, what it took over from the whole may be out of date.
fn Inliner.outlook(self) -> (Size, Set<Text>) {
  (@package.functions().count(function => @survey.effects.is_quiet(function)), @sentinel_names())
}

fn Inliner.sentinel_names(self) -> Set<Text> {
  if not @may_fold { return Set() }
  Set.of(Sentinels.of(@package, @survey, @unchecked).tests.keys().map(name => name.text))
}

fn Inliner.note_failures(edit self) {
  var sentinels = Sentinels.of(@package, @survey, @unchecked)
  if @whole is some(whole) {
    sentinels.tests.retain((name, _) => whole.sentinels.has(name.text))
  }

  @progress.note_failures(@package, @survey, sentinels)
}

// Makes edits that only take away what isn't used, and returns whether there were any.
fn Inliner.tidy(edit self, edits: [Edit]) -> Bool {
  if edits.is_empty() { return false }
  changed = rewriting.apply(@package, edits) catch rejected {
    panic("removing what's unused broke the package: {rejected.faults[0].message}")
  }

  @move_to(changed)
  true
}

// Formats the files that were edited, and returns whether there were any.
fn Inliner.format(edit self) -> Bool {
  if @package.sources == @unedited { return false }
  @move_to(formatting.formatted(@package, @unedited))
  @unedited = @package.sources
  true
}

fn Inliner.report(self, left: Map<NodeId, Text>) -> List<Text> {
  Report {
    package: @package,
    survey: @survey,
    unchecked: @unchecked,
    progress: @progress,
    left,
  }.lines()
}
