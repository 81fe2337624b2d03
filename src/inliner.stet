// Expands the wrappers in a package, in rounds. Each round changes the calls that don't overlap,
// and checks the package again, so the next one sees the calls that were inside a wrapper.
import ./catalog { Catalog }
import ./code { Edit }
import ./excerpt_rounds
import ./excerpts { Extent }
import ./flags
import ./formatting
import ./golang { Go, Source }
import ./imports
import ./job { Job }
import ./progress { Progress }
import ./removal { Unchecked, Usage }
import ./report { Report }
import ./rewriting
import ./rounds { Whole }
import ./sentinels { Sentinels }
import ./survey { Survey }
import ./syntax { NodeId, Package }
import ./variants

pub data Change { name: Text, before: Text, after: Text }

pub data Outcome { changes: List<Change>, report: List<Text> }

pub data InvalidInput { messages: List<Text> }

// Each field lasts for the whole run. What lasts for one round is in rounds.Round, and what lasts
// for one excerpt is in excerpt_rounds.Trial.
type Inliner {
  job: Job,
  package: Package,  // as the latest step left it
  survey: Survey,
  catalog: Catalog = Catalog(),
  progress: Progress = Progress(),
}
  claim @survey.describes(@package)

pub fn run(sources: [Source], names: [Text], may_fold: Bool = false) -> Outcome {
  var members = List<Source>(), excluded = List<Source>(), conditional_files = Set<Text>()
  for source in sources {
    membership = Go.classify(source)
    if membership is :conditional { conditional_files.add(source.name) }

    // Go ignores these carriage returns, even in a raw string, and go/format drops them.
    plain = Source { name: source.name, text: source.text.replace("\r\n", "\n") }
    if membership is :excluded { excluded.push(plain) } else { members.push(plain) }
  }

  var package = load(members)
  flags.mark_literals(edit package)
  job = Job {
    names: Set.of(names),
    may_fold,
    conditional_files,
    unchecked: Unchecked.of(package, excluded),
  }

  var inliner = Inliner {
    survey: Survey.of(package, job.names, job.conditional_files),
    job,
    package,
  }

  inliner.check_names()
  left = inliner.finish()
  if inliner.package.problems.first() is some(problem) {
    panic("the finished package doesn't pass type checking: {problem.message}")
  }

  var changes = List<Change>()
  for file, result in inliner.package.sources {
    if result.text == members[file].text { continue }
    original = sources.first_where(source => source.name == result.name) else panic("it was read")
    changes.push(Change { name: result.name, before: original.text, after: result.text })
  }

  Outcome { changes, report: inliner.report(left) }
}

fn load(sources: [Source]) -> Package {
  if sources.is_empty() {
    fail InvalidInput { messages: ["there are no Go files to build"] }
  }

  package = Package.load(sources)
  messages = package.problems.map(problem => {
    "{package.position(problem.file, problem.offset)}: {problem.message}"
  })

  if not messages.is_empty() { fail InvalidInput { messages } }
  package
}

fn Inliner.check_names(self) {
  found = Set.of(@survey.wrappers.values().map(wrapper => wrapper.name))
  unknown = @job.names.difference(found).keys()
  if not unknown.is_empty() {
    fail InvalidInput { messages: unknown.map(name => "the package has no function named {name}") }
  }
}

fn Inliner.move_to(edit self, take package: Package) {
  @survey = Survey.of(package, @job.names, @job.conditional_files, @catalog.names)
  @package = package
}

// Takes steps until there's none to take, and returns why each call that's left was left. The last
// round expands nothing, so its reasons are about the finished text.
fn Inliner.finish(edit self) -> Map<NodeId, Text> {
  var unedited = copy @package.sources
  var extent: Extent? = :narrow  // that of the next excerpt, unless even a wide one has failed
  loop {
    if @add_variants() { continue }
    match take @round() {
      :changed(package, plans) => {
        @progress.note_done(@package, @survey, @catalog, plans)
        @move_to(package)
        if extent is some(current) { extent = @expand_in_excerpt(current) }
      }
      :unchanged(left) => {
        has_changed = @remove_variants(left)
          or @tidy(@removals())
          or @tidy(imports.pruning(@package, @job.conditional_files))
          or @format(edit unedited)
        if not has_changed { return left }
      }
    }
  }
}

fn Inliner.round(edit self) -> rounds.Ending {
  if @job.may_fold {
    @progress.note_failures(@package, @survey, Sentinels.of(@package, @survey, @job.unchecked))
  }

  whole: ProofOnly<Whole> = proof_only(Whole { package: @package, survey: @survey })
  rounds.run(@package, @survey, whole, @progress.known, may_import: true)
}

// Does the next rounds in an excerpt, if the package is large enough to need one, and returns the
// extent for the next excerpt. If their results don't pass the checks, it's as if they hadn't been
// done.
fn Inliner.expand_in_excerpt(edit self, extent: Extent) -> Extent? {
  whole = Whole { package: @package, survey: @survey }
  done = excerpt_rounds.run(@job, @catalog, whole, @progress, extent) catch _ {
    return if extent is :narrow { :wide } else { none }
  }

  if take done is some((package, progress)) {
    @progress = progress
    @move_to(package)
  }

  extent
}

// Adds the variants that calls need, and returns whether they needed any. If one can't pass the
// checks, its calls' flags are given up.
fn Inliner.add_variants(edit self) -> Bool {
  batch = @catalog.write_missing(@package, @survey)
  if batch.is_empty() { return false }
  for variant in batch { @progress.note_variant(@package, @survey, variant) }
  (changed, faults) = variants.added(@package, batch)
  @move_to(changed)
  @give_up(@catalog.strike_failed(@package, @survey, faults))
  true
}

// Takes the variants out, and returns whether there were any. The calls that couldn't be expanded
// from them have their flags given up.
fn Inliner.remove_variants(edit self, left: Map<NodeId, Text>) -> Bool {
  var reasons = Map<NodeId, Text>()
  for call, reason in left {
    if @survey.copied_for(@package, call) != @package.callee(call) { reasons[call] = reason }
  }

  @catalog.strike_all(@survey)
  @give_up(reasons)
  @tidy(variants.removing(@package, @survey))
}

// Has some calls get their wrappers' whole bodies, with the ruled-out branches marked for the
// report.
fn Inliner.give_up(edit self, reasons: Map<NodeId, Text>) {
  if not reasons.is_empty() { @move_to(flags.given_up(@package, reasons)) }
}

fn Inliner.removals(self) -> List<Edit> {
  usage = Usage.of(@package)
  var edits = List<Edit>()
  for function, _ in @survey.wrappers {
    if removal.reason_to_keep(@package, usage, @job.unchecked, function) is none {
      edits.append(removal.removing(@package, @job.unchecked, function))
    }
  }

  edits
}

// Makes edits that only take away what isn't used, and returns whether there were any.
fn Inliner.tidy(edit self, edits: [Edit]) -> Bool {
  if edits.is_empty() { return false }
  changed = rewriting.apply(@package, edits) catch rejected {
    panic("removing what's unused broke the package: {rejected.faults[0].message}")
  }

  @move_to(changed)
  true
}

// Formats the files that differ from `unedited`, and returns whether there were any.
fn Inliner.format(edit self, edit unedited: List<Source>) -> Bool {
  if @package.sources == unedited { return false }
  @move_to(formatting.formatted(@package, unedited))
  unedited = copy @package.sources
  true
}

fn Inliner.report(self, left: Map<NodeId, Text>) -> List<Text> {
  Report { job: @job, package: @package, survey: @survey, progress: @progress, left }.lines()
}
