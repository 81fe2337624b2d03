// Expands the wrappers in a package, in rounds. Each round changes the calls that don't overlap,
// and checks the package again, so the next one sees the calls that were inside a wrapper.
import ./catalog { Catalog }
import ./code { Edit }
import ./excerpts { Extent }
import ./expansion { Additions, Manner, Plan }
import ./fates { Fates }
import ./flags
import ./forecast
import ./formatting
import ./schedule { Schedule }
import ./sentinels { Sentinels }
import ./golang { Go, Source }
import ./imports
import ./progress { Progress }
import ./removal { Unchecked, Usage }
import ./report { Report }
import ./rewriting { Fault, Rejected }
import ./survey { Survey }
import ./syntax { NodeId, Package }
import ./variants
import ./wrappers

pub data Change { name: Text, before: Text, after: Text }

pub data Outcome { changes: List<Change>, report: List<Text> }

pub data InvalidInput { messages: List<Text> }

// What an excerpt can't tell about the package that it's from.
data Whole { sentinels: Set<Text> }

type Inliner {
  package: Package,
  survey: Survey,
  unchecked: Unchecked,
  may_fold: Bool,
  catalog: Catalog = Catalog(),
  progress: Progress = Progress(),
  unedited: List<Source>,  // the files as they were read, or last formatted
  extent: Extent? = :narrow,  // that of the next excerpt, unless even a wide one has failed
  whole: Whole? = none,  // It's there if the package is an excerpt.
  left: Map<NodeId, Text> = Map(),  // why each call was left alone in the latest round
  first_faults: Map<NodeId, Text> = Map(),  // why the direct plans for some calls were rejected
  careful_folds: Set<NodeId> = Set(),  // the calls whose direct folds were rejected
  unfoldable: Set<NodeId> = Set(),  // those whose folds were given up
}
  claim @survey.describes(@package)

pub fn run(sources: [Source], names: [Text], may_fold: Bool = false) -> Outcome {
  var members = List<Source>(), excluded = List<Source>(), conditional_files = Set<Text>()
  for source in sources {
    membership = Go.classify(source)
    if membership is :conditional { conditional_files.add(source.name) }

    // Go ignores these carriage returns, even in a raw string, and go/format drops them.
    plain = Source { name: source.name, text: source.text.replace("\r\n", "\n") }
    if membership is :excluded { excluded.push(plain) } else { members.push(plain) }
  }

  var package = load(members)
  flags.mark_literals(edit package)
  var inliner = Inliner {
    survey: Survey.of(package, Set.of(names), conditional_files),
    unchecked: Unchecked.of(package, excluded),
    package,
    may_fold,
    unedited: members,
  }

  inliner.check_names()
  while inliner.advance() {}
  if inliner.package.problems.first() is some(problem) {
    panic("the finished package doesn't pass type checking: {problem.message}")
  }

  var changes = List<Change>()
  for file, result in inliner.package.sources {
    if result.text == members[file].text { continue }
    original = sources.first_where(source => source.name == result.name) else panic("it was read")
    changes.push(Change { name: result.name, before: original.text, after: result.text })
  }

  Outcome { changes, report: inliner.report() }
}

fn load(sources: [Source]) -> Package {
  if sources.is_empty() {
    fail InvalidInput { messages: ["there are no Go files to build"] }
  }

  package = Package.load(sources)
  messages = package.problems.map(problem => {
    "{package.position(problem.file, problem.offset)}: {problem.message}"
  })

  if not messages.is_empty() { fail InvalidInput { messages } }
  package
}

fn Inliner.check_names(self) {
  found = Set.of(@survey.wrappers.values().map(wrapper => wrapper.name))
  unknown = @survey.names.difference(found).keys()
  if not unknown.is_empty() {
    fail InvalidInput { messages: unknown.map(name => "the package has no function named {name}") }
  }
}

fn Inliner.move_to(edit self, take package: Package) {
  @survey = Survey.of(package, @survey.names, @survey.conditional_files, @catalog.names)
  @package = package
}

// Takes the next step, and returns false once there's none. So the last step is a round that
// expands nothing, and it explains the calls that are left in the finished text.
fn Inliner.advance(edit self) -> Bool {
  if @add_variants() { return true }
  if @expand() {
    @expand_in_excerpt()
    return true
  }

  @remove_variants()
    or @tidy(@removals())
    or @tidy(imports.pruning(@package, @survey.conditional_files))
    or @format()
}

// Adds the variants that calls need, and returns whether they needed any. If one can't pass the
// checks, its calls' flags are given up.
fn Inliner.add_variants(edit self) -> Bool {
  batch = @catalog.write_missing(@package, @survey)
  if batch.is_empty() { return false }
  for variant in batch { @progress.note_variant(@package, @survey, variant) }
  (changed, faults) = variants.added(@package, batch)
  @move_to(changed)
  @give_up(@catalog.strike_failed(@package, @survey, faults))
  true
}

// Takes the variants out, and returns whether there were any. The calls that couldn't be expanded
// from them have their flags given up.
fn Inliner.remove_variants(edit self) -> Bool {
  var reasons = Map<NodeId, Text>()
  for call, reason in @left {
    if @survey.copied_for(@package, call) != @package.callee(call) { reasons[call] = reason }
  }

  @catalog.strike_all(@survey)
  @give_up(reasons)
  @tidy(variants.removing(@package, @survey))
}

// Has some calls get their wrappers' whole bodies, with the ruled-out branches marked for the
// report.
fn Inliner.give_up(edit self, reasons: Map<NodeId, Text>) {
  if not reasons.is_empty() { @move_to(flags.given_up(@package, reasons)) }
}

fn Inliner.removals(self) -> List<Edit> {
  usage = Usage.of(@package)
  var edits = List<Edit>()
  for function, _ in @survey.wrappers {
    if removal.reason_to_keep(@package, usage, @unchecked, function) is none {
      edits.append(removal.removing(@package, @unchecked, function))
    }
  }

  edits
}

spec fn is_allowed(package: Package, plan: Plan) -> Bool {
  package.callee(plan.call) is some(function) and wrappers.may_be_expanded(package, function)
}

fn carry_out(package: Package, plans: [Plan], tidying: [Edit]) -> Package {
  // No round expands a function that's recursive, defers work or is skipped by a log call.
  proved require every plan in plans { is_allowed(package, plan) }

  edits = plans.flat_map(plan => plan.edits)
    + imports.adding(package, plans.flat_map(plan => plan.imports))
    + tidying
  rewriting.apply(package, edits)
}

// Does one round, and returns whether it changed anything.
fn Inliner.expand(edit self) -> Bool {
  @left = Map()
  @first_faults = Map()
  @careful_folds = Set()
  @unfoldable = Set()
  calls = @survey.calls(@package)
  if @may_fold { @note_failures() }
  var postponed = Set<NodeId>()
  loop {
    pending = calls.filter(call => not @left.has(call))
    var schedule = Schedule.of(@package, @survey, @progress.known, pending, @unfoldable)
    ruled_out = (@left.size, @unfoldable.size)
    (plans, tidying) =
      @settled_plans(pending.filter(call => not postponed.has(call)), edit schedule)

    // The schedule may have counted on a call that has just been ruled out.
    if not schedule.folds.is_empty() and (@left.size, @unfoldable.size) != ruled_out { continue }
    if plans.is_empty() { return false }

    // A new import's name depends on the whole package.
    if @whole is not none and plans.any(plan => not plan.imports.is_empty()) { return false }
    changed = carry_out(@package, plans, tidying) catch rejected {
      @set_back(schedule, plans, @traced(rejected, plans), edit postponed)
      continue
    }

    @progress.note_done(@package, @survey, @catalog, plans)
    @move_to(changed)
    return true
  }
}

// Does the next rounds in an excerpt, if the package is large enough to need one. If their results
// don't pass the checks in the whole package, it's as if they hadn't been done.
fn Inliner.expand_in_excerpt(edit self) {
  extent = @extent else return
  if @survey.calls(@package).is_empty() { return }
  (excerpt, package) = excerpts.cut(@package, @survey, extent) else return
  var inner = Inliner {
    ..self,
    survey: Survey.of(package, @survey.names, @survey.conditional_files, @catalog.names),
    package,
    whole: Whole { sentinels: @sentinel_names() },
  }

  var has_changed = false
  outlook = inner.outlook()
  while inner.catalog.serves_all(inner.package, inner.survey)
      and inner.outlook() == outlook
      and inner.expand() {
    has_changed = true
  }

  if not has_changed { return }
  edits = excerpt.edits(@package, excerpts.declarations(inner.package))
  changed = rewriting.apply(@package, edits) catch _ {
    @extent = if extent is :narrow { :wide } else { none }
    return
  }

  @progress = inner.progress
  @move_to(changed)
}

// If either of these changes in an excerpt, what it took over from the whole may be out of date.
fn Inliner.outlook(self) -> (Size, Set<Text>) {
  (@package.functions().count(function => @survey.effects.is_quiet(function)), @sentinel_names())
}

fn Inliner.sentinel_names(self) -> Set<Text> {
  if not @may_fold { return Set() }
  Set.of(Sentinels.of(@package, @survey, @unchecked).tests.keys().map(name => name.text))
}

fn Inliner.note_failures(edit self) {
  var sentinels = Sentinels.of(@package, @survey, @unchecked)
  if @whole is some(whole) {
    sentinels.tests.retain((name, _) => whole.sentinels.has(name.text))
  }

  @progress.note_failures(@package, @survey, sentinels)
}

// Returns the plans for a round, and the edits that take out the variables that its folds drop.
fn Inliner.settled_plans(
  edit self,
  calls: [NodeId],
  edit schedule: Schedule,
) -> (List<Plan>, List<Edit>) {
  claim identical(@package, old @package)
  claim every plan in result.0 { is_allowed(@package, plan) }

  loop {
    fates = Fates.of(@package, @survey, schedule.current(), @careful_folds)
    plans = @plans(calls.filter(call => schedule.is_ready(call)), schedule, fates)

    // If a fold needs preparing for, the others wait, since they may have counted on it.
    if plans.any(plan => plan.only_prepares and schedule.folds.has(plan.call)) {
      return (plans.filter(plan => plan.only_prepares), [])
    }

    if not schedule.settle(fates, plans) { return (plans, fates.edits(@package, @survey.effects)) }
  }
}

// Returns plans that don't overlap, and notes the calls that are refused.
fn Inliner.plans(edit self, calls: [NodeId], schedule: Schedule, fates: Fates) -> List<Plan> {
  claim identical(@package, old @package)
  claim every plan in result { is_allowed(@package, plan) }

  var plans = List<Plan>(), busy_until = (0, 0), additions = Additions {}
  for call in calls {
    if (call.file, call.start) < busy_until { continue }
    fold = schedule.folds.get(call)
    is_careful = if fold is none { @first_faults.has(call) } else { @careful_folds.has(call) }
    manner: Manner = if is_careful { :careful } else { :direct }
    plan = expansion.plan(@package, @survey, additions, call, manner, fold, fates) catch reason {
      @left[call] = @first_faults.get(call) else reason.text
      continue
    }

    if fold is not none and not plan.is_folded and not plan.only_prepares { @unfoldable.add(call) }

    if (call.file, plan.start) < busy_until { continue }
    busy_until = (call.file, plan.end)
    additions.add(@package, plan)
    plans.push(plan)
  }

  plans
}

// Returns the faults, with one in the order of the package's variables put at the calls to blame.
fn Inliner.traced(self, rejected: Rejected, plans: [Plan]) -> List<Fault> {
  culprits = forecast.culprits(@package, rejected.leeway else return rejected.faults, plans)
  if culprits.is_empty() { return rejected.faults }
  culprits.map(call => Fault { ..rejected.faults[0], file: call.file, offset: call.start })
}

// Has the plans that caused the faults made more carefully, or given up if they already were. A
// fold gives way to the usual plans. If it isn't clear which did, this postpones half of the
// suspects, so that the next attempt can tell.
fn Inliner.set_back(
  edit self,
  schedule: Schedule,
  plans: [Plan],
  faults: [Fault],
  edit postponed: Set<NodeId>,
) {
  var blamed = Map<NodeId, Text>(), unclear = List<NodeId>()
  for fault in faults {
    suspects = @suspects(plans, fault)
    if suspects.size == 1 { _ = blamed.get_or_insert(suspects[0], fault.message) }
    if unclear.is_empty() { unclear = suspects }
  }

  if blamed.is_empty() { return postponed.extend(unclear[unclear.size / 2..]) }
  postponed = Set()
  for call, message in blamed {
    explanation = "the result wouldn't pass the checks: {message}"
    if schedule.folds.has(call) {
      if @careful_folds.has(call) { @unfoldable.add(call) } else { @careful_folds.add(call) }
    } else if @first_faults.has(call) {
      @left[call] = explanation
    } else {
      @first_faults[call] = explanation
    }
  }
}

// Returns the calls whose plans are nearest to a fault: around it, in its declaration, or anywhere.
fn Inliner.suspects(self, plans: [Plan], fault: Fault) -> List<NodeId> {
  var around = List<NodeId>(), nearby = List<NodeId>()
  for plan in plans {
    if plan.call.file != fault.file { continue }
    if plan.start <= fault.offset < plan.end { around.push(plan.call) }
    if plan.call.top.start <= fault.offset < plan.call.top.end { nearby.push(plan.call) }
  }

  if not around.is_empty() {
    around
  } else if not nearby.is_empty() {
    nearby
  } else {
    plans.map(plan => plan.call)
  }
}

// Makes edits that only take away what isn't used, and returns whether there were any.
fn Inliner.tidy(edit self, edits: [Edit]) -> Bool {
  if edits.is_empty() { return false }
  changed = rewriting.apply(@package, edits) catch rejected {
    panic("removing what's unused broke the package: {rejected.faults[0].message}")
  }

  @move_to(changed)
  true
}

// Formats the files that were edited, and returns whether there were any.
fn Inliner.format(edit self) -> Bool {
  if @package.sources == @unedited { return false }
  @move_to(formatting.formatted(@package, @unedited))
  @unedited = @package.sources
  true
}

fn Inliner.report(self) -> List<Text> {
  Report {
    package: @package,
    survey: @survey,
    unchecked: @unchecked,
    progress: @progress,
    left: @left,
  }.lines()
}
