// Does one round, which expands the calls that don't overlap, and checks the package again.
//
// If the result is rejected, the round finds the plans to blame and tries again. Each call's fold
// is tried directly and then carefully, and then its usual plan is, before the call is left alone.
import ./code { Edit }
import ./expansion { Additions, Manner, Plan }
import ./failures { Failure }
import ./fates { Fates }
import ./forecast
import ./imports
import ./rewriting { Fault, Rejected }
import ./schedule { Schedule }
import ./survey { Survey }
import ./syntax { NodeId, Package }
import ./wrappers

pub type Ending =
  | changed(Package, List<Plan>)        // the result, and the plans that were carried out
  | unchanged(left: Map<NodeId, Text>)  // why each call was left alone

// The package as the user has it, which a round's own package either is or is an excerpt of.
pub data Whole { package: read Package, survey: read Survey }

// Whether it has a function of some name that it doesn't refuse, and is right not to.
spec fn Whole.allows(self, name: Text) -> Bool {
  any function, wrapper in @survey.wrappers {
    wrappers.name_of(@package, function) == name
      and wrapper.refusal is none
      and wrappers.may_be_expanded(@package, function)
  }
}

// One of a call's two plans, which are its fold and the usual one.
data Way { call: NodeId, is_fold: Bool }

// All of this is forgotten when the round ends.
type Round {
  package: read Package,
  survey: read Survey,
  faults: Map<Way, Text> = Map(),   // why some direct plans were rejected, so they're now careful
  unfoldable: Set<NodeId> = Set(),  // the calls whose folds were given up
  left: Map<NodeId, Text> = Map(),  // those that were given up altogether, and why
  postponed: Set<NodeId> = Set(),   // those that sit out while a fault is traced
}
  claim @survey.describes(@package)

// It folds the calls to the wrappers whose failures are `known`. Unless it `may_import`, it stops
// with nothing changed as soon as a plan needs a new import.
pub fn run(
  package: Package,
  survey: Survey,
  whole: ProofOnly<Whole>,
  known: Set<Failure>,
  may_import: Bool,
) -> Ending {
  proved require survey.describes(package) and whole.survey.describes(whole.package)
  proved require survey.heeds(whole.survey)

  var round = Round { package, survey }
  calls = survey.calls(package)
  loop {
    pending = calls.filter(call => not round.left.has(call))
    var schedule = Schedule.of(package, survey, known, pending, round.unfoldable)
    given_up_before = round.given_up_count()
    (plans, tidying) =
      round.settled_plans(pending.filter(call => not round.postponed.has(call)), edit schedule)

    // The schedule may have counted on a call or a fold that has just been given up.
    if not schedule.folds.is_empty() and round.given_up_count() > given_up_before { continue }
    lacks_import = not may_import and plans.any(plan => not plan.imports.is_empty())
    if plans.is_empty() or lacks_import { return :unchanged(round.left) }

    changed = carry_out(package, whole, plans, tidying) catch rejected {
      round.set_back(schedule, plans, traced(package, rejected, plans))
      continue
    }

    return :changed(changed, plans)
  }
}

fn Round.given_up_count(self) -> Int { @left.size + @unfoldable.size }

fn Round.manner(self, way: Way) -> Manner {
  if @faults.has(way) { :careful } else { :direct }
}

spec fn is_allowed(package: Package, plan: Plan) -> Bool {
  package.callee(plan.call) is some(function) and wrappers.may_be_expanded(package, function)
}

spec fn is_unrefused(package: Package, survey: Survey, plan: Plan) -> Bool {
  package.callee(plan.call) is some(function)
    and survey.wrappers.get(function) is some(called)
    and called.refusal is none
}

spec fn is_allowed_in(whole: Whole, package: Package, plan: Plan) -> Bool {
  package.callee(plan.call) is some(function) and whole.allows(wrappers.name_of(package, function))
}

fn carry_out(package: Package, whole: ProofOnly<Whole>, plans: [Plan], tidying: [Edit]) -> Package {
  // No round expands a function that's recursive, defers work or is skipped by a log call.
  proved require every plan in plans { is_allowed(package, plan) }

  // Nor does one in an excerpt expand a wrapper that the whole package refused.
  proved require every plan in plans { is_allowed_in(whole, package, plan) }

  edits = plans.flat_map(plan => plan.edits)
    + imports.adding(package, plans.flat_map(plan => plan.imports))
    + tidying
  rewriting.apply(package, edits)
}

// Returns the plans for a round, and the edits that take out the variables that its folds drop.
fn Round.settled_plans(
  edit self,
  calls: [NodeId],
  edit schedule: Schedule,
) -> (List<Plan>, List<Edit>) {
  claim identical(@package, old @package) and identical(@survey, old @survey)
  claim every plan in result.0 {
    is_allowed(@package, plan) and is_unrefused(@package, @survey, plan)
  }

  careful_folds = Set.of(@faults.keys().filter(way => way.is_fold).map(way => way.call))
  loop {
    fates = Fates.of(@package, @survey, schedule.current(), careful_folds)
    plans = @plans(calls.filter(call => schedule.is_ready(call)), schedule, fates)

    // If a fold needs preparing for, the others wait, since they may have counted on it.
    if plans.any(plan => plan.only_prepares and schedule.folds.has(plan.call)) {
      return (plans.filter(plan => plan.only_prepares), [])
    }

    if not schedule.settle(fates, plans) { return (plans, fates.edits(@package, @survey.effects)) }
  }
}

// Returns plans that don't overlap, and notes the calls that are refused.
fn Round.plans(edit self, calls: [NodeId], schedule: Schedule, fates: Fates) -> List<Plan> {
  claim identical(@package, old @package) and identical(@survey, old @survey)
  claim every plan in result {
    is_allowed(@package, plan) and is_unrefused(@package, @survey, plan)
  }

  var plans = List<Plan>(), busy_until = (0, 0), additions = Additions {}
  for call in calls {
    if (call.file, call.start) < busy_until { continue }
    fold = schedule.folds.get(call)
    manner = @manner(Way { call, is_fold: fold is not none })
    plan = expansion.plan(@package, @survey, additions, call, manner, fold, fates) catch reason {
      @left[call] = @faults.get(Way { call, is_fold: false }) else reason.text
      continue
    }

    if fold is not none and not plan.is_folded and not plan.only_prepares { @unfoldable.add(call) }

    if (call.file, plan.start) < busy_until { continue }
    busy_until = (call.file, plan.end)
    additions.add(@package, plan)
    plans.push(plan)
  }

  plans
}

// Returns the faults, with one in the order of the package's variables put at the calls to blame.
fn traced(package: Package, rejected: Rejected, plans: [Plan]) -> List<Fault> {
  culprits = forecast.culprits(package, rejected.leeway else return rejected.faults, plans)
  if culprits.is_empty() { return rejected.faults }
  culprits.map(call => Fault { ..rejected.faults[0], file: call.file, offset: call.start })
}

// Has the plans that caused the faults made more carefully, or given up if they already were. A
// fold gives way to the usual plans. If it isn't clear which did, this postpones half of the
// suspects, so that the next attempt can tell.
fn Round.set_back(edit self, schedule: Schedule, plans: [Plan], faults: [Fault]) {
  var blamed = Map<NodeId, Text>(), unclear = List<NodeId>()
  for fault in faults {
    suspects = @suspects(plans, fault)
    if suspects.size == 1 { _ = blamed.get_or_insert(suspects[0], fault.message) }
    if unclear.is_empty() { unclear = suspects }
  }

  if blamed.is_empty() { return @postponed.extend(unclear[unclear.size / 2..]) }
  @postponed = Set()
  for call, message in blamed {
    explanation = "the result wouldn't pass the checks: {message}"
    way = Way { call, is_fold: schedule.folds.has(call) }
    if @manner(way) is :direct {
      @faults[way] = explanation
    } else if way.is_fold {
      @unfoldable.add(call)
    } else {
      @left[call] = explanation
    }
  }
}

// Returns the calls whose plans are nearest to a fault: around it, in its declaration, or anywhere.
fn Round.suspects(self, plans: [Plan], fault: Fault) -> List<NodeId> {
  var around = List<NodeId>(), nearby = List<NodeId>()
  for plan in plans {
    if plan.call.file != fault.file { continue }
    if plan.start <= fault.offset < plan.end { around.push(plan.call) }
    if plan.call.top.start <= fault.offset < plan.call.top.end { nearby.push(plan.call) }
  }

  if not around.is_empty() {
    around
  } else if not nearby.is_empty() {
    nearby
  } else {
    plans.map(plan => plan.call)
  }
}
