// Decides which calls a round folds, and which have to wait for a later one.
import ./body { Body }
import ./checks { Check }
import ./failures { Failure }
import ./expansion { Plan }
import ./fates { Fates }
import ./foldable { Fold }
import ./survey { Survey }
import ./syntax { NodeId, Package }

pub type Schedule {
  pub readonly folds: Map<NodeId, Fold> = Map(),  // by call
  waiting: Set<NodeId> = Set(),  // the calls that something else has to come before
  put_off: Set<NodeId> = Set(),  // the folds that the round turned out to have no room for
}

// `calls` has those that aren't known to be left, in the order of Survey.calls. Those in
// `unfoldable` are to be expanded as usual.
pub fn Schedule.of(
  package: Package,
  survey: Survey,
  known: Set<Failure>,
  calls: [NodeId],
  unfoldable: Set<NodeId>,
) -> Schedule {
  var schedule = Schedule {}, handlers = Set<NodeId>()
  if known.is_empty() { return schedule }
  pending = Set.of(calls)
  for call in calls {
    // A handler is copied as it was written.
    if package.ancestors(call).any(outer => handlers.has(outer)) {
      schedule.waiting.add(call)
    } else if not unfoldable.has(call) and Fold.of(package, survey, known, call) is some(fold) {
      handlers.add(fold.check.handler)
      if may_label_too_soon(package, fold.check, pending) { schedule.waiting.add(call) }
      schedule.folds[call] = fold
    }
  }

  schedule.order_layers(package, survey, calls)
  schedule
}

// Has calls wait, so that expanding one layer of wrappers doesn't keep another from being folded.
fn Schedule.order_layers(edit self, package: Package, survey: Survey, calls: [NodeId]) {
  var inner_checks = Map<NodeId, List<Check>>(), folded_wrappers = Set<NodeId>()
  for call, fold in @folds {
    if survey.bodies.has(call.top) { inner_checks.get_or_insert(call.top, []).push(fold.check) }
    folded_wrappers.add(survey.copied_for(package, call))
  }

  for call in calls {
    wrapper = survey.copied_for(package, call)
    spoils_check = inner_checks.get(wrapper) is some(inside)
      and inside.any(
        check => not stays_checked(package, survey.bodies[wrapper], check, @folds.get(call))
      )

    // This call's returns would become early ones of the wrapper that it's in, and they may not
    // fail.
    spoils_wrapper = failures.wrapper_ending_in(package, survey, call) is some(outer)
      and folded_wrappers.has(outer)
    if spoils_check or spoils_wrapper { @waiting.add(call) }
  }
}

// Whether a check inside a wrapper will still be one in the copy for a call with the fold `outer`.
fn stays_checked(package: Package, body: Body, inner: Check, outer: Fold?) -> Bool {
  count = body.returns.count(exit => package.contains(inner.handler, exit))
  fold = outer else return count == 0

  // A return becomes a copy of the outer handler, after a statement or two that set its variables.
  growth = count * (checks.size_of(package, fold.check.handler) + 1)
  checks.size_of(package, inner.handler) + growth <= checks.max_handler_size
}

// A label could keep statements from going before a loop or a switch, so its header goes first.
fn may_label_too_soon(package: Package, check: Check, pending: Set<NodeId>) -> Bool {
  check.jumps(package).filter(jump => jump.children.is_empty()).any(jump => {
    package.jump_target(jump).children.any(part => {
      part.role is not :body and package.subtree(part).any(node => pending.has(node))
    })
  })
}

// Returns the folds that are still meant to be carried out in this round.
pub fn Schedule.current(self) -> List<Fold> {
  @folds.values().filter(fold => not @put_off.has(fold.check.call))
}

pub fn Schedule.is_ready(self, call: NodeId) -> Bool {
  not @waiting.has(call) and not @put_off.has(call)
}

// Puts off the folds that got no plan, and returns whether there were any, in which case the fates
// and the plans are out of date.
pub fn Schedule.settle(edit self, fates: Fates, plans: [Plan]) -> Bool {
  planned = Set.of(plans.map(plan => plan.call))
  current = @current()
  missed = current.filter(fold => not planned.has(fold.check.call))
  @put_off.extend(missed.map(fold => fold.check.call))

  // A variable can be dropped only if all its checks go at once. So those folds wait for each
  // other, unless that would leave the round with nothing to do.
  shared = Set.of(missed.flat_map(fold => fold.check.variables()))
  partners = Set.of(
    current
      .filter(
        fold => fold.check.variables()
          .any(variable => shared.has(variable) and fates.by_variable[variable].is_dropped())
      )
      .map(fold => fold.check.call)
  )
  if not partners.has_all(planned) { @put_off.add_all(partners) }
  not missed.is_empty()
}
