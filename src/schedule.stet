// Decides which calls a round folds, and which have to wait for a later one.
import ./checks { Check }
import ./failures { Failure }
import ./folds { Fold }
import ./survey { Survey }
import ./syntax { NodeId, Package }

pub type Schedule {
  pub readonly folds: Map<NodeId, Fold> = Map(),  // by call
  pub readonly waiting: Set<NodeId> = Set(),
}

// `calls` has those that aren't known to be left, in the order of Survey.calls. Those in
// `unfoldable` are to be expanded as usual.
pub fn Schedule.of(
  package: Package,
  survey: Survey,
  known: Set<Failure>,
  calls: [NodeId],
  unfoldable: Set<NodeId>,
) -> Schedule {
  var schedule = Schedule {}, handlers = Set<NodeId>()
  if known.is_empty() { return schedule }
  pending = Set.of(calls)
  for call in calls {
    // A handler is copied as it was written.
    if package.ancestors(call).any(outer => handlers.has(outer)) {
      schedule.waiting.add(call)
    } else if not unfoldable.has(call) and Fold.of(package, survey, known, call) is some(fold) {
      handlers.add(fold.check.handler)
      if may_label_too_soon(package, fold.check, pending) { schedule.waiting.add(call) }
      schedule.folds[call] = fold
    }
  }

  schedule
}

// A label could keep statements from going before a loop or a switch, so its header goes first.
fn may_label_too_soon(package: Package, check: Check, pending: Set<NodeId>) -> Bool {
  check.jumps(package).filter(jump => jump.children.is_empty()).any(jump => {
    package.jump_target(jump).children.any(part => {
      part.role is not :body and package.subtree(part).any(node => pending.has(node))
    })
  })
}
