// Decides which calls a round folds, and which have to wait for that.
import ./failures { Failure }
import ./folds { Fold }
import ./survey { Survey }
import ./syntax { NodeId, Package }

pub type Schedule {
  pub readonly folds: Map<NodeId, Fold> = Map(),  // by call
  handlers: Set<NodeId> = Set(),
}

// `calls` has those that may still be folded, in the order of Survey.calls.
pub fn Schedule.of(
  package: Package,
  survey: Survey,
  known: Set<Failure>,
  calls: [NodeId],
) -> Schedule {
  var schedule = Schedule {}
  if known.is_empty() { return schedule }
  for call in calls {
    if schedule.is_in_handler(package, call) { continue }
    fold = Fold.of(package, survey, known, call) else continue
    schedule.handlers.add(fold.check.handler)
    schedule.folds[call] = fold
  }

  schedule
}

fn Schedule.is_in_handler(self, package: Package, call: NodeId) -> Bool {
  package.ancestors(call).any(outer => @handlers.has(outer))
}

// Whether a call has to wait for a later round. A handler is copied as it was written.
pub fn Schedule.holds_back(self, package: Package, call: NodeId) -> Bool {
  not @folds.is_empty() and @is_in_handler(package, call)
}
