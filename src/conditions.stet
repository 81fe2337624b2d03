// Works out what flags do to an if's condition.
import ./effects { Effects }
import ./syntax { NodeId, Package }

// Each case begins with the expression that it stands for. Something is harmless if evaluating it
// can neither have a side effect nor panic.
pub type Condition =
  | known(NodeId, value: Bool)        // a flag, or something harmless that flags settle
  | other(NodeId, is_harmless: Bool)  // anything that isn't made with !, &&, || or parentheses
  | group(NodeId, Condition)
  | negation(NodeId, Condition)
  // && stops at false, and || at true.
  | pair(NodeId, stops_at: Bool, left: Condition, right: Condition)

// `flags` has the value of each, by its declaration.
pub fn Condition.of(
  package: Package,
  facts: Effects,
  flags: Map<NodeId, Bool>,
  node: NodeId,
) -> Condition {
  if node.declaration is some(name) and flags.get(name) is some(value) {
    return :known(node, value)
  }

  is_negation = node.kind is :unary_expr and node.text == "!"
  if not is_negation and node.kind is not :paren_expr and not effects.is_logical(package, node) {
    return :other(node, facts.is_harmless(package, node))
  }

  first = Condition.of(package, facts, flags, package.part(node, :x))
  if is_negation { return :negation(node, first) }
  second = package.child(node, :y) else return :group(node, first)
  :pair(node, node.text == "||", first, Condition.of(package, facts, flags, second))
}

pub fn Condition.node(self) -> NodeId {
  match self {
    :known(node, _) | :other(node, _) | :group(node, _) | :negation(node, _) | :pair(node, ..) =>
      node
  }
}

// Returns the parts that aren't taken any further apart.
pub fn Condition.leaves(self) -> List<Condition> {
  match self {
    :known(..) | :other(..) => [self]
    :group(_, inner) | :negation(_, inner) => inner.leaves()
    :pair(_, _, left, right) => left.leaves() + right.leaves()
  }
}

// What a condition gives in a run where `truths` has those of its other parts that are true.
spec fn gives(condition: Condition, truths: Set<NodeId>) -> Bool {
  match condition {
    :known(_, value) => value
    :other(node, _) => truths.has(node)
    :group(_, inner) => gives(inner, truths)
    :negation(_, inner) => not gives(inner, truths)
    :pair(_, false, left, right) => gives(left, truths) and gives(right, truths)
    :pair(_, true, left, right) => gives(left, truths) or gives(right, truths)
  }
}

// The parts that aren't harmless that Go evaluates in such a run, in order.
spec fn steps(condition: Condition, truths: Set<NodeId>) -> [NodeId] {
  match condition {
    :known(..) | :other(_, true) => []
    :other(node, false) => [node]
    :group(_, inner) | :negation(_, inner) => steps(inner, truths)
    :pair(_, stops_at, left, right) => {
      steps(left, truths) + if gives(left, truths) == stops_at { [] } else { steps(right, truths) }
    }
  }
}

// Returns its value, if flags settle that.
pub fn Condition.value(self) -> Bool? {
  // No run could take the other branch.
  claim if result is some(value) {
    every truths: Set<NodeId> { gives(self, truths) == value }
  }

  match self {
    :known(_, value) => value
    :other(..) => none
    :group(_, inner) => inner.value()
    :negation(_, inner) => not try inner.value()
    :pair(_, stops_at, left, right) => {
      (first, second) = (left.value(), right.value())
      if first == stops_at or second == stops_at { return stops_at }
      if first == second { first } else { none }
    }
  }
}

// Returns the part that has to be evaluated even if its value isn't wanted, if there is one.
pub fn Condition.work(self) -> Condition? {
  claim every truths: Set<NodeId> {
    steps(self, truths) == if result is some(part) { steps(part, truths) } else { [] }
  }

  match self {
    :known(..) | :other(_, true) => none
    :other(_, false) => self
    :group(_, inner) | :negation(_, inner) => inner.work()
    :pair(_, stops_at, left, right) => {
      (first, second) = (left.work(), right.work())
      if second is none or left.value() == stops_at { return first }
      if first is none and left.value() is not none { second } else { self }
    }
  }
}

// Returns it without the flags, apart from any that are needed beside a part that isn't harmless.
pub fn Condition.simplified(self) -> Condition {
  // In every run it gives what it gave, and does what it did, in the same order.
  claim every truths: Set<NodeId> { gives(result, truths) == gives(self, truths) }
  claim every truths: Set<NodeId> { steps(result, truths) == steps(self, truths) }

  if @value() is some(value) and @work() is none { return :known(@node(), value) }
  match self {
    :known(..) | :other(..) => self
    :group(node, inner) => :group(node, inner.simplified())
    :negation(node, inner) => :negation(node, inner.simplified())
    :pair(node, stops_at, left, right) => {
      (first, second) = (left.simplified(), right.simplified())
      if first.value() == stops_at { return first }
      if first is :known(..) { return second }
      if second is :known(_, value) and value != stops_at { return first }
      :pair(node, stops_at, first, second)
    }
  }
}
