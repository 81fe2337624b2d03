// Decides which parts of a wrapper are left, given its flags.
import ./conditions { Condition }
import ./effects { Effects }
import ./syntax { NodeId, Package }

pub type Pruning {
  facts: read Effects,
  flags: read Map<NodeId, Bool>,

  // What's left of each condition that has a flag, by its if.
  pub readonly conditions: Map<NodeId, Condition> = Map(),
}

// `flags` has the value of each, by its declaration.
pub fn Pruning.of(
  package: Package,
  facts: Effects,
  function: NodeId,
  flags: Map<NodeId, Bool>,
) -> Pruning {
  var pruning = Pruning { facts, flags }
  pruning.visit(package, function)
  pruning
}

pub fn Pruning.is_settled(self, node: NodeId) -> Bool { @conditions.get(node)?.value() is not none }

// Returns the block or the `else if` that a settled if goes on to, if there is one.
pub fn Pruning.branch(self, package: Package, statement: NodeId) -> NodeId? {
  value = @conditions[statement].value() else panic("it's settled")
  package.child(statement, if value { :body } else { :else_branch })
}

// Goes through the code that's kept, in order.
fn Pruning.visit(edit self, package: Package, node: NodeId) {
  if node.kind is :if_stmt {
    condition = Condition.of(package, @facts, @flags, package.part(node, :cond))
    if condition.leaves().any(leaf => leaf is :known(..)) {
      return @visit_test(package, node, condition.simplified())
    }
  }

  for child in node.children { @visit(package, child) }
}

fn Pruning.visit_test(edit self, package: Package, statement: NodeId, condition: Condition) {
  @conditions[statement] = condition
  is_settled = @is_settled(statement)
  evaluated = if is_settled { condition.work() } else { some(copy condition) }
  for child in statement.children {
    if child.role is :cond {
      for leaf in evaluated?.leaves() else [] { @visit(package, leaf.node()) }
    } else if child.role is :init or not is_settled or child == @branch(package, statement) {
      @visit(package, child)
    }
  }
}
