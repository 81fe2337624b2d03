// Decides which parts of a wrapper are left, given its flags.
import ./conditions { Condition }
import ./effects { Effects }
import ./syntax { NodeId, Package }

pub type Pruning {
  facts: read Effects,
  flags: read Map<NodeId, Bool>,
  kept: Set<NodeId> = Set(),     // the nodes, apart from a flagged condition's operators
  targets: Set<NodeId> = Set(),  // the labels that the jumps among those name

  // What's left of each condition that has a flag, by its if.
  pub readonly conditions: Map<NodeId, Condition> = Map(),
}

// `flags` has the value of each, by its declaration.
pub fn Pruning.of(
  package: Package,
  facts: Effects,
  function: NodeId,
  flags: Map<NodeId, Bool>,
) -> Pruning {
  var pruning = Pruning { facts, flags }
  pruning.visit(package, function)
  pruning
}

pub fn Pruning.is_kept(self, node: NodeId) -> Bool { @kept.has(node) }
pub fn Pruning.is_target(self, label: NodeId) -> Bool { @targets.has(label) }

pub fn Pruning.is_settled(self, node: NodeId) -> Bool { @conditions.get(node)?.value() is not none }

// Returns the block or the `else if` that a settled if goes on to, if there is one.
pub fn Pruning.branch(self, package: Package, statement: NodeId) -> NodeId? {
  value = @conditions[statement].value() else panic("it's settled")
  package.child(statement, if value { :body } else { :else_branch })
}

// Goes through the code that's kept, in order.
fn Pruning.visit(edit self, package: Package, node: NodeId) {
  @kept.add(node)
  if node.kind is :branch_stmt and package.child(node, :label)?.declaration is some(label) {
    @targets.add(label)
  }

  if node.kind is :if_stmt {
    condition = Condition.of(package, @facts, @flags, package.part(node, :cond))
    if condition.leaves().any(leaf => leaf is :known(..)) {
      return @visit_test(package, node, condition.simplified())
    }
  }

  var has_returned = false
  for child in node.children {
    if has_returned and not (child.kind is :labeled_stmt and @is_jumped_to(package, child)) {
      continue
    }

    @visit(package, child)
    statement = package.without_labels(child)
    has_returned = @is_settled(statement) and @ends_with_return(package, statement)
  }
}

fn Pruning.visit_test(edit self, package: Package, statement: NodeId, condition: Condition) {
  @conditions[statement] = condition
  is_settled = @is_settled(statement)
  evaluated = if is_settled { condition.work() } else { some(copy condition) }
  for child in statement.children {
    if child.role is :cond {
      for leaf in evaluated?.leaves() else [] { @visit(package, leaf.node()) }
    } else if child.role is :init or not is_settled or child == @branch(package, statement) {
      @visit(package, child)
    }
  }
}

// Whether a goto that's been visited leads to a statement, or to a later one in its block.
fn Pruning.is_jumped_to(self, package: Package, statement: NodeId) -> Bool {
  @targets.any(label => statement < label <= statement.parent.last)
}

// Whether what's left of a statement or a branch ends with a return.
fn Pruning.ends_with_return(self, package: Package, node: NodeId) -> Bool {
  if node.kind is :return_stmt { return true }
  last = if @is_settled(node) {
    @branch(package, node)
  } else if node.kind is :block_stmt {
    copy node.children.last_where(statement => @kept.has(statement))
  } else {
    none
  }

  last is some(statement) and @ends_with_return(package, package.without_labels(statement))
}
