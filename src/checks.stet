// Finds the calls whose callers test them for failure at once, and give up if they failed.
import ./syntax { NodeId, Package }

pub const max_handler_size = 4  // This limit comes from the ticket for --fold.

pub type Test = not_nil | is_false

// One of the things on the left of a call's assignment.
pub type Target =
  | blank             // It's _, or a variable that a later result overwrites.
  | variable(NodeId)  // by its declaration
  | place             // a field, an element or the like

pub data Check {
  call: NodeId,
  assignment: NodeId,
  statement: NodeId,  // the if
  handler: NodeId,    // its block
  targets: List<Target>,
  tested: Size,  // which of the results
  test: Test,
}

// Returns none unless the call is checked.
pub fn Check.of(package: Package, call: NodeId) -> Check? {
  value = package.with_parens(call)
  assignment = value.parent
  if assignment.text is not "=" | ":=" or package.parts(assignment, :rhs) != [value] { return none }
  statement = try if_after(package, assignment)
  if package.child(statement, :else_branch) is not none { return none }
  (variable, test) = try test_in(package, statement)
  targets = targets_of(package, assignment)
  tested = try targets.find(:variable(variable))
  handler = package.part(statement, :body)
  if not is_exit(package, try handler.children.last()) { return none }
  if size_of(package, handler) > max_handler_size { return none }
  Check { call, assignment, statement, handler, targets, tested, test }
}

pub fn Check.variables(self) -> List<NodeId> {
  @targets.filter_map(target => if target is :variable(variable) { some(variable) } else { none })
}

pub fn Check.tested_variable(self) -> NodeId {
  :variable(variable) = @targets[@tested] else panic("only a variable is tested")
  variable
}

pub fn Check.target_node(self, package: Package, at: Size) -> NodeId {
  package.without_parens(@assignment.children[at])
}

// Whether a target that isn't blank has the very type of the result that it gets.
pub fn Check.has_result_type(self, package: Package, at: Size) -> Bool {
  package.type_of(@target_node(package, at)) == package.signature(@call).results[at]
}

// Whether a node is in the condition or the handler.
pub fn Check.holds(self, package: Package, node: NodeId) -> Bool {
  @assignment.last < node <= @statement.last
}

// Returns the break, continue and goto statements that leave the handler.
pub fn Check.jumps(self, package: Package) -> List<NodeId> {
  package.subtree(@handler).filter(node => {
    node.kind is :branch_stmt
      and node.text != "fallthrough"
      and not package.contains(@handler, package.jump_target(node))
  })
}

// Returns the if that has a statement as its init, or that has none and comes right after it.
fn if_after(package: Package, statement: NodeId) -> NodeId? {
  outer = statement.parent
  if outer.kind is :labeled_stmt { return if_after(package, outer) }
  if outer.kind is :if_stmt { return outer }
  if statement.role is not :list | :body or statement.last == outer.last { return none }
  next = NodeId(Int(statement.last) + 1)
  if next.kind is :if_stmt and package.child(next, :init) is none { next } else { none }
}

// Returns the declaration of the v in `if v != nil` or `if !v`, and which of those it is.
pub fn test_in(package: Package, statement: NodeId) -> (NodeId, Test)? {
  condition = package.without_parens(package.part(statement, :cond))
  variable = try package.without_parens(try package.child(condition, :x)).declaration
  match condition.text {
    "!" => (variable, :is_false)
    "!=" if package.mode(package.part(condition, :y)) == :nil => (variable, :not_nil)
    else => none
  }
}

fn targets_of(package: Package, assignment: NodeId) -> List<Target> {
  places = package.parts(assignment, :lhs).map(place => package.without_parens(place))
  List.filled_by(places.size, at => match places[at].declaration {
    none => if places[at].text == "_" { Target.blank } else { :place }
    some(variable) if places[at + 1..].any(later => later.declaration == variable) => :blank
    some(variable) => :variable(variable)
  })
}

// Whether a statement is one of those that are known never to go on to the next.
fn is_exit(package: Package, statement: NodeId) -> Bool {
  match statement.kind {
    :return_stmt => true
    :branch_stmt => statement.text is "break" | "continue"
    :expr_stmt => {
      call = package.without_parens(statement.children[0])
      package.builtin_called(call) == "panic"
        or package.calls_library(call, "os", ["Exit"])
        or package.calls_library(call, "log", ["Fatal", "Fatalf", "Fatalln"])
    }
    else => false
  }
}

// Returns how many statements a block has, counting nested ones.
pub fn size_of(package: Package, block: NodeId) -> Int {
  package.subtree(block).count(node => match node.kind {
    :block_stmt => node.parent.kind is :block_stmt | :case_clause | :comm_clause | :labeled_stmt
    :expr_stmt | :send_stmt | :assign_stmt => node.role is not :assign | :comm
    :decl_stmt | :inc_dec_stmt | :go_stmt | :defer_stmt | :return_stmt | :branch_stmt | :if_stmt
      | :switch_stmt | :type_switch_stmt | :select_stmt | :for_stmt | :range_stmt => true
    else => false
  })
}
