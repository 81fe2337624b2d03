// Finds the place for statements that have to run just before an expression is evaluated.
import ./body
import ./code { Code, Edit }
import ./effects { Effects }
import ./reasons { Reason }
import ./syntax { NodeId, Package }

pub type Anchor {
  expression: NodeId,
  pub readonly unit: NodeId,  // the whole expression or simple statement around it
  statement: NodeId,          // the statement that the new ones go before
  init: NodeId?,              // that statement's init statement, if it has to run first
  pub readonly needs_braces: Bool,
}

// Fails unless the expression is evaluated exactly once each time its statement runs. `gotos` has
// the label of each goto statement in its function.
pub fn Anchor.of(package: Package, expression: NodeId, gotos: [NodeId]) -> Anchor {
  unit = body.unit_of(package, expression)
  var at = expression
  while at != unit {
    if at.role is :y and effects.is_logical(package, at.parent) { fail Reason.short_circuit }
    at = at.parent
  }

  var statement = statement_for(package, unit)
  init = if unit.role is :cond | :tag | :assign { package.child(statement, :init) } else { none }
  if statement.parent.kind is :labeled_stmt
      and statement.kind is :for_stmt | :range_stmt | :switch_stmt | :type_switch_stmt {
    // A break needs the label to stay on its statement, and a goto needs it before the new ones.
    label = package.part(statement.parent, :label)
    if gotos.any(target => target.declaration == label) or init is not none { fail Reason.labeled }
    statement = statement.parent
  }

  // A goto can't jump over a new variable unless that's in a block of its own.
  is_jumped_over = gotos.any(
    target => target < statement and target.declaration is some(label) and label > statement
  )
  declares = statement.kind is :decl_stmt or statement.text == ":="
  needs_braces =
    init is not none or statement.role is :else_branch or (is_jumped_over and not declares)
  Anchor { expression, unit, statement, init, needs_braces }
}

fn statement_for(package: Package, unit: NodeId) -> NodeId {
  if unit.kind is :value_spec {
    if unit.parent == unit.top { fail Reason.package_level }
    if unit.parent.children[0] != unit { fail Reason.grouped }
    return unit.parent.parent
  }

  match unit.role {
    :comm => fail Reason.case_label
    :list if unit.parent.kind is :case_clause => fail Reason.case_label
    :post | :key | :value => fail Reason.loop_header
    :cond if unit.parent.kind is :for_stmt => fail Reason.loop_header
    :init | :cond | :tag | :assign | :x => unit.parent
    else => unit
  }
}

// Returns the parts of the statement that have to be saved in variables first, from left to right,
// because they came before the expression and still have to.
pub fn Anchor.earlier(self, package: Package, effects: Effects) -> List<NodeId> {
  var found = List<NodeId>(), at = @expression
  while at != @unit {
    for sibling in at.parent.children {
      if sibling < at { add_ordered_parts(package, effects, sibling, edit found) }
    }

    at = at.parent
  }

  matters = effects.purity(@expression) is :acts or found.any(part => effects.purity(part) is :acts)
  if matters { found.sorted() } else { [] }
}

fn add_ordered_parts(package: Package, facts: Effects, node: NodeId, edit found: List<NodeId>) {
  if facts.purity(node) is :fixed { return }
  if effects.is_done_in_turn(package, node) { return found.push(node) }
  for child in node.children { add_ordered_parts(package, facts, child, edit found) }
}

// The stretch of the file whose meaning the edits depend on.
pub fn Anchor.reach(self, package: Package) -> (Size, Size) { (@statement.start, @unit.end) }

// Returns the edits that add `statements`, and put `replacement` in the place of `replaced`.
pub fn Anchor.edits(
  self,
  package: Package,
  statements: Code,
  replaced: NodeId,
  replacement: Code,
) -> List<Edit> {
  file = @statement.file
  if replaced == @statement and replacement.is_empty() {
    if statements.is_empty() { return [code.removing(package, replaced)] }
    if @needs_braces {
      return [code.replacing(package, replaced, statements.between("\{\n", "\n}"))]
    }

    // The statements may end in a comment.
    rest_of_line = package.rest_of_line(replaced).trim()
    ending = if rest_of_line.is_empty() or rest_of_line.starts_with("//") { "" } else { "\n" }
    return [code.replacing(package, replaced, statements.between("", ending))]
  }

  var edits = List<Edit>()
  if @init is some(init) {
    // It's copied, since an if may have marks.
    keyword_end = @statement.start
      + if @statement.kind is :if_stmt { "if".size } else { "switch".size }
    var moved = statements.between("\n", "\n")
    moved.append(code.quote_between(package, file, @statement.start, keyword_end).between("", " "))
    edits.push(Edit { file, start: @statement.start, end: init.start, code: Code("\{\n") })
    edits.push(Edit { file, start: init.end, end: @unit.start, code: moved })
  } else {
    opening = if @needs_braces { "\{\n" } else { "" }
    edits.push(code.inserting(file, @statement.start, statements.between(opening, "\n")))
  }

  edits.push(code.replacing(package, replaced, replacement))
  if @needs_braces {
    edits.push(code.inserting(file, @statement.end, Code("\n}")))
  }

  edits
}
