// Decides which parts of a wrapper are left, given its flags.
import ./body { Body }
import ./conditions { Condition }
import ./effects { Effects }
import ./flags { Choice }
import ./marks { Mark }
import ./names
import ./survey { Survey }
import ./syntax { NodeId, Package }

pub type Pruning {
  facts: read Effects,
  flags: Map<NodeId, Bool>,      // the value of each, by its declaration
  kept: Set<NodeId> = Set(),     // the nodes, apart from a flagged condition's operators
  targets: Set<NodeId> = Set(),  // the labels that the jumps among those name

  // What's left of each condition that has a flag, by its if.
  pub readonly conditions: Map<NodeId, Condition> = Map(),

  // The settled ifs that a branch, or the rest of a block, goes from.
  cutting: Set<NodeId> = Set(),

  // The marks for the flags that it passes on, by the places where it names them.
  pub readonly marks: Map<NodeId, Mark> = Map(),

  // For each scope that loses its braces, the one around it that it becomes part of.
  merged: Map<NodeId, NodeId> = Map(),

  // The variables that only dropped code read, which Go would refuse. They go too, unless a range
  // sets them.
  unread: Set<NodeId> = Set(),
  pinned: Set<NodeId> = Set(),
}

pub fn Pruning.of(package: Package, facts: Effects, body: Body, choice: Choice) -> Pruning {
  var pruning = Pruning { facts, flags: choice.flags(package, facts, body) }
  pruning.visit(package, body.declaration)
  pruning.find_unread(package, body.declaration)
  pruning
}

// If a call's flags were given up, returns marks for its copy of `body`. They're on the branches
// that the flags would have ruled out, and on the calls that they would have been passed on to.
pub fn setback_marks(package: Package, survey: Survey, body: Body, call: NodeId) -> List<Mark> {
  reason = flags.setback(package, call) else return []
  wrapper = survey.name_called(package, call)
  choice = Choice.of(package, wrapper, body, call, with_given_up: true) else return []
  pruning = Pruning.of(package, survey.effects, body, choice)
  pruning.cutting.map(statement => Mark.on(package, statement, :ruled_out(wrapper, reason)))
    + pruning.marks.values().map(mark => mark.with_note(flags.with_setback(mark.note, reason)))
}

pub fn Pruning.is_kept(self, node: NodeId) -> Bool { @kept.has(node) }
pub fn Pruning.is_target(self, label: NodeId) -> Bool { @targets.has(label) }

pub fn Pruning.is_settled(self, node: NodeId) -> Bool { @conditions.get(node)?.value() is not none }

// Returns the block or the `else if` that a settled if goes on to, if there is one.
pub fn Pruning.branch(self, package: Package, statement: NodeId) -> NodeId? {
  value = @conditions[statement].value() else panic("it's settled")
  package.child(statement, if value { :body } else { :else_branch })
}

// Goes through the code that's kept, in order.
fn Pruning.visit(edit self, package: Package, node: NodeId) {
  @kept.add(node)
  if node.kind is :branch_stmt and package.child(node, :label)?.declaration is some(label) {
    @targets.add(label)
  }

  if node.declaration is some(name)
      and @flags.get(name) is some(value)
      and flags.mark_for(package, node, value) is some(mark) {
    @marks[node] = mark
  }

  if node.kind is :if_stmt {
    condition = Condition.of(package, @facts, @flags, package.part(node, :cond))
    if condition.leaves().any(leaf => leaf is :known(..)) {
      return @visit_test(package, node, condition.simplified())
    }
  }

  var returning: NodeId? = none
  for child in node.children {
    if returning is some(settled)
        and not (child.kind is :labeled_stmt and @is_jumped_to(package, child)) {
      @cutting.add(settled)
      continue
    }

    @visit(package, child)
    statement = package.without_labels(child)
    has_returned = @is_settled(statement) and @ends_with_return(package, statement)
    returning = if has_returned { statement } else { none }
  }
}

fn Pruning.visit_test(edit self, package: Package, statement: NodeId, condition: Condition) {
  @conditions[statement] = condition
  is_settled = @is_settled(statement)
  evaluated = if is_settled { condition.work() } else { some(copy condition) }
  for child in statement.children {
    if child.role is :cond {
      for leaf in evaluated?.leaves() else [] { @visit(package, leaf.node()) }
    } else if child.role is :init or not is_settled or child == @branch(package, statement) {
      @visit(package, child)
    } else {
      @cutting.add(statement)
    }
  }

  if is_settled { @merge_scopes(package, statement) }
}

fn Pruning.merge_scopes(edit self, package: Package, statement: NodeId) {
  if @branch(package, statement) is some(branch)
      and (branch.kind is :block_stmt or @is_settled(branch)) {
    @merged[branch] = statement
  }

  // A goto can't jump over a new variable unless that's in a block of its own.
  outer = package.scope_of(statement)
  is_jumped_over = @targets.any(label => statement.last < label <= outer.last)
    and @declarations(package, statement).any(name => {
      package.sort(name) == :variable and @home(package.scope_of(name)) == statement
    })

  if statement.role is not :else_branch and not is_jumped_over { @merged[statement] = outer }
}

// Whether what takes a settled if's place is a block of its own.
pub fn Pruning.needs_braces(self, statement: NodeId) -> Bool { not @merged.has(statement) }

// Returns the scope that another ends up as.
fn Pruning.home(self, scope: NodeId) -> NodeId { @home(@merged.get(scope) else return scope) }

// Returns the local names that what's kept of a node declares, apart from labels.
fn Pruning.declarations(self, package: Package, node: NodeId) -> List<NodeId> {
  package.subtree(node).filter(name => {
    @kept.has(name)
      and package.declares(name)
      and package.level(name) == :local
      and package.sort(name) != :label
  })
}

fn Pruning.find_unread(edit self, package: Package, function: NodeId) {
  for variable in @declarations(package, function) {
    if package.sort(variable) != :variable or variable.parent.kind is :field { continue }
    mentions = package.uses_of(variable).filter(name => @kept.has(name))
    if mentions.any(name => is_read_at(package, name)) { continue }
    if ([variable] + mentions).any(name => package.with_parens(name).parent.kind is :range_stmt) {
      @pinned.add(variable)
    } else {
      @unread.add(variable)
    }
  }
}

// Go counts n++ and n += 1 as reading n.
fn is_read_at(package: Package, name: NodeId) -> Bool {
  statement = package.with_parens(name).parent
  effects.counts_as_use(package, name)
    or (statement.kind is not :range_stmt and statement.text is not "=" | ":=")
}

// Whether a node names a variable that goes, and one that stays though nothing reads it.
pub fn Pruning.is_taken_out(self, package: Package, name: NodeId) -> Bool {
  name.declaration is some(variable) and @unread.has(variable)
}

pub fn Pruning.is_pinned(self, package: Package, name: NodeId) -> Bool {
  name.declaration is some(variable) and @pinned.has(variable)
}

// Returns new names for the declarations that would clash once their braces are gone.
pub fn Pruning.renames(self, package: Package, function: NodeId) -> Map<NodeId, Text> {
  var renames = Map<NodeId, Text>(), taken = Set<Text>()
  for declaration in @declarations(package, function) {
    if not @merged.has(package.scope_of(declaration)) or not @clashes(package, declaration) {
      continue
    }

    name = names.numbered(
      declaration.text,
      name => taken.has(name) or not package.mentions(name, function).is_empty(),
    )
    taken.add(name)
    renames[declaration] = name
  }

  renames
}

fn Pruning.clashes(self, package: Package, declaration: NodeId) -> Bool {
  home = @home(package.scope_of(declaration))
  package.mentions(declaration.text, declaration.top).any(name => {
    is_rival = @kept.has(name)
      and not @is_taken_out(package, name)
      and package.is_scoped(name)
      and package.sort(name) != :label
      and name.declaration != declaration
    if not is_rival { return false }

    // It would hide something that's named after it.
    other = name.declaration else return declaration < name <= home.last
    if not package.contains(home, other) and declaration < name <= home.last { return true }
    if name != other or package.level(name) != :local { return false }

    // A bare return names the results, and a type switch declares its variable in each clause.
    scope = package.scope_of(other)
    is_implied = other.parent.parent.role is :results or other.parent.role is :assign
    (is_implied and package.contains(scope, home))
      or scope == home
      or (@home(scope) == home and other < declaration)
  })
}

// Whether a goto that's been visited leads to a statement, or to a later one in its block.
fn Pruning.is_jumped_to(self, package: Package, statement: NodeId) -> Bool {
  @targets.any(label => statement < label <= statement.parent.last)
}

// Whether what's left of a statement or a branch ends with a return.
fn Pruning.ends_with_return(self, package: Package, node: NodeId) -> Bool {
  if node.kind is :return_stmt { return true }
  last = if @is_settled(node) {
    @branch(package, node)
  } else if node.kind is :block_stmt {
    copy node.children.last_where(statement => @kept.has(statement))
  } else {
    none
  }

  last is some(statement) and @ends_with_return(package, package.without_labels(statement))
}
