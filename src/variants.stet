// Writes a variant of a wrapper, which has just the branches that some flags pick.
//
// It goes in the package beside its wrapper, so it's checked, and its calls are expanded, as if its
// author had written it. Nothing names it. The calls with those flags are given copies of its body,
// and then it's taken out again.
import ./code { Code, Edit, Symbol }
import ./conditions { Condition }
import ./effects { Effects }
import ./flags { Choice }
import ./leftovers
import ./names
import ./pruning { Pruning }
import ./rewriting { Rejected }
import ./survey { Survey }
import ./syntax { NodeId, Package }

// `name` is as in wrappers.Wrapper, and `original` is the wrapper's declaration.
pub data Variant { name: Text, original: NodeId, addition: Edit }

// Returns the one for a call's choice, unless that would change nothing. Each needs its own
// `number`.
pub fn Variant.of(
  package: Package,
  survey: Survey,
  call: NodeId,
  choice: Choice,
  number: Size,
) -> Variant? {
  body = survey.bodies[package.callee(call) else panic("it's a call to a wrapper")]
  pruning = Pruning.of(package, survey.effects, body, choice)
  if pruning.conditions.is_empty() and pruning.marks.is_empty() { return none }

  old_name = package.part(body.declaration, :name).text
  name = names.unused("{old_name}_variant{number}", name => package.names.has(name))
  renames = pruning.renames(package, body.declaration)
  declaration = Writer {
    package,
    facts: survey.effects,
    pruning,
    function: body.declaration,
    call,
    name,
    renames,
  }.declaration()

  Variant {
    name: choice.wrapper.trim_suffix(old_name) + name,
    original: body.declaration,
    addition: code.inserting(body.block.file, body.block.end, declaration.between("\n", "")),
  }
}

// Returns the package with those of the variants that pass the checks, and what's wrong with each
// of the others, by its name.
pub fn added(package: Package, variants: [Variant]) -> (Package, Map<Text, Text>) {
  var faults = Map<Text, Text>()
  changed = with_all(package, variants) catch rejected {
    find_faults(package, variants, rejected, edit faults)
    with_all(package, variants.filter(variant => not faults.has(variant.name))) catch _ {
      panic("one variant can't break another")
    }
  }

  (changed, faults)
}

fn with_all(package: Package, variants: [Variant]) -> Package {
  rewriting.apply(package, variants.map(variant => variant.addition))
}

// Finds those that fail, given that they were rejected together. It searches by halves, since each
// attempt checks the whole package.
fn find_faults(
  package: Package,
  variants: [Variant],
  rejected: Rejected,
  edit faults: Map<Text, Text>,
) {
  if variants is [variant] {
    faults[variant.name] = rejected.faults[0].message
    return
  }

  half = variants.size / 2
  for part in [variants[..half], variants[half..]] {
    _ = with_all(package, part) catch again {
      find_faults(package, part, again, edit faults)
      continue
    }
  }
}

// Returns the edits that take out exactly what the variants added.
pub fn removing(package: Package, survey: Survey) -> List<Edit> {
  survey.variants.values().map(function => {
    Edit { file: function.file, start: function.start - 1, end: function.end, code: Code() }
  })
}

data Writer {
  package: read Package,
  facts: read Effects,
  pruning: read Pruning,
  function: NodeId,
  call: NodeId,  // one of those that it's for, which sets its local names apart from any others
  name: Str,
  renames: Map<NodeId, Text>,
}

fn Writer.declaration(self) -> Code {
  body = @package.part(@function, :body)
  var heading = Code("func ")
  if @package.child(@function, :recv) is some(receiver) { heading.append(@code(receiver)) }
  old_name = @package.part(@function, :name)
  symbol: Symbol = match code.symbol_of(@package, old_name) {
    :member(owner, _) => :member(owner: owner, name: @name)
    else => :package(@name)
  }

  code.joined(
    [heading, Code.name(@name, symbol), @code(@package.part(@function, :type_expr)), @code(body)],
    " ",
  )
}

// Copies a stretch of the wrapper that has nothing to prune.
fn Writer.copied(self, start: Size, end: Size) -> Code {
  code.copy_between(@package, @function.file, start, end, @call, @renames)
}

// Returns what's left of a node that's kept.
fn Writer.code(self, node: NodeId) -> Code {
  code.spliced(node.start, node.end, @edits(node), (start, end) => @copied(start, end))
}

// Returns what's left inside a block's braces.
fn Writer.inside(self, block: NodeId) -> Code {
  code.inside(@package, block, @child_edits(block), (start, end) => @copied(start, end))
}

fn Writer.edits(self, node: NodeId) -> List<Edit> {
  if @pruning.is_settled(node) { return [@settling(node)] }
  if @pruning.marks.get(node) is some(mark) { return [code.marking(node.file, mark)] }
  if node.kind is :assign_stmt | :gen_decl { return @declaring_edits(node) }
  if node.kind is :range_stmt { return @range_edits(node) }
  edits = @child_edits(node)

  // A block shouldn't be left with a blank line at either end.
  has_new_end = node.kind is :block_stmt and edits.any(change => {
    change.code.is_empty()
      and (change.start <= node.children[0].start
        or change.end >= node.children[node.children.size - 1].end)
  })

  if not has_new_end { return edits }
  statements = code.inside(@package, node, edits, (start, end) => @copied(start, end))
  [code.replacing(@package, node, statements.braced())]
}

// Takes the variables that go out of an assignment or a declaration.
fn Writer.declaring_edits(self, node: NodeId) -> List<Edit> {
  var names = List<NodeId>(), edits = List<Edit>()
  for part in if node.kind is :gen_decl { copy node.children } else { [node] } {
    gone = part.children
      .map(child => @package.without_parens(child))
      .filter(name => @pruning.is_taken_out(@package, name))
    if gone.is_empty() { edits.append(@child_edits(part)) }
    names.extend(gone)
  }

  // A type switch can't have a blank variable.
  if node.role is :assign and not names.is_empty() {
    return [code.replacing(@package, node, @code(@package.part(node, :rhs)))]
  }

  edits + leftovers.taking_out(@package, @facts, names, part => @code(part))
}

// Begins a loop with `_ = i` for each of its variables that nothing reads any more.
fn Writer.range_edits(self, statement: NodeId) -> List<Edit> {
  var edits = @child_edits(statement)
  pinned = statement.children.filter(
    name => name.role is :key | :value
      and @pruning.is_pinned(@package, @package.without_parens(name))
  )
  if pinned.is_empty() { return edits }

  body = @package.part(statement, :body)
  lines = pinned.map(name => @code(name).referring().between("_ = ", "")) + [@inside(body)]
  edits.retain(change => change.start < body.start)
  edits + [code.replacing(@package, body, code.joined(lines, "\n").braced())]
}

fn Writer.child_edits(self, node: NodeId) -> List<Edit> {
  var edits = List<Edit>()
  for at, child in node.children {
    if child.role is :cond and @pruning.conditions.get(node) is some(condition) {
      edits.push(code.replacing(@package, child, @condition(condition, is_negated: false)))
    } else if not @pruning.is_kept(child) {
      edits.push(@cutting(child, previous: node.children[at - 1]))
    } else if node.kind is :labeled_stmt and at == 0 and not @pruning.is_target(child) {
      // Go refuses a label that nothing names.
      edits.push(code.removing_label(@package, node))
    } else {
      edits.append(@edits(child))
    }
  }

  edits
}

// Takes out a statement that comes after a return, and the comments around it.
fn Writer.cutting(self, statement: NodeId, previous: NodeId) -> Edit {
  is_last = statement.parent.kind is :block_stmt and statement.last == statement.parent.last
  end = if is_last { statement.parent.end - 1 } else { @package.end_with_comment(statement) }
  Edit { file: statement.file, start: @package.end_with_comment(previous), end, code: Code() }
}

fn Writer.condition(self, condition: Condition, is_negated: Bool) -> Code {
  match condition {
    :known(node, _) | :other(node, _) => @code(node)
    :negation(_, inner) => @condition(inner, is_negated: true).between("!", "")
    :pair(node, _, left, right) => {
      operator = @copied(node.children[0].end, node.children[1].start)
      code.joined([@condition(left, false), operator, @condition(right, false)], "")
    }
    :group(node, inner) => {
      (old_inner, new_inner) = (node.children[0], inner.node())
      keeps_parens = new_inner == old_inner
        or inner is :pair(..)
        or (is_negated and new_inner.kind is :binary_expr)
        or @package.subtree(new_inner).any(part => part.kind is :composite_lit)
      if not keeps_parens { return @condition(inner, is_negated) }
      (opening, closing) = (@copied(node.start, old_inner.start), @copied(old_inner.end, node.end))
      code.joined([opening, @condition(inner, false), closing], "")
    }
  }
}

// Returns what a settled if does before it goes on to a branch.
fn Writer.prelude(self, statement: NodeId) -> Code {
  init = @package.child(statement, :init).map(init => @code(init)) else Code()
  work = @pruning.conditions[statement].work() else return init
  code.joined([init, @condition(work, is_negated: false).between("_ = ", "")], "\n")
}

// Returns the edit for a settled if, which takes in any settled ones that it gives way to.
fn Writer.settling(self, statement: NodeId) -> Edit {
  var lines = List<Code>(), next: NodeId? = statement
  while next is some(settled) and @pruning.is_settled(settled) {
    lines.push(@prelude(settled))
    next = @pruning.branch(@package, settled)
  }

  is_else = statement.role is :else_branch
  if next is some(branch) {
    if is_else and lines.all(line => line.is_empty()) {
      return code.replacing(@package, statement, @code(branch))
    }

    lines.push(if branch.kind is :block_stmt { @inside(branch) } else { @code(branch) })
  }

  whole = code.joined(lines, "\n")
  if whole.is_empty() and is_else {
    start = @package.part(statement.parent, :body).end
    return Edit { file: statement.file, start, end: statement.end, code: whole }
  }

  // A label needs a statement, unless it's the last thing in a block.
  if whole.is_empty()
      and statement.parent.kind is :labeled_stmt
      and statement.parent.role is not :list {
    return code.replacing(@package, statement, Code(";"))
  }

  if whole.is_empty() { return code.removing_with_comment(@package, statement) }
  code.replacing(
    @package,
    statement,
    if @pruning.needs_braces(statement) {
      whole.braced()
    } else {
      whole.ended(@package, statement)
    },
  )
}
