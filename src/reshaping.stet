// Copies a wrapper's body in such a way that its early returns still skip the rest of it.
import ./body { Body }
import ./code { Code, Edit }
import ./returns { Returns }
import ./syntax { NodeId, Package }

// An if or a switch whose branches all return. The statements after it become one more branch.
pub data Guard { statement: NodeId, rest: List<NodeId> }

pub type Layout =
  | flat  // Its returns stay where they are, and need no jump.
  | nested(List<Guard>)
  | labeled(Code)  // It goes in a switch with this label, and a return breaks out of that.

fn has_return(package: Package, body: Body, node: NodeId) -> Bool {
  body.returns.any(statement => package.contains(node, statement))
}

// Returns the statement lists that a statement chooses among, or none if it's another kind.
fn branches(package: Package, statement: NodeId) -> List<List<NodeId>>? {
  match statement.kind {
    :block_stmt => [statement.children]
    :if_stmt => {
      first: List<List<NodeId>> = [package.part(statement, :body).children]
      other = package.child(statement, :else_branch) else return first
      first + try branches(package, other)
    }
    :switch_stmt | :type_switch_stmt | :select_stmt => {
      package.part(statement, :body).children.map(clause => package.parts(clause, :body))
    }
    else => none
  }
}

// Returns an if and those that follow it by `else if`, or just a switch. It's none if the statement
// has no room for another branch.
fn open_chain(package: Package, statement: NodeId) -> List<NodeId>? {
  match statement.kind {
    :if_stmt => {
      other = package.child(statement, :else_branch) else return [statement]
      [statement] + try open_chain(package, other)
    }
    :switch_stmt | :type_switch_stmt => {
      clauses = package.part(statement, :body).children
      if clauses.all(clause => package.child(clause, :list) is not none) {
        [statement]
      } else {
        none
      }
    }
    else => none
  }
}

// Whether `rest` means the same inside the last of `chain` as it does after it.
fn keeps_its_names(package: Package, body: Body, chain: [NodeId], rest: [NodeId]) -> Bool {
  // In a new scope, `n, err := f()` would declare a second err.
  reuses_variable = rest.any(statement => {
    statement.text == ":=" and package.parts(statement, :lhs).any(name => {
      name.declaration is some(declaration) and declaration < rest[0]
    })
  })

  var needed = Set.of(body.results.filter_map(result => result.name).map(name => name.text))
  for name in rest.flat_map(statement => package.subtree(statement)) {
    is_own = package.level(name) == :local and name.declaration is some(at) and at >= rest[0]
    if package.is_scoped(name) and not is_own { needed.add(name.text) }
  }

  not reuses_variable and not package.subtree(chain[0]).any(name => {
    package.declares(name) and needed.has(name.text) and chain.has(package.scope_of(name))
  })
}

// Whether moving statements into a branch could change where a jump goes.
fn has_awkward_jump(package: Package, body: Body) -> Bool {
  package.subtree(body.block).any(node => {
    node.kind is :labeled_stmt
      or (node.kind is :branch_stmt and node.text != "continue" and {
        target = package.ancestors(node).first_where(outer => {
          outer.kind is :for_stmt | :range_stmt | :case_clause | :comm_clause
        })

        target?.kind is not some(:for_stmt | :range_stmt)
      })
  })
}

// Returns the guards that put every return last in its branch, if there are such. A return for
// which `does_nothing` is true needs no branch of its own.
pub fn guards(package: Package, body: Body, does_nothing: fn(NodeId) -> Bool) -> List<Guard>? {
  if has_awkward_jump(package, body) { return none }
  var found = List<Guard>(), pending: List<List<NodeId>> = [body.block.children]
  while pending.pop() is some(all) {
    ends_in_empty_return =
      all.last() is some(last) and last.kind is :return_stmt and does_nothing(last)
    statements = all[..all.size - Int(ends_in_empty_return)]
    at = statements.find_where(statement => has_return(package, body, statement)) else continue
    (statement, rest) = (statements[at], statements[at + 1..])
    if statement.kind is :return_stmt and at == all.size - 1 { continue }
    inner = try branches(package, statement)
    pending.extend(inner)
    if rest.is_empty() { continue }
    chain = try open_chain(package, statement)
    always_returns = inner.all(branch => branch.last() is some(last) and last.kind is :return_stmt)
    if not always_returns or not keeps_its_names(package, body, chain, rest) { return none }
    found.push(Guard { statement, rest })
    pending.push(rest)
  }

  found
}

// Whether a guard is `if condition { return }`, which reads better with its condition negated.
fn is_bare(package: Package, returns: Returns, guard: NodeId) -> Bool {
  if guard.kind is not :if_stmt or package.child(guard, :else_branch) is not none { return false }
  block = package.part(guard, :body)
  block.children.size == 1
    and returns.code(package, block.children[0]).is_empty()
    and returns.copier.comments.inside(package, block).is_empty()
}

table opposite(comparison: Str) -> Str? {
  "==" => "!="
  "!=" => "=="
  "<"  => ">="
  ">=" => "<"
  ">"  => "<="
  "<=" => ">"
  else => none
}

fn negated(package: Package, returns: Returns, condition: NodeId) -> Code {
  copier = returns.copier
  if condition.kind is :unary_expr and condition.text == "!" {
    return copier.code(package, package.part(condition, :x))
  }

  if condition.kind is :binary_expr and opposite(condition.text) is some(operator) {
    (left, right) = (package.part(condition, :x), package.part(condition, :y))

    // A NaN is neither less than anything nor at least as great.
    has_no_nan = [left, right].all(operand => package.shape(operand) is :integer | :string)
    if has_no_nan or operator is "==" | "!=" {
      return code.joined(
        [copier.code(package, left), Code(operator), copier.code(package, right)],
        " ",
      )
    }
  }

  whole = copier.code(package, condition)
  if copier.is_binary(package, condition) {
    whole.between("!(", ")")
  } else {
    whole.between("!", "")
  }
}

fn guard_edits(package: Package, returns: Returns, guard: Guard) -> List<Edit> {
  (statement, next) = (guard.statement, guard.rest[0])
  file = statement.file
  gap = returns.copier.comments.gap(package, statement, next)
  end = next.start - gap.trim_start().size
  closing =
    code.inserting(file, package.end_with_comment(guard.rest[guard.rest.size - 1]), Code("\n}"))
  if statement.kind is not :if_stmt {
    return [Edit { file, start: statement.end - 1, end, code: Code("default:\n") }, closing]
  }

  if is_bare(package, returns, statement) {
    condition = package.part(statement, :cond)
    opening = negated(package, returns, condition).between("", " \{\n")
    return [Edit { file, start: condition.start, end, code: opening }, closing]
  }

  // If the next statement is a guard too, it takes in all the others.
  is_only_if = next.kind is :if_stmt
    and gap.is_blank()
    and (guard.rest.size == 1 or has_return(package, returns.copier.body, next))
  if is_only_if {
    return [Edit { file, start: statement.end, end, code: Code(" else ") }]
  }

  [Edit { file, start: statement.end, end, code: Code(" else \{\n") }, closing]
}

// Returns the body's statements. If it's labeled, they still have to be put in their switch.
pub fn statements(package: Package, returns: Returns, layout: Layout) -> Code {
  copier = returns.copier
  block = copier.body.block
  var edits = List<Edit>(), negated_guards = List<NodeId>()
  if layout is :nested(all) {
    edits = all.flat_map(guard => guard_edits(package, returns, guard))
    negated_guards =
      all.map(guard => guard.statement).filter(guard => is_bare(package, returns, guard))
  }

  for statement in copier.body.returns {
    if negated_guards.has(statement.parent.parent) { continue }
    var replacement = returns.code(package, statement)
    if layout is :labeled(label) and statement != block.children.last() {
      replacement = code.joined([replacement, label.between("break ", "")], "\n")
    }

    edits.push(
      if replacement.is_empty() {
        copier.comments.removing(package, statement)
      } else {
        code.replacing(package, statement, replacement)
      }
    )
  }

  code.inside(package, block, edits, (start, end) => copier.code_between(package, start, end))
}
