// Takes the variables that folding or flags drop out of the statements that declare or assign them.
import ./code { Code, Edit }
import ./effects { Effects }
import ./survey { Survey }
import ./syntax { NodeId, Package }

fn statement_of(package: Package, name: NodeId) -> NodeId { package.with_parens(name).parent }

// Whether a name that's being declared or assigned to can be taken out of its statement.
pub fn can_take_out(package: Package, survey: Survey, name: NodeId) -> Bool {
  statement = statement_of(package, name)
  is_plain = statement.kind is :value_spec
    or (statement.text is "=" | ":=" and statement.role is not :assign)

  // Another plan may be changing a call there.
  is_plain
    and package.comments_between(statement.file, statement.start, statement.end).is_empty()
    and package.subtree(statement).all(node => survey.wrapper_called(package, node) is none)
}

// `copied` gives the code for each part of a statement that stays.
pub fn taking_out(
  package: Package,
  facts: Effects,
  names: [NodeId],
  copied: fn(NodeId) -> Code,
) -> List<Edit> {
  var rewritten = Map<NodeId, Code>()
  for statement, group in names.group_by(name => statement_of(package, name)) {
    rewritten[statement] = without(package, facts, statement, group, copied)
  }

  var edits = List<Edit>()
  for statement, rest in rewritten {
    is_spec = statement.kind is :value_spec
    if not rest.is_empty() or not (is_spec or statement.role is :list | :body) {
      edits.push(code.replacing(package, statement, rest))
    } else if not is_spec {
      edits.push(code.removing(package, statement))
    } else if statement.parent.children.any(spec => rewritten.get(spec)?.is_empty() != true) {
      edits.push(code.removing_with_comment(package, statement))
    } else if statement == statement.parent.children[0] {
      edits.push(code.removing_with_comment(package, statement.parent))
    }
  }

  edits
}

// Returns what's left of an assignment, or of one spec of a var declaration.
fn without(
  package: Package,
  facts: Effects,
  statement: NodeId,
  names: [NodeId],
  copied: fn(NodeId) -> Code,
) -> Code {
  is_spec = statement.kind is :value_spec
  old_targets = package.parts(statement, if is_spec { :names } else { :lhs })
  old_values = package.parts(statement, if is_spec { :values } else { :rhs })
  are_paired = old_values.size == old_targets.size
  var targets = List<Code>(), values = List<Code>()
  for at, target in old_targets {
    is_gone = names.has(package.without_parens(target))
    if is_gone
        and (old_values.is_empty()
          or (are_paired and facts.can_be_omitted(package, old_values[at]))) {
      continue
    }

    targets.push(if is_gone { Code("_") } else { copied(target) })
    value = copied(old_values.get(at) else continue)
    is_boxed = is_gone
      and are_paired
      and package.shape(target) is :interface
      and package.shape(old_values[at]) is not :interface
    needs_interface = is_boxed
      and effects.needs_interface_unused(
        facts.has_loose_read(package, old_values[at], _ => false),
        old_values[at + 1..].map(later => facts.purity(later)),
      )

    // Any interface does as well as the variable's own.
    values.push(if needs_interface { value.between("interface\{}(", ")") } else { value })
  }

  (left, right) = (code.joined(targets, ", "), code.joined(values, ", "))
  if left.is_empty() { return left }
  if not is_spec { return code.setting(left, right) }
  type_code = package.child(statement, :type_expr).map(node => copied(node)) else Code()
  code.joined([code.joined([left, type_code], " "), right], " = ")
}
