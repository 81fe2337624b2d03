// Plans the edits that replace one call with its wrapper's body.
import ./anchors { Anchor }
import ./arguments { Argument, Passing }
import ./body { Body }
import ./code { Code, Edit }
import ./copier { Copier }
import ./effects
import ./fitting { Substitution, Value }
import ./names { Namer, Reserved }
import ./operands { Operand }
import ./reasons { Reason }
import ./returns { Returns }
import ./survey { Survey }
import ./syntax { NodeId, Package }

// No other plan may change the call's file from `start` to `end` in the same round. `declared` has
// the names that it adds to the caller's block.
pub data Plan { call: NodeId, edits: List<Edit>, start: Size, end: Size, declared: List<Text> = [] }

// A careful plan passes everything through variables. It's for when the direct one doesn't compile,
// as when a constant argument would be divided by zero in a branch that never runs.
pub type Manner = direct | careful

data Site {
  package: read Package,
  survey: read Survey,
  reserved: read Reserved,
  body: read Body,
  call: NodeId,
  manner: Manner,
}

// Fails with the reason to leave the call alone.
pub fn plan(
  package: Package,
  survey: Survey,
  reserved: Reserved,
  call: NodeId,
  manner: Manner,
) -> Plan {
  wrapper = survey.wrapper_called(package, call) else panic("it's a call to a wrapper")
  if wrapper.refusal is some(reason) { fail reason }
  site = Site { package, survey, reserved, body: survey.bodies[wrapper.declaration], call, manner }
  site.check_place()
  site.expand()
}

fn Site.check_place(self) {
  if @call.role is :call { fail Reason.go_or_defer }
  if @package.ancestors(@call).any(outer => @package.mode(outer) == :constant) {
    fail Reason.not_evaluated
  }

  // Another platform may have a wrapper of the same name that does something else.
  home = @body.declaration.file
  if home != @call.file and @survey.conditional_files.has(@package.sources[home].name) {
    fail Reason.other_platforms
  }
}

fn Site.passings(self, passed: [Operand]) -> List<Passing> {
  var values = Map<NodeId, Value>()
  for at, parameter in @body.parameters {
    if parameter.field.name is some(name) { values[name] = passed[at].value }
  }

  substitution = Substitution { package: @package, values }
  var described = List<Argument>()
  for at, parameter in @body.parameters {
    operand = passed[at]
    needs_variable = parameter.field.name is some(name)
      and (@survey.effects.has_identity(name)
        or (@manner is :careful and not parameter.mentions.is_empty())
        or parameter.mentions.any(place => substitution.fit(place) is :in_variable))

    described.push(Argument {
      purity: operand.purity,
      usages: parameter.usages,
      needs_variable,
      is_simple: operand.is_simple,
      is_droppable: operand.is_droppable,
    })
  }

  arguments.plan(described)
}

// The statement or expression that the call is directly in.
fn Site.holder(self) -> NodeId { @package.with_parens(@call).parent }

fn Site.expand(self) -> Plan {
  if @body.parameters.size != @package.parts(@call, :args).size { fail Reason.not_supported }
  passed = operands.of_call(@package, @survey, @call)
  passings = @passings(passed)
  var copier = Copier(@survey.effects, @body, @call)
  var incoming = Set.of(@body.free_names.map(name => name.text))
  for at, parameter in @body.parameters {
    name = parameter.field.name else continue
    if passings[at] is :temporary { continue }
    copier.substitute(name, passed[at])
    incoming.extend(passed[at].value.code.mentions.map(mention => mention.name))
  }

  var namer = Namer {
    reserved: @reserved,
    wrappers_need: @survey.free_names,
    call: @call,
    wrapper: @body.declaration,
    incoming,
  }

  copier.renames = namer.renames(@package, @copied_declarations(copier), has_own_scope: false)
  var lines = [@temporaries(copier, passed, passings)] + @unread_variables(copier)
  named_results = @declare_named_results(copier, edit namer, edit lines)
  if not @body.is_straight(@package) { fail Reason.not_supported }
  if @holder().kind is :expr_stmt {
    targets = List<Code?>.filled(@body.results.size, none)
    lines.push(@statements(copier))
    if @body.returns.last() is some(last) {
      lines.push(Returns { copier, named_results, targets }.code(@package, last))
    }

    return @finish(edit namer, lines, @holder(), Code())
  }

  last = @body.returns.last() else fail Reason.not_supported
  if last.children.size != @body.results.size or @body.has_escaping_result {
    fail Reason.not_supported
  }

  @expand_in_place(copier, edit namer, lines, last)
}

// Returns the wrapper's local declarations that will be in the copy.
fn Site.copied_declarations(self, copier: Copier) -> List<NodeId> {
  parameters = @body.parameters
    .filter(parameter => not parameter.mentions.is_empty())
    .filter_map(parameter => parameter.field.name)
    .filter(name => not copier.is_substituted(name))
  results = @body.results.filter_map(result => result.name).filter(name => @is_needed(name))
  parameters + results + @package.subtree(@body.block)
    .filter(name => { @package.is_scoped(name) and @package.declares(name) })
}

fn Site.has_bare_return(self) -> Bool {
  @body.returns.any(statement => statement.children.is_empty())
}

// Whether a named result needs a variable.
fn Site.is_needed(self, result: NodeId) -> Bool {
  @has_bare_return() or @body.has_escaping_result or not @package.uses_of(result).is_empty()
}

// Returns the one statement that evaluates all the arguments that aren't substituted or dropped.
fn Site.temporaries(self, copier: Copier, passed: [Operand], passings: [Passing]) -> Code {
  var targets = List<Code>(), values = List<Code>(), operator = "="
  is_alone = passings.count(passing => passing is :temporary) == 1
  for at, parameter in @body.parameters {
    if passings[at] is not :temporary { continue }
    value = passed[at].value
    if parameter.field.name is some(name) and not parameter.mentions.is_empty() {
      operator = ":="
      targets.push(copier.name(@package, name))
      if not value.has_own_type() {
        type_code = copier.code(@package, parameter.field.type_expr)
        if is_alone {
          return code.assignment(code.variable(targets[0], type_code), "=", value.code)
        }

        values.push(value.converted(type_code).code)
        continue
      }
    } else {
      targets.push(Code("_"))
    }

    values.push(value.code)
  }

  if targets.is_empty() { return Code() }
  code.assignment(code.joined(targets, ", "), operator, code.joined(values, ", "))
}

// Go allows a parameter that's only ever assigned to, but not a variable.
fn Site.unread_variables(self, copier: Copier) -> List<Code> {
  @body.parameters
    .filter(parameter => @is_only_assigned(parameter.mentions))
    .map(parameter => code.assignment(Code("_"), "=", copier.name(@package, parameter.mentions[0])))
}

fn Site.is_only_assigned(self, mentions: [NodeId]) -> Bool {
  not mentions.is_empty() and not mentions.any(name => effects.counts_as_use(@package, name))
}

// Adds the declarations of the named results that are needed, and returns their names.
fn Site.declare_named_results(
  self,
  copier: Copier,
  edit namer: Namer,
  edit lines: List<Code>,
) -> List<Code> {
  var variables = List<Code>()
  are_all_read = @has_bare_return() or @body.has_escaping_result
  for result in @body.results {
    variable = match result.name {
      some(name) if @is_needed(name) => copier.name(@package, name)
      none if are_all_read => @new_variable(edit namer, "result")
      else => continue
    }

    lines.push(code.variable(variable.declaring(), copier.code(@package, result.type_expr)))
    variables.push(variable.referring())
    if not are_all_read
        and result.name is some(name)
        and @is_only_assigned(@package.uses_of(name)) {
      lines.push(code.assignment(Code("_"), "=", variable.referring()))
    }
  }

  variables
}

fn Site.new_variable(self, edit namer: Namer, base: Text) -> Code {
  name = namer.fresh(@package, base)
  Code.name(name, :added(name: name, call: @call))
}

// Returns the statements of a straight body, with their comments, up to its return.
fn Site.statements(self, copier: Copier) -> Code {
  if @body.block.children.size == @body.returns.size { return Code() }
  end = @body.returns.last().map(last => last.start) else @body.block.end - 1
  text = @package.sources[@body.block.file].text[@body.block.start + 1..end]
  start = end - text.trim_start().size
  copier.code_between(@package, start, start + text.trim().size)
}

// Puts the expressions that a straight body returns in the place of the call.
fn Site.expand_in_place(
  self,
  copier: Copier,
  edit namer: Namer,
  take lines: List<Code>,
  last: NodeId,
) -> Plan {
  lines.push(@statements(copier))
  if last.children.size > 1 {
    var values = List<Code>()
    for at, returned in last.children {
      value = copier.result(@package, returned, at)
      typed = if value.has_own_type() { value } else { @converted(copier, value, at) }
      values.push(typed.code_for(@package, @call))
    }

    return @finish(edit namer, lines, @package.with_parens(@call), code.joined(values, ", "))
  }

  value = copier.result(@package, last.children[0], 0)
  placed = @placed(copier, last.children[0], value) else {
    result = @new_variable(edit namer, "result")
    typed = if value.has_own_type() { value } else { @converted(copier, value, 0) }
    lines.push(code.assignment(result.declaring(), ":=", typed.code))
    return @finish(edit namer, lines, @call, result)
  }

  plan = @finish(edit namer, lines, @call, placed.code_for(@package, @call))
  reach = if value.is_constant { @operation_around(@call) } else { @call }
  Plan { ..plan, start: min(plan.start, reach.start), end: max(plan.end, reach.end) }
}

fn Site.converted(self, copier: Copier, value: Value, result: Size) -> Value {
  value.converted(copier.code(@package, @body.results[result].type_expr))
}

// Returns the value to put in the call's place, or none if it has to go in a variable first.
fn Site.placed(self, copier: Copier, returned: NodeId, value: Value) -> Value? {
  is_overtaken =
    copier.has_loose_read(@package, returned) and @survey.effects.may_be_overtaken(@package, @call)
  if is_overtaken or @manner is :careful { return none }
  values = Map.of_pairs([(@call, copy value)])
  match Substitution { package: @package, values }.fit(@call) {
    :as_is => value
    :converted => @converted(copier, value, 0)
    :in_variable => none
  }
}

// Whether the body would do as the last part of a for statement's header.
fn Site.is_one_simple_statement(self) -> Bool {
  [statement] = @body.block.children else return false
  statement.kind is :expr_stmt | :inc_dec_stmt | :send_stmt | :assign_stmt | :return_stmt
}

// Plans to run `lines` first, and to put `replacement` in the place of `replaced`.
fn Site.finish(
  self,
  edit namer: Namer,
  lines: [Code],
  replaced: NodeId,
  replacement: Code,
) -> Plan {
  statements = code.joined(lines, "\n")
  is_expression = statements.is_empty() and not replacement.is_empty()
  is_post = replaced.role is :post and @is_one_simple_statement() and not statements.text.has('\n')
  if is_expression or is_post {
    edits: List<Edit> = [
      code.replacing(@package, replaced, code.joined([statements, replacement], "")),
    ]
    return Plan {
      call: @call,
      edits,
      start: replaced.start,
      end: replaced.end,
      declared: namer.declared,
    }
  }

  anchor = Anchor.of(@package, @call, @survey.with_goto.has(@call.top))
  var saved = List<Code>(), edits = List<Edit>()
  for part in anchor.earlier(@package, @survey.effects) {
    variable = @new_variable(edit namer, "tmp")
    saved.push(code.assignment(variable.declaring(), ":=", code.quote(@package, part)))
    edits.push(code.replacing(@package, part, variable))
  }

  edits.append(
    anchor.edits(@package, code.joined(saved + [statements], "\n"), replaced, replacement)
  )
  (start, end) = anchor.reach(@package)
  Plan { call: @call, edits, start, end, declared: namer.declared }
}

// How a constant fits depends on whether the operands beside it are constant, so they have to wait.
fn Site.operation_around(self, node: NodeId) -> NodeId {
  is_operand = node.parent.kind is :paren_expr | :unary_expr | :binary_expr
    or (node.role is :args and node.typing?.wanted is none)
  if is_operand { @operation_around(node.parent) } else { node }
}
