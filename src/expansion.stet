// Plans the edits that replace one call with its wrapper's body.
import ./arguments { Argument, Passing }
import ./body { Body }
import ./code { Code, Edit }
import ./copier { Copier }
import ./fitting { Substitution, Value }
import ./operands { Operand }
import ./reasons { Reason }
import ./survey { Survey }
import ./syntax { NodeId, Package }

// No other plan may change the call's file from `start` to `end` in the same round.
pub data Plan { call: NodeId, edits: List<Edit>, start: Size, end: Size }

data Site { package: read Package, survey: read Survey, body: read Body, call: NodeId }

// Fails with the reason to leave the call alone.
pub fn plan(package: Package, survey: Survey, call: NodeId) -> Plan {
  wrapper = survey.wrapper_called(package, call) else panic("it's a call to a wrapper")
  if wrapper.refusal is some(reason) { fail reason }
  site = Site { package, survey, body: survey.bodies[wrapper.declaration], call }
  site.check_place()
  site.expand()
}

fn Site.check_place(self) {
  if @call.role is :call { fail Reason.go_or_defer }
  if @package.ancestors(@call).any(outer => @package.mode(outer) == :constant) {
    fail Reason.not_evaluated
  }

  // Another platform may have a wrapper of the same name that does something else.
  home = @body.declaration.file
  if home != @call.file and @survey.conditional_files.has(@package.sources[home].name) {
    fail Reason.other_platforms
  }
}

fn Site.passings(self, passed: [Operand]) -> List<Passing> {
  var values = Map<NodeId, Value>()
  for at, parameter in @body.parameters {
    if parameter.field.name is some(name) { values[name] = passed[at].value }
  }

  substitution = Substitution { package: @package, values }
  var described = List<Argument>()
  for at, parameter in @body.parameters {
    operand = passed[at]
    needs_variable = parameter.field.name is some(name)
      and (@survey.effects.has_identity(name)
        or parameter.mentions.any(place => substitution.fit(place) is :in_variable))

    described.push(Argument {
      purity: operand.purity,
      usages: parameter.usages,
      needs_variable,
      is_simple: operand.is_simple,
      is_droppable: operand.is_droppable,
    })
  }

  arguments.plan(described)
}

fn Site.expand(self) -> Plan {
  [statement] = @body.block.children else fail Reason.not_supported
  [returned] = statement.children else fail Reason.not_supported
  is_plain = statement.kind is :return_stmt
    and @body.results.size == 1
    and @body.parameters.size == @package.parts(@call, :args).size
    and @call.parent.kind is not :expr_stmt
  if not is_plain { fail Reason.not_supported }

  passed = operands.of_call(@package, @survey, @call)
  var copier = Copier(@package, @survey.effects, @body, @call)
  for at, passing in @passings(passed) {
    if passing is :temporary { fail Reason.not_supported }
    if @body.parameters[at].field.name is some(name) { copier.substitute(name, passed[at]) }
  }

  value = @placed(copier, returned) else fail Reason.not_supported
  edits: List<Edit> = [code.replacing(@package, @call, value.code_for(@package, @call))]
  reach = if value.is_constant { @operation_around(@call) } else { @call }
  Plan { call: @call, edits, start: reach.start, end: reach.end }
}

// Returns the value to put in the call's place, or none if it has to go in a variable first.
fn Site.placed(self, copier: Copier, returned: NodeId) -> Value? {
  if copier.has_loose_read(returned) and @survey.effects.may_be_overtaken(@package, @call) {
    return none
  }

  value = copier.result(returned, 0)
  values = Map.of_pairs([(@call, copy value)])
  match Substitution { package: @package, values }.fit(@call) {
    :as_is => value
    :converted => value.converted(copier.code(@body.results[0].type_expr))
    :in_variable => none
  }
}

// How a constant fits depends on whether the operands beside it are constant, so they have to wait.
fn Site.operation_around(self, node: NodeId) -> NodeId {
  is_operand = node.parent.kind is :paren_expr | :unary_expr | :binary_expr
    or (node.role is :args and node.typing?.wanted is none)
  if is_operand { @operation_around(node.parent) } else { node }
}
