// The variables that an expansion declares before the wrapper's statements.
part of expansion

// Returns the wrapper's local declarations that will be in the copy.
fn Site.copied_declarations(self, copier: Copier) -> List<NodeId> {
  parameters = @body.parameters
    .filter(parameter => not parameter.mentions.is_empty())
    .filter_map(parameter => parameter.field.name)
    .filter(name => not copier.is_substituted(name))
  results = @body.results.filter_map(result => result.name).filter(name => @is_needed(name))
  parameters + results + @package.subtree(@body.block)
    .filter(name => { @package.is_scoped(name) and @package.declares(name) })
}

fn Site.renames(self, copier: Copier, layout: Layout, edit namer: Namer) -> Map<NodeId, Text> {
  declarations = @copied_declarations(copier)
  var renames = namer.renames(@package, declarations, has_own_scope: layout is :labeled(_))
  if not @body.has_escaping_result { return renames }

  // Every return will assign to the named results, so nothing may hide them.
  for result in @body.results.filter_map(result => result.name) {
    for name in declarations {
      if name != result and name.text == result.text {
        renames[name] = namer.fresh(@package, name.text)
      }
    }
  }

  renames
}

fn Site.has_bare_return(self) -> Bool {
  @body.returns.any(statement => statement.children.is_empty())
}

// Whether a named result needs a variable.
fn Site.is_needed(self, result: NodeId) -> Bool {
  @has_bare_return() or @body.has_escaping_result or not @package.uses_of(result).is_empty()
}

// Returns the one statement that evaluates all the arguments that aren't substituted or dropped.
fn Site.temporaries(self, copier: Copier, passed: [Operand], passings: [Passing]) -> Code {
  var targets = List<Code>(), values = List<Code>(), operator = "="
  is_alone = passings.count(passing => passing is :temporary) == 1
  for at, parameter in @body.parameters {
    if passings[at] is not :temporary { continue }
    value = passed[at].value
    type_code = copier.type_code(@package, parameter.field.type_expr)
    var needs_type = not value.has_own_type()
    if parameter.field.name is some(name) and not parameter.mentions.is_empty() {
      operator = ":="
      targets.push(copier.name(@package, name))
      if needs_type and is_alone {
        return code.assignment(code.variable(targets[0], type_code), "=", value.code)
      }
    } else {
      targets.push(Code("_"))
      needs_type = operands.needs_type_unused(passed, at)
    }

    values.push(if needs_type { value.converted(type_code).code } else { value.code })
  }

  if targets.is_empty() { return Code() }
  marks.mark_assignment(edit targets, :parameters)
  code.assignment(code.joined(targets, ", "), operator, code.joined(values, ", "))
}

// Go allows a parameter that's only ever assigned to, but not a variable.
fn Site.unread_variables(self, copier: Copier) -> List<Code> {
  @body.parameters
    .filter(parameter => @is_only_assigned(parameter.mentions))
    .map(parameter => code.assignment(Code("_"), "=", copier.name(@package, parameter.mentions[0])))
}

fn Site.is_only_assigned(self, mentions: [NodeId]) -> Bool {
  not mentions.is_empty() and not mentions.any(name => effects.counts_as_use(@package, name))
}

// Adds the declarations of the named results that are needed, and returns their names.
fn Site.declare_named_results(
  self,
  copier: Copier,
  edit namer: Namer,
  edit lines: List<Code>,
) -> List<Code> {
  var variables = List<Code>()
  are_all_read = @has_bare_return() or @body.has_escaping_result
  for result in @body.results {
    variable = match result.name {
      some(name) if @is_needed(name) => copier.name(@package, name)
      none if are_all_read => @new_name(edit namer, "result")
      else => continue
    }

    lines.push(code.variable(variable.declaring(), copier.code(@package, result.type_expr)))
    variables.push(variable.referring())
    if not are_all_read
        and result.name is some(name)
        and @is_only_assigned(@package.uses_of(name)) {
      lines.push(code.assignment(Code("_"), "=", variable.referring()))
    }
  }

  variables
}

fn Site.new_name(self, edit namer: Namer, base: Text) -> Code {
  name = namer.fresh(@package, base)
  Code.name(name, :added(name: name, call: @call))
}

// Adds the declarations of any new variables that the results go in, and returns where they go.
fn Site.declare_targets(
  self,
  copier: Copier,
  destination: Destination,
  edit namer: Namer,
  edit lines: List<Code>,
) -> Delivery {
  if destination is :tail { return :returned }
  var targets = List<Code?>()
  for at, result in @body.results {
    target = match destination {
      :targets(names) if names[at].text != "_" => code.quote(@package, names[at])
      :new_variables => @new_name(edit namer, "result").declaring()
      else => {
        targets.push(none)
        continue
      }
    }

    if target.mentions[0].may_declare {
      lines.push(code.variable(target, copier.code(@package, result.type_expr)))
    }

    targets.push(target.referring())
  }

  :assigned(targets)
}
