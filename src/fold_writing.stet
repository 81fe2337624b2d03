// Plans a folded call. The wrapper's statements stay as they are, each early return becomes a copy
// of the handler, and the last return becomes the caller's assignment.
part of expansion

// What's needed to write one folded call.
data Folding {
  fold: read Fold,
  copier: Copier,
  handler: Handler,
  named_results: List<Code>,  // as in Returns
  labels: Map<NodeId, Text>,  // those that the caller's statements are given
}

fn Site.fold(self, fold: Fold, import_names: Map<Text, Text>) -> Plan {
  claim if succeeds { result.call == @call }

  check = fold.check
  anchor = Anchor.of(@package, @call, @survey.gotos.get(@call.top) else [])

  // In `m[next()], err = w()`, next has to be called first, and only once.
  if not anchor.earlier(@package, @survey.effects).is_empty() {
    var namer = @namer(Set())
    saving = @hoist(edit namer, @call, Code(), @call, code.quote(@package, @call))
    return Plan { ..saving, only_prepares: true }
  }

  must_assign = List.filled_by(check.targets.size, at => @fates.must_assign(@package, check, at))
  handler = Handler.of(@package, @survey.effects, check, must_assign, @manner is :careful)
  binding = @bind(import_names)
  var copier = binding.copier
  var namer = @namer(
    binding.outer_names
      .union(binding.argument_names)
      .union(handler.outer_names)
      .union(handler.own_names)
  )
  namer.freed = @fates.freed
  copier.renames = @renames(copier, :flat, edit namer)
  lines = [@temporaries(copier, binding.passed, binding.passings)] + @unread_variables(copier)
  var declarations = List<Code>()
  named_results = @declare_named_results(copier, edit namer, edit declarations)
  labels = @labels(check, edit namer)
  folding = Folding { fold, copier, handler, named_results, labels }
  statements = @folded_body(folding, edit namer)

  // A named result may have been given only by bare returns, and not be wanted.
  declarations.retain(line => statements.has(line.mentions[0].symbol))
  whole = code.joined(lines + declarations + [statements], "\n")
  change = @replacing_check(fold, whole, anchor.needs_braces)
  Plan {
    call: @call,
    edits: @labeling(labels) + [change],
    start: change.start,
    end: check.statement.end,
    declared: namer.declared,
    labels,
    is_folded: true,
  }
}

// Returns the handler's jumps that one of the wrapper's statements would catch, in the place of the
// return `exit`.
fn Site.caught_jumps(self, check: Check, exit: NodeId) -> List<NodeId> {
  check.jumps(@package).filter(jump => {
    jump.children.is_empty() and @package.nearest_target(exit, jump.text) is not none
  })
}

// Returns a label for each of the caller's statements that needs one and has none.
fn Site.labels(self, check: Check, edit namer: Namer) -> Map<NodeId, Text> {
  var labels = Map<NodeId, Text>()
  for jump in @body.returns.flat_map(exit => @caught_jumps(check, exit)) {
    statement = @package.jump_target(jump)
    if statement.parent.kind is :labeled_stmt or labels.has(statement) { continue }
    labels[statement] = @additions.labels.get(statement) else namer.fresh_label(@package, "outer")
  }

  labels
}

// Returns the edits that add those labels that no earlier plan of the round does.
fn Site.labeling(self, labels: Map<NodeId, Text>) -> List<Edit> {
  var edits = List<Edit>()
  for statement, _ in labels {
    if @additions.labels.has(statement) { continue }
    label = @label_of(statement, labels).declaring()
    edits.push(code.inserting(statement.file, statement.start, label.between("", ":\n")))
  }

  edits
}

fn Site.label_of(self, statement: NodeId, labels: Map<NodeId, Text>) -> Code {
  if labels.get(statement) is some(name) {
    return Code.name(name, :added(name: name, call: statement))
  }

  code.quote(@package, @package.part(statement.parent, :label)).referring()
}

// Returns the edit that puts statements in the place of the assignment, and of its check unless
// that stays where it is.
fn Site.replacing_check(self, fold: Fold, statements: Code, needs_braces: Bool) -> Edit {
  check = fold.check
  is_init = check.assignment.role is :init
  start = if is_init { check.statement.start } else { check.assignment.start }
  last = if fold.keeps_check and not is_init { check.assignment } else { check.statement }
  end = if fold.drops_handler { check.handler.start } else { last.end }
  comments = @lost_comments(start, end, statements.text)
  whole = code.joined([Code(comments.join("\n")), statements], "\n")
  if whole.is_empty() and not needs_braces {
    return Edit { ..code.removing(@package, last), start }
  }

  written = if needs_braces { whole.braced() } else { whole.ended(@package, last) }
  Edit { file: @call.file, start, end: last.end, code: written }
}

fn Site.folded_body(self, folding: Folding, edit namer: Namer) -> Code {
  var edits = List<Edit>()
  for exit in @body.returns {
    replacement = if exit == folding.fold.last {
      @folded_ending(folding, edit namer)
    } else {
      @folded_exit(folding, exit, edit namer)
    }

    edits.push(
      if replacement.is_empty() {
        folding.copier.comments.removing(@package, exit)
      } else {
        code.replacing(@package, exit, replacement.ended(@package, exit))
      }
    )
  }

  code.inside(@package, @body.block, edits, (start, end) => {
    folding.copier.code_between(@package, start, end)
  })
}

// Returns what an early return becomes.
fn Site.folded_exit(self, folding: Folding, exit: NodeId, edit namer: Namer) -> Code {
  var lines = List<Code>(), setting = Setting { exit }
  check = folding.fold.check
  given = @given(folding, exit, edit namer, edit lines)
  for name in @copied_declarations(folding.copier) {
    scope = @package.scope_of(name)
    if scope == exit.parent or scope.kind is :type_switch_stmt {
      setting.neighbors.add(folding.copier.name(@package, name).text)
    }
  }

  for jump in @caught_jumps(check, exit) {
    setting.jumps[jump] = @label_of(@package.jump_target(jump), folding.labels)
  }

  for statement in @package.subtree(check.handler).filter(node => node.kind is :labeled_stmt) {
    label = @package.part(statement, :label)
    setting.labels[label] = namer.fresh_label(@package, label.text)
  }

  whole = code.joined(lines + [folding.handler.copy_for(@package, setting, given)], "\n")

  // What it declares mustn't be there for any later statement, or for a goto to jump over.
  ends_block = exit.last == exit.parent.last and exit.parent.kind is not :labeled_stmt
  is_open = not ends_block and whole.mentions.any(mention => mention.may_declare)
  if is_open { whole.between("\{\n", "\n}") } else { whole }
}

// Returns what the last return becomes. If the call was an if's init, that includes the check.
fn Site.folded_ending(self, folding: Folding, edit namer: Namer) -> Code {
  (check, exit) = (folding.fold.check, folding.fold.last)
  var lines = List<Code>(), targets = List<Code>(), values = List<Code>()
  is_passed_on = exit.children.size == 1
    and @body.results.size > 1
    and @is_passed_on(exit.children[0])
    and not @body.has_escaping_result
  given = if is_passed_on { [] } else { @given(folding, exit, edit namer, edit lines) }
  if is_passed_on { values.push(folding.copier.code(@package, exit.children[0])) }
  for at, target in check.targets {
    is_blank = @fates.is_unwanted(target)
    if not is_passed_on {
      each = given[at]
      if is_blank and each.operand.is_droppable { continue }
      value = if is_blank { each.typed() } else { each.assigned_to(@package, check, at) }
      values.push(value.code_for(@package, @call))
    }

    targets.push(
      if is_blank { Code("_") } else { code.quote(@package, check.assignment.children[at]) }
    )
  }

  left = code.joined(targets, ", ")
  assignment = if left.is_empty() { left } else { code.setting(left, code.joined(values, ", ")) }
  unread = @fates.unread(@package, folding.fold).map(variable => {
    code.assignment(Code("_"), "=", Code.name(variable.text, :local(variable)))
  })

  if check.assignment.role is not :init or not folding.fold.keeps_check {
    return code.joined(lines + [assignment] + unread, "\n")
  }

  var statement = assignment.between("if ", "")
  statement.append(
    code.quote_between(@package, @call.file, check.assignment.end, check.statement.end)
  )
  code.joined(lines + unread + [statement], "\n")
}

// Returns the values that a return gives, and adds any statements that have to come first.
fn Site.given(
  self,
  folding: Folding,
  exit: NodeId,
  edit namer: Namer,
  edit lines: List<Code>,
) -> List<Given> {
  copier = folding.copier
  types = @body.results.map(result => copier.code(@package, result.type_expr))
  if @body.returns_variables(@package, exit) {
    lines.push(returns.setting_results(@package, copier, folding.named_results, exit))
    return List.filled_by(types.size, at => Given {
      operand: @named_result(folding, exit, at),
      type_code: types[at],
    })
  }

  // A generic function may get its type arguments from being returned, or assigned.
  if exit.children.size == types.size
      and not exit.children.any(value => @package.is_inferred(value)) {
    return List.filled_by(types.size, at => Given {
      operand: @returned(folding, exit, at),
      type_code: types[at],
    })
  }

  var given = List<Given>()
  for at, type_code in types {
    variable = @new_name(edit namer, "result")
    lines.push(code.variable(variable.declaring(), type_code))
    given.push(Given { operand: @variable_operand(variable, at), type_code })
  }

  variables = code.joined(given.map(each => each.operand.value.code), ", ")
  lines.push(code.assignment(variables, "=", copier.returned_values(@package, exit)))
  given
}

// Describes a variable that holds the call's result number `at`.
fn Site.variable_operand(self, take variable: Code, at: Size) -> Operand {
  shape = @package.types[@package.signature(@call).results[at]].shape
  Operand {
    value: Value { code: variable, form: :exact, shape, precedence: fitting.primary_precedence },
    purity: :fixed,
    has_loose_read: false,
    is_simple: true,
    is_droppable: false,
  }
}

fn Site.named_result(self, folding: Folding, exit: NodeId, at: Size) -> Operand {
  var operand = @variable_operand(folding.named_results[at], at)
  name = @body.results[at].name
    else return Operand { ..operand, is_droppable: not @body.has_escaping_result }

  if @survey.effects.escapes(name) { (operand.purity, operand.has_loose_read) = (:reads, true) }
  operand.is_droppable = folding.copier.is_read_elsewhere(@package, name)
    or (@package.uses_of(name).is_empty() and not @body.has_escaping_result)
    or @is_given_later(folding, exit, name)
  operand
}

fn Site.returned(self, folding: Folding, exit: NodeId, at: Size) -> Operand {
  var operand = folding.copier.operand(@package, exit.children[at], at)
  if @package.without_parens(exit.children[at]).declaration is some(variable)
      and not folding.copier.is_substituted(variable)
      and @is_given_later(folding, exit, variable) {
    operand.is_droppable = true
  }

  operand
}

// Whether one of the wrapper's variables will be read by the last return, so that Go won't call it
// unused if an earlier one leaves it out.
fn Site.is_given_later(self, folding: Folding, exit: NodeId, variable: NodeId) -> Bool {
  last = folding.fold.last
  gives_named = @body.returns_variables(@package, last)
  exit != last
    and (last.children.any(value => @package.without_parens(value).declaration == variable)
      or (gives_named and @body.results.any(result => result.name == variable)))
}
