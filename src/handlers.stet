// Copies a handler for one of a wrapper's early returns, with the returned values in the places of
// the variables that the call sets.
import ./arguments { Argument, Passing }
import ./body { Timeline }
import ./checks { Check }
import ./code { Code, Symbol }
import ./effects { Effects }
import ./fitting { Substitution, Value }
import ./names
import ./operands { Operand }
import ./syntax { NodeId, Package }

// One of the values that a return gives.
pub data Given { operand: Operand, type_code: Code }

// Returns it so that it has its result's type wherever it's put.
pub fn Given.typed(self) -> Value {
  value = @operand.value
  if value.has_own_type() { value } else { value.converted(@type_code) }
}

// Returns it for the right side of an assignment to one of a check's targets.
pub fn Given.assigned_to(self, package: Package, check: Check, at: Size) -> Value {
  is_converted = check.targets[at] is not :blank
    and not package.declares(check.target_node(package, at))
    and check.has_result_type(package, at)
  if is_converted { @operand.value } else { @typed() }
}

// Where one copy of a handler goes.
pub data Setting {
  exit: NodeId,                       // the return that it replaces
  neighbors: Set<Text> = Set(),       // the names that are declared in that return's block
  jumps: Map<NodeId, Code> = Map(),   // the label for each break or continue that needs one there
  labels: Map<NodeId, Text> = Map(),  // new names for the handler's own labels
}

// What all the copies of one handler have in common.
pub type Handler {
  check: read Check,
  must_assign: List<Bool>,  // for each target
  is_careful: Bool,
  timeline: Timeline,
  names: List<NodeId>,                  // its scoped names
  pub readonly outer_names: Set<Text>,  // those that a copy takes from around it
  pub readonly own_names: Set<Text>,    // those that it declares
  changed: Set<NodeId>,                 // the variables that a copy may assign to
}

pub fn Handler.of(
  package: Package,
  facts: Effects,
  check: Check,
  take must_assign: List<Bool>,
  is_careful: Bool,
) -> Handler {
  nodes = package.subtree(check.handler)
  var written = nodes.filter(name => package.is_scoped(name)), replaced = Set<NodeId>()
  for at, target in check.targets {
    if must_assign[at] {
      written.extend(package.subtree(check.target_node(package, at)))
    } else if target is :variable(variable) {
      replaced.add(variable)
    }
  }

  var outer_names = Set<Text>(), own_names = Set<Text>(), changed = Set<NodeId>()
  for name in written.filter(name => package.is_scoped(name)) {
    declaration = name.declaration else name
    if effects.is_assigned_at(package, name) { changed.add(declaration) }
    if name.declaration is not none and package.contains(check.handler, declaration) {
      own_names.add(name.text)
    } else if not replaced.has(declaration) {
      outer_names.add(name.text)
    }
  }

  // Go refuses a bare return where one of the results is hidden.
  if nodes.any(node => node.kind is :return_stmt and node.children.is_empty()) {
    outer_names.extend(named_results(package, check.call).map(name => name.text))
  }

  first_exit = nodes.first_where(node => node.kind is :return_stmt | :branch_stmt)
  Handler {
    check,
    must_assign,
    is_careful,
    timeline: Timeline.of(package, facts, check.handler, first_exit),
    names: nodes.filter(name => package.is_scoped(name)),
    outer_names,
    own_names,
    changed,
  }
}

fn named_results(package: Package, call: NodeId) -> List<NodeId> {
  caller = package.function_of(call) else panic("a statement is in a function")
  results = package.child(package.part(caller, :type_expr), :results) else return []
  results.children.flat_map(field => package.parts(field, :names))
}

// Returns where the handler names a target.
fn Handler.mentions(self, package: Package, at: Size) -> List<NodeId> {
  :variable(variable) = @check.targets[at] else return []
  @names.filter(name => name.declaration == variable)
}

// Whether an expression could mean something else, or have another effect, inside the handler.
fn Handler.disturbs(self, package: Package, given: Given) -> Bool {
  // A named result shows how far the handler got, if the expression panics and that's recovered.
  may_show = @must_assign.has(true)
    or named_results(package, @check.call).any(result => @changed.has(result))
  (may_show and given.operand.purity is not :fixed)
    or given.operand.value.code.mentions.any(mention => {
      (mention.is_scoped() and @own_names.has(mention.name))
        or (mention.symbol is :local(variable) and @changed.has(variable))
    })
}

// Whether only a variable will do at one of the places where the handler names a target.
fn Handler.needs_variable_at(self, package: Package, place: NodeId) -> Bool {
  effects.is_assigned_at(package, place)
    or effects.is_addressed_at(package, place)
    or package.function_of(place) != package.function_of(@check.handler)
    or body.measured_array(package, place) is not none
}

fn Handler.values(self, given: [Given], is_wanted: fn(Size) -> Bool) -> Map<NodeId, Value> {
  var values = Map<NodeId, Value>()
  for at, target in @check.targets {
    if target is :variable(variable) and is_wanted(at) {
      values[variable] = given[at].operand.value
    }
  }

  values
}

fn Handler.argument(
  self,
  package: Package,
  values: Map<NodeId, Value>,
  given: Given,
  at: Size,
) -> Argument {
  claim if @must_assign[at] { result.needs_variable }
  claim if given.operand.purity == :acts { result.purity == :acts }
  claim result.usages.size == @mentions(package, at).size

  (operand, places) = (given.operand, @mentions(package, at))
  needs_variable = @must_assign[at] or places.any(place => {
    @is_careful
      or @disturbs(package, given)
      or @needs_variable_at(package, place)
      or Substitution { package, values }.fit(place) is :in_variable
  })

  // A variable such as errDown needn't be read if nothing wants it.
  is_unwanted = places.is_empty() and not needs_variable and operand.is_droppable
  Argument {
    purity: if is_unwanted and operand.purity is :reads { :fixed } else { operand.purity },
    usages: places.map(place => @timeline.usage(package, place)),
    needs_variable,
    has_loose_read: operand.has_loose_read,
    is_simple: operand.is_simple,
    is_droppable: operand.is_droppable,
  }
}

fn Handler.passings(self, package: Package, given: [Given]) -> List<Passing> {
  claim result.size == given.size

  // What could be seen from outside a copy is always assigned, even if the handler never names it.
  claim every at in 0..given.size {
    if @must_assign[at] { result[at] == :temporary }
  }

  // A returned value with side effects is never left out, or written twice.
  claim every at in 0..given.size {
    if given[at].operand.purity == :acts {
      result[at] == :temporary or (result[at] == :substituted and @mentions(package, at).size == 1)
    }
  }

  values = @values(given, at => not @must_assign[at])
  arguments.plan(List.filled_by(given.size, at => @argument(package, values, given[at], at)))
}

// Returns the variables that a copy declares, by the declarations of those that they stand for.
fn Handler.variables(
  self,
  package: Package,
  given: [Given],
  passings: [Passing],
  setting: Setting,
) -> Map<NodeId, Code> {
  var taken = setting.neighbors.union(@outer_names).union(@own_names)
  var variables = Map<NodeId, Code>()
  for each in given { taken.extend(each.typed().code.scoped_names()) }
  for at, target in @check.targets {
    :variable(variable) = target else continue
    if passings[at] is not :temporary or @must_assign[at] or @mentions(package, at).is_empty() {
      continue
    }

    name = names.unused(variable.text, name => taken.has(name))
    taken.add(name)
    variables[variable] =
      Code.name(name, :copied(name: @check.target_node(package, at), call: setting.exit))
  }

  variables
}

// Returns the statements that evaluate the values that aren't substituted or dropped.
fn Handler.assignments(
  self,
  package: Package,
  given: [Given],
  passings: [Passing],
  variables: Map<NodeId, Code>,
) -> Code {
  var before = List<Code>(), targets = List<Code>(), values = List<Code>(), after = List<Code>()
  is_short = not variables.is_empty() and not @must_assign.has(true)
  for at, each in given {
    if passings[at] is not :temporary { continue }
    node = @check.target_node(package, at)
    if @must_assign[at] {
      targets.push(code.quote(package, node))
      values.push(each.assigned_to(package, @check, at).code)
      continue
    }

    values.push(each.typed().code)
    if @check.targets[at] is :variable(declaration)
        and variables.get(declaration) is some(variable) {
      targets.push(if is_short { variable.declaring() } else { variable })
      if not is_short {
        before.push(code.variable(variable.declaring(), each.type_code))
      }

      if not @mentions(package, at).any(name => effects.counts_as_use(package, name)) {
        after.push(code.assignment(Code("_"), "=", variable))
      }
    } else {
      targets.push(Code("_"))
    }
  }

  if targets.is_empty() { return Code() }
  operator = if is_short { ":=" } else { "=" }
  assignment = code.assignment(code.joined(targets, ", "), operator, code.joined(values, ", "))
  code.joined(before + [assignment] + after, "\n")
}

// Returns the statements that take the place of a return.
pub fn Handler.copy_for(self, package: Package, setting: Setting, given: [Given]) -> Code {
  passings = @passings(package, given)
  variables = @variables(package, given, passings, setting)
  values = @values(given, at => passings[at] is :substituted)
  substitution = Substitution { package, values }
  labeling = setting.jumps.map((jump, label) => {
    code.inserting(jump.file, jump.end, label.between(" ", ""))
  })

  statements = code.inside(package, @check.handler, labeling, (start, end) => {
    code.rewritten(package, @check.handler.file, start, end, name => {
      declaration = name.declaration else return Code.name(name.text, code.symbol_of(package, name))
      if variables.get(declaration) is some(variable) { return copy variable }
      if values.has(declaration) {
        each = given[@check.targets.find(:variable(declaration)) else panic("it's a target")]
        return each.placed(substitution, name)
      }

      symbol: Symbol = if package.contains(@check.handler, declaration) {
        :copied(name: declaration, call: setting.exit)
      } else {
        code.symbol_of(package, name)
      }

      Code.name(setting.labels.get(declaration) else name.text, symbol, name == declaration)
    })
  })

  code.joined([@assignments(package, given, passings, variables), statements], "\n")
}

fn Given.placed(self, substitution: Substitution, place: NodeId) -> Code {
  value = match substitution.fit(place) {
    :as_is => @operand.value
    :converted => @operand.value.converted(@type_code)
    :in_variable => panic("a value that needs a variable was substituted")
  }

  value.code_for(substitution.package, place)
}
