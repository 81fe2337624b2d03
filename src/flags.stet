// Finds the flags that calls pass.
//
// They're marked before anything is expanded, and the marks are copied along with the calls. The
// text alone wouldn't do, since an expansion can put `true` where the author wrote `isForced()`, or
// a variable where they wrote `true`.
import ./body { Body }
import ./effects { Effects }
import ./marks { Mark, Note }
import ./syntax { NodeId, Package }

// Marks the calls that are given a plain true or false.
pub fn mark_literals(edit package: Package) {
  var found = List<(Size, Mark)>()
  for name in ["true", "false"].flat_map(text => copy package.names.get(text) else []) {
    if package.level(name) != :universe { continue }
    mark = mark_for(package, name, name.text == "true") else continue
    found.push((name.file, mark))
  }

  marks.add(edit package, found)
}

// Returns the mark for the call that a flag is passed to, if it's passed to one.
pub fn mark_for(package: Package, flag: NodeId, value: Bool) -> Mark? {
  whole = package.with_parens(flag)
  if whole.role is :args {
    // The first of a call's children is its function.
    operand = try whole.parent.children.find(whole)
    return Mark.on(package, whole.parent, :flag(operand, value, none))
  }

  method = package.with_parens(whole.parent)
  if whole.parent.selection is none or method.role is not :fun { return none }
  Mark.on(package, method.parent, :flag(0, value, none))
}

// Returns a flag's note as it is once that's been given up.
pub fn with_setback(note: Note, reason: Str) -> Note {
  :flag(operand, value, none) = note else return note
  :flag(operand, value, reason)
}

// Returns the package with the flags of some calls given up, for the reason that each call has.
pub fn given_up(package: Package, reasons: Map<NodeId, Text>) -> Package {
  marks.revised(package, reasons.keys(), (call, note) => with_setback(note, reasons[call]))
}

// Returns why some of a call's flags were given up, if any were.
pub fn setback(package: Package, call: NodeId) -> Text? {
  for note in marks.notes(package, call) {
    if note is :flag(_, _, some(reason)) { return reason }
  }

  none
}

// The flags that a call gives a wrapper. There's a value, or none, for each of Body.parameters.
pub data Choice { wrapper: Text, values: List<Bool?> }

// Returns none if the call has no flag. Those that were given up count only if they're asked for.
pub fn Choice.of(
  package: Package,
  wrapper: Str,
  body: Body,
  call: NodeId,
  with_given_up: Bool = false,
) -> Choice? {
  var by_operand = Map<Size, Bool>()
  for note in marks.notes(package, call) {
    if note is :flag(operand, value, reason) and (with_given_up or reason is none) {
      by_operand[operand] = value
    }
  }

  if by_operand.is_empty() { return none }
  has_receiver = package.without_parens(package.part(call, :fun)).selection is not none
  values = List.filled_by(body.parameters.size, at => {
    if body.parameters[at].field.type_expr.kind is :ellipsis { return none }
    copy by_operand.get(at + Int(not has_receiver))
  })

  if values.any(value => value is not none) { Choice { wrapper, values } } else { none }
}

// Returns the value of each flag that the body can rely on, by its declaration.
pub fn Choice.flags(self, package: Package, facts: Effects, body: Body) -> Map<NodeId, Bool> {
  // A parameter that could be changed never settles anything.
  claim every name, _ in result { facts.is_steady(name) }

  var flags = Map<NodeId, Bool>()
  for at, parameter in body.parameters {
    (some(name), some(value)) = (parameter.field.name, @values[at]) else continue
    if facts.is_steady(name) { flags[name] = value }
  }

  // An inner wrapper that was expanded here may have taken a flag in a variable.
  for statement in package.subtree(body.block) {
    if not marks.notes(package, statement).has(:parameters) { continue }
    for at, argument in package.parts(statement, :rhs) {
      name = statement.children[at]
      value = flags.get(package.without_parens(argument).declaration else continue) else continue
      if package.declares(name) and facts.is_steady(name) { flags[name] = value }
    }
  }

  flags
}
