// Finds the flags that calls pass.
//
// They're marked before anything is expanded, and the marks are copied along with the calls. The
// text alone wouldn't do, since an expansion can put `true` where the author wrote `isForced()`, or
// a variable where they wrote `true`.
import ./body { Body }
import ./effects { Effects }
import ./syntax { Mark, NodeId, Package }

// Marks the calls that are given a plain true or false.
pub fn mark_literals(edit package: Package) {
  literals = ["true", "false"].flat_map(text => copy package.names.get(text) else [])
  mark(
    edit package,
    literals
      .filter(name => package.level(name) == :universe)
      .map(name => (name, name.text == "true")),
  )
}

// `names` has some that stand for flags, with their values.
fn mark(edit package: Package, names: [(NodeId, Bool)]) {
  for (name, value) in names {
    (call, operand) = passed_by(package, name) else continue
    (file, offset) = (call.file, call.end - 1)
    package.marks[file].push(Mark { offset, operand, value })
  }

  for edit marks in package.marks { marks.sort_by(mark => mark.offset) }
}

// Returns the call that has an expression as an operand, and its number as in Mark.
fn passed_by(package: Package, expression: NodeId) -> (NodeId, Size)? {
  whole = package.with_parens(expression)

  // The first of a call's children is its function.
  if whole.role is :args { return (whole.parent, try whole.parent.children.find(whole)) }
  method = package.with_parens(whole.parent)
  if whole.parent.selection is not none and method.role is :fun { (method.parent, 0) } else { none }
}

// The flags that a call gives a wrapper. There's a value, or none, for each of Body.parameters.
pub data Choice { wrapper: Text, values: List<Bool?> }

// Returns none if the call has no flag.
pub fn Choice.of(package: Package, wrapper: Str, body: Body, call: NodeId) -> Choice? {
  marks = package.marks_between(call.file, call.end - 1, call.end)
  if marks.is_empty() { return none }
  has_receiver = package.without_parens(package.part(call, :fun)).selection is not none
  values = List.filled_by(body.parameters.size, at => {
    if body.parameters[at].field.type_expr.kind is :ellipsis { return none }
    marks.first_where(mark => mark.operand == at + Int(not has_receiver))?.value
  })

  if values.any(value => value is not none) { Choice { wrapper, values } } else { none }
}

// Returns the value of each flag that the body can rely on, by its declaration.
pub fn Choice.flags(self, facts: Effects, body: Body) -> Map<NodeId, Bool> {
  // A parameter that could be changed never settles anything.
  claim every name, _ in result { facts.is_steady(name) }

  var flags = Map<NodeId, Bool>()
  for at, parameter in body.parameters {
    (some(name), some(value)) = (parameter.field.name, @values[at]) else continue
    if facts.is_steady(name) { flags[name] = value }
  }

  flags
}
