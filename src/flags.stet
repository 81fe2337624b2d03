// Finds the flags that calls pass.
//
// They're marked before anything is expanded, and the marks are copied along with the calls. The
// text alone wouldn't do, since an expansion can put `true` where the author wrote `isForced()`, or
// a variable where they wrote `true`.
import ./body { Body }
import ./effects { Effects }
import ./syntax { Mark, NodeId, Package }

// Marks the calls that are given a plain true or false.
pub fn mark_literals(edit package: Package) {
  for name in ["true", "false"].flat_map(text => copy package.names.get(text) else []) {
    if package.level(name) != :universe { continue }
    mark = mark_for(package, name, name.text == "true") else continue
    file = name.file
    package.marks[file].push(mark)
  }

  for edit marks in package.marks { marks.sort_by(mark => mark.offset) }
}

// Returns the mark for the call that a flag is passed to, if it's passed to one.
pub fn mark_for(package: Package, flag: NodeId, value: Bool) -> Mark? {
  whole = package.with_parens(flag)
  if whole.role is :args {
    // The first of a call's children is its function.
    operand = try whole.parent.children.find(whole)
    return Mark { offset: whole.parent.end - 1, operand, value }
  }

  method = package.with_parens(whole.parent)
  if whole.parent.selection is none or method.role is not :fun { return none }
  Mark { offset: method.parent.end - 1, operand: 0, value }
}

// The flags that a call gives a wrapper. There's a value, or none, for each of Body.parameters.
pub data Choice { wrapper: Text, values: List<Bool?> }

// Returns none if the call has no flag.
pub fn Choice.of(package: Package, wrapper: Str, body: Body, call: NodeId) -> Choice? {
  marks = package.marks_between(call.file, call.end - 1, call.end)
  if marks.is_empty() { return none }
  has_receiver = package.without_parens(package.part(call, :fun)).selection is not none
  values = List.filled_by(body.parameters.size, at => {
    if body.parameters[at].field.type_expr.kind is :ellipsis { return none }
    marks.first_where(mark => mark.operand == at + Int(not has_receiver))?.value
  })

  if values.any(value => value is not none) { Choice { wrapper, values } } else { none }
}

// Returns the value of each flag that the body can rely on, by its declaration.
pub fn Choice.flags(self, facts: Effects, body: Body) -> Map<NodeId, Bool> {
  // A parameter that could be changed never settles anything.
  claim every name, _ in result { facts.is_steady(name) }

  var flags = Map<NodeId, Bool>()
  for at, parameter in body.parameters {
    (some(name), some(value)) = (parameter.field.name, @values[at]) else continue
    if facts.is_steady(name) { flags[name] = value }
  }

  flags
}
