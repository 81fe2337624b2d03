// Finds the flags that calls pass.
//
// They're marked before anything is expanded, and the marks are copied along with the calls. The
// text alone wouldn't do, since an expansion can put `true` where the author wrote `isForced()`, or
// a variable where they wrote `true`.
import ./body { Body }
import ./effects { Effects }
import ./syntax { Mark, NodeId, Package }

// Marks the calls that are given a plain true or false.
pub fn mark_literals(edit package: Package) {
  for name in ["true", "false"].flat_map(text => copy package.names.get(text) else []) {
    if package.level(name) != :universe { continue }
    mark = mark_for(package, name, name.text == "true") else continue
    file = name.file
    package.marks[file].push(mark)
  }

  for edit marks in package.marks { marks.sort_by(mark => mark.offset) }
}

// Returns the mark for the call that a flag is passed to, if it's passed to one.
pub fn mark_for(package: Package, flag: NodeId, value: Bool) -> Mark? {
  whole = package.with_parens(flag)
  if whole.role is :args {
    // The first of a call's children is its function.
    operand = try whole.parent.children.find(whole)
    return Mark { offset: whole.parent.end - 1, note: :flag(operand, value, none) }
  }

  method = package.with_parens(whole.parent)
  if whole.parent.selection is none or method.role is not :fun { return none }
  Mark { offset: method.parent.end - 1, note: :flag(0, value, none) }
}

// Returns a flag's mark as it is once that's been given up.
pub fn with_setback(mark: Mark, reason: Str) -> Mark {
  :flag(operand, value, none) = mark.note else return mark
  Mark { ..mark, note: :flag(operand, value, reason) }
}

// Returns the package with the flags of some calls given up, for the reason that each call has.
pub fn given_up(package: Package, reasons: Map<NodeId, Text>) -> Package {
  var marks = copy package.marks
  for call, reason in reasons {
    (file, end) = (package.nodes[call].file, package.nodes[call].end)
    first = package.marks_between(file, 0, end - 1).size
    for at, mark in package.marks_between(file, end - 1, end) {
      marks[file][first + at] = with_setback(mark, reason)
    }
  }

  Package { ..package, marks }
}

// Returns why some of a call's flags were given up, if any were.
pub fn setback(package: Package, call: NodeId) -> Text? {
  for note in package.notes(call) {
    if note is :flag(_, _, some(reason)) { return reason }
  }

  none
}

// Returns the places in a file that could have marks. go/format neither adds nor drops any.
fn places(package: Package, file: Size) -> List<Size> {
  package.subtree(package.roots[file]).filter_map(node => package.mark_offset(node))
}

// Returns a package's marks at their places in the same package once it's formatted.
pub fn carried(before: Package, formatted: Package) -> List<List<Mark>> {
  List.filled_by(before.marks.size, file => {
    if before.marks[file].is_empty() { return [] }
    var moved = Map<Size, Size>()
    new_places = places(formatted, file)
    for at, offset in places(before, file) { moved[offset] = new_places[at] }
    before.marks[file].map(mark => Mark { ..mark, offset: moved[mark.offset] })
  })
}

// The flags that a call gives a wrapper. There's a value, or none, for each of Body.parameters.
pub data Choice { wrapper: Text, values: List<Bool?> }

// Returns none if the call has no flag. Those that were given up count only if they're asked for.
pub fn Choice.of(
  package: Package,
  wrapper: Str,
  body: Body,
  call: NodeId,
  with_given_up: Bool = false,
) -> Choice? {
  var by_operand = Map<Size, Bool>()
  for note in package.notes(call) {
    if note is :flag(operand, value, reason) and (with_given_up or reason is none) {
      by_operand[operand] = value
    }
  }

  if by_operand.is_empty() { return none }
  has_receiver = package.without_parens(package.part(call, :fun)).selection is not none
  values = List.filled_by(body.parameters.size, at => {
    if body.parameters[at].field.type_expr.kind is :ellipsis { return none }
    copy by_operand.get(at + Int(not has_receiver))
  })

  if values.any(value => value is not none) { Choice { wrapper, values } } else { none }
}

// Returns the value of each flag that the body can rely on, by its declaration.
pub fn Choice.flags(self, package: Package, facts: Effects, body: Body) -> Map<NodeId, Bool> {
  // A parameter that could be changed never settles anything.
  claim every name, _ in result { facts.is_steady(name) }

  var flags = Map<NodeId, Bool>()
  for at, parameter in body.parameters {
    (some(name), some(value)) = (parameter.field.name, @values[at]) else continue
    if facts.is_steady(name) { flags[name] = value }
  }

  // An inner wrapper that was expanded here may have taken a flag in a variable.
  for statement in package.subtree(body.block) {
    if not package.notes(statement).has(:parameters) { continue }
    for at, argument in package.parts(statement, :rhs) {
      name = statement.children[at]
      value = flags.get(package.without_parens(argument).declaration else continue) else continue
      if package.declares(name) and facts.is_steady(name) { flags[name] = value }
    }
  }

  flags
}
