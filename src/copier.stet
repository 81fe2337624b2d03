// Copies parts of a wrapper for one call, with the arguments in the places of its parameters.
import ./body { Body }
import ./code { Code, Edit }
import ./comments { Comments }
import ./effects { Effects }
import ./fitting { Substitution, Value }
import ./imports
import ./marks { Mark }
import ./operands { Operand }
import ./syntax { NodeId, Package }

// The maps' keys are the declarations of the wrapper's own names.
pub type Copier {
  effects: read Effects,
  pub readonly body: read Body,
  call: NodeId,
  pub readonly comments: Comments,
  operands: Map<NodeId, Operand> = Map(),  // for the parameters that are substituted
  values: Map<NodeId, Value> = Map(),
  shortcuts: List<Edit> = [],  // where more than a parameter's name is replaced, or a mark is added
  pub import_names: Map<Text, Text> = Map(),  // what the caller's file calls each package, by path
  pub renames: Map<NodeId, Text> = Map(),
}

pub fn Copier.new(effects: Effects, body: Body, call: NodeId, comments: Comments) -> Copier {
  Copier { effects, body, call, comments }
}

pub fn Copier.substitute(edit self, package: Package, parameter: NodeId, take operand: Operand) {
  for name in package.uses_of(parameter) {
    if shortcut(package, name, operand) is some(found) { @shortcuts.push(found) }
  }

  @values[parameter] = operand.value
  @operands[parameter] = operand
}

// Has the copy get a mark that the wrapper doesn't have.
pub fn Copier.mark(edit self, package: Package, mark: Mark) {
  @shortcuts.push(code.marking(@body.block.file, mark))
}

// Gives x in place of *&x, and log(a, b) in place of log([]any{a, b}...).
fn shortcut(package: Package, name: NodeId, operand: Operand) -> Edit? {
  if name.parent.kind is :star_expr and operand.value.code.text.starts_with("&") {
    return code.replacing(package, name.parent, (try operand.before_dot).code.between(" ", ""))
  }

  is_spread = name.parent.text == "..." and name.last == name.parent.last
  if not is_spread or name.typing?.wanted != package.type_of(name) { return none }
  Edit { file: name.file, start: name.start, end: name.parent.end - 1, code: try operand.elements }
}

fn Copier.substitution(self, package: Package) -> Substitution {
  Substitution { package, values: @values }
}

pub fn Copier.code_between(self, package: Package, start: Size, end: Size) -> Code {
  shortcuts = @shortcuts.filter(shortcut => start <= shortcut.start < end and shortcut.end <= end)
  code.spliced(start, end, shortcuts, (from_offset, to_offset) => {
    @stretch(package, from_offset, to_offset)
  })
}

// Copies a stretch that has no shortcuts.
fn Copier.stretch(self, package: Package, start: Size, end: Size) -> Code {
  file = @body.block.file
  code.spliced(start, end, @comments.cuts(package, start, end), (from_offset, to_offset) => {
    code.rewritten(package, file, from_offset, to_offset, name => @name(package, name))
  })
}

pub fn Copier.type_code(self, package: Package, type_expr: NodeId) -> Code {
  if type_expr.kind is :ellipsis {
    return @code(package, type_expr.children[0]).between("[]", "")
  }

  @code(package, type_expr)
}

pub fn Copier.code(self, package: Package, node: NodeId) -> Code {
  @code_between(package, node.start, node.end)
}

// Returns the list of expressions in one of the wrapper's return statements.
pub fn Copier.returned_values(self, package: Package, exit: NodeId) -> Code {
  code.joined(exit.children.map(value => @code(package, value)), ", ")
}

// Returns the code for one of the names in the wrapper.
pub fn Copier.name(self, package: Package, name: NodeId) -> Code {
  if name.referent is some(referent) and imports.is_needed_for(package, @call.file, name) {
    qualifier = Code.name(@import_names[referent.path], :import_of(referent.path))
    if referent.sort is :package_name { return qualifier }
    return code.joined([qualifier, Code.name(name.text, :qualified(referent.path, name.text))], ".")
  }

  if package.level(name) != :local { return Code.name(name.text, code.symbol_of(package, name)) }
  declaration = name.declaration else panic("a local name has a declaration")
  if @body.type_parameters.find(declaration) is some(at) {
    written = Code.spelled(@call.type_arguments[at], @call)
    text = written.text
    needs_parens = text.starts_with("<-")
      or (name.role is :fun | :x and fitting.has_ambiguous_start(text))
      or (ends_conversion_type(package, name) and fitting.has_ambiguous_end(text))
    return if needs_parens { written.between("(", ")") } else { written }
  }

  if @values.has(declaration) {
    return @argument_at(package, name, declaration).code_for(package, name)
  }

  text = @renames.get(declaration) else name.text
  Code.name(text, :copied(name: declaration, call: @call), name == declaration)
}

// Whether a type is just before a conversion's operand, as the T in T(x) or []T(x) is.
fn ends_conversion_type(package: Package, node: NodeId) -> Bool {
  node.role is :fun or (node.end == node.parent.end and ends_conversion_type(package, node.parent))
}

pub fn Copier.is_substituted(self, parameter: NodeId) -> Bool { @operands.has(parameter) }

// Whether the copy of an expression has a binary operator outermost.
pub fn Copier.is_binary(self, package: Package, expression: NodeId) -> Bool {
  value =
    @values.get(expression.declaration else expression) else return expression.kind is :binary_expr
  value.precedence < fitting.unary_precedence
}

// Whether a local variable would still be used if its wrapper's return statements were gone.
pub fn Copier.is_read_elsewhere(self, package: Package, variable: NodeId) -> Bool {
  package.uses_of(variable).any(name => {
    effects.counts_as_use(package, name)
      and package.with_parens(name).parent.kind is not :return_stmt
  })
}

// Whether a returned expression can be left out when its value isn't wanted.
pub fn Copier.is_droppable(self, package: Package, expression: NodeId) -> Bool {
  if operands.is_plain_constant(package, expression) { return true }
  if expression.kind is not :ident or package.level(expression) != :local { return false }
  variable = expression.declaration else panic("a local name has a declaration")
  operand = @operands.get(variable) else return @is_read_elsewhere(package, variable)
  operand.is_droppable or (operand.purity is :fixed and @is_read_elsewhere(package, variable))
}

fn Copier.argument_at(self, package: Package, place: NodeId, parameter: NodeId) -> Value {
  if place.parent.kind is :selector_expr and @operands[parameter].before_dot is some(shorter) {
    return shorter
  }

  match @substitution(package).fit(place) {
    :as_is => @values[parameter]
    :converted => @converted_argument(package, parameter)
    :in_variable => panic("an argument that needs a variable was substituted")
  }
}

fn Copier.converted_argument(self, package: Package, parameter: NodeId) -> Value {
  @values[parameter].converted(@type_code(package, package.part(parameter.parent, :type_expr)))
}

// Describes one of the wrapper's expressions, as the value of the call's result number `index`.
pub fn Copier.result(self, package: Package, returned: NodeId, index: Size) -> Value {
  expression = package.without_parens(returned)
  declared = package.type_of(@body.results[index].type_expr)
  wanted = package.signature(@call).results[index]
  if expression.declaration is some(parameter) and @values.get(parameter) is some(argument) {
    if package.type_of(expression) == declared { return argument }
    typed = if argument.has_own_type() { argument } else { @converted_argument(package, parameter) }
    return Value {
      ..typed,
      form: :different,
      shape: package.types[wanted].shape,
      is_constant: false,
    }
  }

  var value = Value.of(package, expression, @code(package, expression), wanted)
  if package.type_of(expression) == declared and expression.typing?.is_untyped == false {
    value.form = :exact
  }

  if package.mode(expression) != :constant and @substitution(package).is_constant(expression) {
    value.is_constant = value.shape is not :interface
    value.integer = @substitution(package).small_integer(expression).map(n => Int(n))
    if value.form is :exact { value.form = :by_default }
  }

  if @mentioned_operands(package, expression).any(operand => operand.value.has_composite) {
    value.has_composite = true
  }

  value
}

// Describes it in the same way, for a handler that will take it as an argument.
pub fn Copier.operand(self, package: Package, returned: NodeId, index: Size) -> Operand {
  expression = package.without_parens(returned)
  arguments = @mentioned_operands(package, expression)
  var purity = @effects.purity(expression)
  for argument in arguments { purity = effects.stronger(purity, argument.purity) }
  Operand {
    value: @result(package, returned, index),
    purity,
    has_loose_read: @has_loose_read(package, expression),
    is_simple: operands.is_simple(package, expression) and arguments.all(each => each.is_simple),
    is_droppable: @is_droppable(package, expression)
      or @effects.can_be_omitted(package, expression),
  }
}

fn Copier.mentioned_operands(self, package: Package, node: NodeId) -> List<Operand> {
  package.subtree(node).filter_map(name => copy @operands.get(try name.declaration))
}

// Whether one of the wrapper's expressions will read something outside all of its sequenced parts.
pub fn Copier.has_loose_read(self, package: Package, expression: NodeId) -> Bool {
  @effects.has_loose_read(package, expression, name => {
    @mentioned_operands(package, name).any(operand => operand.has_loose_read)
  })
}
