// Copies parts of a wrapper for one call, with the arguments in the places of its parameters.
import ./body { Body, Field }
import ./code { Code }
import ./effects { Effects }
import ./fitting { Substitution, Value }
import ./operands { Operand }
import ./syntax { NodeId, Package }

// The maps' keys are the declarations of the wrapper's own names.
pub type Copier {
  package: read Package,
  effects: read Effects,
  body: read Body,
  call: NodeId,
  operands: Map<NodeId, Operand> = Map(),  // for the parameters that are substituted
  values: Map<NodeId, Value> = Map(),
}

pub fn Copier.new(package: Package, effects: Effects, body: Body, call: NodeId) -> Copier {
  Copier { package, effects, body, call }
}

pub fn Copier.substitute(edit self, parameter: NodeId, take operand: Operand) {
  @values[parameter] = operand.value
  @operands[parameter] = operand
}

fn Copier.substitution(self) -> Substitution { Substitution { package: @package, values: @values } }

pub fn Copier.code_between(self, start: Size, end: Size) -> Code {
  code.rewritten(@package, @body.block.file, start, end, name => @name(name))
}

pub fn Copier.code(self, node: NodeId) -> Code { @code_between(node.start, node.end) }

// Returns the code for one of the names in the wrapper.
pub fn Copier.name(self, name: NodeId) -> Code {
  if @package.level(name) != :local { return Code.name(name.text, code.symbol_of(@package, name)) }
  declaration = name.declaration else panic("a local name has a declaration")
  if @values.has(declaration) {
    return @argument_at(name, declaration).code_for(@package, name)
  }

  Code.name(name.text, :copied(name: declaration, call: @call), name == declaration)
}

fn Copier.argument_at(self, place: NodeId, parameter: NodeId) -> Value {
  match @substitution().fit(place) {
    :as_is => @values[parameter]
    :converted => @converted_argument(parameter)
    :in_variable => panic("an argument that needs a variable was substituted")
  }
}

fn Copier.converted_argument(self, parameter: NodeId) -> Value {
  @values[parameter].converted(@code(@package.part(parameter.parent, :type_expr)))
}

// Describes one of the wrapper's expressions, as the value of the call's result number `index`.
pub fn Copier.result(self, returned: NodeId, index: Size) -> Value {
  expression = @package.without_parens(returned)
  declared = @package.type_of(@body.results[index].type_expr)
  wanted = @package.signature(@call).results[index]
  if expression.declaration is some(parameter) and @values.get(parameter) is some(argument) {
    if @package.type_of(expression) == declared { return argument }
    typed = if argument.has_own_type() { argument } else { @converted_argument(parameter) }
    return Value {
      ..typed,
      form: :different,
      shape: @package.types[wanted].shape,
      is_constant: false,
    }
  }

  var value = Value.of(@package, expression, @code(expression), wanted)
  if @package.type_of(expression) == declared and expression.typing?.is_untyped == false {
    value.form = :exact
  }

  if @package.mode(expression) != :constant and @substitution().is_constant(expression) {
    value.is_constant = value.shape is not :interface
    value.integer = @substitution().small_integer(expression).map(n => Int(n))
    if value.form is :exact { value.form = :by_default }
  }

  if @mentioned_operands(expression).any(operand => operand.value.has_composite) {
    value.has_composite = true
  }

  value
}

fn Copier.mentioned_operands(self, node: NodeId) -> List<Operand> {
  @package.subtree(node).filter_map(name => copy @operands.get(try name.declaration))
}

// Whether one of the wrapper's expressions will read something outside all of its sequenced parts.
pub fn Copier.has_loose_read(self, expression: NodeId) -> Bool {
  @effects.has_loose_read(@package, expression, name => {
    @mentioned_operands(name).any(operand => operand.has_loose_read)
  })
}
