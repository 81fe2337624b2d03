// What a call passes for each of the wrapper's parameters.
import ./code { Code }
import ./effects { Purity }
import ./fitting { Value }
import ./golang { Selection }
import ./survey { Survey }
import ./syntax { NodeId, Package }

// `is_simple` and `is_droppable` are as in arguments.Argument.
pub data Operand {
  value: Value,
  purity: Purity,
  has_loose_read: Bool,
  is_simple: Bool,
  is_droppable: Bool,
  // For &x or *x, this is x, which does as well before a field or a method.
  before_dot: Value? = none,
  // For a slice that the call makes of its last arguments, those arguments.
  elements: Code? = none,
}

// Whether one of a list of values has to be converted to its type even if it's assigned to _. An
// untyped shift is worked out in the type that it's given, which can decide whether there's a
// panic.
pub fn needs_type_unused(operands: [Operand], at: Size) -> Bool {
  operand = operands[at]
  if operand.value.has_own_type() { return false }
  match operand.value.shape {
    :interface => {
      later = operands[at + 1..].map(each => each.purity)
      effects.needs_interface_unused(operand.has_loose_read, later)
    }
    :integer | :parameter => operand.has_loose_read
    else => false
  }
}

// `slice_type` is the type of the last parameter, if that's variadic.
pub fn of_call(package: Package, survey: Survey, call: NodeId, slice_type: Code?) -> List<Operand> {
  var operands = List<Operand>()
  function = package.without_parens(package.part(call, :fun))
  if function.selection is some(selection) {
    operands.push(receiver(package, survey, package.part(function, :x), selection))
  }

  arguments = package.parts(call, :args)
  parameters = package.signature(call).parameters
  for at, wanted in parameters {
    operands.push(
      if at == parameters.size - 1 and call.text != "..." and slice_type is some(type_code) {
        packed(package, survey, arguments[at..], type_code)
      } else {
        operand(package, survey, arguments[at], wanted)
      }
    )
  }

  operands
}

// Copies an argument. A generic function gets the type arguments that Go inferred from its
// parameter, since it could infer others anywhere else.
fn written_out(package: Package, argument: NodeId) -> Code {
  if not package.is_inferred(argument) { return code.quote(package, argument) }
  is_indexed = argument.kind is :index_expr | :index_list_expr
  var function = code.quote(package, if is_indexed { argument.children[0] } else { argument })
  types = argument.type_arguments.map(spelling => Code.spelled(spelling, argument))
  function.append(code.joined(types, ", ").between("[", "]"))
  function
}

fn operand(package: Package, survey: Survey, argument: NodeId, wanted: Size) -> Operand {
  expression = package.without_parens(argument)
  var result = Operand {
    value: Value.of(package, expression, written_out(package, expression), wanted),
    purity: survey.effects.purity(expression),
    has_loose_read: survey.effects.has_loose_read(package, expression, _ => false),
    is_simple: is_simple(package, expression),
    is_droppable: is_droppable(package, survey, expression),
  }

  if expression.text == "&" and expression.kind is :unary_expr and result.value.form is :exact {
    inner = package.without_parens(package.part(expression, :x))
    if inner.kind is not :composite_lit {
      result.before_dot =
        Value.of(package, inner, code.quote(package, inner), package.type_of(inner))
    }
  }

  result
}

// Writes out the steps that x.M() leaves to Go.
fn receiver(package: Package, survey: Survey, x: NodeId, selection: Selection) -> Operand {
  var result = operand(package, survey, x, package.type_of(x))
  for field in selection.embedded {
    result.value = (result.before_dot.take() else result.value).with_field(field)
  }

  if selection.follows_pointer {
    result.purity = effects.stronger(result.purity, :reads)
    (result.has_loose_read, result.is_droppable) = (true, false)
  }

  if selection.adjustment is not :as_is {
    result.before_dot = result.value
    result.value =
      result.value.with_prefix(if selection.adjustment is :address { "&" } else { "*" })
  }

  result
}

fn packed(package: Package, survey: Survey, arguments: [NodeId], slice_type: Code) -> Operand {
  elements = code.joined(arguments.map(argument => written_out(package, argument)), ", ")
  var value = Value {
    code: slice_type,
    form: :exact,
    shape: :slice,
    precedence: fitting.primary_precedence,
  }

  if arguments.is_empty() {
    (value.code, value.form) = (Code.name("nil", :universe("nil")), :by_context)
  } else {
    value.code.append(elements.between("\{", "}"))
    value.has_composite = true
  }

  var purity = Purity.fixed
  for argument in arguments {
    purity = effects.stronger(purity, survey.effects.purity(argument))
  }

  Operand {
    value,
    purity,
    has_loose_read: arguments.any(
      argument => survey.effects.has_loose_read(package, argument, _ => false)
    ),
    is_simple: arguments.is_empty(),
    is_droppable: arguments.all(argument => is_droppable(package, survey, argument)),
    elements,
  }
}

pub fn is_simple(package: Package, expression: NodeId) -> Bool {
  if package.mode(expression) == :constant { return true }
  match expression.kind {
    :ident => true
    :selector_expr if expression.selection?.is_method == true => false
    :unary_expr if expression.text != "&" => false
    :selector_expr | :unary_expr | :star_expr | :paren_expr =>
      is_simple(package, package.part(expression, :x))
    else => false
  }
}

// Whether an expression is nil, or a constant that mentions no variable, as len(array) does.
pub fn is_plain_constant(package: Package, expression: NodeId) -> Bool {
  package.mode(expression) is some(:constant | :nil)
    and package.subtree(expression).all(node => package.sort(node) != :variable)
}

// Go refuses a local variable that's never used, so one can only be dropped if it has a use that no
// expansion will take away.
fn is_droppable(package: Package, survey: Survey, expression: NodeId) -> Bool {
  if is_plain_constant(package, expression) { return true }
  if expression.kind is not :ident or package.level(expression) != :local { return false }
  declaration = expression.declaration else panic("a local name has a declaration")
  declaration.parent.kind is :field
    or package.mentions(expression.text, expression.top).any(name => {
      name != declaration
        and name.declaration == declaration
        and effects.counts_as_use(package, name)
        and package.ancestors(name).all(outer => survey.wrapper_called(package, outer) is none)
    })
}
