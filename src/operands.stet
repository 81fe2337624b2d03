// What a call passes for each of the wrapper's parameters.
import ./code
import ./effects { Purity }
import ./fitting { Value }
import ./survey { Survey }
import ./syntax { NodeId, Package }

// `is_simple` and `is_droppable` are as in arguments.Argument.
pub data Operand {
  value: Value,
  purity: Purity,
  has_loose_read: Bool,
  is_simple: Bool,
  is_droppable: Bool,
}

pub fn of_call(package: Package, survey: Survey, call: NodeId) -> List<Operand> {
  arguments = package.parts(call, :args)
  var operands = List<Operand>()
  for at, wanted in package.signature(call).parameters {
    operands.push(operand(package, survey, arguments[at], wanted))
  }

  operands
}

fn operand(package: Package, survey: Survey, argument: NodeId, wanted: Size) -> Operand {
  expression = package.without_parens(argument)
  Operand {
    value: Value.of(package, expression, code.quote(package, expression), wanted),
    purity: survey.effects.purity(expression),
    has_loose_read: survey.effects.has_loose_read(package, expression, _ => false),
    is_simple: is_simple(package, expression),
    is_droppable: is_droppable(package, survey, expression),
  }
}

fn is_simple(package: Package, expression: NodeId) -> Bool {
  if package.mode(expression) == :constant { return true }
  match expression.kind {
    :ident => true
    :selector_expr if expression.selection?.is_method == true => false
    :unary_expr if expression.text != "&" => false
    :selector_expr | :unary_expr | :star_expr | :paren_expr =>
      is_simple(package, package.part(expression, :x))
    else => false
  }
}

// Whether an expression is nil, or a constant that mentions no variable, as len(array) does.
pub fn is_plain_constant(package: Package, expression: NodeId) -> Bool {
  package.mode(expression) is some(:constant | :nil)
    and package.subtree(expression).all(node => package.sort(node) != :variable)
}

// Go refuses a local variable that's never used, so one can only be dropped if it has a use that no
// expansion will take away.
fn is_droppable(package: Package, survey: Survey, expression: NodeId) -> Bool {
  if is_plain_constant(package, expression) { return true }
  if expression.kind is not :ident or package.level(expression) != :local { return false }
  declaration = expression.declaration else panic("a local name has a declaration")
  declaration.parent.kind is :field
    or package.mentions(expression.text, expression.top).any(name => {
      name != declaration
        and name.declaration == declaration
        and effects.counts_as_use(package, name)
        and package.ancestors(name).all(outer => survey.wrapper_called(package, outer) is none)
    })
}
