// Rewrites a wrapper's return statements as what its caller needs.
import ./code { Code }
import ./copier { Copier }
import ./effects
import ./operands
import ./syntax { NodeId, Package }

pub type Delivery =
  | returned               // The caller returns the results itself.
  | assigned(List<Code?>)  // Each result goes in a variable, or is discarded if there's none.

pub data Returns {
  copier: read Copier,
  named_results: List<Code>,  // the variables for the wrapper's results, if it needs them
  delivery: Delivery,
}

// One of the values that a return statement gives.
data Returned { code: Code, is_droppable: Bool, is_statement: Bool }

// Returns the code for a return statement's value number `at`.
fn Returns.written(self, package: Package, values: [NodeId], at: Size) -> Code {
  results = @copier.body.results
  is_discarded =
    @delivery is :assigned(targets) and targets[at] is none and values.size == results.size
  if is_discarded {
    given = List.filled_by(values.size, each => @copier.operand(package, values[each], each))
    if operands.needs_type_unused(given, at) {
      return given[at].value.converted(@copier.code(package, results[at].type_expr)).code
    }
  }

  @copier.code(package, values[at])
}

fn Returns.explicit(self, package: Package, values: [NodeId], at: Size) -> Returned {
  expression = package.without_parens(values[at])
  Returned {
    code: @written(package, values, at),
    is_droppable: @copier.is_droppable(package, expression),
    is_statement: package.is_function_call(expression) or effects.is_receive(package, expression),
  }
}

// Returns the statements that take the place of a return statement.
pub fn Returns.code(self, package: Package, statement: NodeId) -> Code {
  if not @copier.body.returns_variables(package, statement) {
    return @deliver(
      List.filled_by(statement.children.size, at => @explicit(package, statement.children, at))
    )
  }

  var variables = List<Returned>()
  for at, code in @named_results {
    is_droppable =
      @copier.body.results[at].name is some(name) and @copier.is_read_elsewhere(package, name)
    variables.push(Returned { code, is_droppable, is_statement: false })
  }

  setting = setting_results(package, @copier, @named_results, statement)
  code.joined([setting, @deliver(variables)], "\n")
}

// Returns the assignment, if any, that sets the named results as a return would. It's for one that
// gives its results by way of their variables.
pub fn setting_results(
  package: Package,
  copier: Copier,
  named_results: [Code],
  exit: NodeId,
) -> Code {
  variables = code.joined(named_results, ", ")
  values = copier.returned_values(package, exit)
  if values.is_empty() or values == variables {
    Code()
  } else {
    code.assignment(variables, "=", values)
  }
}

// Whether a return statement needs no code at all when its results are discarded.
pub fn gives_nothing(package: Package, copier: Copier, statement: NodeId) -> Bool {
  if not statement.children.is_empty() {
    return not copier.body.has_escaping_result
      and statement.children.all(
        value => copier.is_droppable(package, package.without_parens(value))
      )
  }

  copier.body.results.all(
    result => result.name is some(name) and copier.is_read_elsewhere(package, name)
  )
}

fn list_of(values: [Returned]) -> Code { code.joined(values.map(value => value.code), ", ") }

fn Returns.deliver(self, values: [Returned]) -> Code {
  :assigned(all_targets) = @delivery else return code.joined([Code("return"), list_of(values)], " ")
  var targets = List<Code>(), kept = List<Returned>()
  is_one_call = values.size < all_targets.size
  for at, target in all_targets {
    if target is none and not is_one_call and values[at].is_droppable { continue }
    targets.push(target else Code("_"))
    if at < values.size { kept.push(values[at]) }
  }

  if kept.is_empty() { return Code() }
  if kept.size == 1 and kept[0].is_statement and all_targets.all(target => target is none) {
    return kept[0].code
  }

  code.assignment(code.joined(targets, ", "), "=", list_of(kept))
}
