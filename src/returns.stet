// Rewrites a wrapper's return statements as what its caller needs.
import ./code { Code }
import ./copier { Copier }
import ./effects
import ./operands
import ./syntax { NodeId, Package }

pub type Delivery =
  | returned               // The caller returns the results itself.
  | assigned(List<Code?>)  // Each result goes in a variable, or is discarded if there's none.

pub data Returns {
  copier: read Copier,
  named_results: List<Code>,  // the variables for the wrapper's results, if it needs them
  delivery: Delivery,
}

// One of the values that a return statement gives.
data Returned { code: Code, is_droppable: Bool, is_statement: Bool }

// Returns the code for a return statement's value number `at`.
fn Returns.written(self, package: Package, values: [NodeId], at: Size) -> Code {
  results = @copier.body.results
  is_discarded = @delivery is :assigned(targets)
    and targets[at] is none
    and values.size == results.size
    and not @copier.body.has_escaping_result
  if is_discarded {
    given = List.filled_by(values.size, each => @copier.operand(package, values[each], each))
    if operands.needs_type_unused(given, at) {
      return given[at].value.converted(@copier.code(package, results[at].type_expr)).code
    }
  }

  @copier.code(package, values[at])
}

fn Returns.explicit(self, package: Package, values: [NodeId], at: Size) -> Returned {
  expression = package.without_parens(values[at])
  Returned {
    code: @written(package, values, at),
    is_droppable: @copier.is_droppable(package, expression),
    is_statement: package.is_function_call(expression) or effects.is_receive(package, expression),
  }
}

// Returns the statements that take the place of a return statement.
pub fn Returns.code(self, package: Package, statement: NodeId) -> Code {
  values = List.filled_by(statement.children.size, at => @explicit(package, statement.children, at))
  if not values.is_empty() and not @copier.body.has_escaping_result { return @deliver(values) }

  var variables = List<Returned>()
  for at, code in @named_results {
    is_droppable =
      @copier.body.results[at].name is some(name) and @copier.is_read_elsewhere(package, name)
    variables.push(Returned { code, is_droppable, is_statement: false })
  }

  // Something else can see the named results, so they have to be set as the return would set them.
  (names, given) = (list_of(variables), list_of(values))
  setting = if given.is_empty() or given == names {
    Code()
  } else {
    code.assignment(names, "=", given)
  }

  code.joined([setting, @deliver(variables)], "\n")
}

// Whether a return statement needs no code at all when its results are discarded.
pub fn gives_nothing(package: Package, copier: Copier, statement: NodeId) -> Bool {
  if not statement.children.is_empty() {
    return not copier.body.has_escaping_result
      and statement.children.all(
        value => copier.is_droppable(package, package.without_parens(value))
      )
  }

  copier.body.results.all(
    result => result.name is some(name) and copier.is_read_elsewhere(package, name)
  )
}

fn list_of(values: [Returned]) -> Code { code.joined(values.map(value => value.code), ", ") }

fn Returns.deliver(self, values: [Returned]) -> Code {
  :assigned(all_targets) = @delivery else return code.joined([Code("return"), list_of(values)], " ")
  var targets = List<Code>(), kept = List<Returned>()
  is_one_call = values.size < all_targets.size
  for at, target in all_targets {
    if target is none and not is_one_call and values[at].is_droppable { continue }
    targets.push(target else Code("_"))
    if at < values.size { kept.push(values[at]) }
  }

  if kept.is_empty() { return Code() }
  if kept.size == 1 and kept[0].is_statement and all_targets.all(target => target is none) {
    return kept[0].code
  }

  code.assignment(code.joined(targets, ", "), "=", list_of(kept))
}
