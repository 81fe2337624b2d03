// Finds the wrappers whose early returns all surely fail.
import ./body { Body }
import ./checks { Test }
import ./effects { Effects }
import ./sentinels { Sentinels }
import ./survey { Survey }
import ./syntax { NodeId, Package }

// Says that each of a wrapper's early returns gives one of its results a value that meets a test.
pub data Failure { wrapper: Text, result: Size, test: Test }

// Returns the statement that a body ends with, if that's a return.
pub fn last_return(package: Package, body: Body) -> NodeId? {
  statement = package.without_labels(try body.block.children.last())
  if statement.kind is :return_stmt { statement } else { none }
}

pub fn has_early_return(package: Package, body: Body) -> Bool {
  body.returns.any(exit => exit != last_return(package, body))
}

// Returns the wrapper whose last return gives just a call, if there is one.
pub fn wrapper_ending_in(package: Package, survey: Survey, call: NodeId) -> NodeId? {
  exit = package.with_parens(call).parent
  is_last = last_return(package, try survey.bodies.get(call.top)) == exit
  if is_last and exit.children.size == 1 { call.top } else { none }
}

// A wrapper with no early return counts only if it's in `had_returns`, so that flags took them
// away.
pub fn find(
  package: Package,
  survey: Survey,
  sentinels: Sentinels,
  had_returns: Set<Text> = Set(),
) -> List<Failure> {
  var found = List<Failure>()
  for function, body in survey.bodies {
    last = last_return(package, body) else continue
    if body.returns.size == 1 and not had_returns.has(survey.wrappers[function].name) { continue }
    for result in 0..body.results.size {
      for test in Test.all {
        all_fail = body.returns.all(exit => {
          exit == last or surely_fails(package, survey, sentinels, body, exit, result, test)
        })

        if all_fail {
          found.push(Failure { wrapper: survey.wrappers[function].name, result, test })
        }
      }
    }
  }

  found
}

fn surely_fails(
  package: Package,
  survey: Survey,
  sentinels: Sentinels,
  body: Body,
  exit: NodeId,
  result: Size,
  test: Test,
) -> Bool {
  value = given(package, body, exit, result) else return false
  variable = value.declaration else return test_met_by(package, value) == test
  if package.level(variable) != :local {
    // Another build may have a variable of the same name that holds something else.
    is_always_there = variable.file == exit.file
      or not survey.conditional_files.has(package.sources[variable.file].name)
    return is_always_there and sentinels.tests.get(variable) == test
  }

  package.ancestors(exit).any(block => {
    block.role is :body
      and block.parent.kind is :if_stmt
      and checks.test_in(package, block.parent) == (variable, test)
      and not may_have_changed(package, survey.effects, variable, block, exit)
  })
}

// Returns the expression that a return gives for a result, or the result's name if it's bare.
fn given(package: Package, body: Body, exit: NodeId, result: Size) -> NodeId? {
  if exit.children.is_empty() { return body.results[result].name }
  if exit.children.size < body.results.size { return none }
  package.without_parens(exit.children[result])
}

// Returns the test that an expression always meets, if it's one of the few that plainly do.
pub fn test_met_by(package: Package, value: NodeId) -> Test? {
  if value.text == "false" and package.level(value) == :universe { return :is_false }
  is_new = package.calls_library(value, "errors", ["New"])
    or package.calls_library(value, "fmt", ["Errorf"])
    or (value.kind is :unary_expr
      and value.text == "&"
      and package.without_parens(value.children[0]).kind is :composite_lit)
  if is_new { :not_nil } else { none }
}

// Whether a local variable could change between the start of a block and a return inside it.
fn may_have_changed(
  package: Package,
  facts: Effects,
  variable: NodeId,
  block: NodeId,
  exit: NodeId,
) -> Bool {
  // What comes after the return can still run before it, by way of a loop or a goto.
  nodes = package.subtree(block)
  last = if nodes.any(node => node.kind is :labeled_stmt) {
    block.last
  } else {
    loops = package.ancestors(exit).filter(outer => outer.kind is :for_stmt | :range_stmt)
    (loops.last_where(outer => outer > block) else exit).last
  }

  names = package.uses_of(variable)
  assignments = names.filter(name => effects.is_assigned_at(package, name))
  is_shared = names.any(name => effects.is_addressed_at(package, name))
    or assignments.any(name => package.function_of(name) != package.function_of(variable))
  assignments.any(name => block < name <= last)
    or (is_shared and nodes.any(node => node <= last and has_hidden_effect(package, facts, node)))
}

// Whether a node may change a variable that it doesn't name.
fn has_hidden_effect(package: Package, facts: Effects, node: NodeId) -> Bool {
  sets_names = node.kind is :assign_stmt | :inc_dec_stmt
    and node.children.all(child => child.role is :rhs or child.kind is :ident)
  not sets_names and facts.own_purity(package, node) is :acts
}
