// Decides whether a call can be folded, so that each of its wrapper's early returns becomes a copy
// of its handler.
import ./body { Body }
import ./checks { Check }
import ./effects { Effects }
import ./failures { Failure }
import ./survey { Survey }
import ./syntax { NodeId, Package }

pub data Fold {
  check: Check,
  last: NodeId,         // the return that the wrapper ends with
  keeps_check: Bool,    // That return may fail too.
  drops_handler: Bool,  // It can't, and flags took away the others.
}

// Returns the local variables and labels from outside that a handler names, if it's dropped.
pub fn Fold.abandoned(self, package: Package) -> List<NodeId> {
  if not @drops_handler { return [] }
  package.subtree(@check.handler).filter_map(name => name.declaration).filter(declaration => {
    package.level(declaration) == :local
      and package.sort(declaration) is some(:variable | :label)
      and declaration.parent.kind is not :field
      and not package.contains(@check.handler, declaration)
  })
}

// `known` has what's known of the wrappers' early returns.
pub fn Fold.of(package: Package, survey: Survey, known: Set<Failure>, call: NodeId) -> Fold? {
  check = try Check.of(package, call)
  wrapper = survey.wrappers[survey.copied_for(package, call)]
  if not known.has(Failure { wrapper: wrapper.name, result: check.tested, test: check.test }) {
    return none
  }

  body = try survey.bodies.get(wrapper.declaration)
  last = try failures.last_return(package, body)

  // An iterator goes on running after a return, and the handler would have to wait for it.
  if body.returns_in_iterator or may_be_overwritten(package, survey.effects, check) { return none }

  // Each copy would be a different type.
  is_copied = body.returns.size > 1
  if is_copied and package.subtree(check.handler).any(node => node.kind is :type_spec) {
    return none
  }

  keeps_check = not succeeds_at(package, body, check, last)
  Fold { check, last, keeps_check, drops_handler: not is_copied and not keeps_check }
}

// Whether a later result could be stored over the tested one, as in `err, *p = w()`.
fn may_be_overwritten(package: Package, facts: Effects, check: Check) -> Bool {
  variable = check.tested_variable()
  (package.level(variable) != :local or facts.escapes(variable))
    and check.targets[check.tested + 1..].has(:place)
}

// Whether a return gives the tested variable nil, or true.
fn succeeds_at(package: Package, body: Body, check: Check, exit: NodeId) -> Bool {
  if exit.children.size < body.results.size { return false }
  value = package.without_parens(exit.children[check.tested])
  if check.test is :is_false {
    return value.text == "true" and package.level(value) == :universe
  }

  // An interface that holds a nil pointer isn't nil.
  result = package.types[package.signature(check.call).results[check.tested]]
  package.mode(value) == :nil
    and (result.shape is :interface
      or package.shape(check.target_node(package, check.tested)) is not :interface)
}
