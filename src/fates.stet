// Decides what becomes of the variables that folded calls set, and of what only a dropped handler
// names.
import ./checks { Check, Target }
import ./effects { Effects }
import ./foldable { Fold }
import ./code { Code, Edit }
import ./leftovers
import ./survey { Survey }
import ./syntax { NodeId, Package }

// A variable's own checks are those of the folded calls that set it.
pub data Fate {
  // It's a named result or package-level, or a pointer or a closure has it.
  is_exposed: Bool = false,
  is_read_elsewhere: Bool = false,  // Something reads it outside its own checks.
  is_read_by_check: Bool = false,   // One of its own checks stays, and reads it.
  is_used_for_good: Bool = false,   // It has a use that no expansion will take away.
  is_private: Bool = false,         // One call declares it, and only that call's check names it.
  is_pinned: Bool = false,          // Something that sets it can't do without it.
  leftovers: List<NodeId> = [],     // where other statements declare it or assign to it
}

pub fn Fate.is_read(self) -> Bool { @is_read_elsewhere or @is_read_by_check }

// Whether it's neither declared nor assigned any more.
pub fn Fate.is_dropped(self) -> Bool {
  not @is_read() and (@is_private or not (@is_exposed or @is_pinned))
}

// These hold only if all the folds that they were worked out for are carried out together.
pub data Fates {
  by_variable: Map<NodeId, Fate> = Map(),  // for each of those, by its declaration
  freed: Set<NodeId> = Set(),              // those whose declarations go
  unused_labels: Set<NodeId> = Set(),
}

// `careful` has the calls whose folds have to keep what they can.
pub fn Fates.of(package: Package, survey: Survey, folds: [Fold], careful: Set<NodeId>) -> Fates {
  var by_statement = Map<NodeId, Fold>(), fates = Fates {}
  for fold in folds {
    by_statement[fold.check.assignment] = fold
    by_statement[fold.check.statement] = fold
  }

  for label in folds.flat_map(fold => fold.abandoned(package)) {
    if package.sort(label) == :label
        and package.uses_of(label).all(name => is_in_dropped_check(package, by_statement, name)) {
      fates.unused_labels.add(label)
    }
  }

  for variable in folds.flat_map(fold => variables_of(package, fold)) {
    if fates.by_variable.has(variable) { continue }
    fate = fate_of(package, survey, by_statement, careful, variable)
    if fate.is_dropped() and variable.parent.kind is not :field { fates.freed.add(variable) }
    fates.by_variable[variable] = fate
  }

  fates
}

fn variables_of(package: Package, fold: Fold) -> List<NodeId> {
  abandoned = fold.abandoned(package).filter(name => package.sort(name) == :variable)
  Set.of(fold.check.variables() + abandoned).keys()
}

fn is_in_dropped_check(package: Package, folds: Map<NodeId, Fold>, name: NodeId) -> Bool {
  fold_around(package, folds, name) is some(fold)
    and fold.drops_handler
    and fold.check.holds(package, name)
}

spec fn is_outside_read(
  package: Package,
  folds: Map<NodeId, Fold>,
  variable: NodeId,
  name: NodeId,
) -> Bool {
  name != variable
    and effects.counts_as_use(package, name)
    and package.ancestors(name).all(outer => not folds.has(outer))
}

fn fold_around(package: Package, folds: Map<NodeId, Fold>, name: NodeId) -> read Fold? {
  from folds
  claim if package.ancestors(name).all(outer => not folds.has(outer)) { result is none }

  folds.get(try package.ancestors(name).first_where(outer => folds.has(outer)))
}

// `folds` has each fold twice, by its assignment and by its if.
fn fate_of(
  package: Package,
  survey: Survey,
  folds: Map<NodeId, Fold>,
  careful: Set<NodeId>,
  variable: NodeId,
) -> Fate {
  // A package-level variable is never dropped,
  claim if package.level(variable) != :local { not result.is_dropped() }

  // and nor is one that's read outside the folded calls and their checks.
  claim every name in package.uses_of(variable) {
    if is_outside_read(package, folds, variable, name) { not result.is_dropped() }
  }

  if package.level(variable) != :local or variable.parent.parent.role is :results {
    return Fate { is_exposed: true, is_read_elsewhere: true, is_used_for_good: true }
  }

  is_parameter = variable.parent.kind is :field
  var names = package.uses_of(variable)
  var fate = Fate { is_exposed: survey.effects.escapes(variable), is_used_for_good: is_parameter }
  if folds.get(variable.parent) is some(fold) {
    fate.is_private = names.all(name => fold.check.holds(package, name))
  }

  if not is_parameter { names.push(variable) }
  for done, name in names {
    invariant every i in 0..done {
      if is_outside_read(package, folds, variable, names[i]) { fate.is_read_elsewhere }
    }

    if is_in_dropped_check(package, folds, name) { continue }
    fold = fold_around(package, folds, name)
    at = fold?.check.targets.find(:variable(variable))
    if fold is some(own) and at is not none and own.check.holds(package, name) {
      if own.keeps_check {
        (fate.is_read_by_check, fate.is_used_for_good) = (true, true)
      }
    } else if name != variable and effects.counts_as_use(package, name) {
      fate.is_read_elsewhere = true
      if package.ancestors(name).all(outer => survey.wrapper_called(package, outer) is none) {
        fate.is_used_for_good = true
      }
    } else if fold is some(setter) {
      is_plain = at is some(result)
        and package.with_parens(name).parent == setter.check.assignment
        and setter.check.has_result_type(package, result)
      if not is_plain or careful.has(setter.check.call) { fate.is_pinned = true }
    } else if leftovers.can_take_out(package, survey, name) {
      fate.leftovers.push(name)
    } else {
      fate.is_pinned = true
    }
  }

  fate
}

// Whether an argument names a variable that Go might call unused without it, once its checks have
// gone.
pub fn Fates.may_be_last_use(self, argument: Code) -> Bool {
  argument.mentions.any(mention => {
    mention.symbol is :local(variable) and @by_variable.get(variable)?.is_used_for_good == false
  })
}

// Returns the edits that take the dropped variables out of the statements that aren't folded, and
// the labels that nothing names any more.
pub fn Fates.edits(self, package: Package, facts: Effects) -> List<Edit> {
  dropped = @by_variable.values().filter(fate => fate.is_dropped())
  @unused_labels.map(label => code.removing_label(package, label.parent)) + leftovers.taking_out(
    package,
    facts,
    dropped.flat_map(fate => fate.leftovers),
    node => code.quote(package, node),
  )
}

// Whether nothing is assigned to a target any more.
pub fn Fates.is_unwanted(self, target: Target) -> Bool {
  match target {
    :blank => true
    :variable(variable) => @by_variable[variable].is_dropped()
    :place => false
  }
}

// Returns those of a fold's variables that stay, though Go would call them unused.
pub fn Fates.unread(self, package: Package, fold: Fold) -> List<NodeId> {
  variables_of(package, fold).filter(variable => {
    fate = @by_variable[variable]
    not fate.is_read() and not fate.is_dropped() and variable.parent.kind is not :field
  })
}

// Whether a copy of a handler has to assign to one of its call's targets, and not just have a value
// stand for it.
pub fn Fates.must_assign(self, package: Package, check: Check, at: Size) -> Bool {
  :variable(variable) = check.targets[at] else return check.targets[at] is :place

  // Nothing can have got hold of a new variable yet.
  if variable.parent == check.assignment { return false }
  fate = @by_variable[variable]
  fate.is_exposed
    or not check.has_result_type(package, at)
    or (fate.is_read_elsewhere
      and check.jumps(package).any(jump => may_land_in_scope(package, jump, variable)))
}

// Whether a variable is still there after a jump out of a handler.
fn may_land_in_scope(package: Package, jump: NodeId, variable: NodeId) -> Bool {
  jump.text == "goto" or variable < package.part(package.jump_target(jump), :body)
}
