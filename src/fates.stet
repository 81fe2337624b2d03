// Decides what becomes of the variables that folded calls set.
import ./checks { Check, Target }
import ./effects { Effects }
import ./folds { Fold }
import ./syntax { NodeId, Package }

// A variable's own checks are those of the folded calls that set it.
pub data Fate {
  // It's a named result or package-level, or a pointer or a closure has it.
  is_exposed: Bool = false,
  is_read_elsewhere: Bool = false,  // Something reads it outside its own checks.
  is_read_by_check: Bool = false,   // One of its own checks stays, and reads it.
  is_private: Bool = false,         // One call declares it, and only that call's check names it.
}

pub fn Fate.is_read(self) -> Bool { @is_read_elsewhere or @is_read_by_check }

// Whether it's neither declared nor assigned any more.
pub fn Fate.is_dropped(self) -> Bool { not @is_read() and @is_private }

// Has a fate for each variable that the round's folds set, by its declaration.
pub data Fates { by_variable: Map<NodeId, Fate> = Map() }

pub fn Fates.of(package: Package, facts: Effects, folds: [Fold]) -> Fates {
  var by_statement = Map<NodeId, Fold>(), fates = Fates {}
  for fold in folds {
    by_statement[fold.check.assignment] = fold
    by_statement[fold.check.statement] = fold
  }

  for variable in folds.flat_map(fold => fold.check.variables()) {
    if fates.by_variable.has(variable) { continue }
    fates.by_variable[variable] = fate_of(package, facts, by_statement, variable)
  }

  fates
}

// `folds` has each fold twice, by its assignment and by its if.
fn fate_of(package: Package, facts: Effects, folds: Map<NodeId, Fold>, variable: NodeId) -> Fate {
  if package.level(variable) != :local or variable.parent.parent.role is :results {
    return Fate { is_exposed: true, is_read_elsewhere: true }
  }

  names = package.uses_of(variable)
  var fate = Fate { is_exposed: facts.escapes(variable) }
  if folds.get(variable.parent) is some(fold) {
    fate.is_private = names.all(name => fold.check.holds(package, name))
  }

  for name in names {
    own = package.ancestors(name).first_where(outer => {
      folds.get(outer) is some(fold)
        and fold.check.holds(package, name)
        and fold.check.variables().has(variable)
    })

    match own {
      some(statement) => if folds[statement].keeps_check { fate.is_read_by_check = true }
      none => if effects.counts_as_use(package, name) { fate.is_read_elsewhere = true }
    }
  }

  fate
}

// Whether nothing is assigned to a target any more.
pub fn Fates.is_unwanted(self, target: Target) -> Bool {
  match target {
    :blank => true
    :variable(variable) => @by_variable[variable].is_dropped()
    :place => false
  }
}

// Returns those of a call's variables whose declarations go.
pub fn Fates.freed(self, check: Check) -> Set<NodeId> {
  Set.of(check.variables().filter(variable => @by_variable[variable].is_dropped()))
}

// Returns those of a call's variables that stay, though Go would call them unused.
pub fn Fates.unread(self, package: Package, check: Check) -> List<NodeId> {
  check.variables().filter(variable => {
    fate = @by_variable[variable]
    not fate.is_read() and not fate.is_dropped() and variable.parent.kind is not :field
  })
}

// Whether a copy of a handler has to assign to one of its call's targets, and not just have a value
// stand for it.
pub fn Fates.must_assign(self, package: Package, check: Check, at: Size) -> Bool {
  :variable(variable) = check.targets[at] else return check.targets[at] is :place

  // Nothing can have got hold of a new variable yet.
  if variable.parent == check.assignment { return false }
  fate = @by_variable[variable]
  fate.is_exposed
    or not check.has_result_type(package, at)
    or (fate.is_read_elsewhere
      and check.jumps(package).any(jump => may_land_in_scope(package, jump, variable)))
}

// Whether a variable is still there after a jump out of a handler.
fn may_land_in_scope(package: Package, jump: NodeId, variable: NodeId) -> Bool {
  jump.text == "goto" or variable < package.part(package.jump_target(jump), :body)
}
