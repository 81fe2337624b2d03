// Decides whether it can matter in which order the package's variables are set.
//
// Go sets a variable after those that its value names, even by way of functions. So taking a name
// out of a function, with a branch that flags rule out, can have a variable set sooner.
import ./effects { Effects }
import ./syntax { NodeId, Package }

// `name` is the first variable that it sets.
pub data Initializer { name: NodeId, value: NodeId }

pub fn specs(package: Package) -> List<NodeId> {
  package.roots
    .flat_map(root => root.children)
    .filter(declaration => declaration.kind is :gen_decl and declaration.text == "var")
    .flat_map(declaration => declaration.children)
}

// Returns them as they're written, which is how Package.initializers numbers them.
pub fn initializers(package: Package) -> List<Initializer> {
  var written = List<Initializer>()
  for spec in specs(package) {
    for at, value in package.parts(spec, :values) {
      written.push(Initializer { name: spec.children[at], value: package.without_parens(value) })
    }
  }

  written
}

// Whether the package's own code never assigns to a package-level variable, or takes its address.
pub fn is_only_read(package: Package, name: NodeId) -> Bool {
  not package.uses_of(name).any(place => {
    effects.is_assigned_at(package, place) or effects.is_addressed_at(package, place)
  })
}

// Whether a value is the same whenever it's worked out, and neither does anything nor panics. One
// that only names functions is.
fn is_idle(package: Package, facts: Effects, value: NodeId) -> Bool {
  if not effects.is_evaluated_inside(package, value) { return true }
  is_plain = facts.own_purity(package, value) is :fixed or match value.kind {
    :ident => value.declaration is some(variable) and is_only_read(package, variable)
    :call_expr => package.calls_library(value, "errors", ["New"])
    :composite_lit => value.children.all(pair => {
      pair.kind is not :key_value_expr or package.mode(pair.children[0]) == :constant
    })
    :selector_expr => {
      value.selection is some(method)
        and not method.follows_pointer
        and method.embedded.is_empty()
        and package.shape(package.part(value, :x)) is not :interface
    }
    else => false
  }

  is_plain and value.children.all(child => is_idle(package, facts, child))
}

// How far each initializer can move. Those that aren't idle are busy, and have to keep their order.
// For an idle one, this has how many of the busy ones run before any could see its variable.
pub type Leeway { unseen_for: List<Size?> }

// `order` is one that the package's initializers are known to work in.
pub fn Leeway.of(package: Package, order: [Size]) -> Leeway {
  (written, facts) = (initializers(package), Effects.of(package))
  are_idle = written.map(initializer => is_idle(package, facts, initializer.value))
  busy = order.filter(at => at < written.size and not are_idle[at])

  // What one has got to stays reached, since it may have left a value for a later one to call.
  var reach = Reach.of(package), first_to_reach = Map<NodeId, Size>()
  for rank, at in busy {
    for name in reach.add(package, written[at].value) { first_to_reach[name] = rank }
  }

  Leeway {
    unseen_for: List.filled_by(written.size, at => {
      if are_idle[at] { some(first_to_reach.get(written[at].name) else busy.size) } else { none }
    }),
  }
}

// Returns how many busy initializers run before each one, or might as well.
fn Leeway.stages(self, order: [Size]) -> List<Size> {
  var stages = List<Size>.filled(order.size, 0), busy_count = 0
  for at in order {
    stages[at] = max(busy_count, @unseen_for[at] else 0)
    if @unseen_for[at] is none { busy_count += 1 }
  }

  stages
}

// Whether no run could tell two orders apart.
pub fn Leeway.allows(self, before: [Size], after: [Size]) -> Bool {
  before.size == @unseen_for.size
    and after.size == before.size
    and @stages(before) == @stages(after)
}

// Whether a package's variables are set in the order `before`, or in one that's as good.
pub fn are_set_as_if(package: Package, before: [Size]) -> Bool {
  package.initializers == before or Leeway.of(package, before).allows(before, package.initializers)
}

// The package-level declarations that some code may get to, if each type leads to all its methods.
// Go's order doesn't follow a call through an interface, but this does.
pub type Reach { methods: Map<NodeId, List<NodeId>>, pub readonly names: Set<NodeId> = Set() }

pub fn Reach.of(package: Package) -> Reach { Reach { methods: package.methods() } }

// Returns the names that are new.
pub fn Reach.add(edit self, package: Package, code: NodeId) -> List<NodeId> {
  var pending: List<NodeId> = [code], added = List<NodeId>()
  while pending.pop() is some(next) {
    for name in package.subtree(next) {
      declaration = name.declaration else continue
      if package.level(name) != :package or name == declaration or @names.has(declaration) {
        continue
      }

      @names.add(declaration)
      added.push(declaration)
      pending.push(defining_part(package, declaration))
      pending.extend(@methods.get(declaration) else [])
    }
  }

  added
}

// A constant with no value of its own takes its type from one above it.
fn defining_part(package: Package, declaration: NodeId) -> NodeId {
  part = declaration.parent
  if package.sort(declaration) != :constant { return part }
  part.parent.children.last_where(spec => spec <= part and package.child(spec, :values) is not none)
    else panic("a group's first constant has a value")
}
