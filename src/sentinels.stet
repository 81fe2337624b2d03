// Finds the package-level variables that always hold a failure, as `var errDown = errors.New(…)`
// may.
import ./checks { Test }
import ./effects { Effects }
import ./failures
import ./removal { Unchecked }
import ./survey { Survey }
import ./syntax { NodeId, Package }

// The test that each of them meets, by its declaration.
pub data Sentinels { tests: Map<NodeId, Test> }

// `name` is the first variable that it sets.
data Initializer { name: NodeId, value: NodeId }

// Returns them in the order that they run.
fn initializers(package: Package) -> List<Initializer> {
  var written = List<Initializer>()
  for declaration in package.roots.flat_map(root => root.children) {
    if declaration.kind is not :gen_decl or declaration.text != "var" { continue }
    for spec in declaration.children {
      for at, value in package.parts(spec, :values) {
        written.push(Initializer { name: spec.children[at], value: package.without_parens(value) })
      }
    }
  }

  package.initializers.map(at => written[at])
}

pub fn Sentinels.of(package: Package, survey: Survey, unchecked: Unchecked) -> Sentinels {
  var tests = Map<NodeId, Test>(), reached = Reach.of(package)
  for initializer in initializers(package) {
    (name, value) = (initializer.name, initializer.value)

    // Go sets a variable before any that's known to need it, but doesn't follow a call through an
    // interface. Only an initializer that acts can make one.
    if survey.effects.purity(value) is :acts { reached.add(package, value) }
    test = failures.test_met_by(package, value) else continue
    is_steady = package.declares(name)
      and not reached.names.has(name)
      and not removal.is_exported(name.text)
      and not unchecked.files.has(name.text)
      and not package.uses_of(name).any(place => {
        effects.is_assigned_at(package, place) or effects.is_addressed_at(package, place)
      })

    if is_steady { tests[name] = test }
  }

  Sentinels { tests }
}

// The package-level declarations that some code may get to, if each type leads to all its methods.
type Reach { methods: Map<NodeId, List<NodeId>>, names: Set<NodeId> = Set() }

fn Reach.of(package: Package) -> Reach {
  var methods = Map<NodeId, List<NodeId>>()
  for function in package.functions() {
    receiver = package.child(function, :recv) else continue
    methods.get_or_insert(type_of_receiver(package, receiver.children[0]), []).push(function)
  }

  Reach { methods }
}

// Returns the declaration of the type that a receiver names, past any aliases.
fn type_of_receiver(package: Package, holder: NodeId) -> NodeId {
  name = package.subtree(package.part(holder, :type_expr)).filter(node => node.kind is :ident)[0]
  declaration = name.declaration else panic("a receiver's type is the package's own")
  if declaration.parent.text == "=" {
    type_of_receiver(package, declaration.parent)
  } else {
    declaration
  }
}

fn Reach.add(edit self, package: Package, code: NodeId) {
  var pending: List<NodeId> = [code]
  while pending.pop() is some(next) {
    for name in package.subtree(next) {
      declaration = name.declaration else continue
      if package.level(name) != :package or name == declaration or @names.has(declaration) {
        continue
      }

      @names.add(declaration)
      pending.push(declaration.parent)
      pending.extend(@methods.get(declaration) else [])
    }
  }
}
