// Finds the package-level variables that always hold a failure, as `var errDown = errors.New(…)`
// may.
import ./checks { Test }
import ./failures
import ./removal { Unchecked }
import ./survey { Survey }
import ./syntax { NodeId, Package }
import ./variables { Reach }

// The test that each of them meets, by its declaration.
pub data Sentinels { tests: Map<NodeId, Test> }

pub fn Sentinels.of(package: Package, survey: Survey, unchecked: Unchecked) -> Sentinels {
  var tests = Map<NodeId, Test>(), reached = Reach.of(package)
  written = variables.initializers(package)
  for at in package.initializers {
    (name, value) = (written[at].name, written[at].value)

    // Go sets a variable before any that's known to need it, but doesn't follow a call through an
    // interface. Only an initializer that acts can make one.
    if survey.effects.purity(value) is :acts { _ = reached.add(package, value) }
    test = failures.test_met_by(package, value) else continue
    always_holds_it = package.declares(name)
      and not reached.names.has(name)
      and not removal.is_exported(name.text)
      and not unchecked.files.has(name.text)
      and variables.is_only_read(package, name)

    if always_holds_it { tests[name] = test }
  }

  Sentinels { tests }
}

// Returns just those that have one of some names.
pub fn Sentinels.among(take self, package: Package, names: Set<Text>) -> Sentinels {
  var tests = @tests
  tests.retain((name, _) => names.has(name.text))
  Sentinels { tests }
}
