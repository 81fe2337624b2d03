// Keeps track of which choices of flags have a variant of their wrapper.
import ./flags { Choice }
import ./survey { Survey }
import ./syntax { NodeId, Package }
import ./variants { Variant }

pub type Catalog {
  pub readonly names: Map<Text, Choice> = Map(),  // of all the variants that were ever written
  served: Set<Choice> = Set(),  // those that have a variant in the package, or need none
}

pub fn Catalog.new() -> Catalog { Catalog {} }

// Whether no call is waiting for a variant.
pub fn Catalog.serves_all(self, package: Package, survey: Survey) -> Bool {
  survey.calls(package).all(call => @served.has(survey.choice(package, call) else return true))
}

// Returns the variants that calls are waiting for, and counts them as being in the package.
pub fn Catalog.write_missing(edit self, package: Package, survey: Survey) -> List<Variant> {
  var batch = List<Variant>()
  for call in survey.calls(package) {
    choice = survey.choice(package, call) else continue
    if @served.has(choice) { continue }
    @served.add(choice)
    variant = Variant.of(package, survey, call, choice, @names.size + 1) else continue
    @names[variant.name] = choice
    batch.push(variant)
  }

  batch
}

// Strikes off the variants that didn't pass the checks, given each one's fault by its name. Returns
// the calls that they were for, each with the reason to give up its flags.
pub fn Catalog.strike_failed(
  edit self,
  package: Package,
  survey: Survey,
  faults: Map<Text, Text>,
) -> Map<NodeId, Text> {
  var failed = Map<Choice, Text>(), reasons = Map<NodeId, Text>()
  for name, fault in faults {
    failed[@names[name]] = "what's left without it wouldn't pass the checks: {fault}"
  }

  for call in survey.calls(package) {
    reasons[call] = failed.get(survey.choice(package, call) else continue) else continue
  }

  @served.retain(choice => not failed.has(choice))
  reasons
}

// Strikes off the variants that a survey found, since they're being taken out of the package.
pub fn Catalog.strike_all(edit self, survey: Survey) {
  @served.retain(choice => not survey.variants.has(choice))
}
