// Finds the plans that would have the package's variables set in another order.
//
// Go could say, but only for one attempt at a time, and each takes a check of the whole package. So
// this works the order out as Go does. It only picks whom to blame, and Go still checks the rest.
import ./code { Symbol }
import ./expansion { Plan }
import ./syntax { NodeId, Package }
import ./variables { Leeway }

// A holder is a function's declaration, or the name in a package-level variable's.
type Forecast {
  variables: List<NodeId>,          // as they're declared
  initializers: Map<NodeId, Size>,  // the number of each, by the first variable that it sets
  holders: Map<Symbol, NodeId> = Map(),
  mentions: Map<NodeId, Map<NodeId, Int>> = Map(),  // how often each holder's code names another
}

// Returns the holder that a name is a use of.
fn holder_named(package: Package, name: NodeId) -> NodeId? {
  if package.function_used(name) is some(function) { return function }
  is_variable = package.sort(name) == :variable and package.level(name) == :package
  if is_variable and not package.declares(name) { name.declaration } else { none }
}

// Returns the holders whose code a node is in.
fn holders_around(package: Package, node: NodeId) -> List<NodeId> {
  if node.top.kind is :func_decl { return [node.top] }
  value = ([node] + package.ancestors(node)).last_where(at => at.role is :values) else return []
  (names, values) = (package.parts(value.parent, :names), package.parts(value.parent, :values))
  if values.size < names.size { names } else { [names[values.find(value) else panic("it's one")]] }
}

fn Forecast.of(package: Package) -> Forecast {
  var forecast = Forecast {
    variables: variables.specs(package).flat_map(spec => package.parts(spec, :names)),
    initializers: Map(),
  }

  for at, initializer in variables.initializers(package) {
    forecast.initializers[initializer.name] = at
  }

  for name: NodeId, _ in package.nodes {
    named = holder_named(package, name) else continue
    forecast.holders[code.symbol_of(package, name)] = named
    forecast.count(holders_around(package, name), named, 1)
  }

  forecast
}

fn Forecast.count(edit self, holders: [NodeId], named: NodeId, step: Int) {
  for holder in holders {
    @mentions.get_or_insert(holder, Map()).get_or_insert(named, 0) += step
  }
}

// Carries out a plan if `step` is 1, and takes it back if that's -1.
fn Forecast.follow(edit self, package: Package, plan: Plan, step: Int) {
  holders = holders_around(package, plan.call)
  for change in plan.edits {
    for name in package.nodes_between(change.file, change.start, change.end) {
      @count(holders, holder_named(package, name) else continue, -step)
    }

    for mention in change.code.mentions {
      @count(holders, @holders.get(mention.symbol) else continue, step)
    }
  }
}

// Returns the variables that have to be set before one.
fn Forecast.needs(self, package: Package, variable: NodeId) -> List<NodeId> {
  var seen = Set<NodeId>(), pending: List<NodeId> = [variable]
  while pending.pop() is some(holder) {
    for named, count in @mentions.get(holder) else continue {
      if count == 0 or seen.has(named) { continue }
      seen.add(named)
      if named.kind is :func_decl { pending.push(named) }
    }
  }

  seen.keys().filter(named => named.kind is :ident)
}

// Go always goes on with the first variable that has all that it needs.
fn Forecast.order(self, package: Package) -> List<Size> {
  var missing = Map<NodeId, Int>(), waiting = Map<NodeId, List<NodeId>>(), ready = Heap<NodeId>()
  for variable in @variables {
    needs = @needs(package, variable)
    missing[variable] = needs.size
    for need in needs { waiting.get_or_insert(need, []).push(variable) }
    if needs.is_empty() { ready.push(variable, (a, b) => a < b) }
  }

  var order = List<Size>()
  while ready.pop((a, b) => a < b) is some(variable) {
    if @initializers.get(variable) is some(at) { order.push(at) }
    for other in waiting.get(variable) else continue {
      missing[other] -= 1
      if missing[other] == 0 { ready.push(other, (a, b) => a < b) }
    }
  }

  order
}

// Carries out each plan in turn if the order allows it, and returns the calls of the others.
fn Forecast.sift(edit self, package: Package, leeway: Leeway, plans: [Plan]) -> List<NodeId> {
  for plan in plans { @follow(package, plan, 1) }
  if leeway.allows(package.initializers, @order(package)) { return [] }
  for plan in plans { @follow(package, plan, -1) }
  if plans.size == 1 { return [plans[0].call] }
  half = plans.size / 2
  @sift(package, leeway, plans[..half]) + @sift(package, leeway, plans[half..])
}

// Returns the calls whose plans can't be carried out after those before them that can. It may miss
// some, since it doesn't know which methods a generic wrapper's copy will name.
pub fn culprits(package: Package, leeway: Leeway, plans: [Plan]) -> List<NodeId> {
  var forecast = Forecast.of(package)
  if not leeway.allows(package.initializers, forecast.order(package)) { return [] }
  forecast.sift(package, leeway, plans)
}
