// Finds out whether a function can reach itself, and how far it is from others. A function that's
// only named counts as called, since its value may be called later. A type parameter's method
// stands for every method of that name, since expanding a generic wrapper could turn it into any of
// them.
import ./syntax { NodeId, Package }

fn method_name(package: Package, function: NodeId) -> Text? {
  _ = try package.child(function, :recv)
  package.part(function, :name).text
}

spec fn is_method_named(package: Package, function: NodeId, name: Text) -> Bool {
  package.is_function(function) and method_name(package, function) == name
}

spec fn may_mean(package: Package, at: Int, function: NodeId) -> Bool {
  package.is_use_of(at, function)
    or (package.nodes.get(at) is some(node)
      and node.referent is some(referent)
      and referent.owner is none
      and is_method_named(package, function, node.text))
}

spec fn names(package: Package, caller: NodeId, callee: NodeId) -> Bool {
  package.is_function(caller)
    and any at in Int(caller)..=Int(package.nodes[caller].last) { may_mean(package, at, callee) }
}

pub spec data Chain { functions: List<NodeId> }

// Whether a chain leads from `first` to `last`, with each function naming the next.
spec fn leads(package: Package, chain: [NodeId], first: NodeId, last: NodeId) -> Bool {
  chain.size >= 2
    and chain[0] == first
    and chain[chain.size - 1] == last
    and every i in 1..chain.size { names(package, chain[i - 1], chain[i]) }
}

spec fn reaches(package: Package, first: NodeId, last: NodeId) -> Bool {
  any chain: Chain { leads(package, chain.functions, first, last) }
}

pub spec fn is_recursive(package: Package, function: NodeId) -> Bool {
  reaches(package, function, function)
}

// For each function, the ones that it names.
pub type CallGraph { named: Map<NodeId, Set<NodeId>> }

pub spec fn CallGraph.describes(self, package: Package) -> Bool {
  every caller: NodeId {
    every callee: NodeId {
      names(package, caller, callee) == (@named.get(caller) is some(all) and all.has(callee))
    }
  }
}

type Methods { by_name: Map<Text, Set<NodeId>> }

spec fn Methods.describes(self, package: Package) -> Bool {
  every name: Text {
    every function: NodeId {
      is_method_named(package, function, name)
        == (@by_name.get(name) is some(all) and all.has(function))
    }
  }
}

fn Methods.of(package: Package) -> Methods {
  claim result.describes(package)

  var by_name = Map<Text, Set<NodeId>>()
  for id: NodeId, node in package.nodes {
    invariant every name: Text {
      every function: NodeId {
        (Int(function) < Int(id) and is_method_named(package, function, name))
          == (by_name.get(name) is some(all) and all.has(function))
      }
    }

    if node.kind is :func_decl and method_name(package, id) is some(name) {
      by_name.get_or_insert(name, Set()).add(id)
    }
  }

  Methods { by_name }
}

fn named_by(package: Package, methods: Methods, function: NodeId) -> Set<NodeId> {
  proved require package.is_function(function) and methods.describes(package)
  claim every callee: NodeId { result.has(callee) == names(package, function, callee) }

  var named = Set<NodeId>()
  for at in Int(function)..Int(function.last) + 1 {
    invariant every callee: NodeId {
      named.has(callee) == any earlier in Int(function)..at { may_mean(package, earlier, callee) }
    }

    node = NodeId(at)
    if package.function_used(node) is some(callee) { named.add(callee) }
    is_abstract = node.referent is some(referent) and referent.owner is none
    if is_abstract and methods.by_name.get(node.text) is some(all) { named.add_all(all) }
  }

  named
}

pub fn CallGraph.of(package: Package) -> CallGraph {
  claim result.describes(package)

  methods = Methods.of(package)
  var named = Map<NodeId, Set<NodeId>>()
  for id: NodeId, node in package.nodes {
    invariant every caller: NodeId {
      named.has(caller) == (Int(caller) < Int(id) and package.is_function(caller))
    }

    invariant every caller, all in named {
      every callee: NodeId { all.has(callee) == names(package, caller, callee) }
    }

    if node.kind is :func_decl { named[id] = named_by(package, methods, id) }
  }

  CallGraph { named }
}

// Whether `reached` has all that `function` names, and all that its own members name.
spec fn is_closed(package: Package, function: NodeId, reached: Set<NodeId>) -> Bool {
  every caller: NodeId {
    every callee: NodeId {
      if (caller == function or reached.has(caller)) and names(package, caller, callee) {
        reached.has(callee)
      }
    }
  }
}

proof fn chain_stays_inside(
  package: Package,
  reached: Set<NodeId>,
  chain: [NodeId],
  first: NodeId,
  last: NodeId,
) {
  require is_closed(package, first, reached) and leads(package, chain, first, last)
  claim reached.has(last)
  decreases chain.size

  if chain.size > 2 {
    chain_stays_inside(package, reached, chain[..chain.size - 1], first, chain[chain.size - 2])
  }
}

proof fn reaches_by(package: Package, chain: Chain, first: NodeId, last: NodeId) {
  require leads(package, chain.functions, first, last)
  claim reaches(package, first, last)
}

proof fn reaches_next(package: Package, first: NodeId, caller: NodeId, callee: NodeId) {
  require (caller == first or reaches(package, first, caller)) and names(package, caller, callee)
  claim reaches(package, first, callee)

  if caller == first {
    reaches_by(package, Chain { functions: [first, callee] }, first, callee)
  } else {
    prove every chain: Chain {
      if leads(package, chain.functions, first, caller) { reaches(package, first, callee) }
    } by {
      reaches_by(package, Chain { functions: chain.functions + [callee] }, first, callee)
    }
  }
}

fn CallGraph.reached_from(self, package: Package, function: NodeId) -> Set<NodeId> {
  proved require @describes(package)
  claim is_closed(package, function, result)
  claim every other in result { reaches(package, function, other) }

  var reached = Set<NodeId>(), pending: List<NodeId> = [function]
  while pending.size > 0 {
    invariant every other in reached { reaches(package, function, other) }
    invariant every other in pending { other == function or reached.has(other) }

    // Each function that's been reached is waiting its turn, or has had all that it names reached.
    invariant every caller: NodeId {
      every callee: NodeId {
        if (caller == function or reached.has(caller)) and names(package, caller, callee) {
          pending.has(caller) or reached.has(callee)
        }
      }
    }

    next = pending.remove(pending.size - 1)
    targets = @named.get(next) else continue
    for target in targets {
      invariant next == function or reached.has(next)
      invariant every other in reached { reaches(package, function, other) }
      invariant every other in pending { other == function or reached.has(other) }
      invariant every caller: NodeId {
        every callee: NodeId {
          if (caller == function or reached.has(caller)) and names(package, caller, callee) {
            pending.has(caller) or reached.has(callee) or (caller == next and _rest.has(callee))
          }
        }
      }

      proof reaches_next(package, function, next, target)
      if not reached.has(target) {
        reached.add(target)
        pending.push(target)
      }
    }
  }

  reached
}

pub fn CallGraph.has_cycle_through(self, package: Package, function: NodeId) -> Bool {
  proved require @describes(package)

  // No recursion is missed, however many functions it goes through, and none is made up.
  claim result == is_recursive(package, function)

  reached = @reached_from(package, function)
  prove every chain: Chain {
    if leads(package, chain.functions, function, function) { reached.has(function) }
  } by {
    chain_stays_inside(package, reached, chain.functions, function, function)
  }

  reached.has(function)
}

// Whether it takes fewer than `limit` steps to get from `first` to `last`, where a step goes from a
// function to one that it names.
pub spec fn is_nearer(package: Package, first: NodeId, last: NodeId, limit: Int) -> Bool {
  (first == last and limit > 0) or any chain: Chain {
    leads(package, chain.functions, first, last) and chain.functions.size <= limit
  }
}

// Whether the distances begin at `function`, and no step from one function to another beats them.
spec fn has_no_shortcut(package: Package, function: NodeId, distances: Map<NodeId, Int>) -> Bool {
  distances.get(function) == 0 and every caller, before in distances {
    every callee: NodeId {
      if names(package, caller, callee) {
        distances.get(callee) is some(after) and after <= before + 1
      }
    }
  }
}

proof fn chain_is_no_shortcut(
  package: Package,
  distances: Map<NodeId, Int>,
  chain: [NodeId],
  first: NodeId,
  last: NodeId,
) {
  require has_no_shortcut(package, first, distances) and leads(package, chain, first, last)
  claim distances.get(last) is some(distance) and distance < chain.size
  decreases chain.size

  if chain.size > 2 {
    chain_is_no_shortcut(package, distances, chain[..chain.size - 1], first, chain[chain.size - 2])
  }
}

proof fn nearer_by(package: Package, chain: Chain, first: NodeId, last: NodeId, limit: Int) {
  require leads(package, chain.functions, first, last) and chain.functions.size <= limit
  claim is_nearer(package, first, last, limit)
}

proof fn nearer_next(package: Package, first: NodeId, caller: NodeId, callee: NodeId, limit: Int) {
  require is_nearer(package, first, caller, limit) and names(package, caller, callee)
  claim is_nearer(package, first, callee, limit + 1)

  if caller == first {
    nearer_by(package, Chain { functions: [first, callee] }, first, callee, limit + 1)
  } else {
    prove every chain: Chain {
      if leads(package, chain.functions, first, caller) and chain.functions.size <= limit {
        is_nearer(package, first, callee, limit + 1)
      }
    } by {
      nearer_by(package, Chain { functions: chain.functions + [callee] }, first, callee, limit + 1)
    }
  }
}

// Returns the fewest steps to each function that can be reached, which is 0 for `function` itself.
pub fn CallGraph.distances_from(self, package: Package, function: NodeId) -> Map<NodeId, Int> {
  proved require @describes(package)
  claim every other: NodeId {
    every limit: Int {
      is_nearer(package, function, other, limit)
        == (result.get(other) is some(distance) and distance < limit)
    }
  }

  var distances = Map<NodeId, Int>(), latest = Set<NodeId>(), steps = 0
  distances[function] = 0
  latest.add(function)
  while not latest.is_empty() {
    invariant distances.get(function) == 0
    invariant every other, distance in distances {
      distance <= steps and is_nearer(package, function, other, distance + 1)
    }

    invariant every other in latest { distances.get(other) == steps }
    invariant every caller, before in distances {
      every callee: NodeId {
        if names(package, caller, callee) and not latest.has(caller) {
          distances.get(callee) is some(after) and after <= before + 1
        }
      }
    }

    named = @named_by_any(package, latest)
    prove every caller in latest {
      every callee: NodeId {
        if names(package, caller, callee) { named.has(callee) }
      }
    }

    next = named.filter(callee => not distances.has(callee))
    prove every callee in named { next.has(callee) or distances.has(callee) }
    prove every callee in next { is_nearer(package, function, callee, steps + 2) } by {
      prove every caller in latest {
        if names(package, caller, callee) { is_nearer(package, function, callee, steps + 2) }
      } by {
        nearer_next(package, function, caller, callee, steps + 1)
      }
    }

    prove every caller in latest {
      every callee: NodeId {
        if names(package, caller, callee) { next.has(callee) or distances.has(callee) }
      }
    }

    steps += 1
    spec earlier = distances
    for callee in next {
      invariant every other: NodeId {
        distances.get(other)
          == if next.has(other) and not _rest.has(other) { steps } else { earlier.get(other) }
      }

      distances[callee] = steps
    }

    prove every other, distance in earlier { distances.get(other) == distance }
    prove every other in next { distances.get(other) == steps }
    prove every other, _ in distances { earlier.has(other) or next.has(other) }
    latest = next
  }

  prove every other: NodeId {
    every chain: Chain {
      if leads(package, chain.functions, function, other) {
        distances.get(other) is some(distance) and distance < chain.functions.size
      }
    }
  } by {
    chain_is_no_shortcut(package, distances, chain.functions, function, other)
  }

  distances
}

fn CallGraph.named_by_any(self, package: Package, callers: Set<NodeId>) -> Set<NodeId> {
  proved require @describes(package)
  claim every callee: NodeId {
    result.has(callee) == any caller in callers { names(package, caller, callee) }
  }

  var named = Set<NodeId>()
  for caller in callers {
    invariant every callee: NodeId {
      named.has(callee)
        == any done in callers { not _rest.has(done) and names(package, done, callee) }
    }

    if @named.get(caller) is some(all) { named.add_all(all) }
  }

  named
}
