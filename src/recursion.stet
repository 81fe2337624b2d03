// Finds out whether a function can reach itself. Functions are numbered, and `refers_to[f]` lists
// the ones that f's body names.

pub data CallGraph { refers_to: List<List<Size>> }
  where every targets in refers_to {
    every target in targets { target < refers_to.size }
  }

// Whether each function in `chain` names the next.
spec fn is_chain(graph: CallGraph, chain: [Size]) -> Bool {
  every i in 1..chain.size {
    chain[i - 1] < graph.refers_to.size and graph.refers_to[chain[i - 1]].has(chain[i])
  }
}

spec fn is_cycle_through(graph: CallGraph, function: Size, chain: [Size]) -> Bool {
  is_chain(graph, chain)
    and chain.size >= 2
    and chain[0] == function
    and chain[chain.size - 1] == function
}

// Whether `reached` has all that `function` names, and all that its own members name.
spec fn is_closed(graph: CallGraph, function: Size, reached: [Bool]) -> Bool {
  reached.size == graph.refers_to.size and every f in 0..reached.size {
    if f == function or reached[f] {
      every target in graph.refers_to[f] { reached[target] }
    }
  }
}

proof fn chain_stays_inside(graph: CallGraph, function: Size, reached: [Bool], chain: [Size]) {
  require is_closed(graph, function, reached)
  require is_chain(graph, chain) and chain.size >= 2 and chain[0] == function
  claim chain[chain.size - 1] < reached.size and reached[chain[chain.size - 1]]

  if chain.size > 2 {
    chain_stays_inside(graph, function, reached, chain[..chain.size - 1])
  }
}

fn CallGraph.reached_from(self, function: Size) -> List<Bool> {
  require function < @refers_to.size
  claim is_closed(self, function, result)

  var reached = List.filled(@refers_to.size, false), pending: List<Size> = [function]
  while pending.size > 0 {
    // Each function that's been reached is waiting its turn, or has had all its targets reached.
    invariant every f in 0..reached.size {
      if f == function or reached[f] {
        pending.has(f) or every target in @refers_to[f] { reached[target] }
      }
    }

    next = pending.remove(pending.size - 1)
    for at, target in @refers_to[next] {
      invariant every i in 0..at { reached[@refers_to[next][i]] }
      invariant every f in 0..reached.size {
        if f != next and (f == function or reached[f]) {
          pending.has(f) or every other in @refers_to[f] { reached[other] }
        }
      }

      if not reached[target] {
        reached[target] = true
        pending.push(target)
      }
    }
  }

  reached
}

pub fn CallGraph.is_recursive(self, function: Size) -> Bool {
  require function < @refers_to.size

  // No recursion is missed, however many functions it goes through.
  claim every chain: List<Size> {
    if is_cycle_through(self, function, chain) { result }
  }

  reached = @reached_from(function)
  prove every chain: List<Size> {
    if is_cycle_through(self, function, chain) { reached[function] }
  } by {
    if is_cycle_through(self, function, chain) {
      chain_stays_inside(self, function, reached, chain)
    }
  }

  reached[function]
}

test "only the functions on a cycle are recursive" {
  graph = CallGraph { refers_to: [[1], [2], [1, 3], [], [4]] }
  expect [0, 1, 2, 3, 4].map(f => graph.is_recursive(f)) == [false, true, true, false, true]
}
