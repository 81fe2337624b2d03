// Everything that's known about the package before any of its calls is looked at.
import ./body { Body }
import ./effects { Effects }
import ./flags { Choice }
import ./syntax { NodeId, Package }
import ./wrappers { Wrapper }

// The maps' keys are the wrappers' declarations. A wrapper that's refused has no body here.
// A variant, which variants.stet describes, counts as a wrapper of its own.
pub data Survey {
  conditional_files: Set<Text>,
  effects: Effects,
  wrappers: Map<NodeId, Wrapper>,
  bodies: Map<NodeId, Body>,
  variants: Map<Choice, NodeId>,
  free_names: Set<Text>,  // the names that any wrapper takes from outside itself
  // the labels that goto statements name, by top-level declaration
  gotos: Map<NodeId, List<NodeId>>,
}

// Whether its verdicts on the wrappers are about this package, and not one from an earlier round.
pub spec fn Survey.describes(self, package: Package) -> Bool {
  every function, wrapper in @wrappers {
    wrapper.declaration == function
      and wrapper.name == wrappers.name_of(package, function)
      and wrappers.is_right(package, function, wrapper.refusal)
  }
}

// Whether it refuses each wrapper that the survey of the whole package refuses. That's the same
// survey, unless the package is an excerpt.
pub spec fn Survey.heeds(self, whole: Survey) -> Bool {
  every _, wrapper in @wrappers {
    if wrapper.refusal is none { whole.allows(wrapper.name) }
  }
}

pub spec fn Survey.allows(self, name: Text) -> Bool {
  any _, wrapper in @wrappers { wrapper.name == name and wrapper.refusal is none }
}

// `whole` is given if the package is an excerpt.
pub fn Survey.of(
  package: Package,
  names: Set<Text>,
  take conditional_files: Set<Text>,
  variant_names: Map<Text, Choice> = Map(),
  whole: read Survey? = none,
) -> Survey {
  claim result.describes(package)
  claim if whole is some(outer) { result.heeds(outer) }

  effects = Effects.of(package, conditional_files)
  by_declaration =
    wrappers.find(package, names.union(Set.of(variant_names.keys())), whole?.wrappers.values())
  var bodies = Map<NodeId, Body>(), variants = Map<Choice, NodeId>()
  for function, wrapper in by_declaration {
    if wrapper.refusal is none { bodies[function] = Body.of(package, effects, function) }
    if variant_names.get(wrapper.name) is some(choice) { variants[choice] = function }
  }

  var free_names = Set<Text>(), gotos = Map<NodeId, List<NodeId>>()
  for _, body in bodies { free_names.extend(body.free_names.map(name => name.text)) }
  for node in package.nodes {
    if node.kind is :branch_stmt and node.text == "goto" {
      gotos.get_or_insert(node.top, []).push(node.children[0])
    }
  }

  Survey {
    conditional_files,
    effects,
    wrappers: by_declaration,
    bodies,
    variants,
    free_names,
    gotos,
  }
}

pub fn Survey.wrapper_called(self, package: Package, node: NodeId) -> read Wrapper? {
  from self

  @wrappers.get(try package.callee(node))
}

pub fn Survey.name_called(self, package: Package, call: NodeId) -> Text {
  (@wrapper_called(package, call) else panic("it's a call to a wrapper")).name
}

// Returns the flags that a call gives, unless it has none or its wrapper is refused.
pub fn Survey.choice(self, package: Package, call: NodeId) -> Choice? {
  wrapper = try @wrapper_called(package, call)
  Choice.of(package, wrapper.name, try @bodies.get(wrapper.declaration), call)
}

// Returns the function whose body a call to a wrapper is to be replaced with.
pub fn Survey.copied_for(self, package: Package, call: NodeId) -> NodeId {
  if @choice(package, call) is some(choice)
      and @variants.get(choice) is some(variant)
      and @bodies.has(variant) {
    return variant
  }

  package.callee(call) else panic("it's a call to a wrapper")
}

pub spec fn Survey.is_call_to_wrapper(self, package: Package, node: NodeId) -> Bool {
  package.nodes.get(Int(node)) is some(found)
    and found.kind == :call_expr
    and package.callee(node) is some(function)
    and @wrappers.has(function)
}

// Returns the calls to wrappers, from left to right, with each after those in its arguments.
pub fn Survey.calls(self, package: Package) -> List<NodeId> {
  claim every node: NodeId { result.has(node) == @is_call_to_wrapper(package, node) }

  var calls = List<NodeId>()
  for id: NodeId, node in package.nodes {
    invariant every other: NodeId {
      calls.has(other) == (Int(other) < Int(id) and @is_call_to_wrapper(package, other))
    }

    if node.kind is :call_expr and @wrapper_called(package, id) is not none { calls.push(id) }
  }

  calls.sorted_by(call => (call.file, call.end))
}
