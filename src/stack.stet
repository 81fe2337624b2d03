// Finds the functions that a log call, or another look at the stack, counts on being there.
import ./recursion { CallGraph }
import ./syntax { NodeId, Package }

// Whether a name may mean one of a standard package's functions or methods. As for recursion, a
// type parameter's method stands for every method of its name.
fn may_be_from(package: Package, name: NodeId, path: Str) -> Bool {
  name.referent is some(referent)
    and referent.sort is :function | :member
    and (referent.path == path or referent.owner is none)
}

pub fn is_test_helper(package: Package, name: NodeId) -> Bool {
  name.text == "Helper" and may_be_from(package, name, "testing")
}

// Returns how many functions a name's call skips, beginning with the one that it's in.
fn skipped_by(package: Package, name: NodeId) -> Int {
  is_look = match name.text {
    "Caller" | "Callers" => name.referent?.path == "runtime" and package.sort(name) == :function
    "Output" => may_be_from(package, name, "log") and has_count(package, name)
    else => false
  }

  if not is_look { return 0 }
  count = constant_count(package, name) else return Int.max_value()
  if name.text == "Caller" { count } else { max(count, 1) - 1 }
}

// Whether a function takes what log.Output does, as exec.Cmd's Output doesn't.
fn has_count(package: Package, name: NodeId) -> Bool {
  package.types[package.type_of(name)].parameters.map(at => package.types[at].shape)
    == [:integer, :string]
}

// It's none if the function is only named, since it may then be called with anything.
fn constant_count(package: Package, name: NodeId) -> Int? {
  function = package.with_parens(if name.role is :sel { name.parent } else { name })
  if function.role is not :fun { return none }

  // In (*log.Logger).Output(logger, 2, text), the receiver comes first.
  is_method_expression = package.sort(name) == :member and name.parent.selection is none
  count = try package.parts(function.parent, :args).get(Int(is_method_expression))
  count.typing?.integer
}

// Whether a function has such a call, or names one that does, and so on, within what it skips.
pub spec fn is_skipped(package: Package, function: NodeId) -> Bool {
  any name: NodeId {
    Int(name) < package.nodes.size
      and recursion.is_nearer(package, function, package.nodes[name].top, skipped_by(package, name))
  }
}

// The names whose calls skip something, with how many functions each one skips.
pub type Skips { counts: Map<NodeId, Int> }

pub spec fn Skips.describes(self, package: Package) -> Bool {
  every name: NodeId {
    if Int(name) < package.nodes.size and skipped_by(package, name) > 0 {
      @counts.get(name) == skipped_by(package, name)
    } else {
      not @counts.has(name)
    }
  }
}

pub fn Skips.of(package: Package) -> Skips {
  claim result.describes(package)

  var counts = Map<NodeId, Int>()
  for name: NodeId, _ in package.nodes {
    count = skipped_by(package, name)
    if count > 0 { counts[name] = count }
  }

  Skips { counts }
}

pub fn Skips.include(self, package: Package, graph: CallGraph, function: NodeId) -> Bool {
  proved require @describes(package) and graph.describes(package)
  claim result == is_skipped(package, function)

  if @counts.is_empty() { return false }
  distances = graph.distances_from(package, function)
  @counts.any((name, count) => distances.get(name.top) is some(distance) and distance < count)
}
