// Finds the functions that the user chose, and decides which of them may be expanded at all.
import ./directives
import ./reasons { Reason }
import ./recursion { CallGraph }
import ./stack { Skips }
import ./syntax { NodeId, Package }

// `name` is as the user gives it: retry for a function, and Client.Get for a method.
pub data Wrapper { name: Text, declaration: NodeId, refusal: Reason? }

pub fn name_of(package: Package, function: NodeId) -> Text {
  name = package.part(function, :name).text
  receiver = package.child(function, :recv) else return name
  type_expr = package.part(receiver.children[0], :type_expr)
  "{package.subtree(type_expr).filter(node => node.kind is :ident)[0].text}.{name}"
}

fn obstacle(package: Package, node: NodeId) -> Reason? {
  if node.kind is :defer_stmt { return :defers }
  if node.kind is :type_spec { return :declares_type }
  if package.sort(node) == :builtin and node.text == "recover" { return :recovers }
  if node.referent is some(referent) and referent.path == "runtime" {
    if node.text is "Caller" | "Callers" { return :inspects_stack }
  }

  none
}

// Whether there's a defer statement anywhere in a function.
spec fn defers(package: Package, function: NodeId) -> Bool {
  package.nodes.get(Int(function)) is some(root) and any at in Int(function)..=Int(root.last) {
    package.nodes.get(at) is some(node) and node.kind == :defer_stmt
  }
}

// What must hold of any function that's expanded.
pub spec fn may_be_expanded(package: Package, function: NodeId) -> Bool {
  not recursion.is_recursive(package, function)
    and not defers(package, function)
    and not stack.is_skipped(package, function)
}

// A function that's recursive, defers work or is skipped by a log call is refused, and neither of
// the first two is ever a false excuse.
pub spec fn is_right(package: Package, function: NodeId, refusal: Reason?) -> Bool {
  (refusal == :recursive) == recursion.is_recursive(package, function)
    and (if refusal == :defers { defers(package, function) })
    and (if refusal is none { may_be_expanded(package, function) })
}

fn refusal(package: Package, graph: CallGraph, skips: Skips, function: NodeId) -> Reason? {
  proved require graph.describes(package) and skips.describes(package)
  claim is_right(package, function, result)

  if graph.has_cycle_through(package, function) { return :recursive }
  if package.child(function, :body) is none { return :has_no_body }
  for at in Int(function)..Int(function.last) + 1 {
    if obstacle(package, NodeId(at)) is some(reason) { return reason }
  }

  if directives.above(package, function).any(found => found.changes_calls()) {
    return :has_directive
  }

  is_helper = package.subtree(function).any(name => stack.is_test_helper(package, name))
  if is_helper or skips.include(package, graph, function) { return :inspects_stack }
  none
}

// Whether one of some wrappers has a name, and isn't refused.
pub spec fn allow(verdicts: [Wrapper], name: Text) -> Bool {
  any wrapper in verdicts { wrapper.name == name and wrapper.refusal is none }
}

// Keeps an excerpt's wrapper number `at` refused, even if the cause, such as its recursion, is left
// out. Its name alone wouldn't pick its verdict, since several functions can be called init.
fn inherited_refusal(whole: [Wrapper], at: Size, name: Text) -> Reason? {
  claim result is none | some(:refused_in_whole)
  claim if result is none { allow(whole, name) }

  if whole[at].name != name {
    panic("an excerpt has all of the package's wrappers, in order")
  }

  if whole[at].refusal is none { none } else { :refused_in_whole }
}

// Returns a wrapper for each of the names that the package declares, by its declaration. If the
// package is an excerpt, `whole` has those that were found in the whole package, in order.
pub fn find(
  package: Package,
  names: Set<Text>,
  whole: List<Wrapper>? = none,
) -> Map<NodeId, Wrapper> {
  claim every function, wrapper in result {
    wrapper.declaration == function
      and wrapper.name == name_of(package, function)
      and is_right(package, function, wrapper.refusal)
  }

  claim every function in package.functions() {
    result.has(function) == names.has(name_of(package, function))
  }

  claim if whole is some(verdicts) {
    every _, wrapper in result {
      if wrapper.refusal is none { allow(verdicts, wrapper.name) }
    }
  }

  (graph, skips) = (CallGraph.of(package), Skips.of(package))
  var wrappers = Map<NodeId, Wrapper>()
  for declaration in package.functions() {
    name = name_of(package, declaration)
    if not names.has(name) { continue }
    var reason = refusal(package, graph, skips, declaration)
    if reason is none and whole is some(verdicts) {
      reason = inherited_refusal(verdicts, wrappers.size, name)
    }

    wrappers[declaration] = Wrapper { name, declaration, refusal: reason }
  }

  wrappers
}
