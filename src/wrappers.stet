// Finds the functions that the user chose, and decides which of them may be expanded at all.
import ./reasons { Reason }
import ./recursion { CallGraph }
import ./syntax { NodeId, Package }

// `name` is as the user gives it: retry for a function, and Client.Get for a method.
pub data Wrapper { name: Text, declaration: NodeId, refusal: Reason? }

fn name_of(package: Package, function: NodeId) -> Text {
  name = package.part(function, :name).text
  receiver = package.child(function, :recv) else return name
  type_expr = package.part(receiver.children[0], :type_expr)
  "{package.subtree(type_expr).filter(node => node.kind is :ident)[0].text}.{name}"
}

fn obstacle(package: Package, node: NodeId) -> Reason? {
  if node.kind is :defer_stmt { return :defers }
  if node.kind is :type_spec { return :declares_type }
  if package.sort(node) == :builtin and node.text == "recover" { return :recovers }
  if node.referent is some(referent) and referent.path == "runtime" {
    if node.text is "Caller" | "Callers" { return :inspects_stack }
  }

  none
}

fn refusal(package: Package, function: NodeId, is_recursive: Bool) -> Reason? {
  // A function that's recursive, or has a defer statement anywhere in it, is refused.
  claim if result is none {
    not is_recursive
      and every node in package.subtree(function) { package.nodes[node].kind != :defer_stmt }
  }

  if is_recursive { return :recursive }
  if package.child(function, :body) is none { return :has_no_body }
  for node in package.subtree(function) {
    if obstacle(package, node) is some(reason) { return reason }
  }

  none
}

// Returns a wrapper for each of the names that the package declares.
pub fn find(package: Package, names: Set<Text>) -> List<Wrapper> {
  graph = CallGraph.of(package)
  var wrappers = List<Wrapper>()
  for declaration in package.functions() {
    name = name_of(package, declaration)
    if not names.has(name) { continue }
    wrappers.push(Wrapper {
      name,
      declaration,
      refusal: refusal(package, declaration, graph.has_cycle_through(package, declaration)),
    })
  }

  wrappers
}
