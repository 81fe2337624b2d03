// The last group of comments in an example tells `go test` whether to run it, and what to expect.
import ./code { Code, Edit }
import ./golang { Example }
import ./syntax { NodeId, Package }

// Whether a node is inside an example.
pub fn contain(package: Package, node: NodeId) -> Bool {
  node.top.kind is :func_decl
    and package.child(node.top, :recv) is none
    and package.examples.any(example => example.name == node.top.children[0].text)
}

// Returns the name in an example's declaration.
pub fn name_of(package: Package, example: Example) -> NodeId {
  package.names[example.name]
      .filter_map(name => name.declaration)
      .first_where(name => { name.parent.kind is :func_decl and contain(package, name) })
    else panic("an example is declared")
}

// Returns the edits that keep the output comment below a statement in a group of its own, if the
// statement goes and was all that came between it and another comment.
pub fn parting(package: Package, statement: NodeId) -> List<Edit> {
  if not contain(package, statement) { return [] }
  (file, end) = (statement.file, package.end_with_comment(statement))
  text = package.sources[file].text[..]
  above = package.comments_between(file, statement.top.start, end).last() else return []
  below = package.comments_between(file, end, statement.top.end).first() else return []
  would_join = text[min(above.end, statement.start)..statement.start].is_blank()
    and text[end..below.start].is_blank()
  is_output = text[below.start..below.end].lower_ascii().contains("output:")
  if would_join and is_output { [code.inserting(file, below.start, Code("\n"))] } else { [] }
}
