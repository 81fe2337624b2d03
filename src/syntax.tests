import ./samples { find, package_of }

test "nodes are in the order of the source, and hold their descendants" {
  package = package_of(`
    // F has a comment.
    func (t *T[K]) F(a int) (b int) { for i := range a { b += i }; return }
    type T[K any] struct { k K "tag" }
    `)
  for index in 1..package.nodes.size {
    node = package.nodes[index]
    parent = package.nodes[node.parent]
    expect package.nodes[index - 1].start <= node.start
    expect parent.start <= node.start and node.end <= parent.end and node.last <= parent.last
  }

  expect package.position(0, package.nodes[find(package, "b += i")].start) == "a.go:3:54"
}

test "a name leads to its declaration and its scope" {
  package = package_of(`
    import str "strings"
    var x any
    func f() { switch x := x.(type) { case string: str.Clone(x); default: print(x) } }
    `)
  inner = package.nodes[find(package, "x")].declaration else panic("x is declared")
  expect package.declares(inner) and package.uses_of(inner).size == 2
  expect package.nodes[package.scope_of(inner)].kind == :type_switch_stmt
  expect package.nodes[find(package, "str")].referent?.path == "strings"
  expect package.level(find(package, "print")) == :universe
  expect not package.is_scoped(find(package, "Clone"))
}
