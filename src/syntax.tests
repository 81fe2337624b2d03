import ./golang { Embedded }
import ./samples { find, package_of }

test "nodes are in the order of the source, and hold their descendants" {
  package = package_of(`
    // F has a comment.
    func (t *T[K]) F(a int) (b int) { for i := range a { b += i }; return }
    type T[K any] struct { k K "tag" }
    `)
  for index in 1..package.nodes.size {
    node = package.nodes[index]
    parent = package.nodes[node.parent]
    expect package.nodes[index - 1].start <= node.start
    expect parent.start <= node.start and node.end <= parent.end and node.last <= parent.last
  }

  expect package.position(0, package.nodes[find(package, "b += i")].start) == "a.go:3:54"
}

test "a name leads to its declaration and its scope" {
  package = package_of(`
    import str "strings"
    var x any
    func f() { switch x := x.(type) { case string: str.Clone(x); default: print(x) } }
    `)
  inner = package.nodes[find(package, "x")].declaration else panic("x is declared")
  expect package.declares(inner) and package.uses_of(inner).size == 2
  expect package.nodes[package.scope_of(inner)].kind == :type_switch_stmt
  expect package.nodes[find(package, "str")].referent?.path == "strings"
  expect package.level(find(package, "print")) == :universe
  expect not package.is_scoped(find(package, "Clone"))
}

test "an untyped expression has its default type, and the type that's wanted of it" {
  package = package_of(`func f(n int, x float64, s any) { f(7, 1 << 3, n > 2) }`)
  some(typing) = package.nodes[find(package, "1 << 3")].typing else panic("it has a type")
  expect typing.is_untyped and typing.integer == 8
  expect typing.own_type == package.type_of(find(package, "n"))
  expect typing.wanted == package.type_of(find(package, "x"))
  expect package.shape(find(package, "n > 2")) == :boolean
}

test "identical types are the same however they're written" {
  package = package_of("var a []byte; var b []uint8; type T []byte; var c T")
  expect package.type_of(find(package, "a")) == package.type_of(find(package, "b"))
  expect package.type_of(find(package, "a")) != package.type_of(find(package, "c"))
}

test "a selection has the steps that it leaves unwritten" {
  package = package_of(`
    type In struct{}; type Out struct{ In }
    func (*In) M() {}
    func f(o *Out) { o.M() }
    `)
  expect package.nodes[find(package, "o.M")].selection == Selection {
    is_method: true,
    embedded: [Embedded { name: "In", owner: "..Out" }],
    follows_pointer: true,
    adjustment: :address,
  }

  expect package.callee(find(package, "o.M()")) == find(package, "func (*In) M() \{}")
}

test "a type argument is spelled only if it has a name at the call" {
  package = package_of(`
    import t "time"
    func pair[A, B any](A, B) {}
    func f(d t.Duration) { n := 1; int := 2; pair(d, n + int) }
    `)
  expect package.nodes[find(package, "pair(d, n + int)")].type_arguments.map(
    written => copy written?.text
  ) == ["t.Duration", none]
}
