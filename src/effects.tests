import ./golang { Kind }
import ./samples { find, package_of }

const declarations = `
  type T struct{ n int; a [2]int }
  func (t *T) Bump() int { t.n++; return t.n }
  var global int
  func peek() int { return global }
  func peekTwice() int { sum := peek(); sum += peek(); return sum }
  func bump() int { global++; return global }
  func add(a, b int) int { return a + b }
  func f(n, pointed, changed, seen int, t, bumped, sliced T, p *T, m map[int]int, c chan int) {
    _, _, _ = &pointed, bumped.Bump(), sliced.a[:]
    go func() { changed = seen }()
  `

fn package_using(expression: Str) -> Package { package_of("{declarations}\n_ = {expression} }") }

fn purity_of(expression: Str) -> Purity {
  package = package_using(expression)
  Effects.of(package).purity(find(package, expression))
}

test "what no call can change is fixed" {
  expression =
    each("1 + 2", "n * 2", "n / 2", "seen", "t.n", "len(t.a)", `func() { bump() }`, `T{n: n}`)
  expect purity_of(expression) == :fixed
}

test "shared memory and possible panics are reads" {
  expression = each(
    "global",
    "pointed",
    "changed",
    "bumped.n",
    "sliced.n",
    "p.n",
    "m[n]",
    "len(m)",
    "1 / n",
    "p.Bump",
    "peekTwice()",
  )

  expect purity_of(expression) == :reads
}

test "calls and receives act" {
  expect purity_of(each("bump()", "1 + p.Bump()", "<-c", "append(t.a[:], 1)")) == :acts
}

fn is_overtaken(expression: Str) -> Bool {
  package = package_using(expression)
  Effects.of(package).may_be_overtaken(package, find(package, "peek()"))
}

test "a read is overtaken only by a later action that nothing separates it from" {
  expect is_overtaken("peek() + bump()") and is_overtaken("add(-peek(), bump())")
  expect not is_overtaken("bump() + peek()") and not is_overtaken("add(peek(), 1) + bump()")
  expect not is_overtaken("peek() > 0 && bump() > 0")
}

test "a call's side effect shows through each kind of node that can hold one" {
  package = package_of(`
    func bump() int { print(); return 0 }
    func f(s []int, c chan int, v []any, p []*struct{ n int }) int {
      var _ = []int{1: (-bump() + 1)}
      _, _, _ = s[bump():], (*p[bump()]).n, v[bump()].(int)
      s[bump()]++
      c <- bump()
      go bump()
      defer bump()
      if bump() > 0 { bump() }
      switch { case bump() > 0: }
      switch v[bump()].(type) {}
      select { case c <- bump(): }
      for range bump() {}
      again: for bump() > 0 { continue again }
      return bump()
    }
    `)
  effects = Effects.of(package)
  holders = package.names["bump"][1..].flat_map(name => package.ancestors(name))
  for holder in holders { expect effects.purity(holder) == :acts }

  // The other kinds are leaves, types and parts of types, or aren't run where they're written.
  expect Kind.all.filter(kind => holders.all(holder => package.nodes[holder].kind != kind)) == [
    :file,
    :import_spec,
    :type_spec,
    :field,
    :field_list,
    :ident,
    :basic_lit,
    :func_lit,
    :index_list_expr,
    :ellipsis,
    :array_type,
    :struct_type,
    :func_type,
    :interface_type,
    :map_type,
    :chan_type,
    :empty_stmt,
    :branch_stmt,
  ]
}
