import ./samples { find, package_of }

test "a numbered name is never one that's taken" (numbers: List<u8>) {
  taken = Set.of(numbers.map(n => "v{n}"))
  expect not taken.has(numbered("v", name => taken.has(name)))
}

expect numbered("v", name => name is "v2" | "v3" | "v4") == "v5"
expect numbered("sha1", _ => false) == "sha1_2"

test "a name changes only if it would clash or capture" {
  package = package_of(`
    var global int
    func w() { visible, later, global, elsewhere, free := 1, 2, 3, 4, 5
      { passed, visible := 6, 7; print(passed, visible) }
      print(visible, later, global, elsewhere, free) }
    func f(visible int) { { elsewhere := 1; print(elsewhere) }; w(); later := global; print(later) }
    `)
  wrapper = package.functions()[0]
  (reserved, wrappers_need) = (Reserved(), Set<Text>())
  call = find(package, "w()")
  var namer = Namer { reserved, wrappers_need, call, wrapper, incoming: Set.of(["passed"]) }

  locals = package.subtree(wrapper)
    .filter(name => package.declares(name) and package.level(name) == :local)
  expect namer.renames(package, locals, has_own_scope: false).values()
    == ["visible2", "later2", "global2", "passed2"]
  expect namer.fresh(package, "free") == "free2"
    and namer.fresh(package, "tmp") == "tmp"
    and namer.fresh(package, "tmp") == "tmp2"
}
