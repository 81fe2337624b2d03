import ./samples { package_of }

test "only the functions on a cycle are recursive" {
  package = package_of(`
    func a() { b() }
    func b() { c() }
    func c() { b(); d() }
    func d() {}
    func e() { e() }
    `)
  graph = CallGraph.of(package)
  expect package.functions().map(function => graph.has_cycle_through(package, function))
    == [false, true, true, false, true]
}
