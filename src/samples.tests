// Helpers that build small packages for the tests.
import ./golang { Source }
import ./syntax { NodeId, Package }

// Loads a package of one file, whose text goes after its package clause.
pub fn package_of(text: Str) -> Package {
  package = Package.load([Source { name: "a.go", text: "package main\n{text}\n" }])
  expect package.problems == []
  package
}

// Returns the last node whose source is `text`.
pub fn find(package: Package, text: Str) -> NodeId {
  nodes = package.subtree(package.roots[0])
  at = nodes.find_last_where(node => package.source(node) == text) else panic("no {text}")
  nodes[at]
}
