// Cuts a large package down to what its remaining calls depend on.
//
// Each round checks a whole package, and a long statement can take hundreds of rounds. So those are
// done in an excerpt, and then its results are put back in the package, and checked there.
import ./code { Code, Edit }
import ./marks
import ./removal
import ./survey { Survey }
import ./syntax { NodeId, Package }
import ./variables

// A narrow excerpt has only stubs for the functions and literals outside the wrappers and what
// calls them. A wide one has all the code that the order of the package's variables depends on.
pub type Extent = narrow | wide

// It takes a few milliseconds to check this many nodes, so leaving out fewer isn't worth it.
const least_saving = 2000

// The sets hold the whole package's top-level declarations.
pub type Excerpt {
  hosts: Set<NodeId>,  // the wrappers, and whatever calls one
  kept: Set<NodeId> = Set(),
  stubbing: Map<NodeId, List<Edit>> = Map(),  // for each of those that isn't kept whole
}

// Returns one that's less than half of the package, if there is one, and it as a package of its
// own.
pub fn cut(package: Package, survey: Survey, extent: Extent) -> (Excerpt, Package)? {
  // Only type checking can tell whether another package's interface asks for an exported method.
  for keeps_exported in [false, true] {
    excerpt = try Excerpt.of(package, survey, extent, keeps_exported)
    loaded = excerpt.load(package)
    if loaded.problems.all(problem => problem.is_unused_import) { return (excerpt, loaded) }
  }

  none
}

fn Excerpt.of(package: Package, survey: Survey, extent: Extent, keeps_exported: Bool) -> Excerpt? {
  hosts = survey.wrappers.keys() + survey.calls(package).map(call => call.top)
  var excerpt = Excerpt { hosts: Set.of(hosts) }, pending = hosts, size = 0
  if extent is :wide {
    pending.extend(variables.specs(package).map(spec => spec.top))
  }

  var methods = Methods { by_type: package.methods(), keeps_exported }
  while pending.pop() is some(declaration) {
    if excerpt.kept.has(declaration) { continue }
    excerpt.kept.add(declaration)
    is_whole = extent is :wide or excerpt.hosts.has(declaration)
    var at = Int(declaration)
    while at <= Int(declaration.last) {
      node = NodeId(at)
      if not is_whole and stubbing_from(package, survey, node) is some(change) {
        excerpt.stubbing.get_or_insert(declaration, []).push(change)
        at = Int(node.parent.last) + 1
        continue
      }

      (at, size) = (at + 1, size + 1)
      if package.level(node) != :package { continue }
      if node.declaration is some(named) { pending.push(named.top) }
      pending.extend(methods.needed_for(package, node))
    }

    if size > min(package.nodes.size / 2, package.nodes.size - least_saving) { return none }
  }

  excerpt
}

// If a node is a function's body or a literal's first element, returns the edit that leaves out the
// rest of that function or literal.
fn stubbing_from(package: Package, survey: Survey, node: NodeId) -> Edit? {
  outer = node.parent
  if node.role is :body {
    // All that matters about a body is whether it has side effects, as a select does.
    keyword = if survey.effects.is_quiet(outer) { "for" } else { "select" }
    return code.replacing(package, node, Code("\{ {keyword} \{} }"))
  }

  // The elements of a [...]T{} give it its type.
  if outer.kind is not :composite_lit or node.role is :type_expr { return none }
  if package.child(outer, :type_expr)?.children.first()?.kind == :ellipsis { return none }
  Edit { file: node.file, start: node.start, end: outer.end - 1, code: Code() }
}

// A type needs the methods that an interface could ask for, as far as the excerpt has their names.
type Methods {
  by_type: Map<NodeId, List<NodeId>>,
  keeps_exported: Bool,
  seen: Set<Text> = Set(),
  waiting: Map<Text, List<NodeId>> = Map(),  // the other methods of the excerpt's types, by name
}

// Returns those that are needed now that the excerpt has a name.
fn Methods.needed_for(edit self, package: Package, name: NodeId) -> List<NodeId> {
  @seen.add(name.text)
  var needed = @waiting.swap_remove(name.text) else []
  for method in @by_type.get(name) else return needed {
    text = package.part(method, :name).text
    if @seen.has(text) or (@keeps_exported and removal.is_exported(text)) {
      needed.push(method)
    } else {
      @waiting.get_or_insert(text, []).push(method)
    }
  }

  needed
}

fn Excerpt.load(self, package: Package) -> Package {
  cuts = package.roots.flat_map(root => @cuts(package, package.nodes[root].file))
  marks.load_edited(package, code.edited_files(package, cuts))
}

fn Excerpt.cuts(self, package: Package, file: Size) -> List<Edit> {
  parts = package.roots[file].children
  needs_imports = parts.any(part => @kept.has(part))
  var edits = List<Edit>()
  for at in 1..parts.size {
    declaration = parts[at]
    if @stubbing.get(declaration) is some(changes) {
      edits.extend(changes)
    } else if not @kept.has(declaration)
        and not (is_import(package, declaration) and needs_imports) {
      edits.push(Edit { file, start: parts[at - 1].end, end: declaration.end, code: Code() })
    }
  }

  edits
}

fn is_import(package: Package, declaration: NodeId) -> Bool { declaration.text == "import" }

// Returns the code of each declaration in an excerpt's package, from its first part on.
pub fn declarations(package: Package) -> List<Code> {
  package.roots
    .flat_map(root => root.children[1..].filter(part => not is_import(package, part)))
    .map(
      part => code.copy_between(package, part.file, part.children[0].start, part.end, part, Map())
    )
}

// Returns the edits that put such code back in the whole package.
pub fn Excerpt.edits(self, package: Package, declarations: [Code]) -> List<Edit> {
  var edits = List<Edit>()
  for at, original in @kept.keys().sorted() {
    if not @hosts.has(original) { continue }
    start = original.children[0].start
    edits.push(Edit { file: original.file, start, end: original.end, code: declarations[at] })
  }

  edits
}
