// Cuts a large package down to what its remaining calls depend on.
//
// Each round checks a whole package, and a long statement can take hundreds of rounds. So those are
// done in an excerpt, and then its results are put back in the package, and checked there.
import ./code { Code, Edit }
import ./removal
import ./survey { Survey }
import ./syntax { NodeId, Package }
import ./variables

// A narrow excerpt has only a stub for a function that's neither a wrapper nor calls one. A wide
// one has all the code that the order of the package's variables depends on.
pub type Extent = narrow | wide

// It takes a few milliseconds to check this many nodes, so leaving out fewer isn't worth it.
const least_saving = 2000

// The sets hold the whole package's top-level declarations.
pub type Excerpt {
  hosts: Set<NodeId>,  // the wrappers, and whatever calls one
  kept: Set<NodeId> = Set(),
  stubs: Set<NodeId> = Set(),  // those among them that lose their bodies
}

// Returns none unless it would be less than half of the package.
pub fn Excerpt.of(package: Package, survey: Survey, extent: Extent) -> Excerpt? {
  hosts = survey.wrappers.keys() + survey.calls(package).map(call => call.top)
  var excerpt = Excerpt { hosts: Set.of(hosts) }, pending = hosts, size = 0
  if extent is :wide {
    pending.extend(variables.specs(package).map(spec => spec.top))
  }

  var methods = Methods { by_type: package.methods() }
  while pending.pop() is some(declaration) {
    if excerpt.kept.has(declaration) { continue }
    excerpt.kept.add(declaration)
    var end = Int(declaration.last) + 1
    if extent is :narrow
        and not excerpt.hosts.has(declaration)
        and package.child(declaration, :body) is some(body) {
      excerpt.stubs.add(declaration)
      end = Int(body)
    }

    size += end - Int(declaration)
    if size > min(package.nodes.size / 2, package.nodes.size - least_saving) { return none }
    for at in Int(declaration)..end {
      name = NodeId(at)
      if package.level(name) != :package { continue }
      if name.declaration is some(named) { pending.push(named.top) }
      pending.extend(methods.needed_for(package, name))
    }
  }

  excerpt
}

// A type needs the methods that an interface could ask for. Those are its exported ones, and those
// whose names are in the excerpt.
type Methods {
  by_type: Map<NodeId, List<NodeId>>,
  seen: Set<Text> = Set(),
  waiting: Map<Text, List<NodeId>> = Map(),  // the other methods of the excerpt's types, by name
}

// Returns those that are needed now that the excerpt has a name.
fn Methods.needed_for(edit self, package: Package, name: NodeId) -> List<NodeId> {
  @seen.add(name.text)
  var needed = @waiting.swap_remove(name.text) else []
  for method in @by_type.get(name) else return needed {
    text = package.part(method, :name).text
    if removal.is_exported(text) or @seen.has(text) {
      needed.push(method)
    } else {
      @waiting.get_or_insert(text, []).push(method)
    }
  }

  needed
}

// Returns it as a package of its own, whose unused imports are still there.
pub fn Excerpt.load(self, package: Package, survey: Survey) -> Package {
  var sources = copy package.sources, marks = copy package.marks
  for file, source in package.sources {
    written = code.spliced(0, source.text.size, @cuts(package, survey, file), (start, end) => {
      code.quote_between(package, file, start, end)
    })

    sources[file].text = written.text
    marks[file] = written.marks
  }

  Package { ..Package.load(sources), marks }
}

fn Excerpt.cuts(self, package: Package, survey: Survey, file: Size) -> List<Edit> {
  parts = package.roots[file].children
  needs_imports = parts.any(part => @kept.has(part))
  var edits = List<Edit>()
  for at in 1..parts.size {
    declaration = parts[at]
    if @stubs.has(declaration) {
      // All that matters about its body is whether that has side effects, as a select does.
      keyword = if survey.effects.is_quiet(declaration) { "for" } else { "select" }
      body = package.part(declaration, :body)
      edits.push(code.replacing(package, body, Code("\{ {keyword} \{} }")))
    } else if survey.wrappers.get(declaration)?.refusal is not none {
      // Any directive keeps it refused, even if the cause, such as its recursion, is left out.
      edits.push(code.inserting(file, declaration.start, Code("//go:refused\n")))
    } else if not @kept.has(declaration)
        and not (is_import(package, declaration) and needs_imports) {
      edits.push(Edit { file, start: parts[at - 1].end, end: declaration.end, code: Code() })
    }
  }

  edits
}

fn is_import(package: Package, declaration: NodeId) -> Bool { declaration.text == "import" }

// Returns the code of each declaration in an excerpt's package, from its first part on.
pub fn declarations(package: Package) -> List<Code> {
  package.roots
    .flat_map(root => root.children[1..].filter(part => not is_import(package, part)))
    .map(
      part => code.copy_between(package, part.file, part.children[0].start, part.end, part, Map())
    )
}

// Returns the edits that put such code back in the whole package.
pub fn Excerpt.edits(self, package: Package, declarations: [Code]) -> List<Edit> {
  var edits = List<Edit>()
  for at, original in @kept.keys().sorted() {
    if not @hosts.has(original) { continue }
    start = original.children[0].start
    edits.push(Edit { file: original.file, start, end: original.end, code: declarations[at] })
  }

  edits
}
