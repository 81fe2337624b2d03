// Gives a file the imports that an expansion needs, and takes away those that it no longer uses.
import ./code { Code, Edit }
import ./directives
import ./golang { Go }
import ./names
import ./syntax { NodeId, Package }

pub data Import { file: Size, path: Text, name: Text }

// Returns a file's import specs. The text of each is the name that it declares.
fn specs_in(package: Package, file: Size) -> List<NodeId> {
  // They come right after the package's name, and a file may have thousands of other declarations.
  declarations = package.roots[file].children[1..]
  count = declarations.partition_point(declaration => declaration.text == "import")
  declarations[..count].flat_map(declaration => declaration.children)
}

fn path_of(package: Package, spec: NodeId) -> Str {
  spec.referent?.path else panic("it was imported")
}

// Returns the import that a file has for a path, or that this round is adding.
pub fn existing(package: Package, added: [Import], file: Size, path: Str) -> Import? {
  for spec in specs_in(package, file) {
    if path_of(package, spec) == path and spec.text is not "_" | "." {
      return Import { file, path, name: spec.text }
    }
  }

  copy added.first_where(other => other.file == file and other.path == path)
}

// Whether a copy of a scoped name needs an ordinary import in a file. A package's name does, and so
// does a name from a dot import that the file doesn't have.
pub fn is_needed_for(package: Package, file: Size, name: NodeId) -> Bool {
  package.level(name) == :imported
    and (package.sort(name) == :package_name or not specs_in(package, file).any(spec => {
      spec.text == "." and path_of(package, spec) == path_of(package, name)
    }))
}

// Returns the name that a standard package declares, which is rand for math/rand/v2.
fn declared_name(path: Str) -> Str {
  (above, some(last)) = path.cut_last('/') else return path
  is_version = last.strip_prefix("v")?.to_u64() is not none
  if is_version { declared_name(above) } else { last }
}

fn is_declared_by(package: Package, name: Str) -> Bool {
  places = package.names.get(name) else return false
  places.any(place => package.is_scoped(place) and package.level(place) == :package)
}

// Returns a new import for the package that `name` refers to or comes from. It's under that name,
// or else the package's own, if that's free.
pub fn new(package: Package, added: [Import], file: Size, name: NodeId) -> Import {
  path = path_of(package, name)
  is_dotted = package.sort(name) != :package_name
  wanted = if is_dotted { declared_name(path) } else { name.text[..] }
  var taken = Set.of(specs_in(package, file).map(spec => spec.text))
  taken.extend(added.filter(other => other.file == file).map(other => other.name))

  // Go doesn't let the package declare the name of an ordinary import, but a dot import has none.
  chosen: Text = if taken.has(wanted) or (is_dotted and is_declared_by(package, wanted)) {
    names.numbered(wanted, other => taken.has(other) or package.names.has(other))
  } else {
    wanted
  }

  Import { file, path, name: chosen }
}

fn spec_code(added: Import) -> Code {
  is_usual = added.path.cut_last('/').1 == added.name or added.path == added.name
  name = if is_usual { Code() } else { Code.name(added.name, :import_of(added.path)) }
  code.joined([name, Code("\"{added.path}\"")], " ")
}

// Returns the edits that add imports to one file. go/format sorts them.
fn additions(package: Package, file: Size, added: [Import]) -> List<Edit> {
  specs = code.joined(added.map(each => spec_code(each)), "\n")
  first = specs_in(package, file).first() else {
    end = package.end_with_comment(package.part(package.roots[file], :name))
    group = if added.size == 1 { specs } else { specs.between("(\n", "\n)") }
    return [code.inserting(file, end, group.between("\n\nimport ", "\n"))]
  }

  declaration = first.parent
  if declaration.end > declaration.children[declaration.children.size - 1].end {
    opening = package.source(declaration).find('(') else panic("it ends with a parenthesis")
    after = declaration.start + opening + 1
    is_own_line = package.sources[file].text[after..].starts_with("\n")
    return [code.inserting(file, after, specs.between("\n", if is_own_line { "" } else { "\n" }))]
  }

  [
    code.inserting(file, first.start, specs.between("(\n", "\n")),
    code.inserting(file, first.end, Code("\n)")),
  ]
}

pub fn adding(package: Package, added: [Import]) -> List<Edit> {
  var edits = List<Edit>()
  for file, group in added.group_by(each => each.file) {
    edits.append(additions(package, file, group))
  }

  edits
}

// Importing these registers something, such as a picture format, so they matter even when unused.
fn registers_something(path: Str) -> Bool {
  path is "expvar" | "net/http/pprof" | "image/gif" | "image/jpeg" | "image/png" | "crypto/md5"
    | "crypto/sha1" | "crypto/sha256" | "crypto/sha512" | "crypto/sha3" | "embed"
}

// Returns those of them that an import brings in.
fn registrars_of(path: Str) -> List<Text> {
  Go.linked_by(path).filter(linked => registers_something(linked))
}

// Returns those that every build will have, whatever becomes of the unused imports.
fn sure_registrars(
  package: Package,
  conditional_files: Set<Text>,
  unused: Set<NodeId>,
) -> Set<Text> {
  var paths = Set<Text>()
  for file, source in package.sources {
    if conditional_files.has(source.name) or source.name.ends_with("_test.go") { continue }
    for spec in specs_in(package, file) {
      if not unused.has(spec) { paths.add(path_of(package, spec)) }
    }
  }

  Set.of(paths.keys().flat_map(path => registrars_of(path)))
}

// Go allows //go:linkname only in a file that imports unsafe.
fn matters_unused(package: Package, sure: Set<Text>, spec: NodeId) -> Bool {
  path = path_of(package, spec)
  registers_something(path)
    or registrars_of(path).any(registrar => not sure.has(registrar))
    or (path == "unsafe" and not directives.linknames(package, spec.file).is_empty())
}

fn unused_specs(package: Package) -> List<NodeId> {
  var unused = List<NodeId>()
  for file, problems in package.problems
      .filter(problem => problem.is_unused_import)
      .group_by(p => p.file) {
    unused.append(specs_in(package, file).filter(spec => {
      problems.any(problem => spec.start <= problem.offset < spec.end)
    }))
  }

  unused
}

// Returns the edits that take out the imports that nothing uses. `conditional_files` has the names
// of those that other builds leave out.
pub fn pruning(package: Package, conditional_files: Set<Text>) -> List<Edit> {
  unused = unused_specs(package)
  if unused.is_empty() { return [] }
  sure = sure_registrars(package, conditional_files, Set.of(unused))
  var edits = List<Edit>()
  for declaration, specs in unused.group_by(spec => spec.parent) {
    kept = specs.filter(spec => matters_unused(package, sure, spec))
    if kept.is_empty() and specs.size == declaration.children.size {
      edits.push(code.removing_with_comment(package, declaration))
      continue
    }

    for spec in specs {
      edits.push(
        if kept.has(spec) {
          code.replacing(package, spec, Code("_ \"{path_of(package, spec)}\""))
        } else {
          code.removing_with_comment(package, spec)
        }
      )
    }
  }

  edits
}
