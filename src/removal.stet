// Decides whether a wrapper can be removed.
import unicode
import ./code { Code, Edit }
import ./directives
import ./golang { Source }
import ./names
import ./syntax { NodeId, Package }

// The words in places that the type checker doesn't look at, each with the name of a file that has
// it.
pub type Unchecked { pub readonly files: Map<Text, Text> }

// `excluded` has the files that aren't part of the package as it's built here.
pub fn Unchecked.of(package: Package, excluded: [Source]) -> Unchecked {
  var files = Map<Text, Text>()
  for source in excluded {
    // Assembly writes a function's name after a middle dot.
    for word in names.words_in(source.text.replace("·", " ")) {
      _ = files.get_or_insert(word, source.name)
    }
  }

  for file, source in package.sources {
    for directive in directives.linknames(package, file) {
      for word in names.words_in(directive.arguments) { _ = files.get_or_insert(word, source.name) }
    }
  }

  Unchecked { files }
}

spec fn is_used(package: Package, function: NodeId) -> Bool {
  any at in 0..package.nodes.size { package.is_use_of(at, function) }
}

pub spec fn may_be_removed(package: Package, unchecked: Unchecked, function: NodeId) -> Bool {
  not is_used(package, function)
    and package.nodes.get(Int(package.part(function, :name))) is some(name)
    and not unchecked.files.has(name.text)
}

// The first place where each function is used.
pub type Usage { first: Map<NodeId, NodeId> }

pub spec fn Usage.describes(self, package: Package) -> Bool {
  every function: NodeId { @first.has(function) == is_used(package, function) }
}

pub fn Usage.of(package: Package) -> Usage {
  claim result.describes(package)

  var first = Map<NodeId, NodeId>()
  for at in 0..package.nodes.size {
    invariant every function: NodeId {
      first.has(function) == any earlier in 0..at { package.is_use_of(earlier, function) }
    }

    function = package.function_used(NodeId(at)) else continue
    _ = first.get_or_insert(function, NodeId(at))
  }

  Usage { first }
}

spec fn is_plain(package: Package, function: NodeId) -> Bool {
  package.child(function, :recv) is none
    and package.nodes.get(Int(package.part(function, :name))) is some(name)
    and not is_exported(name.text)
    and name.text != "init"
    and name.text != "main"
}

pub fn is_exported(name: Str) -> Bool { unicode.is_upper(name.char_list()[0]) }

fn is_in_interface(package: Package, name: NodeId) -> Bool {
  name.role is :names and name.parent.parent.parent.kind is :interface_type
}

// Returns why a function has to stay, or none if nothing can be using it.
pub fn reason_to_keep(
  package: Package,
  usage: Usage,
  unchecked: Unchecked,
  function: NodeId,
) -> Text? {
  proved require usage.describes(package)
  claim if result is none { may_be_removed(package, unchecked, function) }

  // A plain function that isn't exported goes as soon as nothing uses it.
  claim if may_be_removed(package, unchecked, function) and is_plain(package, function) {
    result is none
  }

  name = package.part(function, :name)
  if usage.first.get(function) is some(place) {
    return "it's still used at {package.position(place.file, place.start)}"
  }

  if unchecked.files.get(name.text) is some(file) {
    return "{file} mentions it where that can't be checked"
  }

  is_public = is_exported(name.text)
  if package.child(function, :recv) is not none {
    is_wanted = is_public or package.names[name.text].any(other => is_in_interface(package, other))
    return if is_wanted { "it may be called through an interface" } else { none }
  }

  is_command = package.part(package.roots[function.file], :name).text == "main"
  is_test = package.sources[function.file].name.ends_with("_test.go")
  if name.text == "init" or (is_command and name.text == "main") or (is_test and is_public) {
    return "Go itself calls it"
  }

  if is_public and not is_command { "it's exported, so another package may use it" } else { none }
}

// Returns the edits that take a function out, along with its comment and its own directives.
pub fn removing(package: Package, unchecked: Unchecked, function: NodeId) -> List<Edit> {
  proved require may_be_removed(package, unchecked, function)

  (file, text) = (function.file, package.sources[function.file].text[..])
  var edits = List<Edit>(), kept = Code()
  for directive in directives.above(package, function) {
    is_in_comment = directive.start >= function.start
    if directive.is_for_file() and is_in_comment {
      kept.write("{text[directive.start..directive.end]}\n")
    } else if not directive.is_for_file() and not is_in_comment {
      edits.push(Edit { file, start: directive.start, end: directive.end, code: Code() })
    }
  }

  edits + [Edit { ..code.removing_with_comment(package, function), code: kept }]
}
