// Decides whether a wrapper can be removed.
import unicode
import ./golang { Source }
import ./names
import ./syntax { NodeId, Package }

// The words in places that the type checker doesn't look at, each with the name of a file that has
// it.
pub type Unchecked { files: Map<Text, Text> }

// `excluded` has the files that aren't part of the package as it's built here.
pub fn Unchecked.of(package: Package, excluded: [Source]) -> Unchecked {
  var files = Map<Text, Text>()
  for source in excluded {
    // Assembly writes a function's name after a middle dot.
    for word in names.words_in(source.text.replace("·", " ")) {
      _ = files.get_or_insert(word, source.name)
    }
  }

  for file, source in package.sources {
    for comment in package.comments[file] {
      directive =
        source.text[comment.start..comment.end].strip_prefix("//go:linkname ") else continue
      for word in names.words_in(directive) { _ = files.get_or_insert(word, source.name) }
    }
  }

  Unchecked { files }
}

fn is_in_interface(package: Package, name: NodeId) -> Bool {
  name.role is :names and name.parent.parent.parent.kind is :interface_type
}

// Returns why a function has to stay, or none if nothing can be using it.
pub fn reason_to_keep(package: Package, unchecked: Unchecked, function: NodeId) -> Text? {
  name = package.part(function, :name)
  if package.uses_of(name).first() is some(usage) {
    return "it's still used at {package.position(usage.file, usage.start)}"
  }

  if unchecked.files.get(name.text) is some(file) {
    return "{file} mentions it where that can't be checked"
  }

  is_exported = unicode.is_upper(name.text.char_list()[0])
  if package.child(function, :recv) is not none {
    is_wanted =
      is_exported or package.names[name.text].any(other => is_in_interface(package, other))
    return if is_wanted { "it may be called through an interface" } else { none }
  }

  is_command = package.part(package.roots[function.file], :name).text == "main"
  is_test = package.sources[function.file].name.ends_with("_test.go")
  if name.text == "init" or (is_command and name.text == "main") or (is_test and is_exported) {
    return "Go itself calls it"
  }

  if is_exported and not is_command { "it's exported, so another package may use it" } else { none }
}
