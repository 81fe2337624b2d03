// The //go: comments, which go/types ignores and Go's compiler doesn't.
import ./golang { Comment }
import ./syntax { NodeId, Package }

// `name` is the noinline in //go:noinline.
pub data Directive { start: Size, end: Size, name: Str, arguments: Str }

fn among(package: Package, file: Size, comments: [Comment]) -> List<Directive> {
  from package

  var found = List<Directive>()
  for comment in comments {
    text =
      package.sources[file].text[comment.start..comment.end].strip_prefix("//go:") else continue
    (name, arguments) = text.cut(' ')
    found.push(Directive {
      start: comment.start,
      end: comment.end,
      name,
      arguments: arguments else "",
    })
  }

  found
}

// Returns a file's //go:linkname directives.
pub fn linknames(package: Package, file: Size) -> List<Directive> {
  among(package, file, package.comments[file]).filter(directive => directive.name == "linkname")
}

// Returns those since the declaration before a function, whether or not they're in its doc comment.
pub fn above(package: Package, function: NodeId) -> List<Directive> {
  siblings = function.parent.children
  previous = siblings[siblings.partition_point(sibling => sibling < function) - 1]
  (start, end) = (package.end_with_comment(previous), function.children[0].start)
  among(package, function.file, package.comments_between(function.file, start, end))
}

// Whether it means the same wherever it is. The others are about the declaration below them.
pub fn Directive.is_for_file(self) -> Bool {
  @name is "generate" | "linkname" | "cgo_import_dynamic" | "cgo_ldflag"
}

// Whether its function's code would do something else inside another function.
pub fn Directive.changes_calls(self) -> Bool {
  not @is_for_file() and @name is not "noinline" | "nosplit" | "fix"
}
