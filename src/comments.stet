// Decides what a call's copy gets of its wrapper's comments.
//
// An example gets none, since its last comment tells `go test` whether to run it, and what to
// expect. Its copy is laid out as if the wrapper had never had any.
import ./code { Edit }
import ./examples
import ./golang { Comment }
import ./syntax { NodeId, Package }

// The comments of a wrapper, as one copy of it sees them. All the offsets are in the wrapper's
// file.
pub type Comments { file: Size, are_copied: Bool }

pub fn Comments.of(package: Package, wrapper: NodeId, call: NodeId) -> Comments {
  Comments { file: wrapper.file, are_copied: not examples.contain(package, call) }
}

// Returns those inside a node that the copy gets.
pub fn Comments.inside(self, package: Package, node: NodeId) -> [Comment] {
  from package

  if @are_copied { package.comments_between(@file, node.start, node.end) } else { [] }
}

// Returns the edits that leave the others out of a stretch.
pub fn Comments.cuts(self, package: Package, start: Size, end: Size) -> List<Edit> {
  if @are_copied { [] } else { code.removing_comments(package, @file, start, end) }
}

// Returns what the copy gets of the text between two statements.
pub fn Comments.gap(self, package: Package, first: NodeId, second: NodeId) -> Str {
  from package

  if @are_copied { package.sources[@file].text[first.end..second.start] } else { "" }
}

// Returns the edit that leaves a statement out of the copy. A comment that isn't copied goes with
// it, so that their line isn't left blank.
pub fn Comments.removing(self, package: Package, statement: NodeId) -> Edit {
  if @are_copied { return code.removing(package, statement) }
  code.removing_with_comment(package, statement)
}
