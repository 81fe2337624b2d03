// Marks keep what's known about some code that its text doesn't say. They're copied along with it.
//
// Only this module knows where a node's marks sit, and gets them into a package that's loaded
// again.
import ./code { Code, Spliced }
import ./golang { Source }
import ./syntax { NodeId, Package }

pub type Note =
  // A call passes a flag. `operand` is 0 for its receiver, 1 for its first argument, and so on. If
  // there's a setback, the flag has been given up for that reason, and picks no branch.
  | flag(operand: Size, value: Bool, setback: Text?)
  | parameters  // An assignment declares the variables for a wrapper's parameters.
  | ruled_out(wrapper: Text, reason: Text)  // An if has a branch that flags rule out.

// `offset` is in a file, or in a piece of code.
pub type Mark { pub readonly offset: Size, pub readonly note: Note }

// Returns where a node's marks sit, if it's of a kind that can have any.
fn offset_of(package: Package, node: NodeId) -> Size? {
  match node.kind {
    :call_expr => node.end - 1
    :assign_stmt => node.children[0].end
    :if_stmt => node.start
    else => none
  }
}

pub fn Mark.on(package: Package, node: NodeId, take note: Note) -> Mark {
  Mark { offset: offset_of(package, node) else panic("a {node.kind} can't be marked"), note }
}

pub fn Mark.at_start(take note: Note) -> Mark { Mark { offset: 0, note } }
pub fn Mark.with_note(self, take note: Note) -> Mark { Mark { offset: @offset, note } }

// Marks an assignment that's still being written, given the code for its targets.
pub fn mark_assignment(edit targets: List<Code>, take note: Note) {
  targets[0].append(Code.noted(note))
}

pub fn moved(marks: [Mark], distance: Int) -> List<Mark> {
  marks.map(mark => Mark { ..mark, offset: mark.offset + distance })
}

pub fn between(package: Package, file: Size, start: Size, end: Size) -> [Mark] {
  all = package.marks[file]
  later = all[all.partition_point(mark => mark.offset < start)..]
  later[..later.partition_point(mark => mark.offset < end)]
}

pub fn notes(package: Package, node: NodeId) -> List<Note> {
  offset = offset_of(package, node) else return []
  between(package, node.file, offset, offset + 1).map(mark => mark.note)
}

// Each mark comes with its file.
pub fn add(edit package: Package, take added: List<(Size, Mark)>) {
  for (file, mark) in take added { package.marks[file].push(mark) }
  for edit marks in package.marks { marks.sort_by(mark => mark.offset) }
}

// Returns the package with each note on some nodes replaced.
pub fn revised(package: Package, nodes: [NodeId], revise: fn(NodeId, Note) -> Note) -> Package {
  var marks = copy package.marks
  for node in nodes {
    offset = offset_of(package, node) else continue
    file = package.nodes[node].file
    first = between(package, file, 0, offset).size
    for at, mark in between(package, file, offset, offset + 1) {
      marks[file][first + at] = mark.with_note(revise(node, mark.note))
    }
  }

  Package { ..package, marks }
}

// Loads a package again with some of its files replaced. They bring their own marks.
pub fn load_edited(package: Package, files: Map<Size, Spliced>) -> Package {
  var sources = copy package.sources, marks = copy package.marks
  for file, written in files {
    sources[file].text = written.code.text
    marks[file] = written.code.marks
  }

  Package { ..Package.load(sources), marks }
}

// Loads a package again from what go/format made of its files. If that has problems, it has no
// nodes, and so no marks.
pub fn load_formatted(before: Package, take sources: List<Source>) -> Package {
  var formatted = Package.load(sources)
  if not formatted.problems.is_empty() { return formatted }
  for file, marks in before.marks {
    if marks.is_empty() { continue }
    var new_offsets = Map<Size, Size>()
    new_places = places(formatted, file)
    for at, offset in places(before, file) { new_offsets[offset] = new_places[at] }
    formatted.marks[file] = marks.map(mark => Mark { ..mark, offset: new_offsets[mark.offset] })
  }

  formatted
}

// Returns the places in a file that could have marks. go/format neither adds nor drops any.
fn places(package: Package, file: Size) -> List<Size> {
  package.subtree(package.roots[file]).filter_map(node => offset_of(package, node))
}
