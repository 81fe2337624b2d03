// Go source that remembers what each of its names is meant to refer to.
import ./golang { Referent, Spelling }
import ./hazards
import ./marks { Mark, Note }
import ./syntax { Node, NodeId, Package }

// A declaration, named in a way that survives an edit.
pub type Symbol =
  | local(NodeId)                       // by its name in the package before the edit
  | copied(name: NodeId, call: NodeId)  // a wrapper's local name, in the copy made for one call
  | added(name: Text, call: NodeId)     // a variable or a label that an expansion made up
  | package(Text)
  | universe(Text)
  | import_of(path: Text)
  | dot_imported(path: Text, name: Text)
  | qualified(path: Text, name: Text)  // the Println in fmt.Println
  | member(owner: Text?, name: Text)   // With no owner, it's any type argument's field or method.
  | unwritable                         // a type argument that has no name at the call

pub data Mention { offset: Size, name: Text, symbol: Symbol, may_declare: Bool }

// Whether Go looks the name up in the scopes around it, where another could hide it.
pub fn Mention.is_scoped(self) -> Bool { @symbol is not :qualified(..) | :member(..) }

pub type Code {
  pub readonly text: Text = "",
  pub readonly mentions: List<Mention> = [],
  pub readonly steps: List<NodeId> = [],  // the calls and receives that were copied here, in order
  pub readonly hazards: List<Size> = [],  // the offset of each hazard that was copied here
  pub readonly marks: List<Mark> = [],    // those of the nodes that were copied here
}

// Returns code that has no names in it.
pub fn Code.new(take text: Text = "") -> Code { Code { text } }

pub fn Code.name(name: Str, take symbol: Symbol, may_declare: Bool = false) -> Code {
  Code { text: name, mentions: [Mention { offset: 0, name, symbol, may_declare }] }
}

// Returns a mark for whatever is written next.
pub fn Code.noted(take note: Note) -> Code { Code { marks: [Mark.at_start(note)] } }

// These return a name as it's written where it's declared, and where it's used.
pub fn Code.declaring(self) -> Code { @with_declaring(true) }
pub fn Code.referring(self) -> Code { @with_declaring(false) }

fn Code.with_declaring(self, may_declare: Bool) -> Code {
  Code { ..self, mentions: @mentions.map(mention => Mention { ..mention, may_declare }) }
}

pub fn Code.is_empty(self) -> Bool { @text.is_empty() }

// Returns the names in it that a declaration could hide.
pub fn Code.scoped_names(self) -> List<Text> {
  @mentions.filter(mention => mention.is_scoped()).map(mention => mention.name)
}

pub fn Code.write(edit self, text: Str) { @text.add(text) }

// Adds a stretch of a file that has no names in it.
fn Code.write_from(edit self, package: Package, file: Size, start: Size, end: Size) {
  @marks.append(marks.moved(marks.between(package, file, start, end), @text.size - start))
  @text.add(package.sources[file].text[start..end])
}

pub fn Code.append(edit self, other: Code) {
  for mention in other.mentions {
    @mentions.push(Mention { ..mention, offset: @text.size + mention.offset })
  }

  for offset in other.hazards { @hazards.push(@text.size + offset) }
  @marks.append(marks.moved(other.marks, @text.size))
  @steps.extend(other.steps)
  @text.add(other.text)
}

pub fn Code.between(self, before: Str, after: Str) -> Code {
  var code = Code(before)
  code.append(self)
  code.write(after)
  code
}

// Returns statements as a block.
pub fn Code.braced(self) -> Code { joined([Code("\{"), self, Code("}")], "\n") }

pub fn Code.trimmed(self) -> Code {
  removed = @text.size - @text.trim_start().size
  mentions = @mentions.map(mention => Mention { ..mention, offset: mention.offset - removed })
  Code {
    text: @text.trim(),
    mentions,
    steps: @steps,
    hazards: @hazards.map(at => at - removed),
    marks: marks.moved(@marks, -removed),
  }
}

// Returns it for the place of a statement, so that a comment at its end can't swallow what follows.
pub fn Code.ended(self, package: Package, statement: NodeId) -> Code {
  last_line = @text.cut_last('\n').1 else @text
  may_swallow = last_line.contains("//") and not package.rest_of_line(statement).is_blank()
  @between("", if may_swallow { "\n" } else { "" })
}

pub fn Code.has(self, symbol: Symbol) -> Bool { @mentions.any(mention => mention.symbol == symbol) }

// Joins the parts that aren't empty.
pub fn joined(parts: [Code], separator: Str) -> Code {
  var code = Code()
  for part in parts {
    if part.is_empty() { continue }
    if not code.is_empty() { code.write(separator) }
    code.append(part)
  }

  code
}

pub fn assignment(targets: Code, operator: Str, values: Code) -> Code {
  joined([targets, Code(operator), values], " ")
}

// Returns an assignment that has := if any of its targets is new.
pub fn setting(targets: Code, values: Code) -> Code {
  declares = targets.mentions.any(mention => mention.may_declare)
  assignment(targets, if declares { ":=" } else { "=" }, values)
}

pub fn variable(name: Code, type_code: Code) -> Code { joined([Code("var"), name, type_code], " ") }

// Whether a name refers to the declaration that a symbol stands for.
pub spec fn stands_for(symbol: Symbol, name: Node) -> Bool {
  referent = name.referent else return false
  match symbol {
    :local(declaration) => referent.level == :local and name.declaration == declaration
    :package(text) => referent.level == :package and referent.sort != :member and name.text == text
    :universe(text) =>
      referent.level == :universe and referent.sort != :member and name.text == text
    :import_of(path) => referent.sort == :package_name and referent.path == path
    :dot_imported(path, text) | :qualified(path, text) => referent.level == :imported
      and referent.sort != :member
      and referent.path == path
      and name.text == text
    :member(owner, text) =>
      referent.sort == :member and name.text == text and (owner is none or owner == referent.owner)
    :copied(..) | :added(..) | :unwritable => false
  }
}

pub fn symbol_of(package: Package, name: NodeId) -> Symbol {
  claim stands_for(result, package.nodes[name])

  referent = name.referent else panic("{name.text} refers to nothing")
  match referent.level {
    :local => :local(name.declaration else panic("a local name has a declaration"))
    else => outer_symbol(referent, name.text, name.role is :sel)
  }
}

fn outer_symbol(referent: Referent, name: Text, is_selected: Bool) -> Symbol {
  if referent.sort is :member { return :member(owner: referent.owner, name: name) }
  match referent.level {
    :local => panic("{name} isn't from outside its function")
    :package => :package(name)
    :universe => :universe(name)
    :imported if referent.sort is :package_name => :import_of(referent.path)
    :imported if is_selected => :qualified(referent.path, name)
    :imported => :dot_imported(referent.path, name)
  }
}

// Returns one of the type arguments of a call, or of a function that's passed.
pub fn Code.spelled(written: Spelling?, call: NodeId) -> Code {
  spelling = written else return Code.name("_", :unwritable)
  mentions = spelling.names.map(name => {
    symbol: Symbol = match (name.referent.level, name.referent.declared_at) {
      (:local, some(at)) => :local(NodeId(at))
      (:local, none) => :added(name: name.text, call: call)
      else => outer_symbol(name.referent, name.text, name.is_selected)
    }

    Mention { offset: name.offset, name: name.text, may_declare: symbol is :added(..), symbol }
  })

  Code { text: spelling.text, mentions }
}

fn quote_name(package: Package, name: NodeId) -> Code {
  Code.name(name.text, symbol_of(package, name), package.declares(name))
}

// Copies a stretch of a file, with `write_name` giving the code for each scoped name in it.
pub fn rewritten<E>(
  package: Package,
  file: Size,
  start: Size,
  end: Size,
  write_name: fn(NodeId) -> Code fails E,
) -> Code {
  var code = Code(), done = start
  for node in package.nodes_between(file, start, end) {
    if package.is_step(node) and node.end <= end { code.steps.push(node) }
    if hazards.at(package, node) is not none {
      code.hazards.push(code.text.size + node.start - done)
    }

    if not package.is_name(node) { continue }
    code.write_from(package, file, done, node.start)
    code.append(if package.is_scoped(node) { write_name(node) } else { quote_name(package, node) })
    done = node.end
  }

  code.write_from(package, file, done, end)
  code
}

// Copies a stretch of a file as it is.
pub fn quote_between(package: Package, file: Size, start: Size, end: Size) -> Code {
  rewritten(package, file, start, end, name => quote_name(package, name))
}

// Copies it with local names of its own, which `call` sets apart from those of any other copy.
pub fn copy_between(
  package: Package,
  file: Size,
  start: Size,
  end: Size,
  call: NodeId,
  renames: Map<NodeId, Text>,
) -> Code {
  rewritten(package, file, start, end, name => {
    if package.level(name) != :local { return Code.name(name.text, symbol_of(package, name)) }
    declaration = name.declaration else panic("a local name has a declaration")
    text = renames.get(declaration) else name.text
    Code.name(text, :copied(name: declaration, call: call), name == declaration)
  })
}

pub fn quote(package: Package, node: NodeId) -> Code {
  quote_between(package, node.file, node.start, node.end)
}

// Replaces a stretch of a file, or inserts code if the stretch is empty.
pub data Edit { file: Size, start: Size, end: Size, code: Code }

// From `at` on, the new code was copied from `origin` in the old, or was written by an edit there.
data Stretch { at: Size, origin: Size, is_copied: Bool }

// Code with edits made, which can tell where each part of it came from.
pub type Spliced { pub readonly code: Code, stretches: List<Stretch> }

// Makes edits in a stretch of a file. `copied` gives the code between two offsets.
fn Spliced.of(start: Size, end: Size, edits: [Edit], copied: fn(Size, Size) -> Code) -> Spliced {
  var result = Code(), stretches = List<Stretch>(), done = start
  for change in edits.sorted_by(change => (change.start, change.end)) {
    if change.start < done { panic("two edits overlap") }
    stretches.push(Stretch { at: result.text.size, origin: done, is_copied: true })
    result.append(copied(done, change.start))
    stretches.push(Stretch { at: result.text.size, origin: change.start, is_copied: false })
    result.append(change.code)
    done = change.end
  }

  stretches.push(Stretch { at: result.text.size, origin: done, is_copied: true })
  result.append(copied(done, end))
  Spliced { code: result, stretches }
}

// Returns the offset in the old file that one in the new code came from.
pub fn Spliced.origin(self, offset: Size) -> Size {
  stretch = @stretches[@stretches.partition_point(stretch => stretch.at <= offset) - 1]
  if stretch.is_copied { stretch.origin + offset - stretch.at } else { stretch.origin }
}

// Returns each of the files that some edits are in, with those made.
pub fn edited_files(package: Package, edits: [Edit]) -> Map<Size, Spliced> {
  claim every change in edits { result.has(change.file) }

  var files = Map<Size, Spliced>()
  for file, file_edits in edits.group_by(change => change.file) {
    files[file] = Spliced.of(0, package.sources[file].text.size, file_edits, (start, end) => {
      quote_between(package, file, start, end)
    })
  }

  files
}

// Returns a stretch of a file with edits made, as in Spliced.of.
pub fn spliced(start: Size, end: Size, edits: [Edit], copied: fn(Size, Size) -> Code) -> Code {
  Spliced.of(start, end, edits, copied).code
}

// Does that for what's inside a block's braces.
pub fn inside(
  package: Package,
  block: NodeId,
  edits: [Edit],
  copied: fn(Size, Size) -> Code,
) -> Code {
  spliced(block.start + 1, block.end - 1, edits, copied).trimmed()
}

// Returns an edit that adds a mark, and no text.
pub fn marking(file: Size, mark: Mark) -> Edit {
  inserting(file, mark.offset, Code.noted(mark.note))
}

pub fn replacing(package: Package, node: NodeId, take code: Code) -> Edit {
  Edit { file: node.file, start: node.start, end: node.end, code }
}

pub fn inserting(file: Size, at: Size, take code: Code) -> Edit {
  Edit { file, start: at, end: at, code }
}

// Removes a statement, along with its line if that leaves the line blank.
pub fn removing(package: Package, node: NodeId) -> Edit { removing_up_to(package, node, node.end) }

// Removes a declaration in the same way, with any comment on the rest of its line.
pub fn removing_with_comment(package: Package, node: NodeId) -> Edit {
  // Comments between it and its semicolon go too, or that would be left on its own.
  text = package.sources[node.file].text
  var end = node.end
  for comment in package.comments_between(node.file, node.end, text.size) {
    if not text[end..comment.start].is_blank() { break }
    end = comment.end
    if text[end..].trim_start().starts_with(";") { return removing_up_to(package, node, end) }
  }

  removing_up_to(package, node, package.end_with_comment(node))
}

// Removes the comments in a stretch of a file, along with the lines that they have to themselves.
pub fn removing_comments(package: Package, file: Size, start: Size, end: Size) -> List<Edit> {
  text = package.sources[file].text[..end]
  package.comments_between(file, start, end).map(comment => {
    if is_alone(text, comment.start, comment.end) {
      return Edit { file, start: comment.start, end: comment.end + 1, code: Code() }
    }

    // To Go, a comment is a line break if it has one, and otherwise a space.
    space = if text[comment.start..comment.end].has('\n') { "\n" } else { " " }
    Edit { file, start: comment.start, end: comment.end, code: Code(space) }
  })
}

// Whether a stretch of some text has its lines to itself.
fn is_alone(text: Str, start: Size, end: Size) -> Bool {
  text[..start].trim_chars(ascii_set(" \t")).ends_with("\n") and text[end..].starts_with("\n")
}

// Removes a statement's label, up to whatever follows its colon.
pub fn removing_label(package: Package, labeled: NodeId) -> Edit {
  rest = package.source(labeled).cut(':').1 else panic("a label has one")
  Edit {
    file: labeled.file,
    start: labeled.start,
    end: labeled.end - rest.trim_start().size,
    code: Code(),
  }
}

fn removing_up_to(package: Package, node: NodeId, end: Size) -> Edit {
  text = package.sources[node.file].text

  // A semicolon may follow a statement or a declaration, but not stand alone among declarations.
  rest = text[end..].bytes
  after = rest.skip(0, ascii_set(" \t"))
  ending_size = if is_alone(text, node.start, end) {
    1
  } else if rest.get(after) == ';' {
    after + 1
  } else {
    0
  }

  Edit { file: node.file, start: node.start, end: end + ending_size, code: Code() }
}
