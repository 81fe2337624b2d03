// A checked Go package as one tree, and the ways to get around in it.
import ./golang {
  Comment, Example, Go, Kind, Level, Mode, Problem, Referent, Role, Selection, Shape, Sort, Source,
  Spelling, Type, Typing,
}
import ./marks { Mark }

pub type NodeId = index of Package.nodes

// The other fields are as in golang.SyntaxNode. A node's descendants come right after it.
pub data Node {
  kind: Kind,
  role: Role,
  file: Size,
  start: Size,
  end: Size,
  text: Text,
  parent: NodeId,
  children: List<NodeId>,
  last: NodeId,  // its last descendant, or itself
  top: NodeId,   // the top-level declaration that it's in
  referent: Referent?,
  declaration: NodeId?,  // for a name that this package declares, the name in that declaration
  typing: Typing?,
  selection: Selection?,
  type_arguments: List<Spelling?>,
}

pub data Package {
  sources: List<Source>,
  line_starts: List<List<Size>>,
  comments: List<List<Comment>>,
  marks: List<List<Mark>>,  // for each file, in order
  problems: List<Problem>,
  nodes: List<Node>,
  roots: List<NodeId>,
  types: List<Type>,
  initializers: List<Size>,
  examples: List<Example>,
  names: Map<Text, List<NodeId>>,  // where each name is written, in order
}

// It has no marks. To keep those of a package that was changed, marks.stet loads it.
pub fn Package.load(take sources: List<Source>) -> Package {
  checked = Go.check(sources)
  var nodes = List<Node>(), roots = List<NodeId>(), names = Map<Text, List<NodeId>>()
  nodes.reserve(checked.nodes.size)
  for index, node in checked.nodes {
    id = NodeId(index)
    if node.kind is :file { roots.push(id) } else { nodes[node.parent].children.push(id) }
    if node.kind is :ident { names.get_or_insert(node.text, []).push(id) }
    is_top = node.kind is :file or nodes[node.parent].kind is :file
    nodes.push(Node {
      kind: node.kind,
      role: node.role,
      file: roots.size - 1,
      start: node.start,
      end: node.end,
      text: node.text,
      parent: NodeId(node.parent),
      children: [],
      last: id,
      top: if is_top { id } else { nodes[node.parent].top },
      referent: node.referent,
      declaration: node.referent?.declared_at.map(at => NodeId(at)),
      typing: node.typing,
      selection: node.selection,
      type_arguments: node.type_arguments,
    })
  }

  for index in reverse 0..nodes.size {
    if nodes[index].children.last() is some(child) { nodes[index].last = nodes[Int(child)].last }
  }

  Package {
    line_starts: sources.map(source => line_starts(source.text)),
    marks: sources.map(_ => List<Mark>()),
    sources,
    comments: checked.comments,
    problems: checked.problems,
    nodes,
    roots,
    types: checked.types,
    initializers: checked.initializers,
    examples: checked.examples,
    names,
  }
}

fn line_starts(text: Str) -> List<Size> {
  var starts: List<Size> = [0]
  for at, byte in text.bytes {
    if byte == '\n' { starts.push(at + 1) }
  }

  starts
}

pub fn Package.source(self, node: NodeId) -> Str { @sources[node.file].text[node.start..node.end] }

// Returns a place in the form main.go:3:14, with the column in bytes, as Go's tools give it.
pub fn Package.position(self, file: Size, offset: Size) -> Text {
  starts = @line_starts[file]
  line = starts.partition_point(start => start <= offset)
  "{@sources[file].name}:{line}:{offset - starts[line - 1] + 1}"
}

pub fn Package.rest_of_line(self, node: NodeId) -> Str {
  @sources[node.file].text[node.end..].cut('\n').0
}

// Returns the end of a node, or of the comment that ends its line.
pub fn Package.end_with_comment(self, node: NodeId) -> Size {
  rest = @rest_of_line(node)
  node.end + if rest.trim_start().starts_with("//") { rest.size } else { 0 }
}

pub fn Package.comments_between(self, file: Size, start: Size, end: Size) -> [Comment] {
  all = @comments[file]
  all[
    all.partition_point(comment => comment.start < start)..all.partition_point(
      comment => comment.start < end
    )
  ]
}

pub fn Package.functions(self) -> List<NodeId> {
  @roots.flat_map(root => root.children.filter(child => child.kind is :func_decl))
}

// Returns each type's methods, by the name in its declaration.
pub fn Package.methods(self) -> Map<NodeId, List<NodeId>> {
  var methods = Map<NodeId, List<NodeId>>()
  for function in @functions() {
    receiver = @child(function, :recv) else continue
    methods.get_or_insert(@type_of_receiver(receiver.children[0]), []).push(function)
  }

  methods
}

// Returns the declaration of the type that a receiver names, past any aliases.
fn Package.type_of_receiver(self, holder: NodeId) -> NodeId {
  name = @subtree(@part(holder, :type_expr)).filter(node => node.kind is :ident)[0]
  declaration = name.declaration else panic("a receiver's type is the package's own")
  if declaration.parent.text == "=" { @type_of_receiver(declaration.parent) } else { declaration }
}

pub spec fn Package.is_function(self, node: NodeId) -> Bool {
  @nodes.get(Int(node)) is some(found) and found.kind == :func_decl
}

// Whether a node is a use of a function's name.
pub spec fn Package.is_use_of(self, at: Int, function: NodeId) -> Bool {
  @nodes.get(at) is some(node)
    and node.declaration is some(declaration)
    and Int(declaration) != at
    and @nodes.get(Int(declaration)) is some(name)
    and name.parent == function
    and @is_function(function)
}

// Returns the function whose name a node uses, if it does.
pub fn Package.function_used(self, node: NodeId) -> NodeId? {
  claim every function: NodeId { (result == function) == @is_use_of(Int(node), function) }

  declaration = try node.declaration
  if declaration != node and declaration.parent.kind is :func_decl {
    declaration.parent
  } else {
    none
  }
}

pub fn Package.child(self, node: NodeId, role: Role) -> NodeId? {
  node.children[try node.children.find_where(child => child.role == role)]
}

// Returns a child that Go's grammar requires.
pub fn Package.part(self, node: NodeId, role: Role) -> NodeId {
  @child(node, role) else panic("a {node.kind} has no {role}")
}

pub fn Package.parts(self, node: NodeId, role: Role) -> List<NodeId> {
  node.children.filter(child => child.role == role)
}

// Returns the node and all of its descendants, in order.
pub fn Package.subtree(self, node: NodeId) -> List<NodeId> {
  List.filled_by(Int(node.last) - Int(node) + 1, i => NodeId(Int(node) + i))
}

// Returns the nodes that begin in a stretch of a file, in order.
pub fn Package.nodes_between(self, file: Size, start: Size, end: Size) -> List<NodeId> {
  first = @nodes.partition_point(node => (node.file, node.start) < (file, start))
  after = @nodes.partition_point(node => (node.file, node.start) < (file, end))
  List.filled_by(after - first, i => NodeId(first + i))
}

pub fn Package.contains(self, outer: NodeId, inner: NodeId) -> Bool { outer <= inner <= outer.last }

// Returns the node's ancestors, nearest first, up to its top-level declaration.
pub fn Package.ancestors(self, node: NodeId) -> List<NodeId> {
  var ancestors = List<NodeId>(), at = node
  while at != node.top {
    at = at.parent
    ancestors.push(at)
  }

  ancestors
}

// Returns the function or function literal that a node is directly in.
pub fn Package.function_of(self, node: NodeId) -> NodeId? {
  ancestors = @ancestors(node)
  ancestors[try ancestors.find_where(at => at.kind is :func_decl | :func_lit)]
}

// Returns the statement that a break, a continue or a goto acts on.
pub fn Package.jump_target(self, jump: NodeId) -> NodeId {
  if @child(jump, :label)?.declaration is some(label) { return label.parent.children[1] }
  @nearest_target(jump, jump.text) else panic("a {jump.text} is inside what it acts on")
}

// Returns the statement that a break or a continue with no label would act on, if it were at
// `node`.
pub fn Package.nearest_target(self, node: NodeId, keyword: Str) -> NodeId? {
  @ancestors(node).first_where(outer => {
    outer.kind is :for_stmt | :range_stmt
      or (keyword == "break" and outer.kind is :switch_stmt | :type_switch_stmt | :select_stmt)
  })
}

pub fn Package.without_parens(self, node: NodeId) -> NodeId {
  if node.kind is :paren_expr { @without_parens(@part(node, :x)) } else { node }
}

pub fn Package.without_labels(self, node: NodeId) -> NodeId {
  if node.kind is :labeled_stmt { @without_labels(node.children[1]) } else { node }
}

pub fn Package.with_parens(self, node: NodeId) -> NodeId {
  if node.parent.kind is :paren_expr { @with_parens(node.parent) } else { node }
}

pub fn Package.sort(self, name: NodeId) -> Sort? { name.referent?.sort }
pub fn Package.level(self, name: NodeId) -> Level? { name.referent?.level }
pub fn Package.declares(self, name: NodeId) -> Bool { name.declaration == name }

// Whether a node is a name that refers to something, as the blank one and a package clause's don't.
pub fn Package.is_name(self, node: NodeId) -> Bool {
  node.kind is :ident and node.referent is not none
}

// Whether a name is looked up in the scopes around it, as a field or the Println in fmt.Println
// isn't.
pub fn Package.is_scoped(self, name: NodeId) -> Bool {
  @is_name(name) and name.role is not :sel and @sort(name) != :member
}

// Returns the places inside a node where a name is written.
pub fn Package.mentions(self, name: Str, within_node: NodeId) -> [NodeId] {
  from self

  everywhere = @names.get(name) else return []
  first = everywhere.partition_point(at => at < within_node)
  everywhere[first..everywhere.partition_point(at => at <= within_node.last)]
}

// Returns the names that refer to a declaration, apart from its own.
pub fn Package.uses_of(self, declaration: NodeId) -> List<NodeId> {
  candidates = if @level(declaration) == :local {
    @mentions(declaration.text, declaration.top)
  } else {
    @names[declaration.text][..]
  }

  candidates.filter(name => name != declaration and name.declaration == declaration)
}

// Returns the block, statement or function whose scope a local name is declared in.
pub fn Package.scope_of(self, declaration: NodeId) -> NodeId {
  if @sort(declaration) == :label { return declaration.top }
  for at in @ancestors(declaration) {
    is_signature = at.kind is :func_type and at.parent.kind is :func_decl | :func_lit
    is_body = at.kind is :block_stmt and at.parent.kind is :func_decl | :func_lit
    if is_signature or is_body { return at.parent }

    // Only its parameters are inside.
    if at.kind is :type_spec and declaration.role is :name { continue }
    if at.kind is :block_stmt | :case_clause | :comm_clause | :if_stmt | :for_stmt | :range_stmt
        | :switch_stmt | :type_switch_stmt | :func_type | :type_spec {
      return at
    }
  }

  declaration.top
}

pub fn Package.mode(self, expression: NodeId) -> Mode? { expression.typing?.mode }

pub fn Package.type_of(self, expression: NodeId) -> Size {
  expression.typing?.own_type else panic("a {expression.kind} has no type")
}

pub fn Package.shape(self, expression: NodeId) -> Shape { @types[@type_of(expression)].shape }

// Returns the type of the function that's called, with any type arguments filled in.
pub fn Package.signature(self, call: NodeId) -> read Type { @types[@type_of(@part(call, :fun))] }

// Whether a node is a call of any kind, or a receive. No other expression can change anything.
pub fn Package.is_step(self, node: NodeId) -> Bool {
  node.kind is :call_expr or (node.kind is :unary_expr and node.text == "<-")
}

// Whether a node calls a function or a method, and isn't a conversion or a builtin.
pub fn Package.is_function_call(self, node: NodeId) -> Bool {
  node.kind is :call_expr and @mode(@part(node, :fun)) == :value
}

// Whether an argument or a result is a generic function that gets type arguments from its place.
pub fn Package.is_inferred(self, value: NodeId) -> Bool {
  value.kind is not :call_expr and not value.type_arguments.is_empty()
}

// Returns the name of the builtin function that a node calls, if it calls one.
pub fn Package.builtin_called(self, node: NodeId) -> Str? {
  function = @without_parens(try @child(node, :fun))
  if @mode(function) != :builtin { return none }
  (@child(function, :sel) else function).text
}

// Whether a node calls a function or a method of a standard package that has one of some names.
pub fn Package.calls_library(self, node: NodeId, path: Str, names: [Str]) -> Bool {
  function = @without_parens(@child(node, :fun) else return false)
  name = @child(function, :sel) else function
  name.referent?.path == path and names.has(name.text)
}

// Returns the declaration of the package's function or method that a call names.
pub fn Package.callee(self, call: NodeId) -> NodeId? {
  var function = @without_parens(try @child(call, :fun))
  if function.kind is :index_expr | :index_list_expr {
    function = @without_parens(@part(function, :x))
  }

  declaration = try (@child(function, :sel) else function).declaration
  if declaration.parent.kind is :func_decl { declaration.parent } else { none }
}
