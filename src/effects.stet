// Works out what evaluating each piece of the package can do.
import ./golang { Shape }
import ./syntax { NodeId, Package }

// From the most harmless to the least.
pub type Purity =
  | fixed  // It can't panic, and no call can change its value.
  | reads  // It may panic, or read something that a call could change.
  | acts   // It may change something.

pub fn stronger(a: Purity, b: Purity) -> Purity {
  if Int(a) >= Int(b) { a } else { b }
}

// The sets hold declarations. A variable is assigned or addressed if any part of it is.
pub type Effects {
  assigned: Set<NodeId> = Set(),
  addressed: Set<NodeId> = Set(),
  captured: Set<NodeId> = Set(),
  quiet_functions: Set<NodeId> = Set(),  // those whose bodies don't act
  purities: List<Purity> = [],
}

// Returns the largest expression around a variable's name that may be stored inside it.
fn whole_place(package: Package, place: NodeId) -> NodeId {
  is_inside = place.role is :x and match place.parent.kind {
    :paren_expr => true
    :selector_expr =>
      place.parent.selection is some(s) and not s.is_method and not s.follows_pointer
    :index_expr => package.shape(place) is :array | :parameter
    else => false
  }

  if is_inside { whole_place(package, place.parent) } else { place }
}

fn is_target(package: Package, place: NodeId) -> Bool {
  match place.parent.kind {
    :assign_stmt => place.role is :lhs
    :inc_dec_stmt => true
    :range_stmt => place.role is :key | :value
    else => false
  }
}

fn has_address_taken(package: Package, place: NodeId) -> Bool {
  place.role is :x and match place.parent.kind {
    :unary_expr => place.parent.text == "&"
    :slice_expr => package.shape(place) is :array | :parameter
    :selector_expr => {
      place.parent.selection is some(s) and s.adjustment is :address and not s.follows_pointer
    }
    else => false
  }
}

// These say what a mention of a variable does to it, or to a part of it.
pub fn is_assigned_at(package: Package, name: NodeId) -> Bool {
  is_target(package, whole_place(package, name))
}

pub fn is_addressed_at(package: Package, name: NodeId) -> Bool {
  has_address_taken(package, whole_place(package, name))
}

// Whether a mention of a variable keeps Go from calling it "declared and not used".
pub fn counts_as_use(package: Package, name: NodeId) -> Bool {
  place = package.with_parens(name)
  not is_target(package, place)
}

// The only nodes in which Go runs nothing: a function literal, a constant, a type, and a question
// to package unsafe about a type's layout. The claims use this and not is_evaluated_inside, so that
// one slip can't change both them and the code.
spec fn runs_nothing(package: Package, node: NodeId) -> Bool {
  package.nodes.get(Int(node)) is some(found)
    and (found.kind == :func_lit
      or found.typing?.mode is some(:constant | :type_expr)
      or (found.kind == :call_expr
        and package.builtin_called(node) is some("Sizeof" | "Alignof" | "Offsetof")))
}

// Whether a node is a channel operation, a go or defer statement, a loop over an iterator, or a
// call to anything but one of the `quiet` functions. Assignments and builtins aren't counted here.
spec fn is_action(package: Package, quiet: Set<NodeId>, node: NodeId) -> Bool {
  Int(node) < package.nodes.size
    and not runs_nothing(package, node)
    and match package.nodes[node].kind {
      :send_stmt | :select_stmt | :go_stmt | :defer_stmt => true
      :unary_expr => package.nodes[node].text == "<-"
      :range_stmt => package.shape(package.part(node, :x)) is :channel | :function | :parameter
      :call_expr => {
        package.is_function_call(node)
          and not (package.callee(node) is some(callee) and quiet.has(callee))
      }
      else => false
    }
}

// Whether none of the functions has an action in it, so that they call only each other.
spec fn are_quiet(package: Package, quiet: Set<NodeId>) -> Bool {
  every function in quiet {
    Int(function) < package.nodes.size and every node: NodeId {
      if function <= node <= package.nodes[function].last { not is_action(package, quiet, node) }
    }
  }
}

// Whether a node is marked as acting if it's an action, or if it evaluates a child that's marked.
spec fn is_marked(package: Package, quiet: Set<NodeId>, purities: [Purity], node: NodeId) -> Bool {
  purities[Int(node)] == :acts
    or runs_nothing(package, node)
    or (not is_action(package, quiet, node) and every child in package.nodes[node].children {
      if child > node { purities.get(Int(child)) != :acts }
    })
}

spec fn Effects.misses_no_action(self, package: Package) -> Bool {
  are_quiet(package, @quiet_functions)
    and @purities.size == package.nodes.size
    and every node: NodeId {
      if Int(node) < package.nodes.size { is_marked(package, @quiet_functions, @purities, node) }
    }
}

// `conditional_files` has the names of those that other builds leave out.
pub fn Effects.of(package: Package, conditional_files: Set<Text> = Set()) -> Effects {
  claim result.misses_no_action(package)

  var effects = Effects {}
  for name: NodeId, node in package.nodes {
    declaration = node.declaration else continue
    if package.sort(name) != :variable or package.level(name) != :local { continue }
    effects.note_variable(package, name, declaration)
  }

  effects.find_quiet_functions(package, conditional_files)
  effects.purities = effects.all_purities(package)
  effects
}

fn Effects.has_no_action(self, package: Package, function: NodeId) -> Bool {
  claim if result {
    Int(function) < package.nodes.size and every node: NodeId {
      if function <= node <= package.nodes[function].last {
        not is_action(package, @quiet_functions, node)
      }
    }
  }

  for at in Int(function)..Int(function.last) + 1 {
    if @own_purity(package, NodeId(at)) is :acts { return false }
  }

  true
}

// A wrapper around a quiet function is quiet too, so this may take a pass for each layer.
fn Effects.find_quiet_functions(edit self, package: Package, conditional_files: Set<Text>) {
  proved require are_quiet(package, @quiet_functions)
  claim are_quiet(package, @quiet_functions)

  // Another build may have a function of the same name that does act.
  var others = package.functions().filter(function => {
    package.child(function, :body) is not none
      and not conditional_files.has(package.sources[function.file].name)
  })

  loop {
    for function in others {
      if @has_no_action(package, function) { @quiet_functions.add(function) }
    }

    if others.all(function => not @quiet_functions.has(function)) { return }
    others.retain(function => not @quiet_functions.has(function))
  }
}

fn Effects.all_purities(self, package: Package) -> List<Purity> {
  claim result.size == package.nodes.size
  claim every node: NodeId {
    if Int(node) < package.nodes.size { is_marked(package, @quiet_functions, result, node) }
  }

  var purities = List.filled(package.nodes.size, Purity.fixed)
  for index in reverse 0..package.nodes.size {
    invariant every done: NodeId {
      if index <= Int(done) < package.nodes.size {
        is_marked(package, @quiet_functions, purities, done)
      }
    }

    node = NodeId(index)
    if not is_evaluated_inside(package, node) { continue }
    var purity = @own_purity(package, node)
    for at, child in node.children {
      invariant if purity != :acts {
        not is_action(package, @quiet_functions, node)
          and every i in 0..at { purities.get(Int(package.nodes[node].children[i])) != :acts }
      }

      purity = stronger(purity, purities[Int(child)])
    }

    purities[index] = purity
  }

  purities
}

// Whether evaluating a node evaluates its children.
pub fn is_evaluated_inside(package: Package, node: NodeId) -> Bool {
  claim result == not runs_nothing(package, node)

  node.kind is not :func_lit
    and package.mode(node) is not some(:constant | :type_expr)
    and not is_size(package, node)
}

// These never evaluate their operands, even in generic code, where they aren't constants.
pub fn is_size(package: Package, node: NodeId) -> Bool {
  node.kind is :call_expr
    and package.builtin_called(node) is some("Sizeof" | "Alignof" | "Offsetof")
}

// Whether an expression may be an array that's wanted only for its length, which its type gives.
pub fn is_only_measured(package: Package, node: NodeId) -> Bool {
  is_measured = match node.parent.kind {
    :call_expr => node.role is :args and package.builtin_called(node.parent) is some("len" | "cap")
    :range_stmt =>
      node.role is :x and package.parts(node.parent, :value).all(value => value.text == "_")
    else => false
  }

  is_measured and package.shape(node) is :array | :array_pointer | :parameter
}

fn Effects.note_variable(edit self, package: Package, name: NodeId, declaration: NodeId) {
  if name == declaration {
    // A return statement assigns to the named results. Before Go 1.22, each turn of a range assigns
    // to the variables that it declares.
    if name.parent.parent.role is :results or name.parent.kind is :range_stmt {
      @assigned.add(declaration)
    }

    return
  }

  if is_assigned_at(package, name) { @assigned.add(declaration) }
  if is_addressed_at(package, name) { @addressed.add(declaration) }
  if package.function_of(name) != package.function_of(declaration) { @captured.add(declaration) }
}

// Whether a local variable can be changed, or be seen, by anything but a read in its own function.
pub fn Effects.has_identity(self, declaration: NodeId) -> Bool {
  @assigned.has(declaration) or @escapes(declaration)
}

// Whether a local variable keeps the value that it began with.
pub fn Effects.is_steady(self, declaration: NodeId) -> Bool {
  not @assigned.has(declaration) and not @addressed.has(declaration)
}

pub fn Effects.escapes(self, declaration: NodeId) -> Bool {
  @addressed.has(declaration) or @captured.has(declaration)
}

// Whether a call could change or see the variable that a name refers to while it's being changed.
fn Effects.is_shared(self, package: Package, name: NodeId) -> Bool {
  if package.sort(name) != :variable { return false }
  if package.level(name) != :local { return true }
  declaration = name.declaration else panic("a local variable has a declaration")
  @addressed.has(declaration) or (@captured.has(declaration) and @assigned.has(declaration))
}

// Whether an assignment to `target` is one that only its own function can see.
fn Effects.is_private(self, package: Package, target: NodeId) -> Bool {
  var root = target
  while package.child(root, :x) is some(inner) {
    // A type parameter may stand for an array, but also for a slice, a map or a pointer.
    if root.kind is :index_expr and package.shape(inner) is :parameter { return false }
    root = inner
  }

  root.kind is :ident
    and whole_place(package, root) == target
    and (package.declares(root) or not @is_shared(package, root))
}

pub fn Effects.is_quiet(self, function: NodeId) -> Bool { @quiet_functions.has(function) }

// What a node and its children can do.
pub fn Effects.purity(self, node: NodeId) -> Purity { @purities[Int(node)] }

// Whether an unwanted value can be left out, since it does nothing and names nothing local. T{} and
// errDown can.
pub fn Effects.can_be_omitted(self, package: Package, expression: NodeId) -> Bool {
  (expression.kind is :ident or @purity(expression) is :fixed)
    and package.subtree(expression).all(name => package.level(name) != :local)
}

// Whether an expression has no side effect and can't panic, though it may read what others change.
pub fn Effects.is_harmless(self, package: Package, expression: NodeId) -> Bool {
  if @purity(expression) is :fixed { return true }
  only_looks = match expression.kind {
    :ident => true
    :call_expr => package.builtin_called(expression) is some("len" | "cap")
    :index_expr => {
      package.shape(package.part(expression, :x)) is :map
        and package.shape(expression.children[1]) is :boolean | :integer | :string | :pointer
    }
    else => false
  }

  (only_looks or @own_purity(package, expression) is :fixed)
    and expression.children.all(child => @is_harmless(package, child))
}

// Returns the calls and receives inside an expression that may change something, in the order that
// they're written.
pub fn Effects.actions_inside(self, package: Package, expression: NodeId) -> List<NodeId> {
  var actions = List<NodeId>(), at = Int(expression) + 1
  while at <= Int(expression.last) {
    node = NodeId(at)
    is_acting = @purity(node) is :acts
    if is_acting and @own_purity(package, node) is :acts { actions.push(node) }
    at = if is_acting { at + 1 } else { Int(node.last) + 1 }
  }

  actions
}

// What a node can do, apart from what its children do.
pub fn Effects.own_purity(self, package: Package, node: NodeId) -> Purity {
  claim if is_action(package, @quiet_functions, node) { result == :acts }

  if not is_evaluated_inside(package, node) { return :fixed }
  match node.kind {
    :ident => {
      is_read = not package.declares(node) and @is_shared(package, node)
      reads_if(is_read and not has_address_taken(package, whole_place(package, node)))
    }
    :selector_expr => {
      selection = node.selection else return :fixed
      reads_if(selection.follows_pointer or (selection.is_method and node.role is not :fun))
    }
    :index_expr => reads_if(package.shape(package.part(node, :x)) is not :function)
    :star_expr | :slice_expr | :type_assert_expr | :for_stmt | :branch_stmt => :reads
    :composite_lit => reads_if(package.shape(node) is :map | :parameter)
    :unary_expr => if node.text == "<-" { :acts } else { :fixed }
    :binary_expr => reads_if(may_panic(package, node))
    :switch_stmt => {
      reads_if(package.child(node, :tag) is some(tag) and may_be_incomparable(package, tag))
    }
    :call_expr => @call_purity(package, node)
    :send_stmt | :go_stmt | :defer_stmt | :select_stmt => :acts
    :range_stmt if package.shape(package.part(node, :x)) is :channel | :function | :parameter =>
      :acts
    :assign_stmt | :inc_dec_stmt | :range_stmt => {
      if node.children.any(child => is_target(package, child) and not @is_private(package, child)) {
        return :acts
      }

      reads_if(node.kind is :range_stmt or node.text is "/=" | "%=" | "<<=" | ">>=")
    }
    else => :fixed
  }
}

fn reads_if(condition: Bool) -> Purity {
  if condition { :reads } else { :fixed }
}

fn may_panic(package: Package, operation: NodeId) -> Bool {
  right = package.part(operation, :y)
  if package.mode(right) is some(:constant | :nil) { return false }
  match operation.text {
    "/" | "%" | "<<" | ">>" => package.shape(right) is not :float
    "==" | "!=" => may_be_incomparable(package, right)
    else => false
  }
}

// Comparing two interfaces panics if they hold something like a slice.
fn may_be_incomparable(package: Package, value: NodeId) -> Bool {
  package.shape(value) is :interface | :structure | :array | :parameter
}

fn Effects.call_purity(self, package: Package, call: NodeId) -> Purity {
  if package.is_function_call(call) {
    is_quiet = package.callee(call) is some(callee) and @quiet_functions.has(callee)
    return if is_quiet { :reads } else { :acts }
  }

  name = package.builtin_called(call)
    else return reads_if(package.shape(package.part(call, :args)) is :slice | :parameter)

  match name {
    "len" | "cap" =>
      reads_if(package.shape(package.part(call, :args)) is :map | :channel | :parameter)
    "new" | "min" | "max" | "complex" | "real" | "imag" => :fixed
    "make" => :reads
    else => :acts
  }
}

pub fn is_logical(package: Package, node: NodeId) -> Bool {
  node.kind is :binary_expr and node.text is "&&" | "||"
}

pub fn is_receive(package: Package, node: NodeId) -> Bool {
  node.kind is :unary_expr and node.text == "<-"
}

// Whether Go promises to finish an expression before any call to its right. It doesn't promise that
// for a plain read, and `count + bump()` really does read count last.
pub fn is_sequenced(package: Package, node: NodeId) -> Bool {
  package.is_function_call(node) or is_receive(package, node) or is_logical(package, node)
}

// Go leaves the order of other expressions open. Its compiler does these in turn with the calls, so
// a program may depend on that. It does the rest last, as it reads variables.
pub fn is_done_in_turn(package: Package, node: NodeId) -> Bool {
  if is_sequenced(package, node) or package.builtin_called(node) is not none { return true }
  if is_boxed(package, node) and not is_place(package, node) { return true }
  match node.kind {
    :slice_expr => true
    :composite_lit => package.shape(node) is :map | :parameter
    :type_assert_expr => node.typing is not none and not is_one_pointer(package.shape(node))
    :call_expr =>
      package.shape(node) is :slice and package.shape(package.part(node, :args)) is :string
    else => false
  }
}

// Whether a value is put in an interface by way of a copy, which the compiler makes at once.
pub fn is_boxed(package: Package, node: NodeId) -> Bool {
  typing = node.typing else return false
  is_converted = node.role is :args and package.mode(package.part(node.parent, :fun)) == :type_expr
  wanted = if is_converted { package.type_of(node.parent) } else { typing.wanted else return false }
  package.types[wanted].shape is :interface
    and package.shape(node) is not :integer | :float | :string | :slice | :interface
}

// Whether a value that was put in an interface still has to be, once nothing uses it. Only then
// does the compiler make its reads before the calls to its right, which can decide whether there's
// a panic. `later` has the purity of each value to its right.
pub fn needs_interface_unused(has_loose_read: Bool, later: [Purity]) -> Bool {
  has_loose_read and later.has(:acts)
}

// Whether an expression is a variable, or a part of one.
fn is_place(package: Package, node: NodeId) -> Bool {
  match node.kind {
    :ident | :star_expr => true
    :paren_expr => is_place(package, package.part(node, :x))
    :selector_expr => node.selection?.is_method != true
    :index_expr => package.shape(package.part(node, :x)) is not :map
    else => false
  }
}

fn is_one_pointer(shape: Shape) -> Bool {
  shape is :pointer | :array_pointer | :map | :channel | :function
}

// Whether an expression reads something outside all of its sequenced parts. `is_loose_name` says
// whether a name stands for another expression that does.
pub fn Effects.has_loose_read(
  self,
  package: Package,
  expression: NodeId,
  is_loose_name: fn(NodeId) -> Bool,
) -> Bool {
  if not is_evaluated_inside(package, expression) or is_sequenced(package, expression) {
    return false
  }

  @own_purity(package, expression) is not :fixed
    or (expression.kind is :ident and is_loose_name(expression))
    or expression.children.any(child => @has_loose_read(package, child, is_loose_name))
}

// Whether something to the right of an expression could act before a read in that expression's
// place.
pub fn Effects.may_be_overtaken(self, package: Package, expression: NodeId) -> Bool {
  var at = expression
  for outer in package.ancestors(expression) {
    if is_logical(package, outer) or not evaluates_together(package, outer) { return false }
    if outer.children.any(sibling => sibling > at and @purity(sibling) is :acts) { return true }
    if is_sequenced(package, outer) { return false }
    at = outer
  }

  false
}

// Whether a node is an expression, or a statement that holds nothing but expressions.
pub fn evaluates_together(package: Package, node: NodeId) -> Bool {
  match node.kind {
    :func_lit => false
    :key_value_expr | :type_assert_expr | :value_spec | :expr_stmt | :send_stmt | :inc_dec_stmt
      | :assign_stmt | :go_stmt | :defer_stmt | :return_stmt => true
    else => node.typing is not none
  }
}
