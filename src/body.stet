// What a wrapper's declaration says, and when its body uses each parameter.
import ./arguments { Use }
import ./effects { Effects }
import ./syntax { NodeId, Package }

// A parameter or a result. Its name is none if it's blank or left out.
pub data Field { name: NodeId?, type_expr: NodeId }

pub data Parameter { field: Field, mentions: List<NodeId>, usages: List<Use> }

pub data Body {
  declaration: NodeId,
  block: NodeId,
  type_parameters: List<NodeId>,  // its own, or those of its receiver's type
  parameters: List<Parameter>,    // A method's receiver comes first.
  results: List<Field>,
  returns: List<NodeId>,  // its own, and not those of function literals
  has_escaping_result: Bool,  // A pointer or a closure can see one of its named results.
  has_escaping_loop_variable: Bool,  // The same goes for a variable that a loop declares.
  returns_in_iterator: Bool,  // A return is in a loop over a function, which then goes on running.
  free_names: List<NodeId>,  // the names in it that refer to something outside it
}

fn fields_of(package: Package, list: NodeId?) -> List<Field> {
  var fields = List<Field>()
  for field in (list else return fields).children {
    type_expr = package.part(field, :type_expr)
    names = package.parts(field, :names)
    if names.is_empty() { fields.push(Field { name: none, type_expr }) }
    for name in names { fields.push(Field { name: name.declaration, type_expr }) }
  }

  fields
}

fn is_in_iterator(package: Package, statement: NodeId) -> Bool {
  package.ancestors(statement).any(outer => {
    outer.kind is :range_stmt and package.shape(package.part(outer, :x)) is :function | :parameter
  })
}

pub fn Body.of(package: Package, effects: Effects, declaration: NodeId) -> Body {
  block = package.part(declaration, :body)
  signature = package.part(declaration, :type_expr)
  returns = package.subtree(block).filter(node => {
    node.kind is :return_stmt and package.function_of(node) == declaration
  })

  timeline = Timeline.of(package, effects, block, returns.first())
  fields = fields_of(package, package.child(declaration, :recv))
    + fields_of(package, package.child(signature, :params))
  parameters = fields.map(field => {
    mentions = field.name.map(name => package.uses_of(name)) else []
    Parameter { field, usages: mentions.map(name => timeline.usage(package, name)), mentions }
  })

  free_names = package.subtree(declaration).filter(name => {
    package.is_scoped(name) and package.level(name) != :local and not package.declares(name)
  })

  type_parameters = match package.child(declaration, :recv) {
    some(receiver) => {
      names = package.subtree(package.part(receiver.children[0], :type_expr))
        .filter(node => node.kind is :ident)
      copy names[1..]
    }
    none => package.child(signature, :type_params)
        .map(list => list.children.flat_map(field => package.parts(field, :names)))
      else []
  }

  results = fields_of(package, package.child(signature, :results))
  has_escaping_result = results.any(result => result.name is some(name) and effects.escapes(name))
  Body {
    declaration,
    block,
    type_parameters,
    parameters,
    results,
    returns,
    has_escaping_result,
    has_escaping_loop_variable: package.subtree(block).any(name => {
      effects.escapes(name) and package.scope_of(name).kind is :for_stmt | :range_stmt
    }),
    returns_in_iterator: returns.any(statement => is_in_iterator(package, statement)),
    free_names,
  }
}

// Whether one of its returns gives its results by way of their variables. It does if it's bare, or
// if something else can see them.
pub fn Body.returns_variables(self, package: Package, exit: NodeId) -> Bool {
  exit.children.is_empty() or @has_escaping_result
}

// Whether the body has no return statement, apart from one at its very end.
pub fn Body.is_straight(self, package: Package) -> Bool {
  @returns.all(statement => statement == @block.children.last())
}

// Where a block does things that an argument mustn't be moved past.
pub type Timeline {
  block: NodeId,
  actions: List<NodeId>,
  reads: List<NodeId>,
  first_exit: NodeId?,
  has_goto: Bool,
}

// `first_exit` is the first statement that could skip the rest of the block.
pub fn Timeline.of(
  package: Package,
  effects: Effects,
  block: NodeId,
  first_exit: NodeId?,
) -> Timeline {
  function = package.function_of(block)
  nodes = package.subtree(block).filter(node => package.function_of(node) == function)
  Timeline {
    block,
    actions: nodes.filter(node => effects.own_purity(package, node) is :acts),
    reads: nodes.filter(node => effects.own_purity(package, node) is :reads),
    first_exit,
    has_goto: nodes.any(node => node.kind is :branch_stmt and node.text == "goto"),
  }
}

// Returns the whole expression or simple statement that a node is evaluated as part of.
pub fn unit_of(package: Package, node: NodeId) -> NodeId {
  if effects.evaluates_together(package, node.parent) {
    unit_of(package, node.parent)
  } else {
    node
  }
}

// Go evaluates the array in len(a) or `for i := range a` only while there's a call in it. This
// returns such an array around a node, if there is one.
pub fn measured_array(package: Package, node: NodeId) -> NodeId? {
  unit = unit_of(package, node)
  ([node] + package.ancestors(node)).first_where(
    at => at >= unit and effects.is_only_measured(package, at)
  )
}

// Returns the nearest node around an operand that may need its value before Go goes any further.
fn reader_of(package: Package, node: NodeId) -> NodeId {
  is_put_off = node.kind is :ident | :paren_expr | :unary_expr | :binary_expr | :selector_expr
    | :index_expr | :star_expr | :key_value_expr
  if is_put_off
      and not effects.is_sequenced(package, node)
      and not effects.is_boxed(package, node)
      and effects.evaluates_together(package, node.parent) {
    reader_of(package, node.parent)
  } else {
    node
  }
}

pub fn Timeline.usage(self, package: Package, name: NodeId) -> Use {
  unit = unit_of(package, name)
  var repeated: NodeId? = if @has_goto { @block } else { none }, inner = name
  for outer in package.ancestors(name) {
    if outer == @block { break }
    is_loop = match outer.kind {
      :for_stmt => inner.role is not :init
      :range_stmt => inner.role is not :x
      :func_lit => true
      else => false
    }

    if is_loop and not @has_goto { repeated = outer }
    inner = outer
  }

  // Go doesn't order a read against the calls beside it, so all of the unit's actions count, apart
  // from those that take the parameter as an operand.
  follows_action = match repeated {
    some(stretch) => @actions.any(action => action <= stretch.last)
    none => @actions.any(action => {
      action <= unit.last and not (action >= unit and package.contains(action, name))
    })
  }

  Use {
    position: Int(name),
    waits_until: Int(reader_of(package, name).last),
    is_certain: repeated is none and @is_certain(package, name, unit),
    may_repeat: repeated is not none,
    follows_read: @reads.any(node => node.last < name),
    follows_action,
  }
}

fn Timeline.is_certain(self, package: Package, name: NodeId, unit: NodeId) -> Bool {
  if @first_exit is some(exit) and exit.last < name { return false }
  var at = name
  while at.parent != @block {
    is_always = if at > unit {
      effects.is_evaluated_inside(package, at.parent)
        and not effects.is_only_measured(package, at)
        and not (effects.is_logical(package, at.parent) and at.role is :y)
    } else {
      match at.parent.kind {
        :gen_decl | :decl_stmt => true
        :if_stmt | :switch_stmt | :type_switch_stmt | :for_stmt =>
          at.role is :init | :cond | :tag | :assign
        // Go may take an array's length from its type, without evaluating it.
        :range_stmt =>
          at.role is :x and package.shape(at) is not :array | :array_pointer | :parameter
        else => false
      }
    }

    if not is_always { return false }
    at = at.parent
  }

  true
}
