// Decides how to put an expression in the place of another, a parameter or a call, without changing
// its type or its value.
//
// Constants need the most care. Go works out `3 / 2.0` exactly, at compile time, where it would
// have worked out `n / 2.0` in n's type.
import ./code { Code }
import ./golang { Embedded, Shape }
import ./syntax { NodeId, Package }

// How an expression's own type compares with the type of the place that it's for.
pub type Form =
  | exact
  | by_default  // It may be untyped, but would get that type by default.
  // It's an untyped constant or nil, and gets that type only if something asks for it.
  | by_context
  | different

pub data Value {
  code: Code,
  form: Form,
  shape: Shape,  // of the place's type
  precedence: Int,
  is_constant: Bool = false,
  integer: Int? = none,
  has_composite: Bool = false,  // It has a literal such as T{}, which an `if` would misread.
}

pub type Fit = as_is | converted | in_variable

pub const unary_precedence = 6
pub const primary_precedence = 7

table binary_precedence(operator: Str) -> Int {
  "||"                                       => 1
  "&&"                                       => 2
  "==" or "!=" or "<" or "<=" or ">" or ">=" => 3
  "+" or "-" or "|" or "^"                   => 4
  else                                       => 5
}

fn precedence_of(package: Package, node: NodeId) -> Int {
  match node.kind {
    :binary_expr => binary_precedence(node.text)
    :unary_expr | :star_expr => unary_precedence
    else => primary_precedence
  }
}

fn has_composite(package: Package, node: NodeId) -> Bool {
  node.kind is :composite_lit
    or node.children.any(child => child.role is :x | :y | :fun and has_composite(package, child))
}

// Describes `expression`, written as `code`, for a place of the type `wanted`.
pub fn Value.of(package: Package, expression: NodeId, take code: Code, wanted: Size) -> Value {
  some(typing) = expression.typing else panic("an expression has a type")
  shape = package.types[wanted].shape
  is_same = typing.own_type == wanted
  form: Form = if not typing.is_untyped {
    if is_same { :exact } else { :different }
  } else if is_same and (typing.mode is :constant or shape is :boolean) {
    :by_default
  } else if typing.mode is :constant | :nil {
    :by_context
  } else {
    :different  // as in 1 << n, where the 1 takes its type from what's around it
  }

  Value {
    code,
    form,
    shape,
    precedence: precedence_of(package, expression),
    is_constant: typing.mode is :constant and shape is :boolean | :integer | :float | :string,
    integer: typing.integer,
    has_composite: has_composite(package, expression),
  }
}

// Whether a type's start needs parentheses in a conversion, as in (*T)(p).
pub fn has_ambiguous_start(text: Str) -> Bool {
  ["*", "<-", "func(", "func ", "chan ", "chan<"].any(prefix => text.starts_with(prefix))
}

// Whether a type ends in a function's parameters, so that the (nil) in []func()(nil) would be taken
// for its results. A tag or a comment could hide a parenthesis, so with one of those it may.
pub fn has_ambiguous_end(text: Str) -> Bool {
  if not text.ends_with(")") { return false }
  if text.find_in(ascii_set("\"`/")) is not none { return true }
  var depth = 0
  for at, byte in reverse text.bytes {
    depth += Int(byte == ')') - Int(byte == '(')
    if depth == 0 { return text.bytes[..at].trim_end().ends_with("func") }
  }

  panic("a type's parentheses are balanced")
}

// Returns the value in an explicit conversion to the type that's written as `type_code`.
pub fn Value.converted(self, type_code: Code) -> Value {
  is_ambiguous = has_ambiguous_start(type_code.text) or has_ambiguous_end(type_code.text)
  var code = if is_ambiguous { type_code.between("(", ")") } else { type_code }
  code.append(@code.between("(", ")"))
  Value { ..self, code, form: :exact, precedence: primary_precedence, has_composite: false }
}

fn Value.as_operand(self, precedence: Int) -> Code {
  if @precedence < precedence { @code.between("(", ")") } else { @code }
}

pub fn Value.with_field(self, field: Embedded) -> Value {
  var code = @as_operand(primary_precedence).between("", ".")
  code.append(Code.name(field.name, :member(owner: field.owner, name: field.name)))
  Value { ..self, code, precedence: primary_precedence, is_constant: false }
}

pub fn Value.with_prefix(self, operator: Str) -> Value {
  code = @as_operand(unary_precedence).between(operator, "")
  Value { ..self, code, precedence: unary_precedence, is_constant: false }
}

// Whether it would have the right type as the value in `x := value`.
pub fn Value.has_own_type(self) -> Bool { @form is :exact | :by_default }

// Returns the code for `place`, in parentheses if it needs them there.
pub fn Value.code_for(self, package: Package, place: NodeId) -> Code {
  needed = match place.parent.kind {
    :binary_expr => binary_precedence(place.parent.text) + Int(place.role is :y)
    :unary_expr | :star_expr => unary_precedence
    :paren_expr | :expr_stmt | :range_stmt | :inc_dec_stmt => 0
    else => if place.role is :x | :fun { primary_precedence } else { 0 }
  }

  needs_parens = @precedence < needed or (@has_composite and is_in_header(package, place))

  // The space keeps a-b from becoming a--1. go/format takes it out again.
  if needs_parens { @code.between("(", ")") } else { @code.between(" ", "") }
}

// Whether a brace at `node` would be taken for the start of an if's, a for's or a switch's block.
fn is_in_header(package: Package, node: NodeId) -> Bool {
  match node.parent.kind {
    :if_stmt | :for_stmt | :range_stmt | :switch_stmt | :type_switch_stmt => true
    :paren_expr | :composite_lit | :block_stmt | :file => false
    else => node.role is not :args and is_in_header(package, node.parent)
  }
}

// The package as it will be once some parameters or calls are replaced by values.
pub data Substitution { package: read Package, values: read Map<NodeId, Value> }

fn Substitution.value_at(self, node: NodeId) -> read Value? {
  @values.get(node.declaration else node)
}

fn Substitution.operands(self, node: NodeId) -> List<NodeId> {
  node.children.filter(child => child.role is not :fun)
}

fn Substitution.is_conversion(self, node: NodeId) -> Bool {
  node.kind is :call_expr and @package.mode(@package.part(node, :fun)) == :type_expr
}

fn Substitution.is_shift(self, node: NodeId) -> Bool {
  node.kind is :binary_expr and node.text is "<<" | ">>"
}

pub fn Substitution.is_constant(self, node: NodeId) -> Bool {
  if @value_at(node) is some(value) { return value.is_constant }
  if @package.mode(node) == :constant { return true }
  is_operation = match node.kind {
    :paren_expr | :unary_expr | :binary_expr => true
    :call_expr if @is_conversion(node) => {
      @package.shape(node) is :boolean | :integer | :float | :string | :parameter
    }
    :call_expr =>
      @package.builtin_called(node) is some("len" | "min" | "max" | "real" | "imag" | "complex")
    else => false
  }

  is_operation and @operands(node).reversed().all(operand => @is_constant(operand))
}

// Returns the value of constant arithmetic, if it's sure to be the same whether or not it's typed.
pub fn Substitution.small_integer(self, node: NodeId) -> i32? {
  if @value_at(node) is some(value) { return i32.of(try value.integer) }
  if @package.mode(node) == :constant {
    is_plain =
      @package.shape(node) is :integer and @package.type_of(node) == @package.type_of(node.parent)
    return if is_plain { i32.of(try node.typing?.integer) } else { none }
  }

  left: Int = try @small_integer(try @package.child(node, :x))
  if node.kind is :paren_expr { return i32.of(left) }
  if node.kind is :unary_expr {
    return if node.text == "-" { i32.of(-left) } else { none }
  }

  right: Int = try @small_integer(try @package.child(node, :y))
  match node.text {
    "+" => i32.of(left + right)
    "-" => i32.of(left - right)
    "*" => i32.of(left * right)
    "/" if right != 0 => i32.of(left / right)
    "%" if right != 0 => i32.of(left % right)
    else => none
  }
}

// Returns how the value for `place` has to be put there.
pub fn Substitution.fit(self, place: NodeId) -> Fit {
  value = @value_at(place) else panic("there's a value for the place")
  whole = @package.with_parens(place)
  if not value.is_constant { return @fit_by_type(place, value) }

  // These are the operations around it that Go will now do at compile time, innermost first.
  var operations = List<NodeId>(), at = whole
  while @is_constant(at.parent) {
    operations.push(at.parent)
    at = @package.with_parens(at.parent)
  }

  if @changes_at_compile_time(place, value, operations) { return :in_variable }
  if value.form is :exact { return :as_is }
  if operations.is_empty() and not @takes_other_type(whole) { return @fit_by_type(place, value) }
  if value.form is not :by_default { return :converted }
  if value.shape is not :integer {
    return if @takes_other_type(at) { :converted } else { :as_is }
  }

  // Arithmetic on untyped integers doesn't wrap, and is only the same if it stays small.
  arithmetic_count = operations.find_where(node => not @is_arithmetic(node)) else operations.size
  arithmetic = operations[..arithmetic_count].last() else place
  is_same = @small_integer(arithmetic) is not none
    and not @takes_other_type(@package.with_parens(arithmetic))
  if is_same { :as_is } else { :converted }
}

fn Substitution.is_arithmetic(self, node: NodeId) -> Bool {
  not @is_conversion(node) and @package.shape(node) is not :boolean
}

// Constant floats have no -0, and a constant shift keeps the bits that would have been lost.
fn Substitution.changes_at_compile_time(
  self,
  place: NodeId,
  value: Value,
  operations: [NodeId],
) -> Bool {
  if value.shape is :float { return not operations.is_empty() }
  for at, node in operations {
    may_be_float = @package.shape(node) is :float
      or (@package.shape(node) is :parameter and @package.type_of(node) != @package.type_of(place))
    if (may_be_float or @is_shift(node)) and at < operations.size - 1 { return true }
  }

  false
}

// Whether an untyped constant at `node` could get a type other than its default or the wanted one.
fn Substitution.takes_other_type(self, node: NodeId) -> Bool {
  if @is_shift(node.parent) { return node.role is :x }

  // In int8(1<<n / 2), nothing is typed, so all of it is worked out as an int8.
  if node.parent.kind is :binary_expr {
    return @operands(node.parent).any(other => {
      other != node
        and other.typing?.is_untyped == true
        and @package.shape(other) is :integer
        and not @is_constant(other)
    })
  }

  // A generic function infers its types from all of its constant arguments together.
  node.role is :args
    and @package.is_function_call(node.parent)
    and @package.without_parens(node).typing?.wanted is none
    and @operands(node.parent).any(other => other != node and @is_constant(other))
}

fn Substitution.fit_by_type(self, place: NodeId, value: Value) -> Fit {
  if value.has_own_type() { return :as_is }
  if place.typing?.wanted is some(wanted) {
    are_interfaces = value.shape is :interface and @package.types[wanted].shape is :interface
    if wanted == @package.type_of(place) or are_interfaces { return :as_is }
  }

  whole = @package.with_parens(place)
  if value.form is :by_context
      and value.shape is not :interface
      and whole.parent.kind is :binary_expr {
    other = @package.part(whole.parent, if whole.role is :x { :y } else { :x })
    is_typed_alike =
      other.typing?.is_untyped == false and @package.type_of(other) == @package.type_of(place)
    if is_typed_alike or @is_shift(whole.parent) { return :as_is }
  }

  :converted
}
