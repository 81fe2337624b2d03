// Finds the expressions that are safe as their author wrote them, but not if an edit makes them.
//
// Go works out a constant exactly, and evaluates nothing in it. So `-float64(n)` is -0 for an n of
// 0, and `1<<n == 0` is true for an n of 64, but neither is once n has become a constant.
import ./effects
import ./syntax { NodeId, Package }

pub table Hazard  | harm: Str {
  float_operation | "arithmetic on floats would be done at compile time, where there's no -0"
  untyped_shift   | "a shift would be done at compile time, where no bits are lost"
  measured_array  | "an array would be measured without being evaluated"
  parentheses     | "go/format would drop the parentheses around a generic type's literal"
}

pub data Found { offset: Size, hazard: Hazard }

pub fn at(package: Package, node: NodeId) -> Hazard? {
  if node.kind is :call_expr | :range_stmt and node.children.any(x => is_skipped(package, x)) {
    return :measured_array
  }

  if node.kind is :paren_expr and is_header(package, node) and has_generic_literal(package, node) {
    return :parentheses
  }

  if package.mode(node) != :constant { return none }
  if node.text is "-" | "*" | "/" and package.shape(node) is :float { return :float_operation }
  if node.text is "<<" | ">>" and node.typing?.is_untyped == true { return :untyped_shift }
  none
}

// Whether an array that might panic may go unevaluated, as one of a generic type never does.
fn is_skipped(package: Package, array: NodeId) -> Bool {
  package.without_parens(array).kind is not :ident
    and effects.is_only_measured(package, array)
    and package.shape(array) is not :parameter
}

// go/format takes the parentheses off these, and overlooks that `if L[int]{}.ok` needs them.
fn is_header(package: Package, node: NodeId) -> Bool {
  node.role is :cond | :tag or (node.role is :x and node.parent.kind is :range_stmt)
}

fn has_generic_literal(package: Package, node: NodeId) -> Bool {
  if node.kind is :composite_lit {
    return package.child(node, :type_expr)?.kind is some(:index_expr | :index_list_expr)
  }

  node.children.any(child => child.role is :x | :y | :fun and has_generic_literal(package, child))
}

// Returns the hazards in an edited file, apart from those that were copied to the given offsets.
pub fn added(package: Package, file: Size, copied: [Size]) -> List<Found> {
  var allowed = Map<Size, Int>(), found = List<Found>()
  for offset in copied { allowed.increment(offset) }
  for node in package.subtree(package.roots[file]) {
    hazard = at(package, node) else continue

    // A shift that's no part of a larger constant has to fit its type, or it wouldn't compile.
    is_outermost = package.mode(package.with_parens(node).parent) != :constant
    if hazard is :untyped_shift and is_outermost { continue }

    // Several can begin at one place, as in -a * b.
    edit count = allowed.get_or_insert(node.start, 0)
    if count > 0 { count -= 1 } else { found.push(Found { offset: node.start, hazard }) }
  }

  found
}
