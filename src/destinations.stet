// Decides where a wrapper's results go.
part of expansion

// The statement or expression that the call is directly in.
fn Site.holder(self) -> NodeId { @package.with_parens(@call).parent }

type Destination =
  | in_place  // Its last statement returns them, and they take the call's place.
  | tail      // The caller returns as soon as the wrapper does, so the returns can stay.
  | discarded
  | targets(List<NodeId>)  // the variables that the caller assigns them to
  | new_variables

// `needed` has the names that the wrapper's code will take from around it.
fn Site.destination(self, needed: Set<Text>) -> Destination {
  is_straight = @body.is_straight(@package)
  if @holder().kind is :expr_stmt {
    return if @is_tail_call() and not is_straight { :tail } else { :discarded }
  }

  // A generic function may get its type arguments from being returned, or assigned.
  is_inferred = @body.returns.any(exit => exit.children.any(value => @package.is_inferred(value)))
  returned = if is_straight and not @body.has_escaping_result and not is_inferred {
    @body.returns.last()?.children else []
  } else {
    []
  }

  if returned.size == 1 and @body.results.size == 1 { return :in_place }
  if @is_tail_call() { return :tail }

  // Outside a function, `var a, b = x, y` may evaluate y first.
  can_list = returned.size == @body.results.size and @package.function_of(@call) is not none
  gives_all = can_list or (returned.size == 1 and @is_passed_on(returned[0]))
  if gives_all and @manner is :direct { return :in_place }
  names = @plain_targets(needed) else return :new_variables
  if names.all(name => name.text == "_") { :discarded } else { :targets(names) }
}

// Whether a call that the wrapper returns has exactly the wrapper's results.
fn Site.is_passed_on(self, inner_call: NodeId) -> Bool {
  @package.types[@package.type_of(inner_call)].results
    == @body.results.map(result => @package.type_of(result.type_expr))
}

fn Site.is_tail_call(self) -> Bool {
  // The caller's results would be set too soon, if the iterator looked at them or panicked.
  if @body.returns_in_iterator and not @body.results.is_empty() { return false }
  caller = @package.function_of(@call) else return false
  typed = @package.child(caller, :name) else caller
  if @package.types[@package.type_of(typed)].results != @package.signature(@call).results {
    return false
  }

  statement = @holder()
  match statement.kind {
    :return_stmt => statement.children.size == 1
    :expr_stmt =>
      @body.results.is_empty() and statement == @package.part(caller, :body).children.last()
    else => false
  }
}

// Returns the variables on the left of `x, y = call` or `x, y := call`, if the wrapper's returns
// can assign to them directly.
fn Site.plain_targets(self, needed: Set<Text>) -> List<NodeId>? {
  statement = @holder()
  if statement.text is not "=" | ":="
      or @package.parts(statement, :rhs) != [@package.with_parens(@call)] {
    return none
  }

  names = @package.parts(statement, :lhs)
  results = @package.signature(@call).results
  for at, name in names {
    if name.text == "_" { continue }
    if name.kind is not :ident or @package.type_of(name) != results[at] { return none }
    if @body.returns_in_iterator and not @package.declares(name) { return none }

    // A new variable has to be declared before the body, so it mustn't hide anything from it.
    hides = needed.has(name.text) or not @package.mentions(name.text, @call).is_empty()
    if @package.declares(name) and (hides or statement.role is :init) { return none }
  }

  names
}
