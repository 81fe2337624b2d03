// Plans the edits that replace one call with its wrapper's body.
part declarations, destinations, fold_writing

import ./anchors { Anchor }
import ./arguments { Argument, Passing }
import ./body { Body }
import ./checks { Check }
import ./code { Code, Edit, Symbol }
import ./comments { Comments }
import ./copier { Copier }
import ./effects
import ./examples
import ./fates { Fates }
import ./foldable { Fold }
import ./handlers { Given, Handler, Setting }
import ./fitting { Substitution, Value }
import ./imports { Import }
import ./marks
import ./names { Namer, Reserved }
import ./operands { Operand }
import ./pruning
import ./reasons { Reason }
import ./reshaping { Layout }
import ./returns { Delivery, Returns }
import ./shadows
import ./survey { Survey }
import ./syntax { NodeId, Package }
import ./wrappers

// A plan that only prepares leaves the call there, for a later round to expand.
pub data Plan {
  call: NodeId,
  edits: List<Edit>,

  // No other plan may change the call's file from `start` to `end` in the same round. Only a label
  // is added outside that stretch.
  start: Size,
  end: Size,
  declared: List<Text> = [],          // the names that it adds to the caller's block
  imports: List<Import> = [],         // those that it needs added
  labels: Map<NodeId, Text> = Map(),  // those that it needs on the statements around the call
  only_prepares: Bool = false,
  is_folded: Bool = false,
}

// What the round's earlier plans add.
pub data Additions {
  names: Reserved = Reserved(),
  imports: List<Import> = [],
  labels: Map<NodeId, Text> = Map(),
}

pub fn Additions.add(edit self, package: Package, plan: Plan) {
  for name in plan.declared { @names.add(package, plan.call, name) }
  @imports.extend(plan.imports)
  for statement, name in plan.labels { @labels[statement] = name }
}

// A careful plan passes everything through variables. It's for when the direct one doesn't compile,
// as when a constant argument would be divided by zero in a branch that never runs.
pub type Manner = direct | careful

data Site {
  package: read Package,
  survey: read Survey,
  additions: read Additions,
  fates: read Fates,
  body: read Body,
  comments: Comments,
  call: NodeId,
  manner: Manner,
}

// Fails with the reason to leave the call alone. If it has a fold that can't be written, the plan
// is the usual one.
pub fn plan(
  package: Package,
  survey: Survey,
  additions: Additions,
  call: NodeId,
  manner: Manner,
  fold: Fold?,
  fates: Fates,
) -> Plan {
  proved require survey.describes(package)

  claim if succeeds { result.call == call }

  // There's never a plan for a call to a wrapper that was refused,
  claim if succeeds {
    survey.wrapper_called(package, call) is some(called) and called.refusal is none
  }

  // so there's none for a function that's recursive, defers work or is skipped by a log call.
  claim if succeeds {
    package.callee(call) is some(function) and wrappers.may_be_expanded(package, function)
  }

  // The new code has each of the arguments' side effects exactly once, and in their old order.
  claim if succeeds and not result.only_prepares {
    keeps_actions(result.edits, survey.effects.actions_inside(package, call))
  }

  wrapper = survey.wrapper_called(package, call) else panic("it's a call to a wrapper")
  if wrapper.refusal is some(reason) { fail reason }
  copied = survey.copied_for(package, call)
  site = Site {
    package,
    survey,
    additions,
    fates,
    body: survey.bodies[copied],
    comments: Comments.of(package, copied, call),
    call,
    manner,
  }

  // A wrapper is refused for what's in any of its branches, even those that flags take away.
  site.check_place(survey.bodies[wrapper.declaration])
  site.check_place(site.body)
  if package.parts(call, :args) is [inner] and package.shape(inner) is :tuple {
    return site.unpack(inner)
  }

  if body.measured_array(package, call) is some(array) { return site.save(array) }
  (import_names, new_imports) = site.imports()

  // This comes first even for a fold, so that a call that would be left alone still is.
  usual = site.completed(site.expand(import_names), new_imports)
  wanted = fold else return usual
  site.completed(site.fold(wanted, import_names), new_imports) catch _ { usual }
}

// Returns a plan with the imports that it needs, or else the renaming that has to come before it.
fn Site.completed(self, expansion: Plan, new_imports: [Import]) -> Plan {
  claim if succeeds and expansion.call == @call { result.call == @call }
  claim if succeeds and not result.only_prepares {
    keeps_actions(result.edits, @survey.effects.actions_inside(@package, @call))
  }

  if expansion.mentions(:unwritable) { fail Reason.unwritable_type }
  hiding = shadows.find(@package, @call, expansion.edits)
  if not hiding.is_empty() {
    edits = shadows.renaming(@package, hiding, @survey.free_names)
    return Plan {
      call: @call,
      edits,
      start: @call.top.start,
      end: @call.top.end,
      only_prepares: true,
    }
  }

  if not keeps_actions(expansion.edits, @survey.effects.actions_inside(@package, @call)) {
    fail Reason.disturbs_actions
  }

  Plan {
    ..expansion,
    imports: new_imports.filter(added => expansion.mentions(:import_of(added.path))),
  }
}

// Checks the code that was written, whatever arguments.plan decided. The edits are in their order.
fn keeps_actions(edits: [Edit], actions: [NodeId]) -> Bool {
  wanted = Set.of(actions)
  edits.flat_map(change => change.code.steps).filter(step => wanted.has(step)) == actions
}

fn Plan.mentions(self, symbol: Symbol) -> Bool { @edits.any(change => change.code.has(symbol)) }

// Returns what the caller's file will call each package that the wrapper uses, by its path, and the
// imports that it doesn't have yet.
fn Site.imports(self) -> (Map<Text, Text>, List<Import>) {
  var import_names = Map<Text, Text>(), added = copy @additions.imports
  for name in @body.free_names {
    some(referent) = name.referent else panic("a free name refers to something")
    if not imports.is_needed_for(@package, @call.file, name) { continue }
    if imports.existing(@package, added, @call.file, referent.path) is some(found) {
      import_names[referent.path] = found.name
    } else {
      added.push(imports.new(@package, added, @call.file, name))
      import_names[referent.path] = added[added.size - 1].name
    }
  }

  (import_names, added.split_off(@additions.imports.size))
}

fn Site.check_place(self, wrapper: Body) {
  if @call.role is :call { fail Reason.go_or_defer }
  for outer in @package.ancestors(@call) {
    if @package.mode(outer) == :constant or effects.is_size(@package, outer) {
      fail Reason.not_evaluated
    }
  }

  is_method = @package.child(wrapper.declaration, :recv) is not none
  if is_method and @package.without_parens(@package.part(@call, :fun)).selection is none {
    fail Reason.method_expression
  }

  // Another platform may have a wrapper of the same name that does something else.
  home = wrapper.declaration.file
  if home != @call.file and @survey.conditional_files.has(@package.sources[home].name) {
    fail Reason.other_platforms
  }

  // Before Go 1.22, all the turns of a loop shared its variables.
  is_same_version = @package.roots[home].text == @package.roots[@call.file].text
  if wrapper.has_escaping_loop_variable and not is_same_version { fail Reason.other_version }
  if wrapper.returns_in_iterator and wrapper.has_escaping_result { fail Reason.iterator }
}

fn Site.namer(self, take incoming: Set<Text>) -> Namer {
  Namer {
    reserved: @additions.names,
    wrappers_need: @survey.free_names,
    call: @call,
    wrapper: @body.declaration,
    incoming,
  }
}

// Prepares w(pair()) by making it `arg, arg2 := pair()` and `w(arg, arg2)`.
fn Site.unpack(self, inner: NodeId) -> Plan {
  var namer = @namer(Set()), variables = List<Code>()
  for _ in @package.types[@package.type_of(inner)].results {
    variables.push(@new_name(edit namer, "arg"))
  }

  names = code.joined(variables, ", ")
  statement = code.assignment(names.declaring(), ":=", code.quote(@package, inner))
  Plan { ..@hoist(edit namer, inner, statement, inner, names), only_prepares: true }
}

// Prepares len(w()) by making it `tmp := w()` and `len(tmp)`.
fn Site.save(self, array: NodeId) -> Plan {
  claim if succeeds { result.call == @call and result.only_prepares }

  var namer = @namer(Set())
  name = @new_name(edit namer, "tmp")
  statement = code.assignment(name.declaring(), ":=", code.quote(@package, array))
  Plan { ..@hoist(edit namer, array, statement, array, name), only_prepares: true }
}

fn Site.passings(self, passed: [Operand]) -> List<Passing> {
  var values = Map<NodeId, Value>()
  for at, parameter in @body.parameters {
    if parameter.field.name is some(name) { values[name] = passed[at].value }
  }

  substitution = Substitution { package: @package, values }
  var described = List<Argument>()
  for at, parameter in @body.parameters {
    operand = passed[at]
    needs_variable = parameter.field.name is some(name)
      and (@survey.effects.has_identity(name)
        or (@manner is :careful and not parameter.mentions.is_empty())
        or parameter.mentions.any(place => {
          substitution.fit(place) is :in_variable
            or (not operand.is_simple and body.measured_array(@package, place) is not none)
        }))

    described.push(Argument {
      purity: operand.purity,
      usages: parameter.usages,
      needs_variable,
      has_loose_read: operand.has_loose_read,
      is_simple: operand.is_simple,
      is_droppable: operand.is_droppable,
    })
  }

  arguments.plan(described)
}

// How the arguments get into the body.
data Binding {
  copier: Copier,
  passed: List<Operand>,
  passings: List<Passing>,
  outer_names: Set<Text>,     // those that the wrapper's code will take from around it
  argument_names: Set<Text>,  // those in the arguments that are substituted
}

fn Site.bind(self, import_names: Map<Text, Text>) -> Binding {
  var copier = Copier(@survey.effects, @body, @call, @comments)
  copier.import_names = import_names
  for mark in pruning.setback_marks(@package, @survey, @body, @call) { copier.mark(@package, mark) }
  last_type = @body.parameters.last()?.field.type_expr
  slice_type = if last_type is some(at) and at.kind is :ellipsis {
    copier.type_code(@package, at)
  } else {
    none
  }

  var passed = operands.of_call(@package, @survey, @call, slice_type)
  for edit operand in passed {
    if @fates.may_be_last_use(operand.value.code) { operand.is_droppable = false }
  }

  passings = @passings(passed)
  var outer_names = Set.of(@body.free_names.map(name => name.text)), argument_names = Set<Text>()
  outer_names.extend(import_names.values())
  for spelling in @call.type_arguments.filter_map(spelling => spelling) {
    outer_names.add_all(names.words_in(spelling.text))
  }

  for at, parameter in @body.parameters {
    name = parameter.field.name else continue
    if passings[at] is :temporary { continue }
    copier.substitute(@package, name, passed[at])
    argument_names.extend(passed[at].value.code.scoped_names())
  }

  Binding { copier, passed, passings, outer_names, argument_names }
}

fn Site.expand(self, import_names: Map<Text, Text>) -> Plan {
  claim if succeeds { result.call == @call }

  binding = @bind(import_names)
  var copier = binding.copier, incoming = binding.outer_names.union(binding.argument_names)
  destination = @destination(needed: binding.outer_names)
  if destination is :targets(targets) { incoming.extend(targets.map(name => name.text)) }
  var namer = @namer(incoming)
  layout = @layout(copier, destination, edit namer)
  copier.renames = @renames(copier, layout, edit namer)
  var lines = [@temporaries(copier, binding.passed, binding.passings)] + @unread_variables(copier)
  named_results = @declare_named_results(copier, edit namer, edit lines)
  if destination is :in_place { return @expand_in_place(copier, edit namer, lines) }

  var outer_lines = List<Code>()
  delivery = @declare_targets(copier, destination, edit namer, edit outer_lines)
  lines.push(reshaping.statements(@package, Returns { copier, named_results, delivery }, layout))
  if layout is :labeled(label) {
    outer_lines.push(label.declaring().between("", ":\nswitch \{\ndefault:"))
    lines.push(Code("}"))
  }

  if destination is :new_variables and delivery is :assigned(variables) {
    replacement = code.joined(variables.filter_map(variable => variable), ", ")
    return @finish(edit namer, outer_lines + lines, @package.with_parens(@call), replacement)
  }

  @finish(edit namer, outer_lines + lines, @holder(), Code())
}

fn Site.layout(self, copier: Copier, destination: Destination, edit namer: Namer) -> Layout {
  if destination is :tail or @body.is_straight(@package) { return :flat }
  guards = reshaping.guards(@package, @body, statement => {
    destination is :discarded and returns.gives_nothing(@package, copier, statement)
  })

  if @manner is :direct and guards is some(found) { return :nested(found) }
  wrapper = @package.callee(@call) else panic("it's a call to a wrapper")
  name = namer.fresh_label(@package, "{@package.part(wrapper, :name).text}Done")
  :labeled(Code.name(name, :added(name: name, call: @call)))
}

// Returns the statements of a straight body, with their comments, up to its return.
fn Site.statements(self, copier: Copier) -> Code {
  if @body.block.children.size == 1 { return Code() }
  copier.code_between(@package, @body.block.start + 1, @body.returns[0].start).trimmed()
}

// Puts the expressions that a straight body returns in the place of the call.
fn Site.expand_in_place(self, copier: Copier, edit namer: Namer, take lines: List<Code>) -> Plan {
  claim if succeeds { result.call == @call }

  last = @body.returns[0]
  lines.push(@statements(copier))
  if last.children.size < @body.results.size {
    return @finish(
      edit namer,
      lines,
      @package.with_parens(@call),
      copier.code(@package, last.children[0]),
    )
  }

  if last.children.size > 1 {
    // These builtins make an untyped constant out of untyped constants.
    may_stay_untyped = @package.builtin_called(@holder()) is some("min" | "max" | "complex")
    var values = List<Code>()
    for at, returned in last.children {
      value = copier.result(@package, returned, at)
      is_typed = if may_stay_untyped { value.form is :exact } else { value.has_own_type() }
      typed = if is_typed { value } else { @converted(copier, value, at) }
      values.push(typed.code_for(@package, @call))
    }

    return @finish(edit namer, lines, @package.with_parens(@call), code.joined(values, ", "))
  }

  value = copier.result(@package, last.children[0], 0)
  placed = @placed(copier, last.children[0], value) else {
    result = @new_name(edit namer, "result")
    typed = if value.has_own_type() { value } else { @converted(copier, value, 0) }
    lines.push(code.assignment(result.declaring(), ":=", typed.code))
    return @finish(edit namer, lines, @call, result)
  }

  plan = @finish(edit namer, lines, @call, placed.code_for(@package, @call))
  reach = if value.is_constant { @operation_around(@call) } else { @call }
  Plan { ..plan, start: min(plan.start, reach.start), end: max(plan.end, reach.end) }
}

fn Site.converted(self, copier: Copier, value: Value, result: Size) -> Value {
  value.converted(copier.code(@package, @body.results[result].type_expr))
}

// Returns the value to put in the call's place, or none if it has to go in a variable first.
fn Site.placed(self, copier: Copier, returned: NodeId, value: Value) -> Value? {
  is_overtaken =
    copier.has_loose_read(@package, returned) and @survey.effects.may_be_overtaken(@package, @call)
  if is_overtaken or @manner is :careful { return none }
  values = Map.of_pairs([(@call, copy value)])
  match Substitution { package: @package, values }.fit(@call) {
    :as_is => value
    :converted => @converted(copier, value, 0)
    :in_variable => none
  }
}

// Whether the body would do as the last part of a for statement's header.
fn Site.is_one_simple_statement(self) -> Bool {
  [statement] = @body.block.children else return false
  statement.kind is :expr_stmt | :inc_dec_stmt | :send_stmt | :assign_stmt | :return_stmt
}

// Plans to run `lines` first, and to put `replacement` in the place of `replaced`.
fn Site.finish(
  self,
  edit namer: Namer,
  lines: [Code],
  replaced: NodeId,
  replacement: Code,
) -> Plan {
  claim if succeeds { result.call == @call }

  statements = code.joined(lines, "\n")
  comments = @lost_comments(replaced.start, replaced.end, "{statements.text}\n{replacement.text}")
  is_expression = statements.is_empty() and not replacement.is_empty()
  is_post = replaced.role is :post
    and @is_one_simple_statement()
    and not statements.text.has('\n')
    and not statements.text.contains("//")
    and not has_bare_brace(statements.text)
  if not is_expression and not is_post {
    commented = code.joined([Code(comments.join("\n")), statements], "\n")
    var plan = @hoist(edit namer, @call, commented, replaced, replacement)
    if statements.is_empty() { plan.edits.append(examples.parting(@package, replaced)) }
    return plan
  }

  whole = code.joined(
    [statements, replacement] + comments.map(comment => Code(on_one_line(comment))),
    " ",
  )
  Plan {
    call: @call,
    edits: [code.replacing(@package, replaced, whole)],
    start: replaced.start,
    end: replaced.end,
  }
}

// In a loop's header, the brace of a literal such as T{} would be taken for the start of the block.
fn has_bare_brace(text: Str) -> Bool {
  var depth = 0
  for byte in text.bytes {
    if byte == '{' and depth == 0 { return true }
    depth += Int(byte is '(' | '[') - Int(byte is ')' | ']')
  }

  false
}

// Returns the comments in the stretch that's replaced, and those that the copy gets of the
// wrapper's body, that weren't copied along with the code around them.
fn Site.lost_comments(self, start: Size, end: Size, written: Str) -> List<Text> {
  own = @package.comments_between(@call.file, start, end).map(comment => (@call.file, copy comment))
  copied = @comments.inside(@package, @body.block).map(comment => (@body.block.file, copy comment))
  var lost = List<Text>()
  for (file, comment) in own + copied {
    text = @package.sources[file].text[comment.start..comment.end]
    if not written.contains(text) { lost.push(text) }
  }

  lost
}

// A line break inside an expression could end its statement.
fn on_one_line(comment: Str) -> Text {
  words = comment.strip_prefix("//") else comment[2..comment.size - 2]
  "/* {words.words().list().join(" ").replace("*/", "* /")} */"
}

// Plans to run `statements` at the point where the expression `evaluated` was.
fn Site.hoist(
  self,
  edit namer: Namer,
  evaluated: NodeId,
  statements: Code,
  replaced: NodeId,
  replacement: Code,
) -> Plan {
  claim if succeeds { result.call == @call }

  anchor = Anchor.of(@package, evaluated, @survey.gotos.get(@call.top) else [])
  var saved = List<Code>(), edits = List<Edit>()
  for part in anchor.earlier(@package, @survey.effects) {
    variable = @new_name(edit namer, "tmp")
    saved.push(code.assignment(variable.declaring(), ":=", code.quote(@package, part)))
    edits.push(code.replacing(@package, part, variable))
  }

  edits.append(
    anchor.edits(@package, code.joined(saved + [statements], "\n"), replaced, replacement)
  )
  (start, end) = anchor.reach(@package)
  Plan { call: @call, edits, start, end, declared: namer.declared }
}

// How a constant fits depends on whether the operands beside it are constant, so they have to wait.
fn Site.operation_around(self, node: NodeId) -> NodeId {
  is_operand = node.parent.kind is :paren_expr | :unary_expr | :binary_expr
    or (node.role is :args and node.typing?.wanted is none)
  if is_operand { @operation_around(node.parent) } else { node }
}
