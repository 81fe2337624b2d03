// Why a call is left alone.

pub table Reason    | text: Str {
  recursive         | "it's recursive"
  defers            | "it defers work"
  recovers          | "it calls recover, which would then act for its caller"
  inspects_stack    | "it looks at the call stack, which would have one frame fewer"
  declares_type     | "it declares a type, and each copy would be a different type"
  has_no_body       | "it has no body in Go"
  has_directive     | "it has a //go: directive, which wouldn't apply to a copy"
  refused_in_whole  | "it's refused for something that this excerpt of the package leaves out"
  iterator          | "an iterator could still change its results after it returns"
  go_or_defer       | "a go or defer statement needs a call"
  not_evaluated     | "it's inside an expression that Go doesn't evaluate, so it never runs"
  other_platforms   | "its file isn't built everywhere that this one is"
  other_version     | "its loop's variable may be shared differently in this file's version of Go"
  short_circuit     | "it needs statements, but runs only if the left side of its && or || allows"
  loop_header       | "it needs statements, but runs each time around its loop"
  case_label        | "it needs statements, but is part of a case"
  package_level     | "it needs statements, but is outside any function"
  grouped           | "it needs statements, but comes after another variable in its var group"
  labeled           | "it needs statements, which would come between a label and its statement"
  hidden_by_type    | "a local type hides a name that it needs"
  unwritable_type   | "one of its type arguments has no name here"
  disturbs_actions  | "its arguments' side effects wouldn't each happen once, and in order"
  method_expression | "it's written as a method expression"
}
