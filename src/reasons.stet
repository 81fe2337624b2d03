// Why a call is left alone.

pub table Reason  | text: Str {
  recursive       | "it's recursive"
  defers          | "it defers work"
  recovers        | "it calls recover, which would then act for its caller"
  inspects_stack  | "it looks at the call stack, which would have one frame fewer"
  declares_type   | "it declares a type, and each copy would be a different type"
  has_no_body     | "it has no body in Go"
  go_or_defer     | "a go or defer statement needs a call"
  not_evaluated   | "it's inside a constant expression, so it never runs"
  other_platforms | "its file isn't built everywhere that this one is"
  not_supported   | "only a single returned expression can be expanded so far"
}
