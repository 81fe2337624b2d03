// Why a call is left alone.

pub table Reason | text: Str {
  recursive      | "it's recursive"
  defers         | "it defers work"
  recovers       | "it calls recover, which would then act for its caller"
  inspects_stack | "it looks at the call stack, which would have one frame fewer"
  declares_type  | "it declares a type, and each copy would be a different type"
  has_no_body    | "it has no body in Go"
}
