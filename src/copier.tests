import ./reasons { Reason }
import ./samples { expanded, reason_for }

const generics = `
  type Box[V any] struct{ v V }
  func (b *Box[T]) reset() { var zero T; b.v = zero }
  func half[T int | float64](n T) T { return n / 2 }
  func as[T ~*int](p *int) any { return T(p) }
  func first[T any](xs []T) T { return xs[0] }
  `

fn with_generics(statements: Str) -> Text {
  expanded("Box.reset half as first", "{generics}\nfunc f(n int, x float64) \{\n{statements}\n}")
}

test "type arguments take the places of type parameters" {
  expect with_generics("print(half(n), half(x), half[float64](1))")
    == "var n2 float64 = 1; print(n/2, x/2, n2/2)"
  expect with_generics("print(as[*int](&n))") == "print(any((*int)(&n)))"
}

test "a wrapper's variable doesn't hide a type argument" {
  expect with_generics("type zero int; var b Box[zero]; b.reset()")
    == "type zero int; var b Box[zero]; var zero2 zero; b.v = zero2"
}

test "a type argument with no name at the call matters only if it has to be written" {
  text = generics + `; func f(b Box[int], xs []int) { int := 1; b.reset(); print(first(xs), int) }`
  expect expanded("Box.reset first", text) == "int := 1; b.reset(); print(xs[0], int)"
  expect reason_for("Box.reset first", text) == Reason.unwritable_type.text
}
