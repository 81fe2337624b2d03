import ./samples { expanded, reason_for }

const wrapper =
  `import "strings"; var limit = 3; func w(s string) string { return strings.Repeat(s, limit) }`

test "a caller's variable is renamed if it hides a package or a global" {
  expect expanded(
    "w",
    wrapper + `; func f(strings []string) { limit := 1; print(w(strings[limit])) }`,
  ) == "limit2 := 1; print(strings.Repeat(strings2[limit2], limit))"
}

test "a variable that isn't in scope at the call keeps its name" {
  expect expanded("w", wrapper + `; func f() { limit := w("a"); print(limit) }`)
    == `limit := strings.Repeat("a", limit); print(limit)`
}

test "a type isn't renamed" {
  expect reason_for("w", wrapper + `; func f() { type limit int; print(w("a")) }`)
    == Reason.hidden_by_type.text
}
