import ./samples { outcome_of }

// Returns the wrappers that are refused, out of `inner`, which has the statement, and two callers.
fn refused(statement: Str) -> Text {
  report = outcome_of(
    "inner middle outer",
    """
      import ("log"; "math"; "os/exec"; "runtime"; "testing"; . "testing")
      var _, _, _, _, _ = log.Print, math.Abs, exec.Command, runtime.GC, Short
      type Suite struct\{ *testing.T }
      type Own struct\{}
      func (Own) Helper() \{}
      func (Own) Output(int, string) error \{ return nil }
      func inner[H interface\{ Helper() }]() \{ {statement} }
      func middle() \{ inner[*T]() }
      func outer() \{ middle() }
      func main() \{ outer() }
      """,
  ).report
  report.filter(line => line.contains(": expanded 0")).map(line => line.cut(':').0).join(" ")
}

test "Helper is found however it's reached" {
  value = each("*testing.T", "*testing.B", "*F", "testing.TB", "Suite", "H")
  expect refused("var t {value}; t.Helper()") == "inner"
}

test "other methods of the same names skip nothing" {
  expect refused(each(`Own{}.Helper()`, `Own{}.Output(9, "")`, `new(exec.Cmd).Output()`)) == ""
}

test "a count may be any int" {
  expect refused("log.Output({each("math.MinInt", "-1", "0", "1")}, ``)") == ""
  expect refused("runtime.Caller({each("math.MinInt", "0")})") == "inner"
  expect refused("log.Output(math.MaxInt, ``)") == "inner middle outer"
}

test "a function literal counts as part of the function that it's in" {
  expect refused(`func() { log.Output(3, "") }()`) == "inner middle"
}

test "the call that skips the most, and the shortest way to it, decide" {
  expect refused(`log.Output(2, ""); log.Output(3, ""); log.Output(1, "")`) == "inner middle"
  report = outcome_of(
    "both far",
    `
      import "log"
      func logf() { log.Output(3, "") }
      func near() { logf() }
      func far() { near() }
      func both() { far(); logf() }
      func main() { both() }
      `,
  ).report
  expect report[1].starts_with("both: expanded 0") and report[2].starts_with("far: expanded 1")
}
