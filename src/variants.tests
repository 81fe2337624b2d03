import ./golang { Go }
import ./samples { expanded, files_after, outcome_of, reason_for }

const prelude = "var count int\ntype T struct\{ n int }\nfunc ask() bool \{ print(); return true }"

// Returns what a wrapper's statements come to, where `on` and `off` are flags.
fn pruned(statements: Str) -> Text {
  expanded(
    "w",
    """
      {prelude}
      func w(on, off, a bool, n int) \{
      {statements}
      }
      func f(a bool, n int) \{
      w(true, false, a, n)
      n++
      }
      """,
  )
    .trim_suffix("n++")
    .trim_suffix("; ")
}

test "the branch that runs takes the place of a settled if" {
  expect pruned(`if on { print(1); print(2) } else { print(3) }`) == "print(1); print(2)"
  expect pruned(`if a && off { print(1) } else { print(2) }`) == "print(2)"
  expect pruned(`if off { print(1) }; print(on)`) == "print(true)"
  expect pruned(`if on { if !off { print(1) } }`) == "print(1)"
  expect pruned(`go func() { if off { print(1) }; print(2) }()`) == `go func() { print(2) }()`
  expect pruned(`switch n { case 1: if off { print(1) }; case 2: if on { print(2) } }`)
    == `switch n { case 1: case 2: print(2) }`
}

test "a settled else if becomes the else, or gives way to what follows it" {
  (rest, left) = each(
    (`if on { print(2) } else { print(3) }`, ` else { print(2) }`),
    (`if off { print(2) } else { print(3) }`, ` else { print(3) }`),
    (`if off { print(2) } else if !on { print(3) }`, ""),
    (`if off { print(2) } else if on && n > 0 { print(3) }`, ` else if n > 0 { print(3) }`),
    (`if print(2); off { print(3) } else if n > 0 {}`, ` else { print(2); if n > 0 { } }`),
  )

  expect pruned("if a \{ print(1) } else {rest}") == "if a \{ print(1) }{left}"
  expect pruned(`if off { print(1) } else if a { print(2) }`) == `if a { print(2) }`
}

test "flags drop out of another condition, with the parentheses that only they needed" {
  (before, after) = each(
    ("!off && n > 0", "n > 0"),
    ("(off || n > 0) && a", "n > 0 && a"),
    ("!(off || a)", "!a"),
    ("!((off || n > 0) && on)", "!(n > 0)"),
    ("(off || a || n > 0) && ask()", "(a || n > 0) && ask()"),
    ("a && (on && T\{n} == T\{})", "a && (T\{n} == T\{})"),
    ("on == a", "true == a"),
  )

  expect pruned("if {before} \{ print() }") == "if {after} \{ print() }"
}

test "what ran before the branch was picked still does" {
  expect pruned(`if print(1); on { print(2) }`) == "print(1); print(2)"
  expect pruned(`if ask() && off { print(1) } else { print(2) }`) == "_ = ask(); print(2)"
  expect pruned(`if off && ask() || count > 0 && off { print(1) }`) == ""
  expect pruned(`if ask() && off || a { print(1) }`) == `if ask() && false || a { print(1) }`
}

test "if the branch that runs ends with a return, the rest of its block goes" {
  expect pruned(`if on { print(1); return }; print(2)`) == "print(1)"
  expect pruned(`if off {} else if on { if on { return }; print(1) }; print(2)`) == ""
  expect pruned(`if a { if on { return }; print(1) }; print(2)`) == `if !a { print(2) }`
  expect pruned(`if a {} else if on { return }; print(1)`).contains("print(1)")
  expect pruned(`if on { if a { return } }; print(1)`) == `if !a { print(1) }`
  expect pruned(`func() { switch { case ask(): if on { return }; fallthrough; default: } }()`)
    == `func() { switch { case ask(): return; default: } }()`
}

test "but not what a goto can still get to" {
  rest = `if on { return }; print(1); again: print(2); last: if ask() { goto again }`
  expect pruned("if a \{ goto last }; {rest}")
    == "wDone: switch \{ default: if a \{ goto last }; break wDone; "
      + `again: print(2); last: if ask() { goto again } }`
  expect pruned("if off \{ goto last }; {rest}") == ""
}

test "a label goes with the last jump to it, and otherwise stays" {
  expect pruned(`outer: for range n { for { if off { break outer } } }`)
    == `for range n { for { } }`
  expect pruned(`again: if off { print() }; if ask() { goto again }`)
    == `again: if ask() { goto again }`
  expect pruned(`switch { case a: goto end; end: if off { print() }; case ask(): }`)
    == `switch { case a: goto end; end: ;; case ask(): }`
}

test "a branch's variable gets a number only if it would clash without the braces" {
  expect pruned(`if on { x := 1; print(x) }; for x := range n { print(x) }`)
    == `x := 1; print(x); for x := range n { print(x) }`
  expect pruned(`if on { x := 1; print(x) }; if on { x := 2; print(x) }`)
    == "x := 1; print(x); x2 := 2; print(x2)"
  expect pruned(`if on { x := 1; print(x) }; x := 2; print(x)`)
    == "x2 := 1; print(x2); x := 2; print(x)"
  expect pruned(`if x := 1; on { x := x; print(x) }`) == "x := 1; x2 := x; print(x2)"
  expect pruned(`if on { const count = 1; print(count) }; count++`)
    == "const count2 = 1; print(count2); count++"
  expect pruned(`if a {} else if x := 1; on { x := x; print(x) }`)
    == `if a { } else { x := 1; x2 := x; print(x2) }`
}

test "that includes a clash with a name that's only implied" {
  expect pruned(`switch x := any(n).(type) { case int: print(x); if on { x := 1; print(x) } }`)
    == `switch x := any(n).(type) { case int: print(x); x2 := 1; print(x2) }`
  expect pruned(`_ = func() (x int) { for { if on { x := 1; print(x) }; return } }`)
    == `_ = func() (x int) { for { x2 := 1; print(x2); return } }`
}

test "the braces stay if a goto would jump over a variable" {
  expect pruned(`if on { if a { goto end }; x := 1; print(x) }; end: print()`)
    == `{ if a { goto end }; x := 1; print(x) }; end: print()`
  expect pruned(`if a { goto end }; if on { print(1) }; end: print()`)
    == `if a { goto end }; print(1); end: print()`
}

test "a variable that only dropped code read goes too, but what set it still runs" {
  (before, after) = each(
    (`x := 1; x = 2; if off { print(x) }`, ""),
    (
      `var x T; var y, z = ask(), 1; if off { print(x.n, y) }; print(z)`,
      "var _, z = ask(), 1; print(z)",
    ),
    (`if ok := ask(); !ok && off { return }; print()`, "_ = ask(); print()"),
    (`if ok := ask(); ok && off || a { print() }`, "if _ = ask(); a \{ print() }"),
    (`x := n; y := x; if off { print(y) }`, "x := n; _ = x"),
    (`x := ask(); if on { return }; print(x)`, "_ = ask()"),
    (
      `switch x := any(n).(type) { case int: if off { print(x) } }`,
      `switch any(n).(type) { case int: }`,
    ),
    (`x := 1; if on { x := 2; print(x) } else { print(x) }`, "x := 2; print(x)"),
  )

  expect pruned(before) == after
}

test "it stays if it's counted up, or a range sets it" {
  expect pruned(`x := 0; x++; if off { print(x) }`) == "x := 0; x++"
  expect pruned(`for i, c := range "ab" { if off { print(i) }; print(c) }`)
    == `for i, c := range "ab" { _ = i; print(c) }`
}

test "comments after a return go too" {
  wrapper =
    "func w(on bool) int \{\nif on \{\nprint()\nreturn 1\n}\n// goes\nreturn 2 // goes\n// goes\n}"
  expect files_after("w", ["func f() int \{\nreturn w(true)\n}\n{wrapper}"])
    == ["package main\n\nfunc f() int \{\n\tprint()\n\treturn 1\n}\n"]
}

test "comments stay or go with their code, and no blank line is left at a block's end" {
  wrapper = """
    func w(on bool) \{
    \tfor \{
    \t\tif !on \{ // goes
    \t\t} // goes

    \t\t// above
    \t\tif on /* goes */ \{ // first
    \t\t\tprint(1) // last
    \t\t} else \{
    \t\t\t// goes
    \t\t}

    \t\tif !on \{
    \t\t}
    \t}
    }
    """

  expect files_after("w", ["func f() \{\nw(true)\n}\n{wrapper}"]) == [
    "package main\n\nfunc f() \{\n\tfor \{\n\t\t// above\n\t\t// first\n\t\tprint(1) // last\n\t}\n}\n",
  ]
}

test "what's left is expanded as if it had been written that way" {
  wrapper = `func (T) w(on bool, n int) bool { if on { return n > 0 } else { return false } }`
  expect expanded(
    "T.w",
    "{prelude}\n{wrapper}\nfunc f(t T, n int) \{ print(ask() && t.w(true, n)) }",
  ) == "print(ask() && n > 0)"
}

const mode = `func mode(dry bool) string { if dry { return "plan" }; return "apply" }`

test "a flag is passed on through any number of layers" {
  text = "{mode}\n" + `
    func show(dry bool) { print(mode(dry)) }
    func outer(dry bool) { show((dry)) }
    func later(dry bool) { go func() { print(dry, mode(dry)) }() }
    func f(a bool) { outer(true); show(false); later(true) }
    `
  expect expanded("mode show outer later", text)
    == `print("plan"); print("apply"); dry := true; go func() { print(dry, "plan") }()`
}

test "it can be a receiver, or go to a wrapper that a parameter or a type argument names" {
  text = "{mode}\n" + `
    type B bool
    func (b B) m(other bool) { if b { print(1) }; if other { print(2) } }
    func direct(b B) { b.m(true) }
    func generic[T interface{ m(bool) }](t T, on bool) { t.m(on) }
    func apply(g func(bool) string) { print(g(true)) }
    func f(b B) { direct(false); generic(b, false); apply(mode) }
    `
  expect expanded("mode B.m direct generic apply", text)
    == `print(2); if b { print(1) }; print("plan")`
}

test "what's made from a flag, or may have been changed, isn't passed on as one" {
  inner = `func inner(on bool) { if on { print() } }; func f() { w(true) }`
  expect expanded("w inner", "{inner}\nfunc w(on bool) \{ inner(!on) }") == `if !true { print() }`
  expect expanded("w inner", "{inner}\nfunc w(on bool) \{ on = false; inner(on) }")
    == `on := true; on = false; if on { print() }`
}

test "a call inside a wrapper counts once, however many variants that has" {
  text = "{mode}\nfunc w(dry bool) \{ print(mode(dry)) }\nfunc f() \{ w(true); w(false) }"
  expect outcome_of("mode w", text).report
    == ["mode: expanded 3 calls, and removed it", "w: expanded 2 calls, and removed it"]
}

test "a call that only comes to have a true has no flag" {
  text =
    `func yes() bool { return true }; func w(on bool) { if on { print() } }; func f() { w(yes()) }`
  expect expanded("w yes", text) == `if true { print() }`
}

test "a wrapper is refused for what's in a branch that wouldn't run" {
  (statement, reason) = each(
    ("defer print()", "it defers work"),
    ("w(false)", "it's recursive"),
    (
      "_ = &n; for range all \{ return }",
      "an iterator could still change its results after it returns",
    ),
  )

  wrapper = "var all func(func() bool)\nfunc w(on bool) (n int) \{ if on \{ {statement} }; return }"
  expect reason_for("w", "{wrapper}\nfunc f() \{ w(false) }") == reason
}

test "a wrapper that stays is left exactly as it was, and so is a call that's left" {
  home = `func w(on bool)  bool { if on { print() }; return on }; var v = w`
  after = files_after("w", [home, `func f() { w(false); for w(true) {} }`])
  expect after[0] == "package main\n{home}\n"
  expect after[1].contains("for w(true)") and not after[1].contains("print")
  expect outcome_of("w", "{home}\nfunc f() \{ w(false) }").report
    == ["w: expanded 1 call, and kept it: it's still used at a.go:10:9"]
}

test "every branch stays if the package's variables would otherwise be set in another order" {
  expect expanded(
    "w",
    `
      var first = f()
      var second = func() int { print(); return 0 }()
      func w(on bool) { if on { print(second) } }
      func f() int { w(false); return 1 }
      `,
  ) == `if false { print(second) }; return 1`
}

const stop = `
  func stop(host string, force bool) error {
    if force { print("kill", host); return errProtected }
    print("halt", host)
    return nil
  }
  `

test "a branch goes if it can't matter which of the package's variables is set first" {
  outcome = outcome_of(
    "stop",
    `
      import "errors"
      var commands = map[string]func() error{"drain": drain, "rotate": rotate}
      var errProtected = errors.New("protected")
      func drain() error { return stop("db-1", false) }
      func rotate() error { return stop("db-2", false) }
      `
      + "\n{stop}",
  )

  expect not outcome.changes[0].after.contains("kill")
  expect outcome.report == ["stop: expanded 2 calls, and removed it"]
}

const reordered =
  "the result wouldn't pass the checks: " + "the package's variables would be set in another order"

test "one that stays is reported at its place in the result" {
  outcome = outcome_of(
    "stop",
    `
      var first = drain()
      var errProtected = load()
      func load() error { print("loading"); return nil }
      func drain() error { return stop("db-1", false) }
      `
      + "\n{stop}",
  )

  expect outcome.changes[0].after.lines()[7] == "\tif false \{"
  expect outcome.report == [
    "a.go:8:2: kept a ruled-out branch of stop: {reordered}",
    "stop: expanded 1 call, and removed it",
  ]
}

test "40 commands take only a few checks of the package, whether or not their order matters" {
  (command, signal, kills) =
    each(("Command\{Run: run#}", `"KILL"`, 0), ("start(run#)", "load()", 40))
  one = "var cmd# = {command}\nvar signal# = {signal}\n" + `
    func stop#(host string, force bool) { if force { println("kill", signal#) }; println(host) }
    func run#() { stop#("db-1", false); stop#("db-2", false); stop#("db-3", false) }
    `
  numbers = List.filled_by(40, at => "{at + 1}")
  outcome = outcome_of(
    numbers.map(number => "stop{number}").join(" "),
    `
      type Command struct{ Run func() }
      func start(run func()) int { run(); return 0 }
      func load() string { print(); return "KILL" }
      `
      + numbers.map(number => "\n{one.replace("#", number)}").join(""),
  )

  expect outcome.changes[0].after.count("kill") == kills
  expect outcome.report.size == kills + 40
  expect Go.check.calls.size < 20
}

// Returns each line of the result that the report says has a ruled-out branch, with whose that is.
fn reported(names: Str, text: Str) -> List<Text> {
  outcome = outcome_of(names, text)
  lines = outcome.changes[0].after.lines()
  outcome.report.filter_map(line => {
    (place, rest) = line.cut_text(": kept a ruled-out branch of ")
    wrapper = (try rest).cut(':').0
    number = place.split(':').get(1)?.to_int() else panic("a place has a line")
    "{wrapper}: {lines[number - 1].trim()}"
  })
}

// No variant of a wrapper can do without this, since `_ = 1<<63 | 1<<count` overflows.
const mask = `var mask uint64; mask = 1<<63 | 1<<count; if off { print(mask) }`

test "a branch that stays since the rest wouldn't compile is reported with that reason" {
  text = "{prelude}\nfunc w(off bool) \{ {mask} }\nfunc f() \{ w(false) }"
  expect outcome_of("w", text).report[0].starts_with(
    "a.go:11:2: kept a ruled-out branch of w: what's left without it wouldn't pass the checks: "
  )
}

test "so is each other one that the call's flags rule out, and none that they don't" {
  (statements, more) = each(
    (`if on { print(1) }; if ask() || off { print(2) }`, List<Text>()),
    (`if on { print(1) } else { print(2) }`, ["w: if true \{"]),
    (`if on { print(1); return }; print(2)`, ["w: if true \{"]),
    (`if ask() {} else if off { if off { print(1) } }`, ["w: } else if false \{"]),
    (`if print(); twice(count) > 0 && off { print(1) }`, ["w: if n+n > 0 && false \{"]),
    (`inner(off); inner(!on)`, ["inner: if false \{"]),
  )

  text = """
    {prelude}
    func twice(n int) int \{ n++; return n + n }
    func inner(off bool) \{ if off \{ print(1) } }
    func w(on, off bool) \{ {mask}; {statements} }
    func f() \{ w(true, false); count++ }
    """
  expect reported("w inner twice", text) == ["w: if false \{"] + more
}

test "each copy of a branch that stays is reported, and none that's gone with its wrapper" {
  text = "{prelude}\nfunc w(off bool) \{ {mask} }\nfunc outer() \{ w(false) }\n"
  expect reported("w outer", text + "func f() \{ outer(); outer() }").size == 2
  expect reported("w outer", text).is_empty()
}

test "a flag still counts once an inner wrapper has taken it in a variable" {
  text = `
    func inner(on bool) { go func() { if on { print("kill") } }() }
    func w(on bool) { inner(on) }
    func apply(g func(bool)) { g(false) }
    func f() { apply(w) }
    `
  expect not expanded("inner w apply", text).contains("kill")
}
