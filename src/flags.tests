import ./code { Code }
import ./rewriting
import ./samples { find, package_of }
import ./survey { Survey }

fn marked(text: Str) -> Package {
  var package = package_of("const yes = true\ntype T struct\{}\n{text}")
  mark_literals(edit package)
  package
}

// Lists the flags of each call to w.
fn flags_in(package: Package) -> List<Text> {
  survey = Survey.of(package, Set.of(["w", "T.w"]), Set())
  survey.calls(package).map(call => {
    body = survey.bodies[package.callee(call) else panic("it's a call to w")]
    flags = Choice.of(package, "w", body, call)?.flags(package, survey.effects, body) else Map()
    flags.map((name, value) => "{name.text}={value}").join(" ")
  })
}

test "only a plain true or false is a flag" {
  calls = `w(true, (false)); w(yes, false); w(!true, 1 < 2); true := false; w(true, true)`
  expect flags_in(marked("func w(a, b bool) \{}; func f() \{ {calls} }"))
    == ["a=true b=false", "b=false", "", ""]
}

test "a flag goes to its own parameter, unless that's variadic" {
  text = `func (t T) w(_, a bool, b ...bool) {}; func f() { T{}.w(false, true, false) }`
  expect flags_in(marked(text)) == ["a=true"]
}

test "a parameter that could change isn't relied on" {
  (statement, flags) = each(
    ("func() \{ print(a) }()", "a=true"),
    ("func() \{ a = false }()", ""),
    ("print(&a)", ""),
    ("a, b := false, 1; print(b)", ""),
    ("for _, a = range []bool\{} \{}", ""),
  )

  expect flags_in(marked("func w(a bool) \{ {statement} }; func f() \{ w(true) }")) == [flags]
}

test "a call keeps its flags through edits, and gains none" {
  package = marked(`func w(a bool) {}; func f() { w(yes); w(true); print(0) }`)
  copied = code.quote(package, find(package, "w(true)")).between("\n\t", "").trimmed()
  edits = [
    code.replacing(package, find(package, "yes"), Code.name("true", :universe("true"))),
    code.replacing(package, find(package, "print(0)"), copied),
  ]

  expect flags_in(rewriting.apply(package, edits)) == ["", "a=true", "a=true"]
}
