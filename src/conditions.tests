import ./samples { find, package_of }

// Writes a condition with each part that's known as its value.
fn shown(package: Package, condition: Condition) -> Text {
  match condition {
    :known(_, value) => "{value}"
    :other(node, _) => package.source(node)
    :group(_, inner) => "({shown(package, inner)})"
    :negation(_, inner) => "!{shown(package, inner)}"
    :pair(node, _, left, right) => "{shown(package, left)} {node.text} {shown(package, right)}"
  }
}

// Says what becomes of a condition in which `on` and `off` are flags.
fn verdict(text: Str) -> Text {
  package = package_of("""
    var count int
    var seen map[any]bool
    func ask() bool \{ print(); return true }
    func f(on, off, a, b bool, p *bool, list []bool, key any) \{ if {text} \{} }
    """)

  names = package.parts(find(package, "on, off, a, b bool"), :names)
  flags = Map.of_pairs([(names[0], true), (names[1], false)])
  condition = Condition.of(package, Effects.of(package), flags, find(package, text)).simplified()
  value = condition.value() else return shown(package, condition)
  condition.work().map(work => "{value}, after {shown(package, work)}") else "{value}"
}

test "flags settle a condition whatever its other parts give" {
  expect verdict("!off") == "true"
  expect verdict("a && off") == "false"
  expect verdict("!(a || on) || off && b") == "false"
  expect verdict("on && !off || a") == "true"
}

test "or else drop out of it" {
  expect verdict("!off && count > 0") == "count > 0"
  expect verdict("a && on && b || off") == "a && b"
  expect verdict("off && ask() || !(b || off)") == "!(b)"
  expect verdict("on == a") == "on == a"
}

test "a part that acts or may panic is evaluated exactly when it was" {
  expect verdict("off && ask()") == "false"
  expect verdict("!ask() && off && *p") == "false, after ask()"
  expect verdict("on && a && list[0] || on") == "true, after a && list[0]"
  expect verdict("ask() && off || a") == "ask() && false || a"
  expect verdict("(ask() || on) && a") == "(ask() || true) && a"
}

test "reading a variable, a length or a map can't panic, unless the key can't be compared" {
  expect verdict("(count > len(seen) || seen[1]) && off") == "false"
  part = each("*p", "seen[key]", "seen[list]", "1/count > 0", "key.(bool)")
  expect verdict("{part} && off") == "false, after {part}"
}
