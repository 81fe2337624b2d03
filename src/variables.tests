import ./samples { package_of }

const prelude = `
  import ("errors"; "os")
  type T struct{ run func() }
  type Kind int
  const (_ Kind = iota; second)
  var unchanged, changed, list, pointer = 1, 2, []int{1}, &T{}
  var _, _ = errors.New, os.Args
  func (T) m() {}
  func f() { changed++ }
  func call() int { return 1 }
  `

fn is_last_idle(value: Str) -> Bool {
  package = package_of("{prelude}\nvar last = {value}")
  written = initializers(package)
  is_idle(package, Effects.of(package), written[written.size - 1].value)
}

test "a value that only names things is idle" {
  expect is_last_idle(
    each(
      `"KILL"`,
      `map[string]func(){"f": f}`,
      `[]*T{{run: f}, {func() { f() }}}`,
      `[]any{unchanged, &changed, T.m, T{}.m, Kind(1)}`,
      `errors.New("no")`,
    )
  )
}

test "one that calls, may panic or reads what may change isn't" {
  expect not is_last_idle(
    each(
      "call()",
      "changed",
      "os.Args",
      "list[0]",
      "pointer.run",
      "pointer.m",
      "1 / unchanged",
      `map[any]int{any(list): 1}`,
      `errors.New(os.Args[0])`,
    )
  )
}

// Whether the last two of some variables could be set the other way around.
fn can_swap(declarations: Str) -> Bool {
  package = package_of("{prelude}\n{declarations}")
  var swapped = copy package.initializers
  swapped.swap(swapped.size - 1, swapped.size - 2)
  are_set_as_if(package, swapped)
}

test "an idle value can pass any other, unless that could see it" {
  expect can_swap(each(`var a, b = 1, 2`, `var a, b = call(), T{f}`, `var a, b = T{f}, call()`))
  expect not can_swap(`var a, b = call(), call()`)

  peeking = `type I interface{ peek() int }; func (Kind) peek() int { return b }; var hook I; `
  expect can_swap(peeking + `var a, b = hook.peek(), 2`)
  expect not can_swap(
    peeking + each(
      `var a, b = I(Kind(0)).peek(), 2`,
      `var a, b = I(second).peek(), 2`,
      `var _ = func() int { hook = Kind(0); return 0 }(); var a, b = hook.peek(), 2`,
    )
  )
}
