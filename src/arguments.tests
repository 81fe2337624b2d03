fn first_thing(position: Int) -> Use {
  Use {
    position,
    waits_until: position,
    is_certain: true,
    may_repeat: false,
    follows_read: false,
    follows_action: false,
  }
}

fn argument(purity: Purity, take usages: List<Use>) -> Argument {
  Argument {
    purity,
    usages,
    needs_variable: false,
    has_loose_read: false,
    is_simple: false,
    is_droppable: false,
  }
}

test "calls are substituted only if the body uses them in their order" {
  (a, b) = (argument(:acts, [first_thing(1)]), argument(:acts, [first_thing(2)]))
  expect plan([a, b]) == [:substituted, :substituted]
  expect plan([b, a]) == [:temporary, :temporary]
  expect plan([b, argument(:fixed, [first_thing(0)])]) == [:substituted, :substituted]
}

test "reads may be reordered, but not moved past an action" {
  early = argument(:reads, [first_thing(1)])
  late = argument(:reads, [Use { ..first_thing(2), follows_action: true }])
  expect plan([argument(:reads, [first_thing(3)]), early, late])
    == [:substituted, :substituted, :temporary]
}

test "only a simple argument is written twice" {
  twice = argument(each(Purity.fixed, Purity.reads), [first_thing(1), first_thing(2)])
  expect plan([twice, Argument { ..twice, is_simple: true }]) == [:temporary, :substituted]
}

test "an unused argument is dropped only if it does nothing" {
  unused = Argument { ..argument(:fixed, []), is_droppable: true }
  expect plan([unused, Argument { ..unused, purity: :reads }, argument(:fixed, [])])
    == [:dropped, :temporary, :temporary]
}
