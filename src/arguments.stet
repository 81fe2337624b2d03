// Decides which arguments of a call need temporaries.
//
// The temporaries are all declared by one statement before the body, in the order of the arguments.
// An argument that's substituted is evaluated wherever the body uses its parameter.
import ./effects { Purity }

// One place where the body uses a parameter.
pub data Use {
  position: Int,         // Uses with lower positions come earlier in the body.
  waits_until: Int,      // A plain read here is done after the calls at positions up to this.
  is_certain: Bool,      // Every run of the body gets to it.
  may_repeat: Bool,      // One run may get to it again.
  follows_read: Bool,    // The body may read something, or panic, before it.
  follows_action: Bool,  // The body may change something before it.
}

pub data Argument {
  purity: Purity,
  usages: List<Use>,
  needs_variable: Bool,  // Only a variable will do, as when the body assigns to the parameter.
  has_loose_read: Bool,  // It has a plain read, which Go's compiler does after the calls beside it.
  is_simple: Bool,       // It's short, and two evaluations in a row give the very same value.
  is_droppable: Bool,    // The code still compiles without it.
}

pub type Passing = substituted | temporary | dropped

spec fn is_evaluated_once(argument: Argument, passing: Passing) -> Bool {
  match passing {
    :temporary => true
    :dropped => false
    :substituted => {
      argument.usages.size == 1
        and argument.usages[0].is_certain
        and not argument.usages[0].may_repeat
    }
  }
}

// Whether the expanded code evaluates argument i before argument j, given that i < j.
spec fn stays_before(arguments: [Argument], passings: [Passing], i: Size, j: Size) -> Bool {
  match passings[i] {
    :temporary => passings[j] != :dropped
    :dropped => false
    :substituted => {
      passings[j] == :substituted
        and arguments[i].usages.size == 1
        and arguments[j].usages.size == 1
        and arguments[i].usages[0].position < arguments[j].usages[0].position
    }
  }
}

pub fn plan(arguments: [Argument]) -> List<Passing> {
  claim result.size == arguments.size

  // An argument with side effects is evaluated exactly once,
  claim every i in 0..arguments.size {
    if arguments[i].purity == :acts { is_evaluated_once(arguments[i], result[i]) }
  }

  // in its original order among all the arguments that could notice,
  claim every j in 0..arguments.size {
    every i in 0..j {
      if arguments[i].purity != :fixed
          and arguments[j].purity != :fixed
          and (arguments[i].purity == :acts or arguments[j].purity == :acts) {
        stays_before(arguments, result, i, j)
      }
    }
  }

  // and before the body has read or changed anything.
  claim every i in 0..arguments.size {
    if arguments[i].purity == :acts and result[i] == :substituted {
      every usage in arguments[i].usages { not usage.follows_read and not usage.follows_action }
    }
  }

  // An argument that reads something is still evaluated, and never sees a change by the body.
  claim every i in 0..arguments.size {
    if arguments[i].purity == :reads and result[i] != :temporary {
      result[i] == :substituted
        and (any usage in arguments[i].usages { usage.is_certain })
        and (every usage in arguments[i].usages { not usage.follows_action })
    }
  }

  // A plain read that waited for a later argument's side effect still does.
  claim every j in 0..arguments.size {
    every i in 0..j {
      if arguments[i].has_loose_read
          and arguments[i].purity != :fixed
          and arguments[j].purity == :acts {
        (result[i] == :temporary and result[j] == :temporary)
          or (result[i] == :substituted
            and result[j] == :substituted
            and every early in arguments[i].usages {
              every late in arguments[j].usages { late.position <= early.waits_until }
            })
      }
    }
  }

  // The body's parameter has a value wherever it's used, and is a variable if it has to be.
  claim every i in 0..arguments.size {
    (if result[i] == :dropped { arguments[i].usages.size == 0 })
      and (if result[i] == :substituted { not arguments[i].needs_variable })
  }

  // It gets that variable even if the body never uses it.
  claim every i in 0..arguments.size {
    if arguments[i].needs_variable { result[i] == :temporary }
  }

  // A constant, or a variable that no call can change, doesn't get a temporary without a need.
  claim every i in 0..arguments.size {
    if arguments[i].purity == :fixed and arguments[i].is_simple and arguments[i].usages.size > 0 {
      (result[i] == :substituted) == not arguments[i].needs_variable
    }
  }

  // Once an argument acts, all those that aren't fixed have to keep their order. So they're either
  // all substituted or all temporaries.
  is_ordered = arguments.any(argument => argument.purity is :acts)
  all_fit = are_used_in_order(arguments) and do_reads_wait(arguments)
  arguments.map(argument => {
    if argument.purity is :fixed {
      fixed_passing(argument)
    } else if (if is_ordered { all_fit } else { can_be_read_later(argument) }) {
      :substituted
    } else {
      :temporary
    }
  })
}

fn is_used_once(argument: Argument) -> Bool {
  argument.usages.size == 1 and not argument.usages[0].may_repeat
}

fn fixed_passing(argument: Argument) -> Passing {
  if argument.needs_variable { return :temporary }
  if argument.usages.is_empty() {
    return if argument.is_droppable { :dropped } else { :temporary }
  }

  if argument.is_simple or is_used_once(argument) { :substituted } else { :temporary }
}

fn can_be_read_later(argument: Argument) -> Bool {
  not argument.needs_variable
    and (argument.is_simple or is_used_once(argument))
    and argument.usages.any(usage => usage.is_certain)
    and argument.usages.all(usage => not usage.follows_action)
}

// Whether the body begins by using each argument that isn't fixed, once and from left to right.
fn are_used_in_order(arguments: [Argument]) -> Bool {
  claim if result { are_in_order(arguments, arguments.size) }

  var previous: Int? = none
  for at, argument in arguments {
    invariant every i in 0..at {
      if arguments[i].purity != :fixed {
        previous is some(position) and arguments[i].usages[0].position <= position
      }
    }

    if argument.purity is :fixed { continue }
    if not is_used_once(argument) or not can_be_read_later(argument) { return false }
    usage = argument.usages[0]
    if usage.follows_read or (previous is some(position) and position >= usage.position) {
      return false
    }

    previous = usage.position
  }

  true
}

fn do_reads_wait(arguments: [Argument]) -> Bool {
  for at, acting in arguments {
    if acting.purity is not :acts { continue }
    is_too_soon = arguments[..at].any(reading => {
      reading.has_loose_read
        and reading.usages.any(
          early => acting.usages.any(late => late.position > early.waits_until)
        )
    })

    if is_too_soon { return false }
  }

  true
}

spec fn are_in_order(arguments: [Argument], count: Size) -> Bool {
  every j in 0..count {
    if arguments[j].purity != :fixed {
      is_used_once(arguments[j])
        and can_be_read_later(arguments[j])
        and not arguments[j].usages[0].follows_read
        and every i in 0..j {
          if arguments[i].purity != :fixed {
            arguments[i].usages[0].position < arguments[j].usages[0].position
          }
        }
    }
  }
}
