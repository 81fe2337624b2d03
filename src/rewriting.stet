// Applies edits to a package, and checks the result. Nothing is proved about how the edits were
// worked out, so this is what keeps a mistake there from changing what a name means.
import ./bindings { Meanings }
import ./code { Edit, Spliced }
import ./examples
import ./golang { Example }
import ./hazards
import ./marks
import ./syntax { Package }
import ./variables { Leeway }

// Something that's wrong with the result. `offset` is in the file as it was before the edits, and
// is the start of an edit if the fault is in that edit's code.
pub data Fault { file: Size, offset: Size, message: Text }

// If the fault is the order of the package's variables, `leeway` says which orders would have done.
pub data Rejected { faults: List<Fault>, leeway: Leeway? = none }

fn meanings(written: Spliced) -> Meanings {
  Map.of(written.code.mentions, mention => (mention.offset, copy mention))
}

// Imports that fall out of use are allowed, since a later expansion may need them again.
fn faults_in(package: Package, files: Map<Size, Spliced>) -> List<Fault> {
  claim if result.is_empty() { package.problems.all(problem => problem.is_unused_import) }
  claim if result.is_empty() {
    every file, written in files { bindings.are_kept(package, file, meanings(written)) }
  }

  claim if result.is_empty() {
    every file, written in files {
      hazards.added(package, file, written.code.hazards).is_empty()
    }
  }

  errors = package.problems.filter(problem => not problem.is_unused_import)
  if not errors.is_empty() {
    // An echo would put the blame on an edit that has nothing wrong with it.
    causes = errors[..1] + errors[1..].filter(problem => not problem.is_echo)
    return causes.map(problem => Fault {
      file: problem.file,
      offset: files.get(problem.file).map(file => file.origin(problem.offset)) else problem.offset,
      message: problem.message,
    })
  }

  var faults = List<Fault>()
  for file, result_file in files {
    for mention in bindings.misbound(package, file, meanings(result_file)) {
      message = "{mention.name} would refer to another declaration"
      faults.push(Fault { file, offset: result_file.origin(mention.offset), message })
    }

    for found in hazards.added(package, file, result_file.code.hazards) {
      faults.push(Fault {
        file,
        offset: result_file.origin(found.offset),
        message: found.hazard.harm,
      })
    }
  }

  faults
}

fn example_faults(package: Package, kept: Set<Example>) -> List<Fault> {
  package.examples.filter(example => not kept.has(example)).map(example => Fault {
    file: example.file,
    offset: examples.name_of(package, example).start,
    message: "go test would no longer expect the same of {example.name}",
  })
}

// Fails unless the result passes type checking, each name means what its edit says it does, no
// hazard has been added, the examples expect the same, and the package's variables are set in the
// same order, as far as that could matter.
pub fn apply(package: Package, edits: [Edit]) -> Package {
  claim if succeeds { result.problems.all(problem => problem.is_unused_import) }
  claim if succeeds { variables.are_set_as_if(result, package.initializers) }

  // `go test` runs the same examples, and expects the same output of them.
  claim if succeeds { result.examples == package.examples }
  claim if succeeds {
    every file, written in code.edited_files(package, edits) {
      bindings.are_kept(result, file, meanings(written))
        and hazards.added(result, file, written.code.hazards).is_empty()
    }
  }

  files = code.edited_files(package, edits)
  changed = marks.load_edited(package, files)
  faults = faults_in(changed, files)
  if not faults.is_empty() { fail Rejected { faults } }

  if changed.examples != package.examples {
    fail Rejected { faults: example_faults(package, Set.of(changed.examples)) }
  }

  // Go orders them by what they name. A dropped branch takes names away, and a generic wrapper's
  // copy adds its type argument's methods.
  if not variables.are_set_as_if(changed, package.initializers) {
    message = "the package's variables would be set in another order"
    leeway = Leeway.of(changed, package.initializers)
    fail Rejected { faults: [Fault { file: 0, offset: 0, message }], leeway }
  }

  changed
}
