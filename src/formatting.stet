// Runs go/format on the files that were edited, and checks that it broke nothing.
import ./golang { Go, Source }
import ./inliner { InvalidInput }
import ./marks
import ./syntax { Package }

// `unedited` has the files as they were read, or last formatted.
pub fn formatted(package: Package, unedited: [Source]) -> Package {
  var sources = copy package.sources
  for file, before in unedited {
    if sources[file] != before { sources[file].text = Go.format(sources[file].text) }
  }

  result = marks.load_formatted(package, sources)
  if result.problems.first() is some(problem) {
    name = result.sources[problem.file].name
    fail InvalidInput {
      messages: [
        "go/format would break {name}, as it does if a generic type's literal is in a header",
      ],
    }
  }

  for at, example in package.examples {
    if result.examples[at] != example {
      fail InvalidInput {
        messages: ["go/format would change the output that {example.name} expects"],
      }
    }
  }

  result
}
