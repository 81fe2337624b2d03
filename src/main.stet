// inline-wrappers DIR NAME...
//
// Expands the calls to the named functions in the Go package in DIR. It prints the changes as a
// diff, and its report on standard error.
import cli
import diff
import io
import ./golang { Source }
import ./inliner { Change }

const program = "inline-wrappers"

type Names = List<Text> where it.size > 0, "name at least one function"

// Replaces calls to the named functions of a Go package with their bodies.
data Options {
  folder: cli.File,  // the package's folder
  names: Names,      // a function, or a method as Type.Method
}

Options is cli.Cli { folder as "DIR", names as "NAME" }

fn read_sources(folder: Path) -> List<Source> {
  var sources = List<Source>()
  for name in io.list_names(folder) {
    // Go's own tools ignore the names that begin with a dot or an underscore.
    if not name.ends_with(".go") or name.starts_with(".") or name.starts_with("_") { continue }
    sources.push(Source { name, text: io.read_text("{folder}/{name}") })
  }

  sources
}

fn print_diff(changes: [Change]) {
  for change in changes {
    header = "--- a/{change.name}\n+++ b/{change.name}\n"
    io.write_stdout(concat([header, diff.unified(change.before, change.after, context: 3)]))
  }
}

fn run(options: Options) {
  outcome = inliner.run(read_sources(options.folder.path()), options.names)
  print_diff(outcome.changes)
  for line in outcome.report { io.print_error(line) }
}

fn main() -> u8 {
  options = cli.read<Options>(program) catch e { return cli.report(e) }
  run(options) catch e {
    return match e {
      inliner.InvalidInput(invalid) => {
        for message in invalid.messages { io.print_error(message) }
        1
      }
      io.Error(error) => io.report(2, "{program}: {error}")
    }
  }

  0
}
