// inline-wrappers DIR
//
// Reads the Go package in a folder, and says what's wrong with it, if anything.
import cli
import io
import ./golang { Go, Source }
import ./syntax { Package }

const program = "inline-wrappers"

// Checks a Go package.
data Options { folder: cli.File }

Options is cli.Cli { folder as "DIR" }

fn read_sources(folder: Path) -> List<Source> {
  var sources = List<Source>()
  for name in io.list_names(folder) {
    // Go's own tools ignore the names that begin with a dot or an underscore.
    if not name.ends_with(".go") or name.starts_with(".") or name.starts_with("_") { continue }
    sources.push(Source { name, text: io.read_text("{folder}/{name}") })
  }

  sources
}

fn main() -> u8 {
  options = cli.read<Options>(program) catch e { return cli.report(e) }
  sources = read_sources(options.folder.path()) catch e { return io.report(2, "{program}: {e}") }
  package = Package.load(sources.filter(source => Go.classify(source) is not :excluded))
  for problem in package.problems {
    io.print_error("{package.position(problem.file, problem.offset)}: {problem.message}")
  }

  if package.problems.is_empty() { 0 } else { 1 }
}
