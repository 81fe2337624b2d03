// inline-wrappers [--write] [--goroot DIR] DIR NAME...
//
// Expands the calls to the named functions in the Go package in DIR. It prints the changes as a
// diff, or saves them, and gives its report on standard error.
import cli
import diff
import file_changes
import grants
import io
import ./golang { Go, Source }
import ./inliner { Change }

const program = "inline-wrappers"

type Names = List<Text> where it.size > 0, "name at least one function"

// Replaces calls to the named functions of a Go package with their bodies.
data Options {
  folder: cli.File,   // the package's folder
  names: Names,       // a function, or a method as Type.Method
  write: Bool,        // save the changes, in place of printing a diff
  goroot: cli.File?,  // where Go is installed, if that isn't under /usr
}

Options is cli.Cli {
  folder as "DIR", names as "NAME", write as "-w --write", goroot as "--goroot DIR"
}

fn read_sources(folder: Path) -> List<Source> {
  var sources = List<Source>()
  for name in io.list_names(folder) {
    // Go's own tools ignore the names that begin with a dot or an underscore.
    is_source = name.ends_with(".go") or name.ends_with(".s")
    if not is_source or name.starts_with(".") or name.starts_with("_") { continue }
    text = io.read_text("{folder}/{name}") catch io.Error { reason: :is_folder, .. } { continue }
    sources.push(Source { name, text })
  }

  sources
}

fn print_diff(changes: [Change]) {
  for change in changes {
    // patch takes a name to end at its first space, unless a tab follows it.
    name = if change.name.has(' ') { "{change.name}\t" } else { change.name }
    header = "--- a/{name}\n+++ b/{name}\n"
    io.write_stdout(concat([header, diff.unified(change.before, change.after, context: 3)]))
  }
}

// The files are written out in large batches before they're put in place, so a full disk is
// unlikely to leave some old and some new.
fn save(folder: Path, changes: [Change]) {
  handle = io.Folder.open_to_edit(folder)
  for change in changes {
    if handle.read(change.name) != change.before.bytes { fail handle.error(change.name, :changed) }
  }

  file_changes.save_many((edit batch) => {
    for change in changes {
      batch.stage(handle, change.name, file_changes.SaveOptions {}, add => add(change.after))
    }
  })
}

fn run(options: Options) {
  // No file changes without --write, or before the whole package has been expanded and checked.
  claim if not options.write { save never called }
  claim before save(_, changes) {
    any inliner.run(_, _) returned outcome { changes == outcome.changes }
  }

  claim never uses files except [files.read, io.lock, save]

  folder = options.folder.path()

  // Two runs that write take turns, so that the second works on what the first saved.
  _lock = if options.write { io.lock("{folder}/") } else { none }
  outcome = inliner.run(read_sources(folder), options.names)
  if options.write { save(folder, outcome.changes) } else { print_diff(outcome.changes) }
  for line in outcome.report { io.print_error(line) }
}

fn main() -> u8 {
  // It never reports success if something that it wrote to standard error was lost.
  claim if result == 0 {
    every Stderr.write(_) returned outcome { outcome is :done }
  }

  options = cli.read<Options>(program) catch e { return cli.report(e) }
  if options.goroot is some(root) { Go.use_root(grants.readable(root.path())) }
  run(options) catch e {
    return match e {
      inliner.InvalidInput(invalid) => {
        for message in invalid.messages { io.print_error(message) }
        1
      }
      io.Error(error) => io.report(2, "{program}: {error}")
    }
  }

  0
}
