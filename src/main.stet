// inline-wrappers [--write] [--fold] [--goroot DIR] DIR NAME...
//
// Expands the calls to the named functions in the Go package in DIR. It prints the changes as a
// diff, or saves them, and gives its report on standard error.
import cli
import diff
import file_changes
import grants
import io
import ./golang { Go, Source }
import ./inliner { Change }

const program = "inline-wrappers"

type Names = List<Text> where it.size > 0, "name at least one function"

// Replaces calls to the named functions of a Go package with their bodies.
data Options {
  folder: cli.File,   // the package's folder
  names: Names,       // a function, or a method as Type.Method
  write: Bool,        // save the changes, in place of printing a diff
  fold: Bool,         // handle each failure where it happens, with a copy of the caller's check
  goroot: cli.File?,  // where Go is installed, if that isn't under /usr
}

Options is cli.Cli {
  folder as "DIR",
  names as "NAME",
  write as "-w --write",
  fold as "--fold",
  goroot as "--goroot DIR"
}

fn read_sources(folder: Path) -> List<Source> {
  var sources = List<Source>()
  for name in io.list_names(folder) {
    // Go's own tools ignore the names that begin with a dot or an underscore.
    is_source = name.ends_with(".go") or name.ends_with(".s")
    if not is_source or name.starts_with(".") or name.starts_with("_") { continue }
    text = io.read_text("{folder}/{name}") catch io.Error { reason: :is_folder, .. } { continue }
    sources.push(Source { name, text })
  }

  sources
}

fn print_diff(changes: [Change]) {
  for change in changes {
    // patch takes a name to end at its first space, unless a tab follows it.
    name = if change.name.has(' ') { "{change.name}\t" } else { change.name }
    header = "--- a/{name}\n+++ b/{name}\n"
    io.write_stdout(concat([header, diff.unified(change.before, change.after, context: 3)]))
  }
}

// Keeps what's written to standard error.
type Transcript { bytes: List<u8> = [] }

Transcript is Stderr {
  fn write(edit self, bytes: [u8]) -> Stderr.write {
    @bytes.extend(bytes)
    :done
  }
}

// Returns what io.print_error would write. It makes a line safe for a terminal, but doesn't say if
// the line was lost.
fn printable(lines: [Text]) -> List<u8> {
  var transcript = Transcript {}
  with Stderr = edit transcript {
    for line in lines { io.print_error(line) }
  }

  transcript.bytes
}

fn print_report(report: [u8]) {
  claim if succeeds { Stderr.write(report) returned :done }

  if Stderr.write(report) is :failed(reason) { fail io.error("standard error", reason) }
}

// The files are written out in large batches before they're put in place, so a full disk is
// unlikely to leave some old and some new.
fn save(folder: Path, changes: [Change]) {
  handle = io.Folder.open_to_edit(folder)
  for change in changes {
    if handle.read(change.name) != change.before.bytes { fail handle.error(change.name, :changed) }
  }

  file_changes.save_many((edit batch) => {
    for change in changes {
      batch.stage(handle, change.name, file_changes.SaveOptions {}, add => add(change.after))
    }
  })
}

fn run(options: Options) {
  // No file changes without --write, or before the whole package has been expanded and checked.
  claim if not options.write { save never called }
  claim before save(_, changes) {
    any inliner.run(_, _, _) returned outcome { changes == outcome.changes }
  }

  claim never uses files except [files.read, io.lock, save]

  folder = options.folder.path()

  // Two runs that write take turns, so that the second works on what the first saved.
  _lock = if options.write { io.lock("{folder}/") } else { none }
  outcome = inliner.run(read_sources(folder), options.names, options.fold)
  if options.write { save(folder, outcome.changes) } else { print_diff(outcome.changes) }
  print_report(printable(outcome.report))
}

fn main() -> u8 {
  // A run never ends with 0 unless its report got out.
  claim result != 0 or run never called or print_report returned _

  options = cli.read<Options>(program) catch e { return cli.report(e) }
  if options.goroot is some(root) { Go.use_root(grants.readable(root.path())) }
  run(options) catch e {
    return match e {
      inliner.InvalidInput(invalid) => {
        for message in invalid.messages { io.print_error(message) }
        1
      }
      io.Error(error) => io.report(2, "{program}: {error}")
    }
  }

  0
}
