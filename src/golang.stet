// What the program asks of Go's own libraries. golang.go answers, and decides nothing itself.

pub data Source { name: Text, text: Text }

// Whether a file is part of the package as it's built on this machine.
pub type Membership =
  | always
  | conditional  // It is here, but its name or a build constraint leaves it out elsewhere.
  | excluded     // It's for another platform, or is a test in a package of its own.

// A syntax error or a type error. `file` is an index into the sources that were checked.
pub data Problem { file: Size, offset: Size, message: Text, is_unused_import: Bool }

pub data Checked { problems: List<Problem> }

pub port Go {
  classify(source: Source) readonly -> Membership

  // Runs go/parser and go/types on the files of one package.
  check(sources: [Source]) readonly -> Checked

  // Runs go/format on a file that's known to parse.
  format(text: Str) readonly -> Text
}
