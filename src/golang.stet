// What the program asks of Go's own libraries. golang.go answers, and decides nothing itself.
import grants

pub data Source { name: Text, text: Text }

// Whether a file is part of the package as it's built on this machine.
pub type Membership =
  | always
  | conditional  // It is here, but its name or a build constraint leaves it out elsewhere.
  | excluded     // It's assembly, is for another platform, or is a test in a package of its own.

// A syntax error or a type error. `file` is an index into the sources that were checked.
pub data Problem {
  file: Size,
  offset: Size,
  message: Text,
  is_unused_import: Bool,
  is_echo: Bool = false,  // It follows a syntax error in its file, which may be its only cause.
}

// A node's type in go/ast. A `func_decl` begins at its comment, and its `func_type` after its name.
pub type Kind =
  | file
  | func_decl
  | gen_decl
  | import_spec
  | value_spec
  | type_spec
  | field
  | field_list
  | ident
  | basic_lit
  | func_lit
  | composite_lit
  | key_value_expr
  | paren_expr
  | selector_expr
  | index_expr
  | index_list_expr
  | slice_expr
  | type_assert_expr
  | call_expr
  | star_expr
  | unary_expr
  | binary_expr
  | ellipsis
  | array_type
  | struct_type
  | func_type
  | interface_type
  | map_type
  | chan_type
  | decl_stmt
  | empty_stmt
  | labeled_stmt
  | expr_stmt
  | send_stmt
  | inc_dec_stmt
  | assign_stmt
  | go_stmt
  | defer_stmt
  | return_stmt
  | branch_stmt
  | block_stmt
  | if_stmt
  | switch_stmt
  | type_switch_stmt
  | case_clause
  | select_stmt
  | comm_clause
  | for_stmt
  | range_stmt

// The field of its parent that holds a node. `else_branch` is go/ast's Else, and `type_expr` its
// Type.
pub type Role =
  | x
  | y
  | fun
  | args
  | sel
  | key
  | value
  | lhs
  | rhs
  | init
  | cond
  | post
  | tag
  | assign
  | comm
  | body
  | list
  | else_branch
  | type_expr
  | name
  | names
  | values
  | recv
  | type_params
  | params
  | results
  | label
  | call
  | other

pub type Sort =
  | variable
  | constant
  | type_name
  | function
  | builtin
  | nil
  | label
  | package_name
  | member  // a field or a method

pub type Level =
  | local
  | package
  | universe
  | imported  // an import, or something that another package declares

// What a name refers to.
pub data Referent {
  sort: Sort,
  level: Level,
  declared_at: Size?,
  path: Text,  // the other package's, if it's imported

  // Where a field or a method is used, the type that Go found it in, without any type arguments.
  // It's none for a type parameter, and empty for a type with no name and for any other name.
  owner: Text?,
}

// A type's underlying form. `float` includes the complex types, and `parameter` is a type
// parameter.
pub type Shape =
  | boolean
  | integer
  | float
  | string
  | pointer
  | array
  | array_pointer
  | slice
  | map
  | channel
  | function
  | interface
  | structure
  | parameter
  | tuple
  | other

// Two types have the same index in `Checked.types` only if they're identical. An unnamed function
// type has parameters and results, and a tuple has just results.
pub data Type { shape: Shape, parameters: List<Size>, results: List<Size> }

pub type Mode = value | constant | nil | type_expr | builtin

pub data Typing {
  mode: Mode,
  own_type: Size,  // The type before any implicit conversion. If it's untyped, its default type.
  is_untyped: Bool,
  wanted: Size?,  // the type that it's assigned, passed or returned as, if that can't depend on it
  integer: Int?,  // its value, if it's a constant that fits
}

// What Go does to the x in x.M to get the method's receiver.
pub type Adjustment = as_is | address | pointee

// `owner` is as in Referent.
pub data Embedded { name: Text, owner: Text? }

// The steps that x.name leaves unwritten.
pub data Selection {
  is_method: Bool,
  embedded: List<Embedded>,  // the embedded fields that lead to it
  follows_pointer: Bool,     // whether x or one of those has to be dereferenced
  adjustment: Adjustment,
}

// A type as it's written at some place, with the names in it from left to right. A local name that
// has no `declared_at` is declared by the type itself, as a function's parameter is.
pub data Spelling { text: Text, names: List<SpelledName> }

pub data SpelledName { offset: Size, text: Text, referent: Referent, is_selected: Bool }

pub data SyntaxNode {
  kind: Kind,
  role: Role,
  parent: Size,  // A file is its own parent.
  start: Size,
  end: Size,

  // Its name, operator or keyword. It's "..." for a call that spreads a slice, and "=" for an
  // alias. A file's is the version of Go that its build constraint asks for, if any.
  text: Text,
  referent: Referent?,
  typing: Typing?,
  selection: Selection?,

  // For a call to one of the package's generic functions, how to write each type argument at that
  // call. It's none if the type has no name there. Any generic function that's passed or returned
  // has them too, if Go had to infer some.
  type_arguments: List<Spelling?>,
}

pub data Comment { start: Size, end: Size }

// A function of a test file that `go test` takes for an example. It's run only if its last comment
// gives its output.
pub data Example { file: Size, name: Text, output: Text?, is_unordered: Bool }

// `nodes` has each file in turn, with every node before its children, and `comments` has a list for
// each file. Both are empty if there's a problem other than an unused import.
pub data Checked {
  problems: List<Problem>,
  nodes: List<SyntaxNode>,
  types: List<Type>,
  comments: List<List<Comment>>,

  // The initializers of package-level variables, in the order that they run. Each is numbered by
  // its place among them in the source.
  initializers: List<Size>,
  examples: List<Example>,
}

pub port Go {
  // Reads the standard library from this GOROOT. Without it, the usual places under /usr are tried.
  use_root(folder: grants.Readable)

  classify(source: Source) readonly -> Membership

  // Runs go/parser and go/types on the files of one package.
  check(sources: [Source]) readonly -> Checked

  // Returns the path of a standard package that `check` has imported, and of all that it imports,
  // directly or not.
  linked_by(path: Str) readonly -> List<Text>

  // Runs go/format on a file that's known to parse.
  format(text: Str) readonly -> Text
}
