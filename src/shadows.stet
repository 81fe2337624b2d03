// Renames a caller's variable if it would hide something that an expansion refers to.
import ./code { Code, Edit }
import ./names
import ./reasons { Reason }
import ./syntax { NodeId, Package }

fn is_visible_at(package: Package, declaration: NodeId, call: NodeId) -> Bool {
  // In `log := logFor(job)`, the new log isn't in scope until the end of the statement.
  is_declared =
    declaration.parent.kind is not :assign_stmt | :value_spec or declaration.parent.last < call
  package.sort(declaration) != :label
    and declaration < call
    and is_declared
    and package.contains(package.scope_of(declaration), call)
}

// Returns the local declarations that hide, at a call, a name that the edits need.
pub fn find(package: Package, call: NodeId, edits: [Edit]) -> List<NodeId> {
  var needed = Set<Text>()
  for change in edits {
    for mention in change.code.mentions {
      if mention.is_scoped() and mention.symbol is not :local(_) | :copied(..) | :added(..) {
        needed.add(mention.name)
      }
    }
  }

  needed.keys().flat_map(name => package.mentions(name, call.top).filter(declaration => {
    package.declares(declaration)
      and package.level(declaration) == :local
      and is_visible_at(package, declaration, call)
  }))
}

// Returns the edits that give each of the declarations a name that its function doesn't have yet.
pub fn renaming(package: Package, declarations: [NodeId], wrappers_need: Set<Text>) -> List<Edit> {
  var edits = List<Edit>()
  for declaration in declarations {
    // A program can see a type's name, as with %T.
    if package.sort(declaration) == :type_name { fail Reason.hidden_by_type }
    new_name = names.numbered(declaration.text, name => {
      wrappers_need.has(name) or not package.mentions(name, declaration.top).is_empty()
    })

    for name in [declaration] + package.uses_of(declaration) {
      renamed = Code.name(new_name, :local(declaration), name == declaration)
      written = code.rewritten(package, name.file, name.start, name.end, _ => copy renamed)
      edits.push(code.replacing(package, name, written))
    }
  }

  edits
}
