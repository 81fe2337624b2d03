// Checks that each name in an edited file refers to the declaration that it was meant to.
import ./code { Mention, Symbol }
import ./syntax { Node, NodeId, Package }

// The mentions that a file was written with, by their offsets.
pub type Meanings = Map<Size, Mention>

pub data Misbound { offset: Size, name: Text }

spec fn is_name_in(package: Package, file: Size, at: Int) -> Bool {
  package.roots.get(file) is some(root)
    and package.nodes.get(Int(root)) is some(whole)
    and Int(root) <= at <= Int(whole.last)
    and package.nodes.get(at) is some(node)
    and node.kind == :ident
    and node.referent is not none
}

// A local name has to lead to a declaration that was written for its symbol.
spec fn refers_to(package: Package, meanings: Meanings, name: Node, symbol: Symbol) -> Bool {
  if name.referent?.level != :local { return code.stands_for(symbol, name) }
  name.declaration is some(id)
    and package.nodes.get(Int(id)) is some(declaration)
    and meanings.get(declaration.start) is some(declaring)
    and declaring.may_declare
    and declaring.symbol == symbol
}

// Whether a node is a local name that was written for `symbol`, and isn't its own declaration.
spec fn is_use(package: Package, file: Size, meanings: Meanings, at: Int, symbol: Symbol) -> Bool {
  is_name_in(package, file, at)
    and package.nodes[at].referent?.level == :local
    and package.nodes[at].declaration is some(declaration)
    and Int(declaration) != at
    and meanings.get(package.nodes[at].start)?.symbol == symbol
}

pub spec fn are_kept(package: Package, file: Size, meanings: Meanings) -> Bool {
  // Each name was written with a meaning, and still has it,
  (every at in 0..package.nodes.size {
    if is_name_in(package, file, at) {
      meanings.get(package.nodes[at].start) is some(mention)
        and refers_to(package, meanings, package.nodes[at], mention.symbol)
    }
  })
    // none has been lost, as it would be inside a comment,
    and (every offset, _ in meanings {
      any at in 0..package.nodes.size {
        is_name_in(package, file, at) and package.nodes[at].start == offset
      }
    })
    // and no variable has become two.
    and every a in 0..package.nodes.size {
      every b in 0..package.nodes.size {
        every symbol: Symbol {
          if is_use(package, file, meanings, a, symbol)
              and is_use(package, file, meanings, b, symbol) {
            package.nodes[a].declaration == package.nodes[b].declaration
          }
        }
      }
    }
}

// Two local names share a declaration exactly if they were meant to.
pub proof fn nothing_is_merged(
  package: Package,
  file: Size,
  meanings: Meanings,
  a: Size,
  b: Size,
  first: Symbol,
  second: Symbol,
) {
  require are_kept(package, file, meanings)
  require is_use(package, file, meanings, a, first) and is_use(package, file, meanings, b, second)
  claim (package.nodes[a].declaration == package.nodes[b].declaration) == (first == second)
}

fn is_bound(package: Package, meanings: Meanings, name: NodeId, symbol: Symbol) -> Bool {
  claim if result { refers_to(package, meanings, package.nodes[name], symbol) }

  if package.level(name) != :local and symbol is :member(none, text) {
    return package.sort(name) == :member and name.text == text
  }

  if package.level(name) != :local { return code.symbol_of(package, name) == symbol }
  declaration = name.declaration else return false
  declaring = meanings.get(declaration.start) else return false
  declaring.may_declare and declaring.symbol == symbol
}

// Returns the names in a file that don't mean what they should.
pub fn misbound(package: Package, file: Size, meanings: Meanings) -> List<Misbound> {
  claim if result.is_empty() { are_kept(package, file, meanings) }

  root = package.roots[file]
  var wrong = List<Misbound>(), found = Set<Size>(), declarations = Map<Symbol, NodeId>()
  for at in Int(root)..Int(root.last) + 1 {
    invariant if wrong.is_empty() {
      every i in 0..at {
        if is_name_in(package, file, i) {
          meanings.get(package.nodes[i].start) is some(mention)
            and refers_to(package, meanings, package.nodes[i], mention.symbol)
        }
      }
    }

    invariant every offset in found {
      any i in 0..package.nodes.size {
        is_name_in(package, file, i) and package.nodes[i].start == offset
      }
    }

    invariant if wrong.is_empty() {
      every i in 0..at {
        every symbol: Symbol {
          if is_use(package, file, meanings, i, symbol) {
            declarations.get(symbol) == package.nodes[i].declaration
          }
        }
      }
    }

    name = NodeId(at)
    if not package.is_name(name) { continue }
    mention = meanings.get(name.start) else {
      wrong.push(Misbound { offset: name.start, name: name.text })
      continue
    }

    found.add(name.start)
    var is_right = is_bound(package, meanings, name, mention.symbol)
    is_local_use = package.level(name) == :local and not package.declares(name)
    if is_right and is_local_use and name.declaration is some(declaration) {
      is_right = declarations.get_or_insert(mention.symbol, declaration) == declaration
    }

    if not is_right { wrong.push(Misbound { offset: name.start, name: name.text }) }
  }

  for offset, mention in meanings {
    if not found.has(offset) { wrong.push(Misbound { offset, name: mention.name }) }
  }

  wrong
}
