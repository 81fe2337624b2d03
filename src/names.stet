// Decides which of a wrapper's local names must change at a call, and makes up new ones.
import ./syntax { NodeId, Package }

// The names that this round's plans declare, by top-level declaration, with the block of each.
pub type Reserved { blocks: Map<(NodeId, Text), List<NodeId>> = Map() }

pub fn Reserved.new() -> Reserved { Reserved {} }

fn block_of(package: Package, call: NodeId) -> NodeId {
  package.ancestors(call)
      .first_where(outer => outer.kind is :block_stmt | :case_clause | :comm_clause)
    else call.top
}

pub fn Reserved.add(edit self, package: Package, call: NodeId, name: Text) {
  @blocks.get_or_insert((call.top, name), []).push(block_of(package, call))
}

fn Reserved.has(self, package: Package, call: NodeId, name: Text) -> Bool {
  blocks = @blocks.get((call.top, name)) else return false
  own = block_of(package, call)
  blocks.any(block => package.contains(block, own) or package.contains(own, block))
}

const punctuation = ascii_set_where(c => c is not 'a'..='z' | 'A'..='Z' | '0'..='9' | '_')

// Returns everything in some text that could be a name.
pub fn words_in(text: Str) -> Set<Text> {
  var words = Set<Text>()
  for word in text.split_in(punctuation) { words.add(word) }
  words
}

// Returns `base` with a number after it, such that it isn't taken. It searches by halves, since a
// long function can have thousands of such names.
pub fn numbered(base: Str, is_taken: fn(Text) -> Bool) -> Text {
  stem = if base.bytes.last()?.is_digit() == true { "{base}_" } else { "{base}" }
  var taken = 1, free = 2
  while is_taken("{stem}{free}") { (taken, free) = (free, free * 2) }
  while free - taken > 1 {
    middle = (taken + free) / 2
    if is_taken("{stem}{middle}") { taken = middle } else { free = middle }
  }

  "{stem}{free}"
}

// Returns `base`, with a number after it if it's taken.
pub fn unused(take base: Text, is_taken: fn(Text) -> Bool) -> Text {
  if is_taken(base) { numbered(base, is_taken) } else { base }
}

pub data Namer {
  reserved: read Reserved,
  wrappers_need: read Set<Text>,  // the names that any wrapper takes from outside itself
  call: NodeId,
  wrapper: NodeId,
  incoming: Set<Text>,  // the names that the expansion will write inside the wrapper's scopes
  declared: List<Text> = [],  // the names that it will declare in the caller's block
  freed: read Set<NodeId>? = none,  // the caller's declarations that this round takes away
}

// Whether declaring a name beside the call could clash with, or hide, something that's needed
// there.
fn Namer.is_taken_at_call(self, package: Package, name: Text) -> Bool {
  @wrappers_need.has(name)
    or @declared.has(name)
    or @reserved.has(package, @call, name)
    or package.mentions(name, @call.top).any(mention => {
      package.is_scoped(mention) and match mention.declaration {
        some(declaration) if package.level(mention) == :local => {
          mention == declaration
            and @freed?.has(declaration) != true
            and package.contains(package.scope_of(declaration), @call)
        }
        else => true
      }
    })
}

fn Namer.is_taken_anywhere(self, package: Package, name: Text) -> Bool {
  @incoming.has(name)
    or @is_taken_at_call(package, name)
    or package.mentions(name, @wrapper).any(mention => package.is_scoped(mention))
}

// A label belongs to its whole function, so it can clash with one that's added to any other block.
pub fn Namer.fresh_label(edit self, package: Package, take base: Text) -> Text {
  name = unused(
    base,
    name => @is_taken_anywhere(package, name) or @reserved.blocks.has((@call.top, name)),
  )
  @declared.push(name)
  name
}

// Returns a name for a new variable, which is `base` if that's free.
pub fn Namer.fresh(edit self, package: Package, take base: Text) -> Text {
  name = unused(base, name => @is_taken_anywhere(package, name))
  @declared.push(name)
  name
}

// Returns new names for those of the wrapper's local declarations that need them. Those of its
// outermost scope end up in the caller's block, unless the body gets a scope of its own.
pub fn Namer.renames(
  edit self,
  package: Package,
  declarations: [NodeId],
  has_own_scope: Bool,
) -> Map<NodeId, Text> {
  var new_names = Map<Text, Text>(), renames = Map<NodeId, Text>()
  for declaration in declarations {
    name = declaration.text
    if package.sort(declaration) == :label {
      is_taken = @is_taken_at_call(package, name) or @reserved.blocks.has((@call.top, name))
      if is_taken {
        renames[declaration] = @fresh_label(package, name)
      } else {
        @declared.push(name)
      }

      continue
    }

    is_exposed = package.scope_of(declaration) == @wrapper and not has_own_scope
    if @incoming.has(name) or (is_exposed and @is_taken_at_call(package, name)) {
      if not new_names.has(name) { new_names[name] = @fresh(package, name) }
      renames[declaration] = new_names[name]
    } else if is_exposed {
      @declared.push(name)
    }
  }

  renames
}
