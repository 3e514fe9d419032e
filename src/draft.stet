// A document that's held open at a cursor, so that nodes can be added there.

import ./document { Block, Node, Position, Span }

// A block that the cursor is inside. The child that holds the cursor, if any, is in neither list.
pub data Level { kind: Text, attributes: Text, before: List<Node>, after: List<Node> }

// The levels go from the root to the block that the cursor is directly in.
pub type Draft { pub readonly levels: List<Level> } where levels.size > 0

// Opens a copy of the document, or returns none if it has no such position.
pub fn Draft.at(root: Block, position: Position) -> Draft? {
  Draft { levels: try levels_to(root, position.path, position.offset) }
}

// Returns the document, with `middle` where the cursor is.
pub fn Draft.document_with(self, middle: [Node]) -> Block { join(@levels, middle) }

// Returns the position just after `middle` in that document.
pub fn Draft.cursor_after(self, middle: [Node]) -> Position {
  depth = @levels.size - 1
  Position {
    path: @levels[..depth].map(level => level.before.size),
    offset: @levels[depth].before.size + middle.size,
  }
}

// Returns the block that the cursor is directly in.
pub fn Draft.innermost(self) -> read Level { @levels[@levels.size - 1] }

// Adds a node just before the cursor.
pub fn Draft.add(edit self, take node: Node) { @levels[@levels.size - 1].before.push(node) }

// Adds an empty block, and moves the cursor into it.
pub fn Draft.open(edit self, kind: Str, attributes: Str) {
  @levels.push(Level { kind, attributes, before: [], after: [] })
}

// Moves the cursor from the end of a block to just after it.
pub fn Draft.close(edit self) {
  require @levels.size > 1 and @innermost().after.is_empty()

  level = @levels.remove(@levels.size - 1)
  @add(:block(Block { kind: level.kind, attributes: level.attributes, children: level.before }))
}

// Moves the cursor from the start of a block to just before it.
pub fn Draft.step_before(edit self) {
  require @levels.size > 1 and @innermost().before.is_empty()

  level = @levels.remove(@levels.size - 1)
  @add_after(:block(Block {
    kind: level.kind,
    attributes: level.attributes,
    children: level.after,
  }))
}

// Cuts the block in two, and leaves the cursor between the halves.
pub fn Draft.split(edit self) {
  require @levels.size > 1

  Level { kind, attributes, before, after } = @levels.remove(@levels.size - 1)
  @add(:block(Block { kind, attributes, children: before }))
  @add_after(:block(Block { kind, attributes, children: after }))
}

// Moves the cursor from just before a block to its start.
pub fn Draft.enter(edit self) {
  :block(block) = @levels[@levels.size - 1].after.remove(0) else panic("only a block is entered")
  @levels.push(level_of(block, [], block.children))
}

fn Draft.add_after(edit self, take node: Node) { @levels[@levels.size - 1].after.insert(0, node) }

fn levels_to(block: Block, path: [Size], offset: Size) -> List<Level>? {
  children = block.children
  [index, ..] = path else {
    if offset > children.size { return none }
    return [level_of(block, children[..offset], children[offset..])]
  }

  match try children.get(index) {
    :block(child) => {
      var levels = try levels_to(child, path[1..], offset)
      levels.insert(0, level_of(block, children[..index], children[index + 1..]))
      levels
    }
    :text(span) => {
      if path.size > 1 { return none }
      (head, tail) = try divide(span, offset)
      [level_of(block, children[..index] + head, tail + children[index + 1..])]
    }
  }
}

fn level_of(block: Block, take before: List<Node>, take after: List<Node>) -> Level {
  Level { kind: block.kind, attributes: block.attributes, before, after }
}

// Returns the parts of a span before and after an offset, without making an empty one. Returns none
// if the offset is past the end, or inside a character.
fn divide(span: Span, offset: Size) -> (List<Node>, List<Node>)? {
  if offset == 0 { return ([], [:text(span)]) }
  if offset == span.text.size { return ([:text(span)], []) }
  head = Span { ..span, text: try span.text.slice(0, offset) }
  tail = Span { ..span, text: try span.text.slice(offset, span.text.size) }
  ([:text(head)], [:text(tail)])
}

fn join(levels: [Level], middle: [Node]) -> Block {
  require levels.size > 0

  level = levels[0]
  var children = copy level.before
  if levels.size == 1 {
    children.extend(middle)
  } else {
    children.push(:block(join(levels[1..], middle)))
  }

  children.extend(level.after)
  Block { kind: level.kind, attributes: level.attributes, children }
}
