// The tree that a document is made of, and places in it.

// A part of a document, such as a paragraph, a table or a picture. A document is a block too.
pub data Block {
  kind: Text,
  // Whatever the caller wants kept with the block, such as JSON. The library never reads it.
  attributes: Text = "",
  children: List<Node>,
}

// A run of text that has the same styles throughout.
pub data Span { text: Text, styles: List<Style> = [] }

// A text style, such as bold or a link. Its attributes are the caller's, as a block's are.
pub data Style { name: Text, attributes: Text = "" }

pub type Node = text(Span) | block(Block)

// A place for the cursor. `path` has the index of each child on the way from the root to a node.
// If that's a block, `offset` counts its children before the cursor. If it's text, `offset` counts
// its UTF-8 bytes before the cursor.
pub data Position { path: List<Size>, offset: Size }

// Returns the parts of a span before and after an offset, without making an empty one. Returns none
// if the offset is past the end, or inside a character.
pub fn divide(span: Span, offset: Size) -> (List<Node>, List<Node>)? {
  claim if result is some((head, tail)) {
    every node in head + tail { node is :text(part) and part.styles == span.styles }
  }

  claim if result is some((head, tail)) {
    marks_of(head) == letters(span.text.bytes[..offset], span.styles)
      and marks_of(tail) == letters(span.text.bytes[offset..], span.styles)
  }

  if offset == 0 { return ([], [:text(span)]) }
  if offset == span.text.size { return ([:text(span)], []) }
  head = Span { ..span, text: try span.text.slice(0, offset) }
  tail = Span { ..span, text: try span.text.slice(offset, span.text.size) }
  ([:text(head)], [:text(tail)])
}

// For claims, a document is written out in reading order. Each byte of text is a mark, and so is
// each block's start and its end.
pub spec type Mark = letter(u8, List<Style>) | start(kind: Text, attributes: Text) | end(kind: Text)

pub spec fn marks_of(nodes: [Node]) -> [Mark] { nodes.flat_map(node => marks_in(node)) }

pub spec fn marks_in(node: Node) -> [Mark] {
  match node {
    :text(span) => letters(span.text.bytes, span.styles)
    :block(block) => written(block)
  }
}

pub spec fn written(block: Block) -> [Mark] {
  [Mark.start(block.kind, block.attributes)] + marks_of(block.children) + [Mark.end(block.kind)]
}

pub spec fn letters(bytes: [u8], styles: List<Style>) -> [Mark] {
  bytes.map(byte => Mark.letter(byte, styles))
}

pub spec fn text_of(marks: [Mark]) -> [u8] {
  marks.flat_map(mark => if mark is :letter(byte, _) { [byte] } else { [] })
}

pub spec fn block_count(marks: [Mark], kind: Text) -> Int {
  marks.count(mark => mark is :start(found, _) and found == kind)
}

pub spec fn has_position(block: Block, path: [Size], offset: Int) -> Bool {
  index = path.first() else return 0 <= offset <= block.children.size
  match block.children.get(index) {
    some(:text(span)) =>
      path.size == 1 and 0 <= offset <= span.text.size and span.text.is_boundary(offset)
    some(:block(child)) => has_position(child, path[1..], offset)
    none => false
  }
}

pub spec fn marks_before(block: Block, path: [Size], offset: Int) -> [Mark] {
  if not has_position(block, path, offset) { return [] }
  start = [Mark.start(block.kind, block.attributes)]
  index = path.first() else return start + marks_of(block.children[..offset])
  start + marks_of(block.children[..index]) + match block.children[index] {
    :text(span) => letters(span.text.bytes[..offset], span.styles)
    :block(child) => marks_before(child, path[1..], offset)
  }
}

pub spec fn marks_after(block: Block, path: [Size], offset: Int) -> [Mark] {
  claim if has_position(block, path, offset) {
    marks_before(block, path, offset) + result == written(block)
  }

  if not has_position(block, path, offset) { return [] }
  end = [Mark.end(block.kind)]
  index = path.first() else return marks_of(block.children[offset..]) + end
  inside = match block.children[index] {
    :text(span) => letters(span.text.bytes[offset..], span.styles)
    :block(child) => marks_after(child, path[1..], offset)
  }

  inside + marks_of(block.children[index + 1..]) + end
}

// Whether `pasted` is `block` with the fragment at the position, and no other change.
pub spec fn is_insertion(
  pasted: Block,
  block: Block,
  path: [Size],
  offset: Size,
  fragment: [Node],
) -> Bool {
  if not has_position(block, path, offset) { return false }
  if pasted.kind != block.kind or pasted.attributes != block.attributes { return false }

  children = block.children
  index =
    path.first() else return pasted.children == children[..offset] + fragment + children[offset..]
  match children[index] {
    :text(span) => divide(span, offset) is some((head, tail))
      and pasted.children == children[..index] + head + fragment + tail + children[index + 1..]
    :block(child) => pasted.children.get(index) is some(:block(changed))
      and pasted.children == children[..index] + [pasted.children[index]] + children[index + 1..]
      and is_insertion(changed, child, path[1..], offset, fragment)
  }
}

// The kinds of the blocks that a path goes through, from `block` inward.
pub spec fn kinds_around(block: Block, path: [Size]) -> [Text] {
  if path.first() is some(index) and block.children.get(index) is some(:block(child)) {
    return [block.kind] + kinds_around(child, path[1..])
  }

  [block.kind]
}

// Whether two documents are the same, apart from the children of the block at the path.
pub spec fn differs_only_inside(changed: Block, block: Block, path: [Size]) -> Bool {
  if changed.kind != block.kind or changed.attributes != block.attributes { return false }
  index = path.first() else return true
  block.children.get(index) is some(:block(child))
    and changed.children.get(index) is some(:block(changed_child))
    and changed.children[..index] == block.children[..index]
    and changed.children[index + 1..] == block.children[index + 1..]
    and differs_only_inside(changed_child, child, path[1..])
}
