// The shape of a fragment, flattened so that a search can refer to its nodes by number.

import ./document { Block, Node }
import ./pattern { KindId }
import ./rules { Rules }

// One node of a fragment. Pieces are numbered in reading order, with a block before its children.
pub data Piece {
  // This is none for a block that the rules don't declare.
  kind: KindId?,
  // The number of the first piece that's after this one and not inside it.
  end: Size,
  can_unwrap: Bool = false,
  // Whether this block follows another, and neither is inline. Any other block may be part of a
  // line, as an unknown one with text beside it is.
  starts_line: Bool = false,
}

pub fn pieces_of(rules: Rules, fragment: [Node]) -> List<Piece> {
  var pieces = List<Piece>()
  add_pieces(edit pieces, rules, fragment)
  pieces
}

fn add_pieces(edit pieces: List<Piece>, rules: Rules, nodes: [Node]) {
  var is_after_block = false
  for node in nodes {
    number = pieces.size
    kind = rules.kind_of(node)
    is_inline = kind is some(id) and rules.is_inline[id]
    pieces.push(Piece { kind, end: number + 1, starts_line: is_after_block and not is_inline })
    is_after_block = not is_inline
    if node is :block(block) {
      add_pieces(edit pieces, rules, block.children)
      pieces[number].end = pieces.size
      pieces[number].can_unwrap = not is_leaf(rules, kind, block)
    }
  }
}

// Unwrapping a leaf, such as a picture, would delete it. An empty block of an unknown kind may be
// one too.
fn is_leaf(rules: Rules, kind: KindId?, block: Block) -> Bool {
  if kind is some(id) { rules.kinds[id].content is :empty } else { block.children.is_empty() }
}

// Returns the index of each child on the way from the top of the fragment to a piece.
pub fn path_to(pieces: [Piece], number: Size) -> List<Size> {
  var path = List<Size>(), at: Size = 0, index: Size = 0
  while at < number {
    if pieces[at].end <= number {
      (at, index) = (pieces[at].end, index + 1)
    } else {
      path.push(index)
      (at, index) = (at + 1, 0)
    }
  }

  path + [index]
}
