// The shape of a fragment, flattened so that a search can refer to its nodes by number.

import ./document { Block, Node }
import ./pattern { KindId }
import ./rules { Rules }

// One node of a fragment. Pieces are numbered in reading order, with a block before its children.
pub data Piece {
  // This is none for a block that the rules don't declare.
  kind: KindId?,
  // The number of the first piece that's after this one and not inside it.
  end: Size,
  can_unwrap: Bool = false,
  // Whether this is text, and one block ended and the next began since the text before it. A block
  // that has text on both sides is taken to be part of the line.
  starts_line: Bool = false,
}

type Outline { pieces: List<Piece> = [], is_at_new_line: Bool = false }

pub fn pieces_of(rules: Rules, fragment: [Node]) -> List<Piece> {
  var outline = Outline {}
  outline.add(rules, fragment)
  outline.pieces
}

fn Outline.add(edit self, rules: Rules, nodes: [Node]) {
  for index, node in nodes {
    number = @pieces.size
    kind = rules.kind_of(node)
    @pieces.push(Piece { kind, end: number + 1 })
    match node {
      :text(_) => @pieces[number].starts_line = replace(edit @is_at_new_line, false)
      :block(block) => {
        if nodes.get(index - 1) is some(:block(_)) { @is_at_new_line = true }
        @add(rules, block.children)
        @pieces[number].end = @pieces.size
        @pieces[number].can_unwrap = not is_leaf(rules, kind, block)
      }
    }
  }
}

// Unwrapping a leaf, such as a picture, would delete it. An empty block of an unknown kind may be
// one too.
fn is_leaf(rules: Rules, kind: KindId?, block: Block) -> Bool {
  if kind is some(id) { rules.kinds[id].content is :empty } else { block.children.is_empty() }
}

// Returns the index of each child on the way from the top of the fragment to a piece.
pub fn path_to(pieces: [Piece], number: Size) -> List<Size> {
  var path = List<Size>(), at: Size = 0, index: Size = 0
  while at < number {
    if pieces[at].end <= number {
      (at, index) = (pieces[at].end, index + 1)
    } else {
      path.push(index)
      (at, index) = (at + 1, 0)
    }
  }

  path + [index]
}
