// The shape of a fragment, flattened so that a search can refer to its nodes by number.

import ./document { Block, Node }
import ./draft { is_visible }
import ./pattern { KindId }
import ./rules { Rules }

// One node of a fragment. Pieces are numbered in reading order, with a block before its children.
pub data Piece {
  // This is none for a block that the rules don't declare.
  kind: KindId?,
  // The number of the first piece that's after this one and not inside it.
  end: Size,
  can_unwrap: Bool = false,
  is_empty_span: Bool = false,
  // Whether one of the fragment's lines starts just before this node, and whether one ends just
  // after it.
  starts_line: Bool = false,
  ends_line: Bool = false,
  // Whether it would run into the node before it, now that a blend has left out a blank line.
  needs_break: Bool = false,
}

pub fn pieces_of(rules: Rules, fragment: [Node]) -> List<Piece> {
  var pieces = List<Piece>()
  _ = add_pieces(edit pieces, rules, fragment, parent_ends_line: false)
  pieces
}

// Returns whether the last of the nodes ends a line.
fn add_pieces(
  edit pieces: List<Piece>,
  rules: Rules,
  nodes: [Node],
  parent_ends_line: Bool,
) -> Bool {
  var is_after_block = false, ends_line = false
  for index, node in nodes {
    number = pieces.size
    kind = rules.kind_of(node)
    is_inline = kind is some(id) and rules.is_inline[id]

    // An unknown block may be part of a line, so it only starts one after another block.
    is_own_line = kind is not none and not is_inline
    var starts_line = is_own_line or (is_after_block and not is_inline)
    ends_line = is_own_line or (parent_ends_line and index == nodes.size - 1)
    is_after_block = not is_inline

    pieces.push(Piece { kind, end: number + 1, is_empty_span: not is_visible(node) })
    if node is :block(block) {
      last_ends_line = add_pieces(edit pieces, rules, block.children, ends_line)
      pieces[number].end = pieces.size
      pieces[number].can_unwrap = not is_leaf(rules, kind, block)

      // A link can't part two lines inside itself, so those at its edges are parted around it.
      if not block.children.is_empty() and not (kind is some(id) and rules.holds_lines[id]) {
        starts_line = starts_line or pieces[number + 1].starts_line
        ends_line = ends_line or last_ends_line
      }
    }

    pieces[number].starts_line = starts_line
    pieces[number].ends_line = ends_line
  }

  ends_line
}

// Unwrapping a leaf, such as a picture, would delete it. An empty block of an unknown kind may be
// one too.
fn is_leaf(rules: Rules, kind: KindId?, block: Block) -> Bool {
  if kind is some(id) { rules.kinds[id].content is :empty } else { block.children.is_empty() }
}

// Removes these pieces, but not the starts and ends of lines that they made.
pub fn pieces_without(rules: Rules, pieces: [Piece], is_out: [Bool]) -> List<Piece> {
  var kept = List<Piece>()
  add_remaining(edit kept, rules, pieces, is_out, 0, pieces.size, parent_ends_line: false)
  kept
}

fn add_remaining(
  edit kept: List<Piece>,
  rules: Rules,
  pieces: [Piece],
  is_out: [Bool],
  first: Size,
  end: Size,
  parent_ends_line: Bool,
) {
  // The last sibling that stays, by its number in `pieces` and in `kept`.
  var previous: (Size, Size)? = none
  for number in siblings(pieces, first, end) {
    if is_out[number] { continue }
    var piece = pieces[number]
    follows_gap = number > (previous.map(((last, _)) => pieces[last].end) else first)
    is_last = not is_out[piece.end..end].has(false)

    // A gap at either end of the fragment parts nothing, and marking it could turn a tie.
    if follows_gap and not kept.is_empty() { piece.starts_line = true }
    if is_last and (parent_ends_line or (piece.end < end and first > 0)) { piece.ends_line = true }
    at = kept.size
    kept.push(piece)

    // allow(may-not-terminate): each call goes one level further into the fragment.
    add_remaining(edit kept, rules, pieces, is_out, number + 1, piece.end, piece.ends_line)
    kept[at].end = kept.size
    is_link = piece.kind is some(id) and rules.is_inline[id] and not rules.holds_lines[id]
    if is_link and is_out[number..piece.end].has(true) { part_around(edit kept, at) }

    kept[at].needs_break = previous is some((last, last_kept))
      and kept[last_kept].is_inline(rules)
      and piece.is_inline(rules)
      and (kept[last_kept].ends_line or kept[at].starts_line)
      and is_out[last..piece.end].has(true)
    previous = (number, at)
  }
}

// A line is parted around a link if it starts or ends at the link's edge, or beyond nodes that may
// come to nothing.
fn part_around(edit pieces: [Piece], link: Size) {
  var is_at_start = true, ends_line = false
  for child in siblings(pieces, link + 1, pieces[link].end) {
    piece = pieces[child]
    is_hollow = pieces[child..piece.end].all(inner => inner.can_unwrap or inner.is_empty_span)
    if is_at_start and piece.starts_line { pieces[link].starts_line = true }
    is_at_start = is_at_start and is_hollow
    ends_line = piece.ends_line or (is_hollow and (ends_line or piece.starts_line))
  }

  if ends_line { pieces[link].ends_line = true }
}

fn Piece.is_inline(self, rules: Rules) -> Bool { @kind is some(id) and rules.is_inline[id] }

// Returns the numbers of the outermost pieces from `first` up to `end`.
pub fn siblings(pieces: [Piece], first: Size, end: Size) -> List<Size> {
  var numbers = List<Size>(), at = first
  while at < end {
    numbers.push(at)
    at = pieces[at].end
  }

  numbers
}

// Returns the index of each child on the way from the top of the fragment to a piece.
pub fn path_to(pieces: [Piece], number: Size) -> List<Size> {
  var path = List<Size>(), at: Size = 0, index: Size = 0
  while at < number {
    if pieces[at].end <= number {
      (at, index) = (pieces[at].end, index + 1)
    } else {
      path.push(index)
      (at, index) = (at + 1, 0)
    }
  }

  path + [index]
}
