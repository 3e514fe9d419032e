// Finds where a plan would run the fragment's lines together, however it was made.

import ./draft { Draft }
import ./outline { Piece, siblings }
import ./pattern { KindId }
import ./plan { Placement, Plan }
import ./rules { Rules }
import ./search { Move }

// Two pieces that are in different lines of the fragment, and side by side in one of the result.
pub data RunOn { first: Size, second: Size }

pub fn run_ons(rules: Rules, pieces: [Piece], draft: Draft, chosen: Plan) -> Set<RunOn> {
  depth = draft.levels.size - chosen.removed
  var reader = Reader { rules, pieces, placements: chosen.placements, draft, depth }
  reader.read_pieces(0, pieces.size)
  reader.found
}

// The last piece that's part of a line, and whether the result's line has ended since.
type Behind { piece: Size? = none, has_line_ended: Bool = false }

type Reader {
  rules: read Rules,
  pieces: [Piece],
  placements: [Placement],
  draft: read Draft,
  // How many of the document's blocks the cursor is in.
  depth: Size,
  // The wrappers that are open, each with what was behind the cursor at its start.
  wrappers: List<(KindId, Behind)> = [],
  behind: Behind = Behind {},
  // Whether the fragment's line has ended since that piece.
  is_at_new_line: Bool = false,
  found: Set<RunOn> = Set(),
}

fn Reader.read_pieces(edit self, first: Size, end: Size) {
  for number in siblings(@pieces, first, end) {
    piece = @pieces[number]
    if piece.starts_line { @is_at_new_line = true }
    for move in @placements[number].moves { @follow(move) }
    if @placements[number].fate is :kept and piece.kind is some(kind) and not piece.is_empty_span {
      // allow(may-not-terminate): each call goes one level further into the fragment.
      @read_kept(number, kind)
    } else {
      @read_pieces(number + 1, piece.end)
    }

    if piece.ends_line { @is_at_new_line = true }
  }
}

// A link is just what it holds. Text, a leaf or a footnote is one part of the line that it's in.
fn Reader.read_kept(edit self, number: Size, kind: KindId) {
  piece = @pieces[number]
  is_one_part = @rules.is_inline[kind]
    and (piece.end == number + 1 or not piece.can_unwrap or @rules.holds_lines[kind])
  if is_one_part { @meet(number) } else { @pass_edge(kind) }
  @read_pieces(number + 1, piece.end)
  for move in @placements[number].last_moves { @follow(move) }
  if is_one_part { @start_behind(number) } else { @pass_edge(kind) }
}

// What's inside the piece doesn't carry on its line.
fn Reader.meet(edit self, number: Size) {
  if @is_at_new_line and not @behind.has_line_ended and @behind.piece is some(first) {
    @found.add(RunOn { first, second: number })
  }

  @behind.has_line_ended = true
}

fn Reader.start_behind(edit self, number: Size) {
  @behind = Behind { piece: number }
  @is_at_new_line = false
}

fn Reader.follow(edit self, move: Move) {
  match move {
    :fill(kind) => @pass_edge(kind)
    :fill_ahead(_, _) => {}
    :wrap(kind) => {
      @wrappers.push((kind, @behind))
      @pass_edge(kind)
    }
    :close => {
      (kind, at_start) = @wrappers.pop() else panic("only a wrapper is closed")

      // A new footnote around a blank line doesn't part the line that it's in.
      if @behind.piece == at_start.piece { @behind = at_start }
      @pass_edge(kind)
    }
    :step_before | :step_after | :split => {
      @depth -= 1
      @pass_edge(@own_kind(@depth))
    }
    :enter => {
      @pass_edge(@own_kind(@depth))
      @depth += 1
    }
    :step_into => @behind.has_line_ended = true
  }
}

fn Reader.own_kind(self, depth: Size) -> KindId {
  @rules.block_ids.get(@draft.levels[depth].kind) else panic("the document is valid")
}

fn Reader.pass_edge(edit self, kind: KindId) {
  if not @rules.is_inline[kind] { @behind.has_line_ended = true }
}
