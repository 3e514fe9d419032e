// Keeps a table's rows and columns while a blend leaves out blank lines.

import ./lines { is_line }
import ./outline { Piece }
import ./pattern { KindId }
import ./plan { Plan }
import ./rules { Rules }
import ./syntax { text_kind }

// The pieces from `first` up to `end` are in a table or a row but not in a cell, so they get one.
data Gap { first: Size, end: Size }

// Puts back one blank line in each gap that would otherwise come to nothing.
pub fn keep_blank_cells(rules: Rules, pieces: [Piece], edit is_out: [Bool]) {
  var gaps = List<Gap>(), contents = Set<KindId>()
  add_gaps(edit gaps, rules, pieces, 0, pieces.size, is_in_table: false)
  for kind, is_part in rules.is_row_or_cell {
    if is_part { contents.add_all(rules.kinds_inside(kind)) }
  }

  for gap in gaps {
    if filler_of(gap, rules, pieces, is_out, contents) is some(number) {
      put_back(number, pieces, edit is_out)
    }
  }
}

// A gap runs through the starts and ends of any other blocks, since those will be unwrapped.
fn add_gaps(
  edit gaps: List<Gap>,
  rules: Rules,
  pieces: [Piece],
  first: Size,
  end: Size,
  is_in_table: Bool,
) {
  var start = first, at = first
  while at < end {
    piece = pieces[at]
    if piece.kind is some(kind) and is_of_table(rules, kind) {
      if is_in_table and start < at { gaps.push(Gap { first: start, end: at }) }

      // allow(may-not-terminate): each call goes one level further into the fragment.
      add_gaps(edit gaps, rules, pieces, at + 1, piece.end, rules.is_table_or_row[kind])
      (start, at) = (piece.end, piece.end)
    } else {
      at += 1
    }
  }

  if is_in_table and start < end { gaps.push(Gap { first: start, end }) }
}

fn is_of_table(rules: Rules, kind: KindId) -> Bool {
  rules.is_table_or_row[kind] or rules.is_row_or_cell[kind]
}

// Returns the first line that a cell can hold, or else the first empty span, as in `heading('')`.
// Returns none if something that stays will make the cell.
fn filler_of(
  gap: Gap,
  rules: Rules,
  pieces: [Piece],
  is_out: [Bool],
  contents: Set<KindId>,
) -> Size? {
  var line: Size? = none, span: Size? = none
  for number in gap.first..gap.end {
    kind = pieces[number].kind else continue
    if not contents.has(kind) or pieces[number].end > gap.end { continue }
    if not is_out[number] { return none }
    if is_line(rules, kind) { line = line else number }
    if kind == text_kind { span = span else number }
  }

  line else span
}

// It comes with the blocks around it, and with its children if those are just empty spans.
fn put_back(number: Size, pieces: [Piece], edit is_out: [Bool]) {
  for earlier in reverse 0..=number {
    if not is_out[earlier] { break }
    if pieces[earlier].end > number { is_out[earlier] = false }
  }

  end = pieces[number].end
  if pieces[number + 1..end].all(child => child.is_empty_span) {
    for child in number + 1..end { is_out[child] = false }
  }
}

// Whether any rows or cells are placed apart from their table. Any blank line may then decide which
// of them share a new row, or where a table is torn.
pub fn has_loose_cells(rules: Rules, pieces: [Piece], chosen: Plan) -> Bool {
  var has_kept = false, is_loose = false, end_of_table: Size = 0
  for number, piece in pieces {
    kind = piece.kind else continue
    if not is_of_table(rules, kind) { continue }
    is_kept = chosen.placements[number].fate is :kept
    if not rules.is_row_or_cell[kind] { end_of_table = max(end_of_table, piece.end) }
    has_kept = has_kept or is_kept
    is_loose = is_loose or not is_kept or number >= end_of_table
  }

  has_kept and is_loose
}

// The start of a table, a row or a cell in the result.
pub type Opening = kept(piece: Size) | wrapper(KindId)

// Returns those up to the last that's kept. If two plans agree on them, each cell has one place.
pub fn openings(rules: Rules, pieces: [Piece], chosen: Plan) -> List<Opening> {
  var found = List<Opening>()
  for number, placement in chosen.placements {
    for move in placement.moves {
      if move is :wrap(kind) and is_of_table(rules, kind) { found.push(:wrapper(kind)) }
    }

    if placement.fate is :kept and pieces[number].kind is some(kind) and is_of_table(rules, kind) {
      found.push(:kept(number))
    }
  }

  while found.last() is some(:wrapper(_)) { _ = found.pop() }
  found
}
