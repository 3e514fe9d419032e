// Takes a blank line out of a solution that has no use for it.

import ./draft { Draft }
import ./outline { Piece }
import ./plan { Planner, Route }
import ./search { Role, Search, Solution, Step }

// Returns a route that places every piece as the solution does, once the cursor's line and the
// blocks that only hold it are removed. Returns none if the line has to stay.
pub fn without_blank_line(
  planner: Planner,
  draft: Draft,
  solution: Solution,
  roles: [Role],
) -> Route? {
  if not draft.innermost().is_blank() { return none }
  var script = solution.steps.filter(step => not step.is_filling())
  drop_empty_spans(edit script, planner.pieces)

  var removed: Size = 0
  for level in reverse draft.levels {
    if not level.is_blank() or planner.rules.is_sealed(level.kind) { break }
    if not cut_out_innermost(edit script) { break }
    removed += 1
  }

  if removed == 0 { return none }

  // Empty blocks are chosen again, since some may only have been there for the line's sake.
  frames = draft.levels[..draft.levels.size - removed].map(level => planner.frame_of(level))
  job = Search { ..planner.search(frames, 0, planner.pieces.size, roles), script }
  shorter = job.solve() catch _ { return none }
  if shorter.harm.new_blocks > solution.harm.new_blocks { return none }
  Route { removed, solution: shorter }
}

// Drops those that would land in the line, before the cursor's first move or after its last.
fn drop_empty_spans(edit script: [Step], pieces: [Piece]) {
  first_move = script.find_where(step => step is :move(_)) else 0
  last_move = script.find_last_where(step => step is :move(_)) else 0
  var number: Size = 0
  for at in 0..script.size {
    if script[at] is :move(_) { continue }
    if pieces[number].is_empty_span and not (first_move < at < last_move) { script[at] = :drop }

    number = if script[at] is :keep { pieces[number].end } else { number + 1 }
  }
}

// Removes the steps out of the innermost block and back in. Returns false if a piece lands there.
fn cut_out_innermost(edit script: List<Step>) -> Bool {
  first = script.find_where(has_effect) else return true
  if script[first] is :move(:step_before | :split) {
    last = script.find_last_where(has_effect) else panic("there's at least one")
    if script[last] is not :move(:enter) { return false }
    _ = script.remove(last)
  } else if script[first] is not :move(:step_after) {
    return false
  }

  _ = script.remove(first)
  true
}

// Whether a step moves the cursor or adds a node.
fn has_effect(step: Step) -> Bool { step is :keep | :move(_) }
