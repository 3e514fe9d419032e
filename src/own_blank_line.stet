// Uses up the blank line that the cursor is in, if a solution puts nothing there.

import ./draft { Draft, Level, Side }
import ./outline { Piece }
import ./plan { Planner, Route }
import ./search { Role, Search, Solution, Step }

// Returns a route that places every piece as the solution does, once the cursor's line and the
// blocks that only hold it are removed. Returns none if the line has to stay.
pub fn use_up_blank_line(
  planner: Planner,
  draft: Draft,
  solution: Solution,
  roles: [Role],
) -> Route? {
  if not draft.innermost().is_blank() { return none }
  var script = solution.steps.filter(step => step.is_scripted())
  ignore_empty_spans(edit script, planner.pieces)

  var removed: Size = 0, side = Side.after
  for level in reverse draft.levels {
    if not level.is_blank() or planner.rules.is_sealed(level.kind) { break }
    side = cut_out_innermost(edit script) else break
    removed += 1
  }

  if removed == 0 { return none }
  levels = draft.levels[..draft.levels.size - removed]
  spare_halves(edit script, levels, side)

  // Empty blocks are chosen again, since some may only have been there for the line's sake.
  frames = levels.map(level => planner.frame_of(level))
  job = Search { ..planner.search(frames, 0, planner.pieces.size, roles), script }
  shorter = job.solve() catch _ { return none }
  if added_blocks(shorter) > added_blocks(solution) { return none }
  Route { removed, solution: shorter }
}

// Counts the wrappers and the empty blocks.
fn added_blocks(solution: Solution) -> Int {
  solution.harm.new_blocks - solution.steps.count(step => step is :move(:split))
}

// Passes over those that would land in the line, before the cursor's first move or after its last.
fn ignore_empty_spans(edit script: [Step], pieces: [Piece]) {
  first_move = script.find_where(step => step is :move(_)) else 0
  last_move = script.find_last_where(step => step is :move(_)) else 0
  var number: Size = 0
  for at in 0..script.size {
    if script[at] is :move(_) { continue }
    if pieces[number].is_empty_span and not (first_move < at < last_move) { script[at] = :ignore }
    number = if script[at] is :keep { pieces[number].end } else { number + 1 }
  }
}

// Removes the steps out of the innermost block and back in, and returns the side of the paste that
// the block was on. Returns none if a piece lands in it.
fn cut_out_innermost(edit script: List<Step>) -> Side? {
  first = script.find_where(has_effect) else return :after
  side: Side = match copy script[first] {
    :move(:step_after) => :before
    :move(:step_before | :split) if cut_last_return(edit script) => :after
    else => return none
  }

  _ = script.remove(first)
  side
}

// Removes the last step back into a block. Returns false if a piece lands after it.
fn cut_last_return(edit script: List<Step>) -> Bool {
  last = script.find_last_where(has_effect) else return false
  if script[last] is not :move(:enter) { return false }
  _ = script.remove(last)
  true
}

// A half that only held the line goes too, so its block is left whole on the other side.
fn spare_halves(edit script: List<Step>, levels: [Level], side: Side) {
  var from: Size = 0
  for level in reverse levels {
    split = from + (script[from..].find_where(step => step is :move(:split)) else return)
    if side is :before {
      if not level.before.is_empty() or script[from..split].any(has_effect) { return }
      script[split] = :move(:step_before)
    } else {
      is_own_split = not script[from..split].any(step => step is :move(:step_before | :step_after))
      if not (is_own_split and level.after.is_empty() and cut_last_return(edit script)) { return }
      script[split] = :move(:step_after)
    }

    from = split + 1
  }
}

// Whether a step moves the cursor or adds a node.
fn has_effect(step: Step) -> Bool { step is :keep | :move(_) }
