// Decides how to repair a paste. A plan is only a proposal, and holds none of the text.

import ./document { Node }
import ./draft { Draft, Side }
import ./outline { Piece, path_to, pieces_of }
import ./rules { Rules }
import ./search { Frame, Move, Search, Solution, Step }

// What happens to one node of the fragment.
pub data Placement {
  // How the cursor gets to the node's place.
  moves: List<Move> = [],
  is_unwrapped: Bool = false,
  // For a block that's kept, how the cursor gets from its last child to its end.
  last_moves: List<Move> = [],
}

pub data Plan {
  // The cursor first passes the empty spans on this side of it.
  passed_side: Side? = none,
  // One for each node of the fragment, in reading order.
  placements: List<Placement>,
  // How the cursor gets from the last node to its new position.
  last_moves: List<Move>,
  // These complete the blocks beyond that position, and the cursor then goes back.
  trailing_moves: List<Move>,
}

// No repair helps. `path` leads to the first node of the fragment that has no place. It's empty if
// they all have one, but the rest of the document couldn't follow them.
pub data NoFit { path: List<Size> }

// The draft has to be of a valid document.
pub fn plan_repairs(rules: Rules, draft: Draft, fragment: [Node]) -> Plan fails NoFit {
  pieces = pieces_of(rules, fragment)

  // Going backward fits each block's children before the block itself.
  var interiors: List<Solution?> = List.filled(pieces.size, none)
  for number in reverse 0..pieces.size {
    interiors[number] = fit_interior(rules, pieces, interiors, number)
  }

  // A reader can't see which side of an empty span the cursor is on, so the best one is taken.
  var best = fit_at(rules, draft, pieces, interiors), passed_side: Side? = none
  for side in Side.all {
    if not draft.has_empty_span(side) { continue }
    var moved = copy draft
    moved.pass_empty_spans(side)
    other = fit_at(rules, moved, pieces, interiors)
    if other.beats(best) { (best, passed_side) = (other, side) }
  }

  solution = match best {
    :solved(found) => found
    :stuck(piece) => fail NoFit {
      path: if piece < pieces.size { path_to(pieces, piece) } else { [] },
    }
  }

  var placements = List.filled(pieces.size, Placement {})
  var moves = record_steps(edit placements, pieces, interiors, 0, solution.steps)
  last_moves = take_through_last_exit(edit moves)
  Plan { passed_side, placements, last_moves, trailing_moves: moves }
}

type Fit = solved(Solution) | stuck(piece: Size)

fn Fit.beats(self, other: Fit) -> Bool {
  match (self, other) {
    (:solved(mine), :solved(theirs)) => mine.harm < theirs.harm
    (:stuck(mine), :stuck(theirs)) => mine > theirs
    else => self is :solved(_)
  }
}

fn fit_at(rules: Rules, draft: Draft, pieces: [Piece], interiors: [Solution?]) -> Fit {
  frames = draft.levels.map(level => {
    kind = rules.block_ids.get(level.kind) else panic("the document is valid")
    Frame.new(rules, kind, level.before, level.after)
  })

  job = Search { rules, pieces, interiors, frames, first: 0, end: pieces.size }
  Fit.solved(job.solve()) catch stuck { :stuck(stuck.piece) }
}

fn fit_interior(rules: Rules, pieces: [Piece], interiors: [Solution?], number: Size) -> Solution? {
  frames = [Frame.new(rules, try pieces[number].kind, [], [])]
  job = Search { rules, pieces, interiors, frames, first: number + 1, end: pieces[number].end }

  job.solve() catch search.Stuck { .. } { none }
}

// Records the placements of the pieces from `first` on, and returns the moves that are left over.
fn record_steps(
  edit placements: [Placement],
  pieces: [Piece],
  interiors: [Solution?],
  first: Size,
  steps: [Step],
) -> List<Move> {
  var number = first, moves = List<Move>()
  for step in steps {
    match step {
      :move(move) => moves.push(move)
      :unwrap => {
        placements[number].moves = take_through_last_exit(edit moves)
        placements[number].is_unwrapped = true
        number += 1
      }
      :keep => {
        placements[number].moves = replace(edit moves, [])
        interior = interiors[number] else panic("a piece is only kept if its children fit")

        // allow(may-not-terminate): each call goes one level further into the fragment.
        left_over = record_steps(edit placements, pieces, interiors, number + 1, interior.steps)
        placements[number].last_moves = left_over
        number = pieces[number].end
      }
    }
  }

  moves
}

// Removes and returns the moves up to the last that leaves one of the document's blocks. The rest
// would take the cursor away from the paste, unless another node follows them.
fn take_through_last_exit(edit moves: List<Move>) -> List<Move> {
  last = moves.find_last_where(move => move is :step_before | :step_after | :split) else return []
  rest = moves.split_off(last + 1)
  replace(edit moves, rest)
}
