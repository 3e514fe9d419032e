// Decides how to repair a paste. A plan is only a proposal, and holds none of the text.

import ./document { Node }
import ./draft { Draft }
import ./outline { Piece, path_to, pieces_of }
import ./rules { Rules }
import ./search { Frame, Move, Search, Solution, Step }
import ./wrapping { Chain }

// What happens to one node of the fragment.
pub data Placement {
  // How the cursor gets to the node's place.
  moves: List<Move> = [],
  wrappers: Chain = [],
  is_unwrapped: Bool = false,
}

// There's a placement for each node of the fragment, in reading order.
pub data Plan { placements: List<Placement>, last_moves: List<Move> }

// No repair helps. `path` leads to the first node of the fragment that has no place. It's empty if
// they all have one, but the rest of the document couldn't follow them.
pub data NoFit { path: List<Size> }

// The draft has to be of a valid document.
pub fn plan_repairs(rules: Rules, draft: Draft, fragment: [Node]) -> Plan fails NoFit {
  pieces = pieces_of(rules, fragment)

  // Going backward fits each block's children before the block itself.
  var interiors: List<Solution?> = List.filled(pieces.size, none)
  for number in reverse 0..pieces.size {
    interiors[number] = fit_interior(rules, pieces, interiors, number)
  }

  frames = draft.levels.map(level => {
    kind = rules.block_ids.get(level.kind) else panic("the document is valid")
    Frame.new(rules, kind, level.before, level.after)
  })

  job = Search { rules, pieces, interiors, frames, first: 0, end: pieces.size }
  solution = job.solve() catch stuck {
    fail NoFit { path: if stuck.piece < pieces.size { path_to(pieces, stuck.piece) } else { [] } }
  }

  var placements = List.filled(pieces.size, Placement {})
  last_moves = record_steps(edit placements, pieces, interiors, 0, solution.steps)
  Plan { placements, last_moves }
}

fn fit_interior(rules: Rules, pieces: [Piece], interiors: [Solution?], number: Size) -> Solution? {
  frames = [Frame.new(rules, try pieces[number].kind, [], [])]
  job = Search { rules, pieces, interiors, frames, first: number + 1, end: pieces[number].end }
  job.solve() catch search.Stuck { .. } { none }
}

// Records the placements of the pieces from `first` on, and returns the moves that are left over.
fn record_steps(
  edit placements: [Placement],
  pieces: [Piece],
  interiors: [Solution?],
  first: Size,
  steps: [Step],
) -> List<Move> {
  var number = first, moves = List<Move>()
  for step in steps {
    match step {
      :move(move) => moves.push(move)
      :unwrap => {
        placements[number] = Placement { moves: replace(edit moves, []), is_unwrapped: true }
        number += 1
      }
      :keep(wrappers) => {
        placements[number] = Placement { moves: replace(edit moves, []), wrappers }
        interior = interiors[number] else panic("a piece is only kept if its children fit")

        // allow(may-not-terminate): each call goes one level further into the fragment.
        _ = record_steps(edit placements, pieces, interiors, number + 1, interior.steps)
        number = pieces[number].end
      }
    }
  }

  // At the end these don't change the document, and would take the cursor away from the paste.
  while moves.last() is some(:close | :enter) { _ = moves.pop() }
  moves
}
