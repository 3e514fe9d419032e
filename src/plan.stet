// Decides how to repair a paste. A plan is only a proposal, and holds none of the text.

import ./draft { Draft, Level, Side }
import ./outline { Piece, path_to }
import ./pattern { KindId }
import ./rules { Rules }
import ./search { Frame, Move, Role, Search, Solution, Step }
import ./syntax { text_kind }

// What becomes of a node of the fragment.
pub type Fate =
  | kept
  // The block is replaced with its children. The repair of the same name reports it.
  | unwrapped
  | joined
  // The block is a blank line, or held nothing else, and is reported as `left_out`.
  | left_out
  // The empty span was beside a row or a cell, and is reported as `dropped_empty_span`.
  | dropped
  // The empty span counts as nothing in a blend, and no repair reports it.
  | ignored

// What happens to one node of the fragment.
pub data Placement {
  // How the cursor gets to the node's place.
  moves: List<Move> = [],
  fate: Fate = :kept,
  // For a block that's kept, how the cursor gets from its last child to its end.
  last_moves: List<Move> = [],
}

pub data Plan {
  // The cursor first passes the empty spans on this side of it.
  passed_side: Side? = none,
  // Whether the empty spans beside the cursor's line are trimmed.
  trims_entry: Bool = false,
  // Then this many of the blocks around the cursor are removed, from the innermost outward.
  removed: Size = 0,
  // One for each node of the fragment, in reading order.
  placements: List<Placement>,
  // How the cursor gets from the last node to its new position.
  last_moves: List<Move> = [],
  // These complete the blocks beyond that position, and the cursor then goes back.
  trailing_moves: List<Move> = [],
}

// No repair helps. `path` leads to the first node of the fragment that has no place. It's empty if
// they all have one, but the rest of the document couldn't follow them.
pub data NoFit { path: List<Size> }

// A way to place the whole fragment, after the same preparations as a plan has.
pub data Route {
  passed_side: Side? = none,
  trims_entry: Bool = false,
  removed: Size = 0,
  solution: Solution,
}

// What's known of a fragment wherever it goes.
pub data Planner {
  rules: read Rules,
  pieces: [Piece],
  // For each piece, how to make its children fit it, or none if they can't.
  interiors: List<Solution?>,
}

// The draft has to be of a valid document.
pub fn plan_repairs(rules: Rules, draft: Draft, pieces: [Piece]) -> Plan fails NoFit {
  planner = Planner(rules, pieces)
  planner.plan(planner.best_route(draft))
}

pub fn Planner.new(rules: Rules, pieces: [Piece]) -> Planner {
  // Going backward fits each block's children before the block itself.
  var interiors: List<Solution?> = List.filled(pieces.size, none)
  for number in reverse 0..pieces.size {
    interiors[number] = fit_interior(rules, pieces, interiors, number)
  }

  Planner { rules, pieces, interiors }
}

pub fn Planner.best_route(self, draft: Draft) -> Route fails NoFit {
  // A reader can't see which side of an empty span the cursor is on, so the best one is taken.
  var best = @fit_at(draft), passed_side: Side? = none
  for side in Side.all {
    if not draft.has_empty_span(side) { continue }
    var moved = copy draft
    moved.pass_empty_spans(side)
    other = @fit_at(moved)
    if other.beats(best) { (best, passed_side) = (other, side) }
  }

  match best {
    :solved(solution) => Route { passed_side, solution }
    :stuck(piece) => fail NoFit {
      path: if piece < @pieces.size { path_to(@pieces, piece) } else { [] },
    }
  }
}

pub fn Planner.plan(self, route: Route) -> Plan {
  var placements = List.filled(@pieces.size, Placement {})
  var moves = record_steps(edit placements, @pieces, @interiors, 0, route.solution.steps)
  last_moves = take_through_last_exit(edit moves)
    + take_way_out(edit moves, @rules, closed_wrappers(route.solution.steps))
  Plan {
    passed_side: route.passed_side,
    trims_entry: route.trims_entry,
    removed: route.removed,
    placements,
    last_moves,
    trailing_moves: moves,
  }
}

// Removes and returns the moves that close the wrappers that would shut the cursor in.
fn take_way_out(edit moves: List<Move>, rules: Rules, closed: [KindId]) -> List<Move> {
  var end: Size = 0
  for wrapper in closed.last_items(moves.count(move => move is :close)) {
    if not shuts_cursor_in(rules, wrapper) { break }
    end += 1 + (moves[end..].find(:close) else panic("each was counted"))
  }

  rest = moves.split_off(end)
  replace(edit moves, rest)
}

// Returns their kinds, in the order in which they're closed.
fn closed_wrappers(steps: [Step]) -> List<KindId> {
  var open = List<KindId>(), closed = List<KindId>()
  for step in steps {
    if step is :move(:wrap(kind)) { open.push(kind) }
    if step is :move(:close) {
      closed.push(open.pop() else panic("only a wrapper is closed"))
    }
  }

  closed
}

// In a new figure, another picture would be refused. A new row is firm, and can take more cells.
fn shuts_cursor_in(rules: Rules, wrapper: KindId) -> Bool {
  rules.kinds[wrapper].is_sealed
    and not rules.kinds[wrapper].is_firm
    and not rules.automata[wrapper].allows_run([text_kind])
}

// Returns the job of placing the pieces from `first` up to `end`.
pub fn Planner.search(self, frames: [Frame], first: Size, end: Size, roles: [Role] = []) -> Search {
  Search { rules: @rules, pieces: @pieces, interiors: @interiors, frames, first, end, roles }
}

pub fn Planner.frame_of(self, level: Level) -> Frame {
  kind = @rules.block_ids.get(level.kind) else panic("the document is valid")
  Frame.new(@rules, kind, @rules.kinds_of(level.before), @rules.kinds_of(level.after))
}

type Fit = solved(Solution) | stuck(piece: Size)

fn Fit.beats(self, other: Fit) -> Bool {
  match (self, other) {
    (:solved(mine), :solved(theirs)) => mine.harm < theirs.harm
    (:stuck(mine), :stuck(theirs)) => mine > theirs
    else => self is :solved(_)
  }
}

fn Planner.fit_at(self, draft: Draft) -> Fit {
  frames = draft.levels.map(level => @frame_of(level))
  Fit.solved(@search(frames, 0, @pieces.size).solve()) catch stuck { :stuck(stuck.piece) }
}

fn fit_interior(rules: Rules, pieces: [Piece], interiors: [Solution?], number: Size) -> Solution? {
  frames = [Frame.new(rules, try pieces[number].kind, [], [])]
  job = Search { rules, pieces, interiors, frames, first: number + 1, end: pieces[number].end }

  job.solve() catch search.Stuck { .. } { none }
}

// Records the placements of the pieces from `first` on, and returns the moves that are left over.
fn record_steps(
  edit placements: [Placement],
  pieces: [Piece],
  interiors: [Solution?],
  first: Size,
  steps: [Step],
) -> List<Move> {
  var number = first, moves = List<Move>()
  for step in steps {
    match step {
      :move(move) => moves.push(move)
      :unwrap => {
        placements[number].moves = take_through_last_exit(edit moves)
        placements[number].fate = :unwrapped
        number += 1
      }
      :join => {
        placements[number] = Placement { moves: replace(edit moves, []), fate: :joined }
        number += 1
      }
      :ignore => {
        placements[number].fate = :ignored
        number += 1
      }
      :keep => {
        placements[number].moves = replace(edit moves, [])
        interior = interiors[number] else panic("a piece is only kept if its children fit")

        // allow(may-not-terminate): each call goes one level further into the fragment.
        left_over = record_steps(edit placements, pieces, interiors, number + 1, interior.steps)
        placements[number].last_moves = left_over
        number = pieces[number].end
      }
    }
  }

  moves
}

// Removes and returns the moves up to the last that leaves one of the document's blocks, or steps
// into one. The rest would take the cursor away from the paste, unless another node follows them.
fn take_through_last_exit(edit moves: List<Move>) -> List<Move> {
  last = moves.find_last_where(move => move is :step_before | :step_after | :split | :step_into)
    else return []
  rest = moves.split_off(last + 1)
  replace(edit moves, rest)
}
