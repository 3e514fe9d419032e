// Finds the routes by which a fragment blends into the line or the series that the cursor is in.
// fallbacks.stet chooses among them.

part joins, entries

import ./automaton
import ./document { Node }
import ./draft { Draft, Level, Side, is_visible }
import ./lines { blank_line_kind, is_line, is_plain_line }
import ./outline { Piece, siblings }
import ./own_blank_line { use_up_blank_line }
import ./pattern { KindId }
import ./plan { Planner, Route }
import ./rules { Rules }
import ./search { Frame, Role, Solution, Step }
import ./syntax { text_kind }

pub type Blend {
  planner: read Planner,
  draft: read Draft,
  // The kind of the cursor's line.
  line: KindId,
  // The kinds of its children on either side, beyond any empty spans at the cursor.
  before: List<KindId>,
  after: List<KindId>,
  // The fragment's outermost pieces, apart from empty spans.
  nodes: List<Size>,
  // One for each piece. They're all free, apart from those empty spans.
  roles: List<Role>,
}

// Returns none if the cursor isn't in a line, or the fragment has nothing but empty spans.
pub fn Blend.at(planner: Planner, draft: Draft) -> Blend? {
  rules = planner.rules
  level = draft.innermost()
  line = try rules.block_ids.get(level.kind)
  if not is_line(rules, line) { return none }
  before = rules.kinds_of(level.before[..level.start_of_empty_spans()])
  after = rules.kinds_of(level.after[level.end_of_empty_spans()..])
  var roles: List<Role> = List.filled(planner.pieces.size, :free)
  nodes = visible_among(planner.pieces, 0, planner.pieces.size, edit roles)
  if nodes.is_empty() { return none }
  Blend { planner, draft, line, before, after, nodes, roles }
}

// Returns the kinds of all the line's children on either side, once the cursor has passed the empty
// spans on this one.
fn Blend.sides(self, passed: Side?) -> (List<KindId>, List<KindId>) {
  level = @draft.innermost()
  behind = List.filled(level.before.size - @before.size, text_kind)
  ahead = List.filled(level.after.size - @after.size, text_kind)
  match passed {
    none => (@before + behind, ahead + @after)
    some(:before) => (@before, behind + ahead + @after)
    some(:after) => (@before + behind + ahead, @after)
  }
}

fn Blend.route_past(self, side: Side?, take solution: Solution) -> Route {
  has_spans = side is some(passed) and @draft.has_empty_span(passed)
  Route { passed_side: if has_spans { side } else { none }, solution }
}

// Returns the outermost pieces from `first` up to `end`, apart from empty spans, whose roles it
// sets.
fn visible_among(pieces: [Piece], first: Size, end: Size, edit roles: [Role]) -> List<Size> {
  var visible = List<Size>()
  for number in siblings(pieces, first, end) {
    if not pieces[number].is_empty_span {
      visible.push(number)
      continue
    }

    // Two unknown blocks are still side by side.
    is_after_unknown = visible.last() is some(previous) and pieces[previous].kind is none
    roles[number] =
      :ignored(is_after_unknown and number + 1 < end and pieces[number + 1].kind is none)
  }

  visible
}

// Returns the steps for the whole fragment, or none if the rules leave no way.
fn Blend.place_between(self, ends: Ends, frames: [Frame], roles: [Role]) -> Solution? {
  middle = @planner.search(frames, ends.first, ends.end, roles).solve() catch _ { return none }
  steps = (ends.head?.steps else []) + middle.steps + (ends.tail?.steps else [])
  Solution { steps, harm: middle.harm }
}
