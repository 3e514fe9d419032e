// Tells which lines a paste runs together, without the long search that unwrapping makes it do.

import ./draft { Draft }
import ./harm { Harm }
import ./outline { siblings }
import ./plan { Planner, Route }
import ./search { Role }

// If each outermost node loses the fewest blocks by being kept, and they all can be, a paste keeps
// them all. This route does too, so it has the paste's run-ons, which are all inside those nodes.
// Returns none if that isn't so, or if a block would need a wrapper.
pub fn route_of_whole_nodes(planner: Planner, draft: Draft) -> Route? {
  Planner { rules, pieces, .. } = planner
  is_best_kept = best_kept(planner)
  var roles: List<Role> = List.filled(pieces.size, :free)
  for number in siblings(pieces, 0, pieces.size) {
    if pieces[number].is_empty_span { continue }
    if not is_best_kept[number] or rules.is_inline[try pieces[number].kind] { return none }
    roles[number] = :bare
  }

  frames = draft.levels.map(level => planner.frame_of(level))
  solution = planner.search(frames, 0, pieces.size, roles).solve() catch _ { return none }
  Route { solution }
}

// For each piece, whether unwrapping it loses more blocks than keeping it, wherever its children
// go.
fn best_kept(planner: Planner) -> List<Bool> {
  Planner { rules, pieces, interiors } = planner
  var least = List.filled(pieces.size, Harm {}), is_best = List.filled(pieces.size, false)
  for number, piece in reverse pieces {
    var apart = Harm.of_unwrapping(is_firm: piece.kind is some(kind) and rules.kinds[kind].is_firm)
    for child in siblings(pieces, number + 1, piece.end) { apart = apart.plus(least[child]) }
    least[number] = apart
    inside = (interiors[number] else continue).harm
    whole = Harm { firm_unwraps: inside.firm_unwraps, unwraps: inside.unwraps }
    if whole < apart { (least[number], is_best[number]) = (whole, true) }
  }

  is_best
}
