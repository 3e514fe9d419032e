// Chooses the plan that a paste or a blend ends up with, if the fragment doesn't fit as it is.
// Every fallback is here, in three layers. Each layer runs the next for each thing that it tries.
//
// 1. `choose_plan` tries the fragment without its stray spans, and then with them.
// 2. `plan_blend` tries it without its blank lines, and then with them.
// 3. `blend_pieces` tries each of `ways_to_blend`, and then a paste.
//
// A paste only has the first layer. A broken document has none, and only gets `plan_mending`.

import ./blank_cells { has_loose_cells, openings }
import ./blending { Blend, Ends }
import ./document { Node }
import ./draft { Draft }
import ./outline { Piece, pieces_of }
import ./own_blank_line { use_up_blank_line }
import ./plan { NoFit, Placement, Plan, Planner, Route, plan_repairs }
import ./remainder { Remainder }
import ./rules { Rules }
import ./run_ons { RunOn, run_ons }
import ./search { Role }
import ./sifting { without_blank_lines }
import ./stray_spans { without_stray_spans }
import ./whole_nodes { route_of_whole_nodes }

pub type Manner = paste | blend

// The draft has to be of a valid document.
pub fn choose_plan(rules: Rules, draft: Draft, fragment: [Node], manner: Manner) -> Plan
    fails NoFit {
  // Stray spans go, so that a table keeps its rows and columns.
  if without_stray_spans(rules, fragment) is some(rest) {
    chosen: Plan? = manner.plan(rules, draft, rest.nodes, rest.pieces) catch _ { none }
    if take chosen is some(found) { return rest.widen(found) }
  }

  // They stay if the rest has no place, so a refusal's path counts the whole fragment.
  manner.plan(rules, draft, fragment, pieces_of(rules, fragment))
}

fn Manner.plan(self, rules: Rules, draft: Draft, nodes: [Node], pieces: [Piece]) -> Plan
    fails NoFit {
  match self {
    :paste => plan_repairs(rules, draft, pieces)
    :blend => plan_blend(rules, draft, nodes, pieces)
  }
}

fn plan_blend(rules: Rules, draft: Draft, fragment: [Node], pieces: [Piece]) -> Plan fails NoFit {
  // A blend is only refused if a paste would be.
  claim if fails { plan_repairs(rules, draft, pieces) fails NoFit }

  // The blank lines stay if the rest has no place, so a blend accepts whatever a paste accepts.
  shorter = plan_without_blank_lines(rules, draft, fragment, pieces)
    else return blend_pieces(rules, draft, pieces)
  lost = run_ons(rules, pieces, draft, shorter)
  if lost.is_empty() and not has_loose_cells(rules, pieces, shorter) { return shorter }

  // They also stay if only they keep two lines apart, or keep a cell in its row and column.
  whole = blend_pieces(rules, draft, pieces) catch _ { return shorter }
  keeps_lines_apart = run_ons(rules, pieces, draft, whole).has_all(lost)
  if keeps_lines_apart and openings(rules, pieces, shorter) == openings(rules, pieces, whole) {
    shorter
  } else {
    whole
  }
}

// Returns none if the fragment has no blank line to leave out, or has no place without them.
fn plan_without_blank_lines(
  rules: Rules,
  draft: Draft,
  fragment: [Node],
  pieces: [Piece],
) -> Plan? {
  rest = try without_blank_lines(rules, draft, fragment, pieces)
  if plan_insertion(rules, draft, rest) is some(chosen) { return chosen }
  rest.widen(blend_pieces(rules, draft, rest.pieces) catch _ { return none })
}

// Returns none unless a blend makes a broken document whole, just by leaving out blank lines.
pub fn plan_mending(rules: Rules, draft: Draft, fragment: [Node], manner: Manner) -> Plan? {
  if manner is :paste { return none }
  rest = try without_blank_lines(rules, draft, fragment, pieces_of(rules, fragment))
  plan_insertion(rules, draft, rest)
}

// Returns the plan that inserts what's left as it is, unless that breaks the rules or runs its
// lines together.
fn plan_insertion(rules: Rules, draft: Draft, rest: Remainder) -> Plan? {
  if rest.pieces.any(piece => piece.needs_break) { return none }
  if rules.find_violation(draft.finish(rest.nodes).0) is not none { return none }
  rest.widen(Plan { placements: List.filled(rest.pieces.size, Placement {}) })
}

// Blends all of these pieces, blank or not, in the first way that keeps apart every two lines that
// a paste does. If the rules have no room for the way that's being tried, it's just a paste, so a
// blend accepts whatever a paste accepts.
pub fn blend_pieces(rules: Rules, draft: Draft, pieces: [Piece]) -> Plan fails NoFit {
  claim if fails { plan_repairs(rules, draft, pieces) fails NoFit }

  planner = Planner(rules, pieces)
  blend = Blend.at(planner, draft) else return planner.plan(planner.best_route(draft))
  ends = blend.ends()
  var pasted = LazyPaste { planner, draft }
  for way in take ways_to_blend(blend, ends) {
    route: Route? = match take way {
      :one_line(joined) => joined
      :entries(roles) => blend.place_entries(ends, roles)
      :joined_ends => blend.join_ends(ends)
      :used_up_line => use_up_blank_line(planner, draft, pasted.route().solution, [])
    }

    chosen = planner.plan(route else break)
    if pasted.also_runs_on(run_ons(rules, pieces, draft, chosen)) { return chosen }
  }

  planner.plan(pasted.route())
}

type Way =
  // The fragment is one line, which joins at the cursor.
  | one_line(Route)
  // Its first and last lines join mine if they can, and the rest become entries beside mine.
  | entries(List<Role>)
  // Its first line or its last joins mine, and the rest get a paste's repairs.
  | joined_ends
  // It gets a paste's repairs, and my blank line is used up.
  | used_up_line

// Returns those that suit the fragment, in the order in which they're tried.
fn ways_to_blend(blend: Blend, ends: Ends) -> List<Way> {
  if blend.join_at_cursor() is some(route) { return [:one_line(route)] }
  without_entries: Way = if ends.has_join() { :joined_ends } else { :used_up_line }
  roles = blend.roles_in_series() else return [without_entries]
  [:entries(roles), without_entries]
}

// The paste that a blend is compared with. Its search may be long, so it's put off, and done once.
type LazyPaste { planner: read Planner, draft: read Draft, found: Route? = none }

fn LazyPaste.route(edit self) -> Route fails NoFit {
  if @found is some(route) { return route }
  route = @planner.best_route(@draft)
  @found = route
  route
}

// Whether it has each of these run-ons too. One that's refused keeps no lines apart.
fn LazyPaste.also_runs_on(edit self, lost: Set<RunOn>) -> Bool {
  if lost.is_empty() { return true }

  // This is only a shortcut for speed, since the search below would give the same answer.
  if @found is none
      and route_of_whole_nodes(@planner, @draft) is some(whole)
      and @run_ons(whole).has_all(lost) {
    return true
  }

  route = @route() catch _ { return true }
  @run_ons(route).has_all(lost)
}

fn LazyPaste.run_ons(self, route: Route) -> Set<RunOn> {
  run_ons(@planner.rules, @planner.pieces, @draft, @planner.plan(route))
}
