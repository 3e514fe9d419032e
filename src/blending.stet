// Decides how a fragment blends into the line that the cursor is in.

import ./automaton
import ./document { Node }
import ./draft { Draft }
import ./outline { siblings }
import ./pattern { KindId }
import ./plan { NoFit, Plan, Planner, Route }
import ./rules { Rules }
import ./search { Solution, Step }

// The draft has to be of a valid document.
pub fn plan_blend(rules: Rules, draft: Draft, fragment: [Node]) -> Plan fails NoFit {
  planner = Planner(rules, fragment)
  planner.plan(blended_route(planner, draft) else planner.best_route(draft))
}

// Returns none if the blend is just a paste.
fn blended_route(planner: Planner, draft: Draft) -> Route? {
  rules = planner.rules
  level = draft.innermost()
  line = try rules.block_ids.get(level.kind)
  if not rules.is_line(line) { return none }

  blend = Blend { planner, line }
  [only] = siblings(planner.pieces, 0, planner.pieces.size) else return none
  joined = try blend.join(only, rules.kinds_of(level.before), rules.kinds_of(level.after))
  Route { solution: Solution { steps: joined.steps } }
}

// `line` is the kind of the cursor's line.
type Blend { planner: read Planner, line: KindId }

// How a pasted line gives up its children, and their kinds.
type Join { steps: List<Step>, kinds: List<KindId> }

// Returns none unless the piece is a line that can join the cursor's, between these children.
fn Blend.join(self, number: Size, before: [KindId], after: [KindId]) -> Join? {
  Planner { rules, pieces, interiors } = @planner
  kind = try pieces[number].kind
  if kind != @line and not is_plain_line(rules, kind) { return none }

  var joined = Join { steps: [:join], kinds: [] }
  for child in siblings(pieces, number + 1, pieces[number].end) {
    if (try interiors[child]).harm.unwraps > 0 { return none }
    joined.steps.push(:keep)
    joined.kinds.push(try pieces[child].kind)
  }

  children = before + joined.kinds + after
  if rules.automata[@line].accepts(automaton.start, children) { joined } else { none }
}

fn is_plain_line(rules: Rules, kind: KindId) -> Bool {
  rules.kinds[kind].is_plain and rules.is_line(kind)
}
