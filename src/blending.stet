// Decides how a fragment blends into the line or the series that the cursor is in.

import ./automaton
import ./blank { without_blank_line }
import ./document { Node }
import ./draft { Draft }
import ./outline { siblings }
import ./pattern { KindId }
import ./plan { NoFit, Plan, Planner, Route }
import ./rules { Rules }
import ./search { Frame, Role, Solution, Step }

// The draft has to be of a valid document.
pub fn plan_blend(rules: Rules, draft: Draft, fragment: [Node]) -> Plan fails NoFit {
  planner = Planner(rules, fragment)
  planner.plan(match Blend.at(planner, draft) {
    some(blend) => blend.route() else planner.best_route(draft)
    none => planner.best_route(draft)
  })
}

// The kind of the cursor's line, and those of its children on either side.
type Blend {
  planner: read Planner,
  draft: read Draft,
  line: KindId,
  before: List<KindId>,
  after: List<KindId>,
}

// Returns none if the cursor isn't in a line.
fn Blend.at(planner: Planner, draft: Draft) -> Blend? {
  rules = planner.rules
  level = draft.innermost()
  line = try rules.block_ids.get(level.kind)
  if not rules.is_line(line) { return none }
  Blend {
    planner,
    draft,
    line,
    before: rules.kinds_of(level.before),
    after: rules.kinds_of(level.after),
  }
}

// Returns none if the rules leave no way to join the lines or to place the entries.
fn Blend.route(self) -> Route? fails NoFit {
  nodes = siblings(@planner.pieces, 0, @planner.pieces.size)
  if nodes is [only] and @join(only, @before, @after) is some(joined) {
    return Route { solution: Solution { steps: joined.steps } }
  }

  ends = @ends_of(nodes)
  if @roles_of(nodes) is some(roles) { return @place_entries(ends, roles) }
  if ends.head is not none or ends.tail is not none {
    return Route { solution: try @place_between(ends, @frames_with(ends)) }
  }

  pasted = @planner.best_route(@draft)
  without_blank_line(@planner, @draft, pasted.solution, []) else pasted
}

// The joins at the two ends of a fragment. The pieces from `first` up to `end` are between them.
type Ends { head: Join? = none, tail: Join? = none, first: Size, end: Size }

fn Blend.ends_of(self, nodes: [Size]) -> Ends {
  var ends = Ends { first: 0, end: @planner.pieces.size }
  [first, .., last] = nodes else return ends
  if not @before.is_empty() or @after.is_empty() { ends.head = @join(first, @before, []) }
  if not @after.is_empty() { ends.tail = @join(last, [], @after) }
  if ends.head is not none { ends.first = @planner.pieces[first].end }
  if ends.tail is not none { ends.end = last }
  ends
}

// Returns the blocks around the cursor, as they are once the ends have joined.
fn Blend.frames_with(self, ends: Ends) -> List<Frame> {
  before = @before + (ends.head?.kinds else [])
  after = (ends.tail?.kinds else []) + @after
  var line = Frame.new(@planner.rules, @line, before, after)
  line.must_leave = true
  line.is_shut_before = ends.head is not none
  line.is_shut_after = ends.tail is not none

  // Even a blank line that has joined comes before the rest of the fragment.
  if ends.head is not none { line.has_children_before = true }
  @draft.levels[..@draft.levels.size - 1].map(level => @planner.frame_of(level)) + [line]
}

// Returns none unless the cursor's line is in an entry, and all the nodes can go beside that.
fn Blend.roles_of(self, nodes: [Size]) -> List<Role>? {
  Planner { rules, pieces, .. } = @planner
  [.., outer, inner, _] = @draft.levels else return none
  series = try rules.block_ids.get(outer.kind)
  if not rules.kinds[series].is_series { return none }

  var roles: List<Role> = List.filled(pieces.size, :free)
  for number in nodes {
    kind = try pieces[number].kind
    if kind == series {
      roles[number] = :series
      for child in siblings(pieces, number + 1, pieces[number].end) {
        if pieces[child].kind is some(id) and rules.automata[series].allows_run([id]) {
          roles[child] = :entry
        }
      }
    } else if is_plain_line(rules, kind) {
      roles[number] = :line(try rules.block_ids.get(inner.kind))
    } else {
      return none
    }
  }

  roles
}

fn Blend.place_entries(self, ends: Ends, roles: [Role]) -> Route? {
  route = try match @series_ahead() {
    some(series) => @place_ahead(ends, series, roles)
    none => @place_beside(ends, roles)
  }

  // A table in a pasted item has to arrive whole, and a paste can take it out of the list.
  if route.solution.harm.firm_unwraps == 0 { route } else { none }
}

fn Blend.place_beside(self, ends: Ends, roles: [Role]) -> Route? {
  solution = try @place_between(ends, @frames_of_series(ends), roles)
  if ends.head is not none { return Route { solution } }
  without_blank_line(@planner, @draft, solution, roles) else Route { solution }
}

fn Blend.place_ahead(self, ends: Ends, series: Frame, roles: [Role]) -> Route? {
  var solution = try @place_between(ends, [series], roles)
  at = ends.head?.steps.size else 0
  solution.steps.insert(at, :move(:step_into))
  if ends.head is none and @draft.innermost().is_blank() and @can_entry_spare_line() {
    return Route { removed: 1, solution }
  }

  solution.steps.insert(at, :move(:step_after))
  Route { solution }
}

fn Blend.can_entry_spare_line(self) -> Bool {
  entry = @draft.levels[@draft.levels.size - 2]
  @planner.rules.allow_children(entry.kind, entry.before + entry.after)
}

// Returns the start of a series like the entry's own, if that's what comes next after the cursor.
fn Blend.series_ahead(self) -> Frame? {
  [.., series, entry, _] = @draft.levels else return none
  some(:block(next)) = entry.after.first() else return none
  if not @after.is_empty() or next.kind != series.kind { return none }
  rules = @planner.rules
  Frame.new(rules, try rules.block_ids.get(next.kind), [], rules.kinds_of(next.children))
}

// Returns the series, the entry and the line, with one way out of those two and no place in them.
fn Blend.frames_of_series(self, ends: Ends) -> List<Frame> {
  var frames = copy @frames_with(ends).last_items(3)
  for edit frame in frames[1..] {
    frame.must_leave = true
    frame.is_shut_before = true
    frame.is_shut_after = true
    frame.can_split_at_edge = false
  }

  // Entries go in front of a blank line, unless it's just at the end of its entry.
  is_last = frames[1].has_children_before and not frames[1].has_children_after
  edit line = frames[2]
  if not line.has_children_before and not line.has_children_after {
    (line.has_children_before, line.has_children_after) = (is_last, not is_last)
  }

  frames
}

// Returns the steps for the whole fragment, or none if the rules leave no way.
fn Blend.place_between(self, ends: Ends, frames: [Frame], roles: [Role] = []) -> Solution? {
  middle = @planner.search(frames, ends.first, ends.end, roles).solve() catch _ { return none }
  steps = (ends.head?.steps else []) + middle.steps + (ends.tail?.steps else [])
  Solution { steps, harm: middle.harm }
}

// How a pasted line gives up its children, and their kinds.
type Join { steps: List<Step>, kinds: List<KindId> }

// Returns none unless the piece is a line that can join the cursor's, between these children.
fn Blend.join(self, number: Size, before: [KindId], after: [KindId]) -> Join? {
  Planner { rules, pieces, interiors } = @planner
  kind = try pieces[number].kind
  if kind != @line and not is_plain_line(rules, kind) { return none }

  var joined = Join { steps: [:join], kinds: [] }
  for child in siblings(pieces, number + 1, pieces[number].end) {
    if (try interiors[child]).harm.unwraps > 0 { return none }
    joined.steps.push(:keep)
    joined.kinds.push(try pieces[child].kind)
  }

  children = before + joined.kinds + after
  if rules.automata[@line].accepts(automaton.start, children) { joined } else { none }
}

fn is_plain_line(rules: Rules, kind: KindId) -> Bool {
  rules.kinds[kind].is_plain and rules.is_line(kind)
}
