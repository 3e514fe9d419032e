// Decides how a fragment blends into the line or the series that the cursor is in.

import ./automaton
import ./blank_cells { has_loose_cells, openings }
import ./document { Node }
import ./draft { Draft, Level, Side, is_visible }
import ./lines { blank_line_kind, is_line, is_plain_line }
import ./outline { Piece, pieces_of, siblings }
import ./own_blank_line { use_up_blank_line }
import ./pattern { KindId }
import ./plan { NoFit, Placement, Plan, Planner, Route, plan_repairs }
import ./remainder { Remainder }
import ./rules { Rules }
import ./run_ons { RunOn, run_ons }
import ./search { Frame, Role, Solution, Step }
import ./sifting { without_blank_lines }
import ./syntax { text_kind }
import ./whole_nodes { route_of_whole_nodes }

// The draft has to be of a valid document.
pub fn plan_blend(rules: Rules, draft: Draft, fragment: [Node], pieces: [Piece]) -> Plan
    fails NoFit {
  // A blend is only refused if a paste would be.
  claim if fails { plan_repairs(rules, draft, pieces) fails NoFit }

  shorter =
    plan_rest(rules, draft, fragment, pieces) else return plan_pieces(Planner(rules, pieces), draft)
  lost = run_ons(rules, pieces, draft, shorter)
  if lost.is_empty() and not has_loose_cells(rules, pieces, shorter) { return shorter }

  // The blank lines stay if only they keep two lines apart, or a cell in its row and column.
  whole = plan_pieces(Planner(rules, pieces), draft) catch _ { return shorter }
  is_as_good = run_ons(rules, pieces, draft, whole).has_all(lost)
    and openings(rules, pieces, shorter) == openings(rules, pieces, whole)
  if is_as_good { shorter } else { whole }
}

// Returns none unless the fragment makes a broken document whole, without its blank lines.
pub fn plan_mending(rules: Rules, draft: Draft, fragment: [Node]) -> Plan? {
  plan_insertion(
    rules,
    draft,
    try without_blank_lines(rules, draft, fragment, pieces_of(rules, fragment)),
  )
}

// Returns the plan that inserts what's left as it is, unless that breaks the rules or runs its
// lines together.
fn plan_insertion(rules: Rules, draft: Draft, rest: Remainder) -> Plan? {
  if rest.pieces.any(piece => piece.needs_break) { return none }
  if rules.find_violation(draft.finish(rest.nodes).0) is not none { return none }
  rest.widen(Plan { placements: List.filled(rest.pieces.size, Placement {}) })
}

// Returns none if the fragment has no blank line to leave out, or has no place without them.
fn plan_rest(rules: Rules, draft: Draft, fragment: [Node], pieces: [Piece]) -> Plan? {
  rest = try without_blank_lines(rules, draft, fragment, pieces)
  if plan_insertion(rules, draft, rest) is some(chosen) { return chosen }
  rest.widen(plan_pieces(Planner(rules, rest.pieces), draft) catch _ { return none })
}

// Places all of the planner's pieces, blank or not. Lines that a paste would keep apart stay apart,
// even if they then don't become entries, or don't join.
pub fn plan_pieces(planner: Planner, draft: Draft) -> Plan fails NoFit {
  blend = Blend.at(planner, draft) else return planner.plan(planner.best_route(draft))
  var attempt = blend.attempt(makes_entries: true)
  if attempt is :placed(route) and blend.is_plainly_safe(route) { return planner.plan(route) }

  pasted = planner.best_route(draft) catch e {
    return if attempt is :placed(route) { planner.plan(route) } else { fail e }
  }

  allowed = blend.run_ons(pasted)
  if attempt is :placed(route) and not allowed.has_all(blend.run_ons(route)) {
    attempt = blend.attempt(makes_entries: false)
  }

  blended: Route? = match take attempt {
    :placed(route) => route
    :nothing_to_join => use_up_blank_line(planner, draft, pasted.solution, [])
    :just_a_paste => none
  }

  if blended is some(route) and allowed.has_all(blend.run_ons(route)) { return planner.plan(route) }
  planner.plan(pasted)
}

type Blend {
  planner: read Planner,
  draft: read Draft,
  // The kind of the cursor's line.
  line: KindId,
  // The kinds of its children on either side, beyond any empty spans at the cursor.
  before: List<KindId>,
  after: List<KindId>,
}

// Returns none if the cursor isn't in a line.
fn Blend.at(planner: Planner, draft: Draft) -> Blend? {
  rules = planner.rules
  level = draft.innermost()
  line = try rules.block_ids.get(level.kind)
  if not is_line(rules, line) { return none }
  before = rules.kinds_of(level.before[..level.start_of_empty_spans()])
  after = rules.kinds_of(level.after[level.end_of_empty_spans()..])
  Blend { planner, draft, line, before, after }
}

// Returns the kinds of all the line's children on either side, once the cursor has passed the empty
// spans on this one.
fn Blend.sides(self, passed: Side?) -> (List<KindId>, List<KindId>) {
  level = @draft.innermost()
  behind = List.filled(level.before.size - @before.size, text_kind)
  ahead = List.filled(level.after.size - @after.size, text_kind)
  match passed {
    none => (@before + behind, ahead + @after)
    some(:before) => (@before, behind + ahead + @after)
    some(:after) => (@before + behind + ahead, @after)
  }
}

fn Blend.route_past(self, side: Side?, take solution: Solution) -> Route {
  has_spans = side is some(passed) and @draft.has_empty_span(passed)
  Route { passed_side: if has_spans { side } else { none }, solution }
}

fn Blend.run_ons(self, route: Route) -> Set<RunOn> {
  run_ons(@planner.rules, @planner.pieces, @draft, @planner.plan(route))
}

// Whether it can be seen without a paste that this runs no lines together that one keeps apart.
fn Blend.is_plainly_safe(self, route: Route) -> Bool {
  lost = @run_ons(route)
  lost.is_empty()
    or (route_of_whole_nodes(@planner, @draft) is some(whole) and @run_ons(whole).has_all(lost))
}

// With nothing to join, a paste's repairs may still use up my blank line.
type Attempt = placed(Route) | nothing_to_join | just_a_paste

fn Attempt.of(take route: Route?) -> Attempt {
  if take route is some(found) { :placed(found) } else { :just_a_paste }
}

// It's just a paste if the rules leave no way to join the lines or to place the entries.
fn Blend.attempt(self, makes_entries: Bool) -> Attempt {
  var roles: List<Role> = List.filled(@planner.pieces.size, :free)
  nodes = @visible_among(0, @planner.pieces.size, edit roles)
  if nodes.is_empty() { return :just_a_paste }
  if nodes is [only] and @join_at_cursor(only) is some(route) { return :placed(route) }

  ends = @ends_of(nodes)
  if makes_entries and @roles_in_series(nodes, roles) is some(in_series) {
    return Attempt.of(@place_entries(ends, in_series))
  }

  if ends.head is none and ends.tail is none { return :nothing_to_join }
  solution = @place_between(ends, @frames_with(ends), roles) else return :just_a_paste
  :placed(@route_past(ends.side, solution))
}

// Returns the outermost pieces from `first` up to `end`, apart from empty spans, whose roles it
// sets.
fn Blend.visible_among(self, first: Size, end: Size, edit roles: [Role]) -> List<Size> {
  pieces = @planner.pieces
  var visible = List<Size>()
  for number in siblings(pieces, first, end) {
    if not pieces[number].is_empty_span {
      visible.push(number)
      continue
    }

    // Two unknown blocks are still side by side.
    is_after_unknown = visible.last() is some(previous) and pieces[previous].kind is none
    roles[number] =
      :ignored(is_after_unknown and number + 1 < end and pieces[number + 1].kind is none)
  }

  visible
}

// How a pasted line gives up its children, and their kinds.
type Join { steps: List<Step>, kinds: List<KindId> }

// Returns none unless the piece is a line that can join the cursor's, between these children.
fn Blend.join(self, number: Size, before: [KindId], after: [KindId]) -> Join? {
  Planner { rules, pieces, interiors } = @planner
  kind = try pieces[number].kind
  if kind != @line and not is_plain_line(rules, kind) { return none }
  if @has_break_in(number) { return none }

  var joined = Join { steps: [:join], kinds: [] }
  for child in siblings(pieces, number + 1, pieces[number].end) {
    if (try interiors[child]).harm.unwraps > 0 { return none }
    joined.steps.push(:keep)
    joined.kinds.push(try pieces[child].kind)
  }

  children = before + joined.kinds + after
  if rules.automata[@line].accepts(automaton.start, children) { joined } else { none }
}

// Whether a blank line that was left out parts this one in two.
fn Blend.has_break_in(self, number: Size) -> Bool {
  pieces = @planner.pieces
  pieces[number + 1..pieces[number].end].any(piece => piece.needs_break)
}

fn Blend.join_at_cursor(self, only: Size) -> Route? {
  choices: List<Side?> = [none, :before, :after]
  for side in choices {
    (before, after) = @sides(side)
    joined = @join(only, before, after) else continue
    steps = @ignore_before(only) + joined.steps + @ignore_after(only)
    return @route_past(side, Solution { steps })
  }

  none
}

// These pass over the empty spans in front of the fragment's first node, and behind its last.
fn Blend.ignore_before(self, first: Size) -> List<Step> { List.filled(first, Step.ignore) }

fn Blend.ignore_after(self, last: Size) -> List<Step> {
  List.filled(@planner.pieces.size - @planner.pieces[last].end, Step.ignore)
}

// The joins at the two ends of a fragment. The pieces from `first` up to `end` are between them.
type Ends {
  // The end of the line that the cursor leaves it by, or none if the line is split.
  side: Side?,
  head: Join? = none,
  tail: Join? = none,
  first: Size = 0,
  end: Size,
}

fn Blend.ends_of(self, nodes: [Size]) -> Ends {
  side: Side? = if @after.is_empty() { :after } else if @before.is_empty() { :before } else { none }
  var ends = Ends { side, end: @planner.pieces.size }
  [first, .., last] = nodes else return ends
  (before, after) = @sides(side)
  if side != :before and @join(first, before, []) is some(head) {
    ends.head = Join { ..head, steps: @ignore_before(first) + head.steps }
    ends.first = @planner.pieces[first].end
  }

  if side != :after and @join(last, [], after) is some(tail) {
    ends.tail = Join { ..tail, steps: tail.steps + @ignore_after(last) }
    ends.end = last
  }

  ends
}

// Returns the blocks around the cursor, as they are once the ends have joined.
fn Blend.frames_with(self, ends: Ends) -> List<Frame> {
  (before, after) = @sides(ends.side)
  var line = Frame.new(
    @planner.rules,
    @line,
    before + (ends.head?.kinds else []),
    (ends.tail?.kinds else []) + after,
  )
  line.must_leave = true
  line.is_shut_before = ends.head is not none
  line.is_shut_after = ends.tail is not none

  // A blank line is only left by the one end too.
  line.has_children_before = ends.side != :before
  line.has_children_after = ends.side != :after
  @draft.levels[..@draft.levels.size - 1].map(level => @planner.frame_of(level)) + [line]
}

// Returns none unless the cursor's line is in an entry, and all the nodes can go beside that.
fn Blend.roles_in_series(self, nodes: [Size], take roles: List<Role>) -> List<Role>? {
  Planner { rules, pieces, .. } = @planner
  [.., outer, inner, _] = @draft.levels else return none
  if not rules.is_series(outer.kind) { return none }
  series = try rules.block_ids.get(outer.kind)

  for number in nodes {
    kind = try pieces[number].kind
    if kind == series {
      roles[number] = :series
      for child in @visible_among(number + 1, pieces[number].end, edit roles) {
        if pieces[child].kind is some(id) and rules.automata[series].allows_run([id]) {
          roles[child] = :bare
        }
      }
    } else if is_plain_line(rules, kind) and not @has_break_in(number) {
      roles[number] = :line(try rules.block_ids.get(inner.kind))
    } else {
      return none
    }
  }

  roles
}

fn Blend.place_entries(self, ends: Ends, roles: [Role]) -> Route? {
  // Empty spans beside the line would hide the entry's start, its end or the series that follows.
  entry = @entry()
  if entry.start_of_empty_spans() < entry.before.size or entry.end_of_empty_spans() > 0 {
    var trimmed = copy @draft
    trimmed.trim_parent()
    blend = Blend { ..self, draft: trimmed }
    if blend.is_entry_sound_with([@line]) {
      return Route { ..try blend.place_in_series(ends, roles), trims_entry: true }
    }
  }

  @place_in_series(ends, roles)
}

fn Blend.place_in_series(self, ends: Ends, roles: [Role]) -> Route? {
  route = try match @series_ahead() {
    some(series) => @place_ahead(ends, series, roles)
    none => @place_beside(ends, roles)
  }

  // A table in a pasted item has to arrive whole, and a paste can take it out of the list.
  if route.solution.harm.firm_unwraps == 0 { route } else { none }
}

fn Blend.place_beside(self, take ends: Ends, roles: [Role]) -> Route? {
  is_spare = ends.head is none and @draft.innermost().is_blank()
  if not is_spare and @place_in_blank_half(ends, roles) is some(route) { return route }

  // Entries go in front of a blank line, unless it's just at the end of its entry.
  entry = @entry()
  if is_spare and (entry.before.is_empty() or not entry.after.is_empty()) { ends.side = :before }

  solution = try @place_between(ends, @frames_of_series(ends), roles)
  if is_spare and use_up_blank_line(@planner, @draft, solution, roles) is some(route) {
    return route
  }

  @route_past(ends.side, solution)
}

// Pasted lines mustn't cut off a half of my entry whose own lines are all blank, since it would be
// a blank entry. So the nearest of them goes in that half. Returns none if there's no such half.
fn Blend.place_in_blank_half(self, ends: Ends, roles: [Role]) -> Route? {
  side = try ends.side
  half = if side is :before { @entry().before[..] } else { @entry().after[..] }
  if not is_blank_half(@planner.rules, half) or roles.has(:series) { return none }

  between = roles[ends.first..ends.end]
  nearest = ends.first
    + try if side is :before {
      between.find_where(role => role is :line(_))
    } else {
      between.find_last_where(role => role is :line(_))
    }

  var frames = @frames_of_series(ends), in_half = copy roles
  in_half[nearest] = :bare
  if side is :before { frames[1].is_shut_before = false } else { frames[1].is_shut_after = false }
  @route_past(side, try @place_between(ends, frames, in_half))
}

// Whether it has a line or a sublist, but nothing in a line of its own, and no loose text.
fn is_blank_half(rules: Rules, nodes: [Node]) -> Bool {
  rules.kinds_of(nodes).any(kind => is_line(rules, kind) or rules.kinds[kind].is_series)
    and not nodes.any(node => {
      rules.kind_of(node) is some(kind)
        and (is_line(rules, kind) or rules.is_inline[kind])
        and is_visible(node)
        and blank_line_kind(rules, node) is none
    })
}

fn Blend.place_ahead(self, ends: Ends, series: Frame, roles: [Role]) -> Route? {
  var solution = try @place_between(ends, [series], roles)
  at = ends.head?.steps.size else 0
  solution.steps.insert(at, :move(:step_into))
  if ends.head is none and @draft.innermost().is_blank() and @is_entry_sound_with([]) {
    return Route { removed: 1, solution }
  }

  solution.steps.insert(at, :move(:step_after))
  @route_past(:after, solution)
}

fn Blend.entry(self) -> read Level { @draft.levels[@draft.levels.size - 2] }

// Whether the entry would obey the rules with these children in place of the cursor's line.
fn Blend.is_entry_sound_with(self, middle: [KindId]) -> Bool {
  (rules, entry) = (@planner.rules, @entry())
  kind = rules.block_ids.get(entry.kind) else panic("the document is valid")
  children = rules.kinds_of(entry.before) + middle + rules.kinds_of(entry.after)
  rules.automata[kind].accepts(automaton.start, children)
}

// Returns the start of a series like the entry's own, if that's what comes next after the cursor.
fn Blend.series_ahead(self) -> Frame? {
  [.., series, entry, _] = @draft.levels else return none
  some(:block(next)) = entry.after.first() else return none
  if not @after.is_empty() or next.kind != series.kind { return none }
  rules = @planner.rules
  Frame.new(rules, try rules.block_ids.get(next.kind), [], rules.kinds_of(next.children))
}

// Returns the series, the entry and the line, with one way out of those two and no place in them.
fn Blend.frames_of_series(self, ends: Ends) -> List<Frame> {
  var frames = copy @frames_with(ends).last_items(3)
  for edit frame in frames[1..] {
    frame.must_leave = true
    frame.is_shut_before = true
    frame.is_shut_after = true
    frame.can_split_at_edge = false
  }

  frames
}

// Returns the steps for the whole fragment, or none if the rules leave no way.
fn Blend.place_between(self, ends: Ends, frames: [Frame], roles: [Role]) -> Solution? {
  middle = @planner.search(frames, ends.first, ends.end, roles).solve() catch _ { return none }
  steps = (ends.head?.steps else []) + middle.steps + (ends.tail?.steps else [])
  Solution { steps, harm: middle.harm }
}
