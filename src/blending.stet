// Finds the routes by which a fragment blends into the line or the series that the cursor is in.
// fallbacks.stet chooses among them.

import ./automaton
import ./document { Node }
import ./draft { Draft, Level, Side, is_visible }
import ./lines { blank_line_kind, is_line, is_plain_line }
import ./outline { Piece, siblings }
import ./own_blank_line { use_up_blank_line }
import ./pattern { KindId }
import ./plan { Planner, Route }
import ./rules { Rules }
import ./search { Frame, Role, Solution, Step }
import ./syntax { text_kind }

pub type Blend {
  planner: read Planner,
  draft: read Draft,
  // The kind of the cursor's line.
  line: KindId,
  // The kinds of its children on either side, beyond any empty spans at the cursor.
  before: List<KindId>,
  after: List<KindId>,
  // The fragment's outermost pieces, apart from empty spans.
  nodes: List<Size>,
  // One for each piece. They're all free, apart from those empty spans.
  roles: List<Role>,
}

// Returns none if the cursor isn't in a line, or the fragment has nothing but empty spans.
pub fn Blend.at(planner: Planner, draft: Draft) -> Blend? {
  rules = planner.rules
  level = draft.innermost()
  line = try rules.block_ids.get(level.kind)
  if not is_line(rules, line) { return none }
  before = rules.kinds_of(level.before[..level.start_of_empty_spans()])
  after = rules.kinds_of(level.after[level.end_of_empty_spans()..])
  var roles: List<Role> = List.filled(planner.pieces.size, :free)
  nodes = visible_among(planner.pieces, 0, planner.pieces.size, edit roles)
  if nodes.is_empty() { return none }
  Blend { planner, draft, line, before, after, nodes, roles }
}

// Returns the kinds of all the line's children on either side, once the cursor has passed the empty
// spans on this one.
fn Blend.sides(self, passed: Side?) -> (List<KindId>, List<KindId>) {
  level = @draft.innermost()
  behind = List.filled(level.before.size - @before.size, text_kind)
  ahead = List.filled(level.after.size - @after.size, text_kind)
  match passed {
    none => (@before + behind, ahead + @after)
    some(:before) => (@before, behind + ahead + @after)
    some(:after) => (@before + behind + ahead, @after)
  }
}

fn Blend.route_past(self, side: Side?, take solution: Solution) -> Route {
  has_spans = side is some(passed) and @draft.has_empty_span(passed)
  Route { passed_side: if has_spans { side } else { none }, solution }
}

// Returns the outermost pieces from `first` up to `end`, apart from empty spans, whose roles it
// sets.
fn visible_among(pieces: [Piece], first: Size, end: Size, edit roles: [Role]) -> List<Size> {
  var visible = List<Size>()
  for number in siblings(pieces, first, end) {
    if not pieces[number].is_empty_span {
      visible.push(number)
      continue
    }

    // Two unknown blocks are still side by side.
    is_after_unknown = visible.last() is some(previous) and pieces[previous].kind is none
    roles[number] =
      :ignored(is_after_unknown and number + 1 < end and pieces[number + 1].kind is none)
  }

  visible
}

// How a pasted line gives up its children, and their kinds.
type Join { steps: List<Step>, kinds: List<KindId> }

// Returns none unless the piece is a line that can join the cursor's, between these children.
fn Blend.join(self, number: Size, before: [KindId], after: [KindId]) -> Join? {
  Planner { rules, pieces, interiors } = @planner
  kind = try pieces[number].kind
  if kind != @line and not is_plain_line(rules, kind) { return none }
  if @has_break_in(number) { return none }

  var joined = Join { steps: [:join], kinds: [] }
  for child in siblings(pieces, number + 1, pieces[number].end) {
    if (try interiors[child]).harm.unwraps > 0 { return none }
    joined.steps.push(:keep)
    joined.kinds.push(try pieces[child].kind)
  }

  children = before + joined.kinds + after
  if rules.automata[@line].accepts(automaton.start, children) { joined } else { none }
}

// Whether a blank line that was left out parts this one in two.
fn Blend.has_break_in(self, number: Size) -> Bool {
  pieces = @planner.pieces
  pieces[number + 1..pieces[number].end].any(piece => piece.needs_break)
}

// Returns none unless the fragment is one line, which can join mine.
pub fn Blend.join_at_cursor(self) -> Route? {
  [only] = @nodes else return none
  choices: List<Side?> = [none, :before, :after]
  for side in choices {
    (before, after) = @sides(side)
    joined = @join(only, before, after) else continue
    steps = @ignore_before(only) + joined.steps + @ignore_after(only)
    return @route_past(side, Solution { steps })
  }

  none
}

// These pass over the empty spans in front of the fragment's first node, and behind its last.
fn Blend.ignore_before(self, first: Size) -> List<Step> { List.filled(first, Step.ignore) }

fn Blend.ignore_after(self, last: Size) -> List<Step> {
  List.filled(@planner.pieces.size - @planner.pieces[last].end, Step.ignore)
}

// The joins at the two ends of a fragment. The pieces from `first` up to `end` are between them.
pub type Ends {
  // The end of the line that the cursor leaves it by, or none if the line is split.
  side: Side?,
  head: Join? = none,
  tail: Join? = none,
  first: Size = 0,
  end: Size,
}

pub fn Ends.has_join(self) -> Bool { @head is not none or @tail is not none }

pub fn Blend.ends(self) -> Ends {
  side: Side? = if @after.is_empty() { :after } else if @before.is_empty() { :before } else { none }
  var ends = Ends { side, end: @planner.pieces.size }
  [first, .., last] = @nodes else return ends
  (before, after) = @sides(side)
  if side != :before and @join(first, before, []) is some(head) {
    ends.head = Join { ..head, steps: @ignore_before(first) + head.steps }
    ends.first = @planner.pieces[first].end
  }

  if side != :after and @join(last, [], after) is some(tail) {
    ends.tail = Join { ..tail, steps: tail.steps + @ignore_after(last) }
    ends.end = last
  }

  ends
}

// What's between the ends gets a paste's repairs. Returns none if the rules leave no way.
pub fn Blend.join_ends(self, ends: Ends) -> Route? {
  @route_past(ends.side, try @place_between(ends, @frames_with(ends), @roles))
}

// Returns the blocks around the cursor, as they are once the ends have joined.
fn Blend.frames_with(self, ends: Ends) -> List<Frame> {
  (before, after) = @sides(ends.side)
  var line = Frame.new(
    @planner.rules,
    @line,
    before + (ends.head?.kinds else []),
    (ends.tail?.kinds else []) + after,
  )
  line.must_leave = true
  line.is_shut_before = ends.head is not none
  line.is_shut_after = ends.tail is not none

  // A blank line is only left by the one end too.
  line.has_children_before = ends.side != :before
  line.has_children_after = ends.side != :after
  @draft.levels[..@draft.levels.size - 1].map(level => @planner.frame_of(level)) + [line]
}

// Returns none unless the cursor's line is in an entry, and all the nodes can go beside that.
pub fn Blend.roles_in_series(self) -> List<Role>? {
  Planner { rules, pieces, .. } = @planner
  [.., outer, inner, _] = @draft.levels else return none
  if not rules.is_series(outer.kind) { return none }
  series = try rules.block_ids.get(outer.kind)

  var roles = copy @roles
  for number in @nodes {
    kind = try pieces[number].kind
    if kind == series {
      roles[number] = :series
      for child in visible_among(pieces, number + 1, pieces[number].end, edit roles) {
        if pieces[child].kind is some(id) and rules.automata[series].allows_run([id]) {
          roles[child] = :bare
        }
      }
    } else if is_plain_line(rules, kind) and not @has_break_in(number) {
      roles[number] = :line(try rules.block_ids.get(inner.kind))
    } else {
      return none
    }
  }

  roles
}

// Returns none if the rules leave no way.
pub fn Blend.place_entries(self, ends: Ends, roles: [Role]) -> Route? {
  // Empty spans beside the line would hide the entry's start, its end or the series that follows.
  entry = @entry()
  if entry.start_of_empty_spans() < entry.before.size or entry.end_of_empty_spans() > 0 {
    var trimmed = copy @draft
    trimmed.trim_parent()
    blend = Blend { ..self, draft: trimmed }
    if blend.is_entry_sound_with([@line]) {
      return Route { ..try blend.place_in_series(ends, roles), trims_entry: true }
    }
  }

  @place_in_series(ends, roles)
}

fn Blend.place_in_series(self, ends: Ends, roles: [Role]) -> Route? {
  route = try match @series_ahead() {
    some(series) => @place_ahead(ends, series, roles)
    none => @place_beside(ends, roles)
  }

  // A table in a pasted item has to arrive whole, and a paste can take it out of the list.
  if route.solution.harm.firm_unwraps == 0 { route } else { none }
}

fn Blend.place_beside(self, take ends: Ends, roles: [Role]) -> Route? {
  is_spare = ends.head is none and @draft.innermost().is_blank()
  if not is_spare and @place_in_blank_half(ends, roles) is some(route) { return route }

  // Entries go in front of a blank line, unless it's just at the end of its entry.
  entry = @entry()
  if is_spare and (entry.before.is_empty() or not entry.after.is_empty()) { ends.side = :before }

  solution = try @place_between(ends, @frames_of_series(ends), roles)
  if is_spare and use_up_blank_line(@planner, @draft, solution, roles) is some(route) {
    return route
  }

  @route_past(ends.side, solution)
}

// Pasted lines mustn't cut off a half of my entry whose own lines are all blank, since it would be
// a blank entry. So the nearest of them goes in that half. Returns none if there's no such half.
fn Blend.place_in_blank_half(self, ends: Ends, roles: [Role]) -> Route? {
  side = try ends.side
  half = if side is :before { @entry().before[..] } else { @entry().after[..] }
  if not is_blank_half(@planner.rules, half) or roles.has(:series) { return none }

  between = roles[ends.first..ends.end]
  nearest = ends.first
    + try if side is :before {
      between.find_where(role => role is :line(_))
    } else {
      between.find_last_where(role => role is :line(_))
    }

  var frames = @frames_of_series(ends), in_half = copy roles
  in_half[nearest] = :bare
  if side is :before { frames[1].is_shut_before = false } else { frames[1].is_shut_after = false }
  @route_past(side, try @place_between(ends, frames, in_half))
}

// Whether it has a line or a sublist, but nothing in a line of its own, and no loose text.
fn is_blank_half(rules: Rules, nodes: [Node]) -> Bool {
  rules.kinds_of(nodes).any(kind => is_line(rules, kind) or rules.kinds[kind].is_series)
    and not nodes.any(node => {
      rules.kind_of(node) is some(kind)
        and (is_line(rules, kind) or rules.is_inline[kind])
        and is_visible(node)
        and blank_line_kind(rules, node) is none
    })
}

fn Blend.place_ahead(self, ends: Ends, series: Frame, roles: [Role]) -> Route? {
  var solution = try @place_between(ends, [series], roles)
  at = ends.head?.steps.size else 0
  solution.steps.insert(at, :move(:step_into))
  if ends.head is none and @draft.innermost().is_blank() and @is_entry_sound_with([]) {
    return Route { removed: 1, solution }
  }

  solution.steps.insert(at, :move(:step_after))
  @route_past(:after, solution)
}

fn Blend.entry(self) -> read Level { @draft.levels[@draft.levels.size - 2] }

// Whether the entry would obey the rules with these children in place of the cursor's line.
fn Blend.is_entry_sound_with(self, middle: [KindId]) -> Bool {
  (rules, entry) = (@planner.rules, @entry())
  kind = rules.block_ids.get(entry.kind) else panic("the document is valid")
  children = rules.kinds_of(entry.before) + middle + rules.kinds_of(entry.after)
  rules.automata[kind].accepts(automaton.start, children)
}

// Returns the start of a series like the entry's own, if that's what comes next after the cursor.
fn Blend.series_ahead(self) -> Frame? {
  [.., series, entry, _] = @draft.levels else return none
  some(:block(next)) = entry.after.first() else return none
  if not @after.is_empty() or next.kind != series.kind { return none }
  rules = @planner.rules
  Frame.new(rules, try rules.block_ids.get(next.kind), [], rules.kinds_of(next.children))
}

// Returns the series, the entry and the line, with one way out of those two and no place in them.
fn Blend.frames_of_series(self, ends: Ends) -> List<Frame> {
  var frames = copy @frames_with(ends).last_items(3)
  for edit frame in frames[1..] {
    frame.must_leave = true
    frame.is_shut_before = true
    frame.is_shut_after = true
    frame.can_split_at_edge = false
  }

  frames
}

// Returns the steps for the whole fragment, or none if the rules leave no way.
fn Blend.place_between(self, ends: Ends, frames: [Frame], roles: [Role]) -> Solution? {
  middle = @planner.search(frames, ends.first, ends.end, roles).solve() catch _ { return none }
  steps = (ends.head?.steps else []) + middle.steps + (ends.tail?.steps else [])
  Solution { steps, harm: middle.harm }
}
