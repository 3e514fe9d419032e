// Joins a fragment's lines to the line that the cursor is in.

part of blending

// How a pasted line gives up its children, and their kinds.
type Join { steps: List<Step>, kinds: List<KindId> }

// Returns none unless the piece is a line that can join the cursor's, between these children.
fn Blend.join(self, number: Size, before: [KindId], after: [KindId]) -> Join? {
  Planner { rules, pieces, interiors } = @planner
  kind = try pieces[number].kind
  if kind != @line and not is_plain_line(rules, kind) { return none }
  if @has_break_in(number) { return none }

  var joined = Join { steps: [:join], kinds: [] }
  for child in siblings(pieces, number + 1, pieces[number].end) {
    if (try interiors[child]).harm.unwraps > 0 { return none }
    joined.steps.push(:keep)
    joined.kinds.push(try pieces[child].kind)
  }

  children = before + joined.kinds + after
  if rules.automata[@line].accepts(automaton.start, children) { joined } else { none }
}

// Whether a blank line that was left out parts this one in two.
fn Blend.has_break_in(self, number: Size) -> Bool {
  pieces = @planner.pieces
  pieces[number + 1..pieces[number].end].any(piece => piece.needs_break)
}

// Returns none unless the fragment is one line, which can join mine.
pub fn Blend.join_at_cursor(self) -> Route? {
  [only] = @nodes else return none
  choices: List<Side?> = [none, :before, :after]
  for side in choices {
    (before, after) = @sides(side)
    joined = @join(only, before, after) else continue
    steps = @ignore_before(only) + joined.steps + @ignore_after(only)
    return @route_past(side, Solution { steps })
  }

  none
}

// These pass over the empty spans in front of the fragment's first node, and behind its last.
fn Blend.ignore_before(self, first: Size) -> List<Step> { List.filled(first, Step.ignore) }

fn Blend.ignore_after(self, last: Size) -> List<Step> {
  List.filled(@planner.pieces.size - @planner.pieces[last].end, Step.ignore)
}

// The joins at the two ends of a fragment. The pieces from `first` up to `end` are between them.
pub type Ends {
  // The end of the line that the cursor leaves it by, or none if the line is split.
  side: Side?,
  head: Join? = none,
  tail: Join? = none,
  first: Size = 0,
  end: Size,
}

pub fn Ends.has_join(self) -> Bool { @head is not none or @tail is not none }

pub fn Blend.ends(self) -> Ends {
  side: Side? = if @after.is_empty() { :after } else if @before.is_empty() { :before } else { none }
  var ends = Ends { side, end: @planner.pieces.size }
  [first, .., last] = @nodes else return ends
  (before, after) = @sides(side)
  if side != :before and @join(first, before, []) is some(head) {
    ends.head = Join { ..head, steps: @ignore_before(first) + head.steps }
    ends.first = @planner.pieces[first].end
  }

  if side != :after and @join(last, [], after) is some(tail) {
    ends.tail = Join { ..tail, steps: tail.steps + @ignore_after(last) }
    ends.end = last
  }

  ends
}

// What's between the ends gets a paste's repairs. Returns none if the rules leave no way.
pub fn Blend.join_ends(self, ends: Ends) -> Route? {
  @route_past(ends.side, try @place_between(ends, @frames_with(ends), @roles))
}

// Returns the blocks around the cursor, as they are once the ends have joined.
fn Blend.frames_with(self, ends: Ends) -> List<Frame> {
  (before, after) = @sides(ends.side)
  var line = Frame.new(
    @planner.rules,
    @line,
    before + (ends.head?.kinds else []),
    (ends.tail?.kinds else []) + after,
  )
  line.must_leave = true
  line.is_shut_before = ends.head is not none
  line.is_shut_after = ends.tail is not none

  // A blank line is only left by the one end too.
  line.has_children_before = ends.side != :before
  line.has_children_after = ends.side != :after
  @draft.levels[..@draft.levels.size - 1].map(level => @planner.frame_of(level)) + [line]
}
