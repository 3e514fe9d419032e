// Places a fragment's lines and entries in the series that the cursor is in.

part of blending

// Returns none unless the cursor's line is in an entry, and all the nodes can go beside that.
pub fn Blend.roles_in_series(self) -> List<Role>? {
  Planner { rules, pieces, .. } = @planner
  [.., outer, inner, _] = @draft.levels else return none
  if not rules.is_series(outer.kind) { return none }
  series = try rules.block_ids.get(outer.kind)

  var roles = copy @roles
  for number in @nodes {
    kind = try pieces[number].kind
    if kind == series {
      roles[number] = :series
      for child in visible_among(pieces, number + 1, pieces[number].end, edit roles) {
        if pieces[child].kind is some(id) and rules.automata[series].allows_run([id]) {
          roles[child] = :bare
        }
      }
    } else if is_plain_line(rules, kind) and not @has_break_in(number) {
      roles[number] = :line(try rules.block_ids.get(inner.kind))
    } else {
      return none
    }
  }

  roles
}

// Returns none if the rules leave no way.
pub fn Blend.place_entries(self, ends: Ends, roles: [Role]) -> Route? {
  // Empty spans beside the line would hide the entry's start, its end or the series that follows.
  entry = @entry()
  if entry.start_of_empty_spans() < entry.before.size or entry.end_of_empty_spans() > 0 {
    var trimmed = copy @draft
    trimmed.trim_parent()
    blend = Blend { ..self, draft: trimmed }
    if blend.is_entry_sound_with([@line]) {
      return Route { ..try blend.place_in_series(ends, roles), trims_entry: true }
    }
  }

  @place_in_series(ends, roles)
}

fn Blend.place_in_series(self, ends: Ends, roles: [Role]) -> Route? {
  route = try match @series_ahead() {
    some(series) => @place_ahead(ends, series, roles)
    none => @place_beside(ends, roles)
  }

  // A table in a pasted item has to arrive whole, and a paste can take it out of the list.
  if route.solution.harm.firm_unwraps == 0 { route } else { none }
}

fn Blend.place_beside(self, take ends: Ends, roles: [Role]) -> Route? {
  is_spare = ends.head is none and @draft.innermost().is_blank()
  if not is_spare and @place_in_blank_half(ends, roles) is some(route) { return route }

  // Entries go in front of a blank line, unless it's just at the end of its entry.
  entry = @entry()
  if is_spare and (entry.before.is_empty() or not entry.after.is_empty()) { ends.side = :before }

  solution = try @place_between(ends, @frames_of_series(ends), roles)
  if is_spare and use_up_blank_line(@planner, @draft, solution, roles) is some(route) {
    return route
  }

  @route_past(ends.side, solution)
}

// Pasted lines mustn't cut off a half of my entry whose own lines are all blank, since it would be
// a blank entry. So the nearest of them goes in that half. Returns none if there's no such half.
fn Blend.place_in_blank_half(self, ends: Ends, roles: [Role]) -> Route? {
  side = try ends.side
  half = if side is :before { @entry().before[..] } else { @entry().after[..] }
  if not is_blank_half(@planner.rules, half) or roles.has(:series) { return none }

  between = roles[ends.first..ends.end]
  nearest = ends.first
    + try if side is :before {
      between.find_where(role => role is :line(_))
    } else {
      between.find_last_where(role => role is :line(_))
    }

  var frames = @frames_of_series(ends), in_half = copy roles
  in_half[nearest] = :bare
  if side is :before { frames[1].is_shut_before = false } else { frames[1].is_shut_after = false }
  @route_past(side, try @place_between(ends, frames, in_half))
}

// Whether it has a line or a sublist, but nothing in a line of its own, and no loose text.
fn is_blank_half(rules: Rules, nodes: [Node]) -> Bool {
  rules.kinds_of(nodes).any(kind => is_line(rules, kind) or rules.kinds[kind].is_series)
    and not nodes.any(node => {
      rules.kind_of(node) is some(kind)
        and (is_line(rules, kind) or rules.is_inline[kind])
        and is_visible(node)
        and blank_line_kind(rules, node) is none
    })
}

fn Blend.place_ahead(self, ends: Ends, series: Frame, roles: [Role]) -> Route? {
  var solution = try @place_between(ends, [series], roles)
  at = ends.head?.steps.size else 0
  solution.steps.insert(at, :move(:step_into))
  if ends.head is none and @draft.innermost().is_blank() and @is_entry_sound_with([]) {
    return Route { removed: 1, solution }
  }

  solution.steps.insert(at, :move(:step_after))
  @route_past(:after, solution)
}

fn Blend.entry(self) -> read Level { @draft.levels[@draft.levels.size - 2] }

// Whether the entry would obey the rules with these children in place of the cursor's line.
fn Blend.is_entry_sound_with(self, middle: [KindId]) -> Bool {
  (rules, entry) = (@planner.rules, @entry())
  kind = rules.block_ids.get(entry.kind) else panic("the document is valid")
  children = rules.kinds_of(entry.before) + middle + rules.kinds_of(entry.after)
  rules.automata[kind].accepts(automaton.start, children)
}

// Returns the start of a series like the entry's own, if that's what comes next after the cursor.
fn Blend.series_ahead(self) -> Frame? {
  [.., series, entry, _] = @draft.levels else return none
  some(:block(next)) = entry.after.first() else return none
  if not @after.is_empty() or next.kind != series.kind { return none }
  rules = @planner.rules
  Frame.new(rules, try rules.block_ids.get(next.kind), [], rules.kinds_of(next.children))
}

// Returns the series, the entry and the line, with one way out of those two and no place in them.
fn Blend.frames_of_series(self, ends: Ends) -> List<Frame> {
  var frames = copy @frames_with(ends).last_items(3)
  for edit frame in frames[1..] {
    frame.must_leave = true
    frame.is_shut_before = true
    frame.is_shut_after = true
    frame.can_split_at_edge = false
  }

  frames
}
