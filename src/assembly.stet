// Carries out a plan, and records the repairs that it makes.

import ./automaton
import ./document { Block, Mark, Node, Span, block_count, marks_in, marks_of }
import ./draft { Draft, Side, agree_outside, has_added }
import ./pattern { KindId }
import ./plan { Placement, Plan }
import ./repair {
  Repair, is_no_leaf, net_gain, parts_add_up, spare_leaves, unnamed, unrepaired, unrepaired_letters,
}
import ./rules { Rules }
import ./search { Move }

pub type Assembly {
  pub readonly draft: Draft,
  pub readonly repairs: List<Repair> = [],
  // The path of the position in the document.
  origin: List<Size>,
  // The path of the node that's being added, and how many nodes came before it.
  path: List<Size> = [],
  placed: Size = 0,
  // The numbers of the repairs whose blocks the cursor has yet to close or to enter.
  unfinished: List<Size> = [],
  // The one kind of block that the cursor may step into, which no repair reports.
  series: Text?,
  // An empty span may be ignored or trimmed with no repair of its own, so there has to be some
  // other.
  has_lost_span: Bool = false,
}

// Whether a draft is an earlier one with `added` just before the cursor, apart from the kinds and
// styles that these repairs name, and the kind of series that the cursor may step into.
pub spec fn extends(
  draft: Draft,
  earlier: Draft,
  added: [Mark],
  repairs: [Repair],
  series: Text?,
) -> Bool {
  unrepaired(draft.head(), repairs, series)
      == unrepaired(earlier.head(), repairs, series) + unrepaired(added, repairs, series)
    and unrepaired(draft.tail(), repairs, series) == unrepaired(earlier.tail(), repairs, series)
}

// How many blocks of a kind the draft has that no repair accounts for.
pub spec fn Assembly.given_count(self, kind: Text) -> Int {
  block_count(@draft.head(), kind) + block_count(@draft.tail(), kind) - net_gain(@repairs, kind)
}

// Whether this is an earlier assembly with `added` at the cursor, and no change that isn't
// reported.
spec fn Assembly.follows(self, earlier: Assembly, added: [Mark]) -> Bool {
  @draft.keeps_fence(earlier.draft)
    and earlier.repairs.is_prefix_of(@repairs)
    and @series == earlier.series
    and (@has_lost_span or not earlier.has_lost_span)
    and every all: List<Repair> {
      if @repairs.is_prefix_of(all) { extends(@draft, earlier.draft, added, all, @series) }
    }
    and every kind: Text {
      @given_count(kind) == earlier.given_count(kind) + block_count(added, kind)
    }
}

// Whether there's a repair or a lost span, or else exactly these nodes were added to an earlier
// assembly.
spec fn Assembly.reports_or_adds(self, earlier: Assembly, nodes: [Node]) -> Bool {
  if @repairs.is_empty() and not @has_lost_span {
    has_added(@draft.levels, earlier.draft.levels, nodes)
  }
}

// Whether there are this many more marks before the cursor, and the earlier ones are the same.
spec fn Assembly.has_advanced(self, earlier: Assembly, distance: Int) -> Bool {
  earlier.draft.head().is_prefix_of(@draft.head())
    and @draft.head().size == earlier.draft.head().size + distance
}

// Adds the fragment to the draft, and leaves the cursor just after it. A blend may step into a
// block of the kind `series` with no repair. Any other change to the blocks is reported.
pub fn assemble(
  rules: Rules,
  take opened: Draft,
  origin: [Size],
  fragment: [Node],
  chosen: Plan,
  series: Text? = none,
) -> Assembly {
  claim extends(result.draft, opened, marks_of(fragment), result.repairs, series)
  claim every kind: Text {
    result.given_count(kind)
      == block_count(opened.head() + marks_of(fragment) + opened.tail(), kind)
  }

  claim if result.repairs.is_empty() { has_added(result.draft.levels, opened.levels, fragment) }
  claim spare_leaves(result.repairs, rules, opened.innermost().kind)
  claim is_no_leaf(series, rules)
  claim agree_outside(result.draft.levels, opened.levels, result.draft.fence)
  claim every depth, level in opened.levels {
    if rules.seals(level.kind) { depth <= result.draft.fence }
  }

  holder = copy opened.innermost().kind
  fence = opened.levels.find_last_where(level => rules.is_sealed(level.kind)) else 0
  var assembly = Assembly { draft: opened.fenced_at(fence), origin, series }
  assembly.carry_out(rules, chosen, fragment)
  if assembly.repairs.any(repair => harms_leaf(rules, repair, holder)) {
    panic("a repair changed a leaf")
  }

  if series is some(kind) and rules.is_leaf(kind) { panic("a leaf is no series to step into") }
  if assembly.has_lost_span and assembly.repairs.is_empty() { panic("a change has no repair") }

  assembly
}

fn Assembly.carry_out(edit self, rules: Rules, chosen: Plan, fragment: [Node]) {
  claim @follows(old self, marks_of(fragment))
  claim @reports_or_adds(old self, fragment)

  if chosen.passed_side is some(side) { @pass_empty_spans(side) }
  if chosen.trims_entry { @trim_entry() }
  @remove_blocks(chosen.removed)
  @add_nodes(rules, chosen.placements, fragment)
  @make_moves(rules, chosen.last_moves)
  @complete_ahead(rules, chosen.trailing_moves)
}

// A paste may step out of a leaf that the cursor was in, and may do nothing else to one.
fn harms_leaf(rules: Rules, repair: Repair, holder: Str) -> Bool {
  match repair {
    :wrapped(kind, _) | :unwrapped(kind, _) | :split(kind, _) | :added_empty(kind, _) =>
      rules.is_leaf(kind)
    :joined(kind, _) | :removed(kind, _) | :left_out(kind, _) => rules.is_leaf(kind)
    :moved_before(kind, _) | :moved_after(kind, _) => kind != holder and rules.is_leaf(kind)
    :unstyled(_, _) | :moved_past_empty_spans(_) | :dropped_empty_span(_) => false
  }
}

fn Assembly.pass_empty_spans(edit self, side: Side) {
  claim @follows(old self, []) and not @repairs.is_empty()

  @repairs.push(:moved_past_empty_spans(side))
  @draft.pass_empty_spans(side)
}

fn Assembly.trim_entry(edit self) {
  claim @follows(old self, []) and @has_lost_span

  @has_lost_span = true
  @draft.trim_parent()
}

fn Assembly.remove_blocks(edit self, count: Size) {
  claim @follows(old self, [])
  claim if @repairs.is_empty() { @draft == old @draft }

  for _ in 0..count { @remove_innermost() }
}

fn Assembly.remove_innermost(edit self) {
  claim @follows(old self, []) and not @repairs.is_empty()

  @repairs.push(:removed(@draft.innermost().kind, @document_path()))

  // allow(slow-guard): it only reads empty spans, once.
  @draft.remove_innermost()
}

fn Assembly.add_nodes(edit self, rules: Rules, placements: [Placement], nodes: [Node]) {
  claim @follows(old self, marks_of(nodes))
  claim @reports_or_adds(old self, nodes)

  for index, node in nodes {
    invariant @reports_or_adds(old self, nodes[..index])

    @path.push(index)
    @add_node(rules, placements, node)
    _ = @path.pop()
  }
}

fn Assembly.add_node(edit self, rules: Rules, placements: [Placement], node: Node) {
  claim @follows(old self, marks_in(node))
  claim @reports_or_adds(old self, [node])

  placement = placements[@placed]
  @placed += 1
  @make_moves(rules, placement.moves)
  match node {
    :text(span) if placement.fate is :ignored => @skip_span(span)
    :text(span) if placement.fate is :dropped => {
      @skip_span(span)
      @repairs.push(:dropped_empty_span(@path))
    }
    :text(span) => @add_span(rules, span)
    :block(block) if placement.fate is :joined => {
      @repairs.push(:joined(block.kind, @path))
      @add_nodes(rules, placements, block.children)
    }
    :block(block) if placement.fate is :unwrapped => {
      @repairs.push(:unwrapped(block.kind, @path))
      @add_nodes(rules, placements, block.children)
    }
    :block(block) if placement.fate is :left_out => {
      @add_nodes(rules, placements, block.children)
      @repairs.push(:left_out(block.kind, @path))
    }
    :block(block) => {
      @draft.open(block.kind, block.attributes)
      @add_nodes(rules, placements, block.children)
      @make_moves(rules, placement.last_moves)
      if @draft.innermost().kind != block.kind { panic("a repair reached past a pasted block") }
      @draft.close()
    }
  }
}

fn Assembly.make_moves(edit self, rules: Rules, moves: [Move]) {
  claim @follows(old self, [])
  claim if @repairs.is_empty() { @draft == old @draft }

  for move in moves { @move_cursor(rules, move) }
}

// Makes the moves that complete the blocks ahead of the cursor, and then takes it back.
fn Assembly.complete_ahead(edit self, rules: Rules, moves: [Move]) {
  claim @follows(old self, [])
  claim @draft.head() == (old @draft).head()
  claim if @repairs.is_empty() { @draft == old @draft }

  var distance: Size = 0
  for move in moves {
    invariant @follows(old self, [])
    invariant @has_advanced(old self, distance)
    invariant if @repairs.is_empty() { @draft == old @draft and distance == 0 }

    reported = @repairs.size
    @move_cursor(rules, move)

    // Each empty block has a repair, and two marks.
    distance += match move {
      :fill(_) => 2 * (@repairs.size - reported)
      :fill_ahead(_, _) => 0
      :close | :enter => 1
      :wrap(_) | :step_before | :step_after | :split | :step_into => panic("the paste is over")
    }
  }

  spec completed = @draft
  spec passed = completed.head()[(old @draft).head().size..]
  prove completed.head() == (old @draft).head() + passed
  prove every all: List<Repair> {
    if @repairs.is_prefix_of(all) { unrepaired(passed, all, @series) == [] }
  }

  @draft.rewind(distance)
  prove @draft.head() == (old @draft).head()
  prove @draft.tail() == passed + completed.tail()
}

fn Assembly.move_cursor(edit self, rules: Rules, move: Move) {
  claim @follows(old self, [])
  claim not @repairs.is_empty()
  claim match move {
    :fill(_) => @has_advanced(old self, 2 * (@repairs.size - (old @repairs).size))
    :fill_ahead(_, _) => @has_advanced(old self, 0)
    :close | :enter => @has_advanced(old self, 1)
    else => true
  }

  match move {
    :fill(kind) => @fill(rules, kind)
    :fill_ahead(kind, offset) => @fill_ahead(rules, kind, offset)
    :wrap(kind) => @wrap(rules.kinds[kind].name)
    :close => @close_wrapper()
    :step_before => @step_before()
    :step_after => @step_after()
    :split => @split()
    :enter => @enter()
    :step_into => @step_into()
  }
}

fn Assembly.fill(edit self, rules: Rules, kind: KindId) {
  claim @follows(old self, [])
  claim @has_advanced(old self, 2 * (@repairs.size - (old @repairs).size))

  @draft.add(empty_block(rules, kind, @draft.path_ahead(0), edit @repairs))
}

fn Assembly.fill_ahead(edit self, rules: Rules, kind: KindId, offset: Size) {
  claim @follows(old self, []) and @has_advanced(old self, 0)

  empty = empty_block(rules, kind, @draft.path_ahead(offset), edit @repairs)

  // The block goes between two parts of what's ahead.
  spec added = marks_in(empty)
  spec skipped = marks_of(@draft.innermost().after.first_items(offset))
  spec rest = @draft.tail()[min(skipped.size, @draft.tail().size)..]
  @draft.add_ahead(offset, empty)
  proof parts_add_up(skipped, added, rest, @series)
}

fn Assembly.wrap(edit self, kind: Text) {
  claim @follows(old self, [])

  @begin_repair(:wrapped(kind, @path))
  @draft.open(kind, "")
}

fn Assembly.close_wrapper(edit self) {
  claim @follows(old self, []) and @has_advanced(old self, 1)

  @finish_repair()
  @draft.close()
}

fn Assembly.step_before(edit self) {
  claim @follows(old self, [])

  @begin_repair(:moved_before(@draft.innermost().kind, @document_path()))
  @draft.step_before()
}

fn Assembly.step_after(edit self) {
  claim @follows(old self, [])

  @repairs.push(:moved_after(@draft.innermost().kind, @document_path()))
  @draft.close()
}

fn Assembly.split(edit self) {
  claim @follows(old self, [])

  @begin_repair(:split(@draft.innermost().kind, @document_path()))
  @draft.split()
}

fn Assembly.enter(edit self) {
  claim @follows(old self, []) and @has_advanced(old self, 1)

  @draft.enter()
  @finish_repair()
}

fn Assembly.step_into(edit self) {
  claim @follows(old self, []) and not @repairs.is_empty()

  if @repairs.is_empty() { panic("the cursor is still in its line") }
  @draft.enter()
  if @series != @draft.innermost().kind { panic("only a series like my own is stepped into") }
}

// Returns where the block that the cursor is in was, before the paste.
fn Assembly.document_path(self) -> [Size] { @origin[..@draft.levels.size - 1] }

fn Assembly.begin_repair(edit self, take repair: Repair) {
  @unfinished.push(@repairs.size)
  @repairs.push(repair)
}

// Closing and entering aren't reported, so they have to finish what an earlier repair began.
fn Assembly.finish_repair(edit self) {
  number = @unfinished.pop() else panic("no repair is unfinished")
  if @repairs[number].kind() != @draft.innermost().kind[..] { panic("the block wasn't repaired") }
}

// Builds the empty block that will be at this path, and reports it and those inside it.
fn empty_block(rules: Rules, id: KindId, path: [Size], edit repairs: List<Repair>) -> Node {
  claim (old repairs).is_prefix_of(repairs) and not repairs.is_empty()
  claim every all: List<Repair> {
    every series: Text? {
      if repairs.is_prefix_of(all) { unrepaired(marks_in(result), all, series) == [] }
    }
  }

  claim every kind: Text {
    block_count(marks_in(result), kind) == net_gain(repairs, kind) - net_gain(old repairs, kind)
  }

  claim marks_in(result).size == 2 * (repairs.size - (old repairs).size)

  var block = Block { kind: rules.kinds[id].name, children: [] }
  repairs.push(:added_empty(block.kind, path))
  needed = rules.fillers[id].completion(automaton.start) else panic("this kind can be empty")
  for index, child in needed.kinds {
    // allow(may-not-terminate): each child is a smaller empty block.
    block.children.push(empty_block(rules, child, path + [index], edit repairs))
  }

  :block(block)
}

fn Assembly.skip_span(edit self, span: Span) {
  claim @follows(old self, marks_in(:text(span))) and @has_lost_span

  if not span.text.is_empty() { panic("text is never dropped") }
  @has_lost_span = true
}

fn Assembly.add_span(edit self, rules: Rules, span: Span) {
  claim @follows(old self, marks_in(:text(span)))
  claim @reports_or_adds(old self, [:text(span)])

  parent = rules.block_ids.get(@draft.innermost().kind) else panic("unknown blocks are unwrapped")
  var kept = Span { text: span.text }
  for at, style in span.styles {
    invariant @draft == old @draft
      and (old @repairs).is_prefix_of(@repairs)
      and kept.text == span.text
    invariant if @repairs.is_empty() { kept.styles == span.styles[..at] }
    invariant every all: List<Repair> {
      if @repairs.is_prefix_of(all) { unnamed(kept.styles, all) == unnamed(span.styles[..at], all) }
    }

    if rules.kinds[parent].styles.has(style.name) {
      kept.styles.push(style)
    } else {
      @repairs.push(:unstyled(style.name, @path))
    }
  }

  prove every all: List<Repair> {
    if @repairs.is_prefix_of(all) {
      unrepaired(marks_in(:text(kept)), all, @series)
        == unrepaired(marks_in(:text(span)), all, @series)
    }
  } by {
    unrepaired_letters(span.text.bytes, span.styles, all, @series)
    unrepaired_letters(span.text.bytes, kept.styles, all, @series)
  }

  @draft.add(:text(kept))
}
