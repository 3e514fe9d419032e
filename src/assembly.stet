// Carries out a plan, and records the repairs that it makes.

import ./automaton
import ./document { Block, Mark, Node, Span, block_count, marks_in, marks_of }
import ./draft { Draft, agree_outside }
import ./pattern { KindId }
import ./plan { Placement, Plan }
import ./repair { Repair, net_gain, spare_leaves, unnamed, unrepaired, unrepaired_letters }
import ./rules { Rules }
import ./search { Move }

pub type Assembly {
  pub readonly draft: Draft,
  pub readonly repairs: List<Repair> = [],
  // The path of the position in the document.
  origin: List<Size>,
  // The path of the node that's being added, and how many nodes came before it.
  path: List<Size> = [],
  placed: Size = 0,
  // The numbers of the repairs whose blocks the cursor has yet to close or to enter.
  unfinished: List<Size> = [],
}

// Whether a draft is an earlier one with `added` just before the cursor, apart from the kinds and
// styles that these repairs name.
pub spec fn extends(draft: Draft, earlier: Draft, added: [Mark], repairs: [Repair]) -> Bool {
  unrepaired(draft.head(), repairs)
      == unrepaired(earlier.head(), repairs) + unrepaired(added, repairs)
    and unrepaired(draft.tail(), repairs) == unrepaired(earlier.tail(), repairs)
}

// How many blocks of a kind the draft has that no repair accounts for.
pub spec fn Assembly.given_count(self, kind: Text) -> Int {
  block_count(@draft.head(), kind) + block_count(@draft.tail(), kind) - net_gain(@repairs, kind)
}

// Whether this is an earlier assembly with `added` at the cursor, and no change that isn't
// reported.
spec fn Assembly.follows(self, earlier: Assembly, added: [Mark]) -> Bool {
  @draft.keeps_fence(earlier.draft)
    and earlier.repairs.is_prefix_of(@repairs)
    and every all: List<Repair> {
      if @repairs.is_prefix_of(all) { extends(@draft, earlier.draft, added, all) }
    }
    and every kind: Text {
      @given_count(kind) == earlier.given_count(kind) + block_count(added, kind)
    }
}

// Adds the fragment to the draft, and leaves the cursor just after it.
pub fn assemble(
  rules: Rules,
  take opened: Draft,
  origin: [Size],
  fragment: [Node],
  chosen: Plan,
) -> Assembly {
  claim extends(result.draft, opened, marks_of(fragment), result.repairs)
  claim every kind: Text {
    result.given_count(kind)
      == block_count(opened.head() + marks_of(fragment) + opened.tail(), kind)
  }

  claim spare_leaves(result.repairs, rules, opened.innermost().kind)
  claim agree_outside(result.draft.levels, opened.levels, result.draft.fence)
  claim every depth, level in opened.levels {
    if rules.seals(level.kind) { depth <= result.draft.fence }
  }

  holder = copy opened.innermost().kind
  fence = opened.levels.find_last_where(level => rules.is_sealed(level.kind)) else 0
  var assembly = Assembly { draft: opened.fenced_at(fence), origin }
  assembly.add_nodes(rules, chosen.placements, fragment)
  assembly.make_moves(rules, chosen.last_moves)
  assembly.complete_ahead(rules, chosen.trailing_moves)
  if assembly.repairs.any(repair => harms_leaf(rules, repair, holder)) {
    panic("a repair changed a leaf")
  }

  assembly
}

// A paste may step out of a leaf that the cursor was in, and may do nothing else to one.
fn harms_leaf(rules: Rules, repair: Repair, holder: Str) -> Bool {
  match repair {
    :wrapped(kind, _) | :unwrapped(kind, _) | :split(kind, _) | :added_empty(kind, _) =>
      rules.is_leaf(kind)
    :moved_before(kind, _) | :moved_after(kind, _) => kind != holder and rules.is_leaf(kind)
    :unstyled(_, _) => false
  }
}

fn Assembly.add_nodes(edit self, rules: Rules, placements: [Placement], nodes: [Node]) {
  claim @follows(old self, marks_of(nodes))

  for index, node in nodes {
    @path.push(index)
    @add_node(rules, placements, node)
    _ = @path.pop()
  }
}

fn Assembly.add_node(edit self, rules: Rules, placements: [Placement], node: Node) {
  claim @follows(old self, marks_in(node))

  placement = placements[@placed]
  @placed += 1
  @make_moves(rules, placement.moves)
  match node {
    :text(span) => @add_span(rules, span)
    :block(block) if placement.is_unwrapped => {
      @repairs.push(:unwrapped(block.kind, @path))
      @add_nodes(rules, placements, block.children)
    }
    :block(block) => {
      @draft.open(block.kind, block.attributes)
      @add_nodes(rules, placements, block.children)
      @make_moves(rules, placement.last_moves)
      if @draft.innermost().kind != block.kind { panic("a repair reached past a pasted block") }
      @draft.close()
    }
  }
}

fn Assembly.make_moves(edit self, rules: Rules, moves: [Move]) {
  claim @follows(old self, [])

  for move in moves { @move_cursor(rules, move) }
}

// Makes the moves that complete the blocks ahead of the cursor, and then takes it back.
fn Assembly.complete_ahead(edit self, rules: Rules, moves: [Move]) {
  claim @follows(old self, [])
  claim @draft.head() == (old @draft).head()

  var distance: Size = 0
  for move in moves {
    invariant @follows(old self, [])
    invariant (old @draft).head().is_prefix_of(@draft.head())
    invariant @draft.head().size == (old @draft).head().size + distance

    reported = @repairs.size
    @move_cursor(rules, move)
    distance += match move {
      :fill(_) => 2 * (@repairs.size - reported)
      :fill_ahead(_, _) => 0
      :close | :enter => 1
      :wrap(_) | :step_before | :step_after | :split => panic("the paste is over")
    }
  }

  spec completed = @draft
  spec passed = completed.head()[(old @draft).head().size..]
  prove completed.head() == (old @draft).head() + passed
  prove every all: List<Repair> {
    if @repairs.is_prefix_of(all) { unrepaired(passed, all) == [] }
  }

  @draft.rewind(distance)
  prove @draft.head() == (old @draft).head()
  prove @draft.tail() == passed + completed.tail()
}

fn Assembly.move_cursor(edit self, rules: Rules, move: Move) {
  claim @follows(old self, []) by { cases move }

  claim if move is not :step_before { (old @draft).head().is_prefix_of(@draft.head()) }
  claim @draft.head().size - (old @draft).head().size == match move {
    :fill(_) => 2 * (@repairs.size - (old @repairs).size)
    :fill_ahead(_, _) => 0
    :step_before => -1
    else => 1
  }

  if move is :wrap(_) | :step_before | :split { @unfinished.push(@repairs.size) }
  if @repair_for(rules, move) is some(repair) { @repairs.push(repair) }
  match move {
    :fill(kind) => @draft.add(empty_block(rules, kind, @draft.path_ahead(0), edit @repairs))
    :fill_ahead(kind, offset) =>
      @draft.add_ahead(offset, empty_block(rules, kind, @draft.path_ahead(offset), edit @repairs))
    :wrap(kind) => @draft.open(rules.kinds[kind].name, "")
    :close => {
      @finish_repair()
      @draft.close()
    }
    :step_after => @draft.close()
    :step_before => @draft.step_before()
    :split => @draft.split()
    :enter => {
      @draft.enter()
      @finish_repair()
    }
  }
}

// Closing and entering aren't reported, so they have to finish what an earlier repair began.
fn Assembly.finish_repair(edit self) {
  number = @unfinished.pop() else panic("no repair is unfinished")
  if @repairs[number].kind() != @draft.innermost().kind[..] { panic("the block wasn't repaired") }
}

fn Assembly.repair_for(self, rules: Rules, move: Move) -> Repair? {
  kind = @draft.innermost().kind
  depth = @draft.levels.size - 1
  match move {
    :wrap(id) => :wrapped(rules.kinds[id].name, @path)
    :fill(_) | :fill_ahead(_, _) | :close | :enter => none
    :step_before => :moved_before(kind, @origin[..depth])
    :step_after => :moved_after(kind, @origin[..depth])
    :split => :split(kind, @origin[..depth])
  }
}

// Builds the empty block that will be at this path, and reports it and those inside it.
fn empty_block(rules: Rules, id: KindId, path: [Size], edit repairs: List<Repair>) -> Node {
  claim (old repairs).is_prefix_of(repairs)
  claim every all: List<Repair> {
    if repairs.is_prefix_of(all) { unrepaired(marks_in(result), all) == [] }
  }

  claim every kind: Text {
    block_count(marks_in(result), kind) == net_gain(repairs, kind) - net_gain(old repairs, kind)
  }

  claim marks_in(result).size == 2 * (repairs.size - (old repairs).size)

  var block = Block { kind: rules.kinds[id].name, children: [] }
  repairs.push(:added_empty(block.kind, path))
  needed = rules.fillers[id].completion(automaton.start) else panic("this kind can be empty")
  for index, child in needed.kinds {
    // allow(may-not-terminate): each child is a smaller empty block.
    block.children.push(empty_block(rules, child, path + [index], edit repairs))
  }

  :block(block)
}

fn Assembly.add_span(edit self, rules: Rules, span: Span) {
  claim @follows(old self, marks_in(:text(span)))

  parent = rules.block_ids.get(@draft.innermost().kind) else panic("unknown blocks are unwrapped")
  var kept = Span { text: span.text }
  for at, style in span.styles {
    invariant @draft == old @draft
      and (old @repairs).is_prefix_of(@repairs)
      and kept.text == span.text
    invariant every all: List<Repair> {
      if @repairs.is_prefix_of(all) { unnamed(kept.styles, all) == unnamed(span.styles[..at], all) }
    }

    if rules.kinds[parent].styles.has(style.name) {
      kept.styles.push(style)
    } else {
      @repairs.push(:unstyled(style.name, @path))
    }
  }

  prove every all: List<Repair> {
    if @repairs.is_prefix_of(all) {
      unrepaired(marks_in(:text(kept)), all) == unrepaired(marks_in(:text(span)), all)
    }
  } by {
    unrepaired_letters(span.text.bytes, span.styles, all)
    unrepaired_letters(span.text.bytes, kept.styles, all)
  }

  @draft.add(:text(kept))
}
