// Carries out a plan, and records the repairs that it makes.

import ./automaton
import ./document { Block, Mark, Node, Span, marks_in, marks_of, text_of }
import ./draft { Draft }
import ./pattern { KindId }
import ./plan { Placement, Plan }
import ./rules { Rules }
import ./search { Move }

// A change that was needed to make a paste fit. A `fragment_path` has the index of each child on
// the way to a node of the fragment, as it was given. A `document_path` is the same for a block of
// the document, as it was before the paste, and a `result_path` for one of the new document.
pub type Repair =
  // A new block of this kind was put around the node, and perhaps around some that follow it.
  | wrapped(kind: Text, fragment_path: List<Size>)
  // The block was replaced with its children.
  | unwrapped(kind: Text, fragment_path: List<Size>)
  // The text lost a style that isn't allowed where it landed.
  | unstyled(style: Text, fragment_path: List<Size>)
  // The block was cut in two. Both halves have its attributes.
  | split(kind: Text, document_path: List<Size>)
  // The paste began in front of the block that the cursor was at the start of.
  | moved_before(kind: Text, document_path: List<Size>)
  // The paste went on behind the block that the cursor was at the end of.
  | moved_after(kind: Text, document_path: List<Size>)
  // An empty block stands in for a child that the rules need. Any inside it have their own repairs.
  | added_empty(kind: Text, result_path: List<Size>)

pub type Assembly {
  pub readonly draft: Draft,
  pub readonly repairs: List<Repair> = [],
  // The path of the position in the document.
  origin: List<Size>,
  // The path of the node that's being added, and how many nodes came before it.
  path: List<Size> = [],
  placed: Size = 0,
}

pub spec fn extends(draft: Draft, earlier: Draft, added: [Mark]) -> Bool {
  text_of(draft.head()) == text_of(earlier.head()) + text_of(added)
    and text_of(draft.tail()) == text_of(earlier.tail())
    and draft.keeps_fence(earlier)
}

// Adds the fragment to the draft, and leaves the cursor just after it.
pub fn assemble(
  rules: Rules,
  take opened: Draft,
  origin: [Size],
  fragment: [Node],
  chosen: Plan,
) -> Assembly {
  claim extends(result.draft, opened.fenced_at(result.draft.fence), marks_of(fragment))
  claim every depth, level in opened.levels {
    if rules.seals(level.kind) { depth <= result.draft.fence }
  }

  fence = opened.levels.find_last_where(level => rules.is_sealed(level.kind)) else 0
  var assembly = Assembly { draft: opened.fenced_at(fence), origin }
  assembly.add_nodes(rules, chosen.placements, fragment)
  assembly.make_moves(rules, chosen.last_moves)
  assembly.complete_ahead(rules, chosen.trailing_moves)
  assembly
}

fn Assembly.add_nodes(edit self, rules: Rules, placements: [Placement], nodes: [Node]) {
  claim extends(@draft, old @draft, marks_of(nodes))

  for index, node in nodes {
    @path.push(index)
    @add_node(rules, placements, node)
    _ = @path.pop()
  }
}

fn Assembly.add_node(edit self, rules: Rules, placements: [Placement], node: Node) {
  claim extends(@draft, old @draft, marks_in(node))

  placement = placements[@placed]
  @placed += 1
  @make_moves(rules, placement.moves)
  match node {
    :text(span) => @add_span(rules, span)
    :block(block) if placement.is_unwrapped => {
      @repairs.push(:unwrapped(block.kind, @path))
      @add_nodes(rules, placements, block.children)
    }
    :block(block) => {
      @draft.open(block.kind, block.attributes)
      @add_nodes(rules, placements, block.children)
      @make_moves(rules, placement.last_moves)
      @draft.close()
    }
  }
}

fn Assembly.make_moves(edit self, rules: Rules, moves: [Move]) {
  claim extends(@draft, old @draft, [])

  for move in moves { @move_cursor(rules, move) }
}

// Makes the moves that complete the blocks ahead of the cursor, and then takes it back.
fn Assembly.complete_ahead(edit self, rules: Rules, moves: [Move]) {
  claim extends(@draft, old @draft, [])
  claim @draft.head() == (old @draft).head()

  var distance: Size = 0
  for move in moves {
    invariant extends(@draft, old @draft, [])
    invariant (old @draft).head().is_prefix_of(@draft.head())
    invariant @draft.head().size == (old @draft).head().size + distance

    reported = @repairs.size
    @move_cursor(rules, move)
    distance += match move {
      :fill(_) => 2 * (@repairs.size - reported)
      :fill_ahead(_, _) => 0
      :close | :enter => 1
      :wrap(_) | :step_before | :step_after | :split => panic("the paste is over")
    }
  }

  @draft.rewind(distance)
}

fn Assembly.move_cursor(edit self, rules: Rules, move: Move) {
  claim extends(@draft, old @draft, [])

  claim if move is not :step_before { (old @draft).head().is_prefix_of(@draft.head()) }
  claim @draft.head().size - (old @draft).head().size == match move {
    :fill(_) => 2 * (@repairs.size - (old @repairs).size)
    :fill_ahead(_, _) => 0
    :step_before => -1
    else => 1
  }

  if @repair_for(rules, move) is some(repair) { @repairs.push(repair) }
  match move {
    :fill(kind) => @draft.add(empty_block(rules, kind, @draft.path_ahead(0), edit @repairs))
    :fill_ahead(kind, offset) =>
      @draft.add_ahead(offset, empty_block(rules, kind, @draft.path_ahead(offset), edit @repairs))
    :wrap(kind) => @draft.open(rules.kinds[kind].name, "")
    :close | :step_after => @draft.close()
    :step_before => @draft.step_before()
    :split => @draft.split()
    :enter => @draft.enter()
  }
}

fn Assembly.repair_for(self, rules: Rules, move: Move) -> Repair? {
  kind = @draft.innermost().kind
  depth = @draft.levels.size - 1
  match move {
    :wrap(id) => :wrapped(rules.kinds[id].name, @path)
    :fill(_) | :fill_ahead(_, _) | :close | :enter => none
    :step_before => :moved_before(kind, @origin[..depth])
    :step_after => :moved_after(kind, @origin[..depth])
    :split => :split(kind, @origin[..depth])
  }
}

// Builds the empty block that will be at this path, and reports it and those inside it.
fn empty_block(rules: Rules, id: KindId, path: [Size], edit repairs: List<Repair>) -> Node {
  claim text_of(marks_in(result)) == []
  claim marks_in(result).size == 2 * (repairs.size - (old repairs).size)

  var block = Block { kind: rules.kinds[id].name, children: [] }
  repairs.push(:added_empty(block.kind, path))
  needed = rules.fillers[id].completion(automaton.start) else panic("this kind can be empty")
  for index, child in needed.kinds {
    // allow(may-not-terminate): each child is a smaller empty block.
    block.children.push(empty_block(rules, child, path + [index], edit repairs))
  }

  :block(block)
}

fn Assembly.add_span(edit self, rules: Rules, span: Span) {
  claim extends(@draft, old @draft, marks_in(:text(span)))

  parent = rules.block_ids.get(@draft.innermost().kind) else panic("unknown blocks are unwrapped")
  var kept = Span { text: span.text }
  for style in span.styles {
    if rules.kinds[parent].styles.has(style.name) {
      kept.styles.push(style)
    } else {
      @repairs.push(:unstyled(style.name, @path))
    }
  }

  @draft.add(:text(kept))
}
