// Carries out a plan, and records the repairs that it makes.

import ./automaton
import ./document { Block, Node, Span, text_in, text_of }
import ./draft { Draft }
import ./pattern { KindId }
import ./plan { Placement, Plan }
import ./rules { Rules }
import ./search { Move }

// A change that was needed to make a paste fit. A `fragment_path` has the index of each child on
// the way to a node of the fragment, as it was given. A `document_path` is the same for a block of
// the document, as it was before the paste, and a `result_path` for one of the new document.
pub type Repair =
  // A new block of this kind was put around the node, and perhaps around some that follow it.
  | wrapped(kind: Text, fragment_path: List<Size>)
  // The block was replaced with its children.
  | unwrapped(kind: Text, fragment_path: List<Size>)
  // The text lost a style that isn't allowed where it landed.
  | unstyled(style: Text, fragment_path: List<Size>)
  // The block was cut in two. Both halves have its attributes.
  | split(kind: Text, document_path: List<Size>)
  // The paste began in front of the block that the cursor was at the start of.
  | moved_before(kind: Text, document_path: List<Size>)
  // The paste went on behind the block that the cursor was at the end of.
  | moved_after(kind: Text, document_path: List<Size>)
  // An empty block stands in for a child that the rules need. Any inside it have their own repairs.
  | added_empty(kind: Text, result_path: List<Size>)

pub type Assembly {
  pub readonly draft: Draft,
  pub readonly repairs: List<Repair> = [],
  // The path of the position in the document.
  origin: List<Size>,
  // The path of the node that's being added, and how many nodes came before it.
  path: List<Size> = [],
  placed: Size = 0,
}

// Adds the fragment to the draft, and leaves the cursor just after it.
pub fn assemble(
  rules: Rules,
  take opened: Draft,
  origin: [Size],
  fragment: [Node],
  chosen: Plan,
) -> Assembly {
  claim result.draft.extends(opened.fenced_at(result.draft.fence), text_of(fragment))
  claim every depth, level in opened.levels {
    if rules.seals(level.kind) { depth <= result.draft.fence }
  }

  fence = opened.levels.find_last_where(level => rules.is_sealed(level.kind)) else 0
  var assembly = Assembly { draft: opened.fenced_at(fence), origin }
  assembly.add_nodes(rules, chosen.placements, fragment)
  assembly.make_moves(rules, chosen.last_moves)

  after_fragment = assembly.draft.cursor()
  assembly.make_moves(rules, chosen.trailing_moves)
  assembly.draft.rewind(after_fragment)
  assembly
}

fn Assembly.add_nodes(edit self, rules: Rules, placements: [Placement], nodes: [Node]) {
  claim @draft.extends(old @draft, text_of(nodes))

  for index, node in nodes {
    @path.push(index)
    @add_node(rules, placements, node)
    _ = @path.pop()
  }
}

fn Assembly.add_node(edit self, rules: Rules, placements: [Placement], node: Node) {
  claim @draft.extends(old @draft, text_in(node))

  placement = placements[@placed]
  @placed += 1
  @make_moves(rules, placement.moves)
  match node {
    :text(span) => @add_span(rules, span)
    :block(block) if placement.is_unwrapped => {
      @repairs.push(:unwrapped(block.kind, @path))
      @add_nodes(rules, placements, block.children)
    }
    :block(block) => {
      @draft.open(block.kind, block.attributes)
      @add_nodes(rules, placements, block.children)
      @make_moves(rules, placement.last_moves)
      @draft.close()
    }
  }
}

fn Assembly.make_moves(edit self, rules: Rules, moves: [Move]) {
  claim @draft.extends(old @draft, [])

  for move in moves { @move_cursor(rules, move) }
}

fn Assembly.move_cursor(edit self, rules: Rules, move: Move) {
  claim @draft.extends(old @draft, [])

  if @repair_for(rules, move) is some(repair) { @repairs.push(repair) }
  match move {
    :fill(kind) => @draft.add(empty_block(rules, kind, @draft.path_ahead(0), edit @repairs))
    :fill_ahead(kind, offset) =>
      @draft.add_ahead(offset, empty_block(rules, kind, @draft.path_ahead(offset), edit @repairs))
    :wrap(kind) => @draft.open(rules.kinds[kind].name, "")
    :close | :step_after => @draft.close()
    :step_before => @draft.step_before()
    :split => @draft.split()
    :enter => @draft.enter()
  }
}

fn Assembly.repair_for(self, rules: Rules, move: Move) -> Repair? {
  kind = @draft.innermost().kind
  depth = @draft.levels.size - 1
  match move {
    :wrap(id) => :wrapped(rules.kinds[id].name, @path)
    :fill(_) | :fill_ahead(_, _) | :close | :enter => none
    :step_before => :moved_before(kind, @origin[..depth])
    :step_after => :moved_after(kind, @origin[..depth])
    :split => :split(kind, @origin[..depth])
  }
}

// Builds the empty block that will be at this path, and reports it and those inside it.
fn empty_block(rules: Rules, id: KindId, path: [Size], edit repairs: List<Repair>) -> Node {
  claim text_in(result) == []

  var block = Block { kind: rules.kinds[id].name, children: [] }
  repairs.push(:added_empty(block.kind, path))
  needed = rules.fillers[id].completion(automaton.start) else panic("this kind can be empty")
  for index, child in needed.kinds {
    // allow(may-not-terminate): each child is a smaller empty block.
    block.children.push(empty_block(rules, child, path + [index], edit repairs))
  }

  :block(block)
}

fn Assembly.add_span(edit self, rules: Rules, span: Span) {
  claim @draft.extends(old @draft, span.text.bytes)

  parent = rules.block_ids.get(@draft.innermost().kind) else panic("unknown blocks are unwrapped")
  var kept = Span { text: span.text }
  for style in span.styles {
    if rules.kinds[parent].styles.has(style.name) {
      kept.styles.push(style)
    } else {
      @repairs.push(:unstyled(style.name, @path))
    }
  }

  @draft.add(:text(kept))
}
