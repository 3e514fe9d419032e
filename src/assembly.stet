// Carries out a plan, and records the repairs that it makes.

import ./document { Node, Span }
import ./draft { Draft }
import ./plan { Placement }
import ./rules { Rules }

// A change that was needed to make a paste fit. A `fragment_path` has the index of each child on
// the way to a node of the fragment, as it was given.
pub type Repair =
  // A new block of this kind was put around the node, and perhaps around some that follow it.
  | wrapped(kind: Text, fragment_path: List<Size>)
  // The block was replaced with its children.
  | unwrapped(kind: Text, fragment_path: List<Size>)
  // The text lost a style that isn't allowed where it landed.
  | unstyled(style: Text, fragment_path: List<Size>)

pub type Assembly {
  pub readonly draft: Draft,
  pub readonly repairs: List<Repair> = [],
  // The path of the node that's being added, and how many nodes came before it.
  path: List<Size> = [],
  placed: Size = 0,
}

// Adds the fragment to the draft, and leaves the cursor just after it.
pub fn assemble(
  rules: Rules,
  take opened: Draft,
  fragment: [Node],
  placements: [Placement],
) -> Assembly {
  var assembly = Assembly { draft: opened }
  assembly.add_nodes(rules, placements, fragment)
  assembly
}

fn Assembly.add_nodes(edit self, rules: Rules, placements: [Placement], nodes: [Node]) {
  for index, node in nodes {
    @path.push(index)
    @add_node(rules, placements, node)
    _ = @path.pop()
  }
}

fn Assembly.add_node(edit self, rules: Rules, placements: [Placement], node: Node) {
  placement = placements[@placed]
  @placed += 1
  @make_room(rules, placement)
  match node {
    :text(span) => @add_span(rules, span)
    :block(block) if placement.is_unwrapped => {
      @repairs.push(:unwrapped(block.kind, @path))
      @add_nodes(rules, placements, block.children)
    }
    :block(block) => {
      depth = @draft.levels.size
      @draft.open(block.kind, block.attributes)
      @add_nodes(rules, placements, block.children)

      // Wrappers around its last children end with it.
      while @draft.levels.size > depth { @draft.close() }
    }
  }
}

fn Assembly.make_room(edit self, rules: Rules, placement: Placement) {
  for _ in 0..placement.closes { @draft.close() }
  for wrapper in placement.wrappers {
    kind = rules.kinds[wrapper].name
    @draft.open(kind, "")
    @repairs.push(:wrapped(kind, @path))
  }
}

fn Assembly.add_span(edit self, rules: Rules, span: Span) {
  parent = rules.block_ids.get(@draft.innermost().kind) else panic("unknown blocks are unwrapped")
  var kept = Span { text: span.text }
  for style in span.styles {
    if rules.kinds[parent].styles.has(style.name) {
      kept.styles.push(style)
    } else {
      @repairs.push(:unstyled(style.name, @path))
    }
  }

  @draft.add(:text(kept))
}
