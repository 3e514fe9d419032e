// Takes the blank lines out of a fragment, before a blend places the rest.

import ./document { Block, Node }
import ./draft { Draft, is_visible }
import ./outline { Piece, pieces_of, pieces_without }
import ./plan { Placement, Plan }
import ./rules { Rules }

// What's left of a fragment.
pub type Rest {
  pub readonly pieces: List<Piece>,
  nodes: List<Node>,
  // For each node of the whole fragment, in reading order, its placement if it's left out.
  omissions: List<Placement?>,
}

// Returns none if there's nothing to leave out.
pub fn Rest.of(rules: Rules, fragment: [Node]) -> Rest? {
  var sieve = Sieve { rules }
  sieve.sift(fragment)
  if not sieve.is_out.has(true) { return none }

  var omissions = List<Placement?>()
  nodes = remaining(fragment, sieve.is_out, edit omissions)
  Rest { pieces: pieces_without(rules, pieces_of(rules, fragment), sieve.is_out), nodes, omissions }
}

// Whether it can be inserted as it is, with its lines apart.
pub fn Rest.fits(self, rules: Rules, draft: Draft) -> Bool {
  not @pieces.any(piece => piece.needs_break)
    and rules.find_violation(draft.finish(@nodes).0) is none
}

// Turns a plan for the rest into one for the whole fragment.
pub fn Rest.widen(self, take chosen: Plan) -> Plan {
  var kept = replace(edit chosen.placements, [])
  kept.reverse()
  for omission in @omissions {
    chosen.placements.push(omission else kept.pop() else panic("each piece has a placement"))
  }

  chosen
}

// `is_out` has an item for each node that has been seen, in reading order.
type Sieve { rules: read Rules, is_out: List<Bool> = [] }

fn Sieve.sift(edit self, nodes: [Node]) {
  var numbers = List<Size>()
  for node in nodes {
    numbers.push(@is_out.size)
    @mark(node, is_out: node is :block(block) and is_blank_line(@rules, block))
  }

  @drop_empty_spans(nodes, numbers)
}

fn Sieve.mark(edit self, node: Node, is_out: Bool) {
  @is_out.push(is_out)
  if node is :block(block) {
    for child in block.children { @mark(child, is_out) }
  }
}

// Those beside a block that's left out go with it, or they'd become a blank line themselves.
fn Sieve.drop_empty_spans(edit self, nodes: [Node], numbers: [Size]) {
  for at in 1..nodes.size {
    if @is_out[numbers[at - 1]] and not is_visible(nodes[at]) { @is_out[numbers[at]] = true }
  }

  for at in reverse 1..nodes.size {
    if @is_out[numbers[at]] and not is_visible(nodes[at - 1]) { @is_out[numbers[at - 1]] = true }
  }
}

fn is_blank_line(rules: Rules, block: Block) -> Bool {
  not block.children.any(is_visible)
    and rules.block_ids.get(block.kind) is some(kind)
    and rules.is_line(kind)
}

// Returns the nodes that stay, and adds an item to `omissions` for each that it reads.
fn remaining(nodes: [Node], is_out: [Bool], edit omissions: List<Placement?>) -> List<Node> {
  var kept = List<Node>()
  for node in nodes {
    stays = not is_out[omissions.size]
    omission = Placement { fate: if node is :text(_) { :dropped } else { :left_out } }
    omissions.push(if stays { none } else { omission })
    if node is :block(Block { kind, attributes, children }) {
      inner = remaining(children, is_out, edit omissions)
      if stays {
        kept.push(:block(Block { kind, attributes, children: inner }))
      }
    } else if stays {
      kept.push(node)
    }
  }

  kept
}
