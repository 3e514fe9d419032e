// Lets a part of a fragment be planned by itself, while paths still count all of it.

import ./document { Block, Node }
import ./plan { Fate, Placement, Plan }

pub type Remainder {
  pub readonly nodes: List<Node>,
  // For each node of the whole fragment, in reading order, its placement if it's taken out.
  omissions: List<Placement?>,
}

// `is_out` is in reading order too. `span_fate` says whether a repair reports an empty span.
pub fn Remainder.new(fragment: [Node], is_out: [Bool], span_fate: Fate) -> Remainder {
  var omissions = List<Placement?>()
  nodes = remaining(fragment, is_out, span_fate, edit omissions)
  Remainder { nodes, omissions }
}

// Turns a plan for what remains into one for the whole fragment.
pub fn Remainder.widen(self, take chosen: Plan) -> Plan {
  var kept = replace(edit chosen.placements, [])
  kept.reverse()
  for omission in @omissions {
    chosen.placements.push(omission else kept.pop() else panic("each piece has a placement"))
  }

  chosen
}

// Returns the nodes that stay, and adds an item to `omissions` for each that it reads.
fn remaining(
  nodes: [Node],
  is_out: [Bool],
  span_fate: Fate,
  edit omissions: List<Placement?>,
) -> List<Node> {
  var kept = List<Node>()
  for node in nodes {
    stays = not is_out[omissions.size]
    omission = Placement { fate: if node is :text(_) { span_fate } else { :left_out } }
    omissions.push(if stays { none } else { omission })
    if node is :block(Block { kind, attributes, children }) {
      inner = remaining(children, is_out, span_fate, edit omissions)
      if stays {
        kept.push(:block(Block { kind, attributes, children: inner }))
      }
    } else if stays {
      kept.push(node)
    }
  }

  kept
}
