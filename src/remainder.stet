// Lets what's left of a fragment be planned by itself, while paths still count all of it.

import ./document { Block, Node }
import ./outline { Piece }
import ./plan { Fate, Placement, Plan }

// What's left once a fragment's stray spans, or its blank lines, are taken out.
pub data Remainder {
  nodes: List<Node>,
  pieces: List<Piece>,
  // One for each node of the whole fragment, in reading order. It's `:kept` for those that are
  // left.
  fates: List<Fate>,
}

// Turns a plan for what's left into one for the whole fragment.
pub fn Remainder.widen(self, take chosen: Plan) -> Plan {
  var kept = replace(edit chosen.placements, [])
  kept.reverse()
  for fate in @fates {
    chosen.placements.push(
      if fate is :kept {
        kept.pop() else panic("each piece has a placement")
      } else {
        Placement { fate }
      }
    )
  }

  chosen
}

pub fn kept_nodes(fragment: [Node], fates: [Fate]) -> List<Node> {
  var number: Size = 0
  kept_among(fragment, fates, edit number)
}

// `number` is that of the next node in reading order.
fn kept_among(nodes: [Node], fates: [Fate], edit number: Size) -> List<Node> {
  var kept = List<Node>()
  for node in nodes {
    stays = fates[number] is :kept
    number += 1
    if node is :block(Block { kind, attributes, children }) {
      inner = kept_among(children, fates, edit number)
      if stays {
        kept.push(:block(Block { kind, attributes, children: inner }))
      }
    } else if stays {
      kept.push(node)
    }
  }

  kept
}
