// Takes out the empty spans beside a fragment's rows and cells, which would become more of them.

import ./document { Node }
import ./draft { is_visible }
import ./outline { pieces_of }
import ./plan { Fate }
import ./remainder { Remainder, kept_nodes }
import ./rules { Rules }

// Returns none if it has no such span.
pub fn without_stray_spans(rules: Rules, fragment: [Node]) -> Remainder? {
  var fates = List<Fate>()
  mark(edit fates, rules, fragment, is_in_table: false)
  if not fates.has(:dropped) { return none }
  nodes = kept_nodes(fragment, fates)
  pieces = pieces_of(rules, nodes)
  Remainder { nodes, pieces, fates }
}

// A span with nothing beside it stays, since it may be all that a blank cell holds.
fn mark(edit fates: List<Fate>, rules: Rules, nodes: [Node], is_in_table: Bool) {
  var at: Size = 0
  while at < nodes.size {
    end = at + (nodes[at..].find_where(is_visible) else nodes.size - at)
    if at < end {
      is_stray = [at - 1, end].any(beside => {
        nodes.get(beside) is some(node) and (is_in_table or stands_for_cells(rules, node))
      })

      fates.grow_by(end - at, if is_stray { :dropped } else { :kept })
      at = end
      continue
    }

    fates.push(:kept)
    if nodes[at] is :block(block) {
      holds_cells = rules.kind_of(nodes[at]) is some(kind) and rules.is_table_or_row[kind]
      mark(edit fates, rules, block.children, holds_cells)
    }

    at += 1
  }
}

// Whether it's a row or a cell, or an unknown block around some, such as a `tbody`.
fn stands_for_cells(rules: Rules, node: Node) -> Bool {
  if rules.kind_of(node) is some(kind) { return rules.is_row_or_cell[kind] }
  node is :block(block) and block.children.any(child => stands_for_cells(rules, child))
}
