// Says which blocks are lines of text, as a paragraph is, and which of those are plain or blank.

import ./document { Node }
import ./draft { is_visible }
import ./pattern { KindId }
import ./rules { Rules }
import ./syntax { text_kind }

// A line may hold text, and is neither inline nor sealed. A blend joins lines, makes entries of
// them, and leaves out those that are blank.
pub fn is_line(rules: Rules, kind: KindId) -> Bool {
  rules.automata[kind].allows_run([text_kind])
    and not rules.is_inline[kind]
    and not rules.kinds[kind].is_sealed
}

pub fn is_plain_line(rules: Rules, kind: KindId) -> Bool {
  rules.kinds[kind].is_plain and is_line(rules, kind)
}

// Returns the kind of a blank line, and none for any other node.
pub fn blank_line_kind(rules: Rules, node: Node) -> KindId? {
  :block(block) = node else return none
  if block.children.any(is_visible) { return none }
  kind = try rules.block_ids.get(block.kind)
  if is_line(rules, kind) { kind } else { none }
}
