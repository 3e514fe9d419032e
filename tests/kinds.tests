// The models' own account of which kinds are inline and which are lines, apart from the library's.

import ../src/document { Node }
import ../src/pattern { KindId }
import ../src/rules { Rules }
import ../src/syntax { text_kind }

// Returns text, and the kinds that are part of a line as NOTES.md describes them.
pub fn inline_kinds(schema: Rules) -> Set<Text> {
  var inline_names = Set<Text>()
  for id, kind in schema.kinds {
    parents = List
      .filled_by(schema.kinds.size, parent => parent)
      .filter(parent => can_hold(schema, parent, [id]))
    is_amid_text = parents.all(parent => can_hold(schema, parent, [text_kind, id, text_kind]))
    if id == text_kind
        or (is_amid_text and not parents.is_empty() and not parents.has(schema.root)) {
      inline_names.add(kind.name)
    }
  }

  inline_names
}

pub fn can_hold(schema: Rules, parent: KindId, children: [KindId]) -> Bool {
  content = schema.automata[parent]
  any state in 0..content.state_count() { content.run(state, children) is not none }
}

pub fn is_line(schema: Rules, kind: Str) -> Bool {
  id = schema.block_ids.get(kind) else return false
  schema.automata[id].allows_run([text_kind])
    and not inline_kinds(schema).has(kind)
    and not schema.kinds[id].is_sealed
}

pub fn is_blank_line(schema: Rules, node: Node) -> Bool {
  node is :block(block) and block.children.is_empty() and is_line(schema, block.kind)
}
