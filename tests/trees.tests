// Ways to look into the nodes of a random test. Each node has a label, which tells where it ends
// up.

import ../src/document { Block, Node, Span }

// A label begins with one of these, which tells where its node came from.
pub const own_prefix = "é"
pub const pasted_prefix = "p"

pub fn label_of(node: Node) -> Str {
  match node {
    :text(span) => span.text
    :block(block) => block.attributes
  }
}

pub fn is_pasted(node: Node) -> Bool { label_of(node).starts_with(pasted_prefix) }
pub fn is_new(node: Node) -> Bool { label_of(node).is_empty() }

pub const empty_span = Node.text(Span { text: "" })

pub fn all_nodes(nodes: [Node]) -> List<Node> {
  nodes.flat_map(node => if node is :block(block) {
    [node] + all_nodes(block.children)
  } else {
    [node]
  })
}

pub fn blocks_in(nodes: [Node]) -> List<Block> {
  all_nodes(nodes).filter_map(node => if node is :block(block) { block } else { none })
}

// Returns the blocks that a path goes through.
pub fn blocks_around(block: Block, path: [Size]) -> List<Block> {
  if path.first() is some(index) and block.children[index] is :block(inner) {
    return [block] + blocks_around(inner, path[1..])
  }

  [block]
}

pub fn with_children(block: Block, path: [Size], children: [Node]) -> Block {
  [index, ..] = path else return Block { ..block, children }
  :block(inner) = block.children[index] else panic("the path leads to a block")
  var changed = block
  changed.children[index] = :block(with_children(inner, path[1..], children))
  changed
}

// Returns the block with other children in the cells that have these labels.
pub fn with_cells(block: Block, labels: [Text], children: [Node]) -> Block {
  if labels.has(block.attributes) { return Block { ..block, children } }
  var changed = block
  for edit child in changed.children {
    if child is :block(inner) { child = :block(with_cells(inner, labels, children)) }
  }

  changed
}

// Lets a fragment be searched or shown as a block is.
pub fn holder_of(fragment: [Node]) -> Block { Block { kind: " ", children: fragment } }

// A node, where it is, and the kind of the block that it's in.
pub data Found { node: Node, path: List<Size>, parent: Text }

pub fn found_in(block: Block, path: [Size] = []) -> List<Found> {
  var all = List<Found>()
  for index, node in block.children {
    all.push(Found { node, path: path + [index], parent: block.kind })
    if node is :block(inner) { all.append(found_in(inner, path + [index])) }
  }

  all
}

// Returns what a reader sees, which is the text and the leaves.
pub fn content_of(nodes: [Node]) -> Text {
  var seen = ""
  for node in all_nodes(nodes) {
    match node {
      :text(span) => seen.add(span.text)
      :block(block) if is_leaf(block) => seen.add("<{block.attributes}>")
      :block(_) => {}
    }
  }

  seen
}

pub fn is_leaf(block: Block) -> Bool {
  block.kind is "leaf" | "image" | "line_break"
    or (block.kind == "unknown" and block.children.is_empty())
}

pub const table_parts: List<Text> = ["table", "row", "cell"]

// Returns each table, row and cell, with what a reader sees in it.
pub fn grid_of(nodes: [Node]) -> List<(Text, Text)> {
  blocks_in(nodes)
    .filter(block => table_parts.has(block.kind) and not block.attributes.starts_with(own_prefix))
    .map(block => (block.attributes, content_of(block.children)))
}
