// Takes the result of a paste apart by its labels, to see what really happened to each node.

import ../pastefit { Pasted }
import ../src/assembly { Repair }
import ../src/document { Block, Node, Span }
import ./trials { Trial, own_prefix, pasted_prefix }

fn label_of(node: Node) -> Str {
  match node {
    :text(span) => span.text
    :block(block) => block.attributes
  }
}

fn is_pasted(node: Node) -> Bool { label_of(node).starts_with(pasted_prefix) }
fn is_new(node: Node) -> Bool { label_of(node).is_empty() }

// A node, where it is, and the kind of the block that it's in.
data Found { node: Node, path: List<Size>, parent: Text }

fn found_in(block: Block, path: [Size] = []) -> List<Found> {
  var all = List<Found>()
  for index, node in block.children {
    all.push(Found { node, path: path + [index], parent: block.kind })
    if node is :block(inner) { all.append(found_in(inner, path + [index])) }
  }

  all
}

type Audit { trial: read Trial, outcome: read Pasted, nodes: List<Found> }

fn Audit.find(self, node: Node) -> read Found? {
  @nodes.first_where(found => label_of(found.node) == label_of(node))
}

fn Audit.allows(self, parent: Str, style: Str) -> Bool {
  @trial.schema.kinds.any(kind => kind.name == parent and kind.styles.has(style))
}

// Leaves out all that was pasted or added, and joins the halves of what was cut.
fn own_part(nodes: [Node]) -> List<Node> {
  var kept = List<Node>()
  for node in nodes {
    if is_pasted(node) or is_new(node) { continue }
    if kept.last() is some(last) and rejoined(last, node) is some(whole) {
      kept[kept.size - 1] = whole
    } else {
      kept.push(node)
    }
  }

  kept.map(node => if node is :block(block) {
    :block(Block { ..block, children: own_part(block.children) })
  } else {
    node
  })
}

fn rejoined(first: Node, second: Node) -> Node? {
  match (first, second) {
    (:text(head), :text(tail))
      if head.styles == tail.styles and not tail.text.starts_with(own_prefix) =>
        :text(Span { ..head, text: head.text + tail.text })
    (:block(head), :block(tail)) if head.kind == tail.kind and head.attributes == tail.attributes =>
      :block(Block { ..head, children: head.children + tail.children })
    else => none
  }
}

// Leaves out all that wasn't pasted.
fn pasted_part(nodes: [Node]) -> List<Node> {
  nodes.flat_map(node => match node {
    :block(block) if is_pasted(node) => [
      :block(Block { ..block, children: pasted_part(block.children) }),
    ]
    :block(block) => pasted_part(block.children)
    :text(_) => if is_pasted(node) { [node] } else { [] }
  })
}

// Returns a fragment without the blocks that are gone, or the styles that aren't allowed where
// their text landed.
fn Audit.what_remains_of(self, nodes: [Node]) -> List<Node> {
  nodes.flat_map(node => match node {
    :block(block) if @find(node) is none => @what_remains_of(block.children)
    :block(block) => [:block(Block { ..block, children: @what_remains_of(block.children) })]
    :text(span) => {
      parent = (@find(node) else panic("the text `{span.text}` is lost")).parent
      [:text(Span { ..span, styles: span.styles.filter(style => @allows(parent, style.name)) })]
    }
  })
}

fn Audit.removed_styles(self) -> List<Repair> {
  var repairs = List<Repair>()
  for given in found_in(Block { kind: "", children: @trial.fragment }) {
    :text(span) = given.node else continue
    some(:text(landed)) = @find(given.node)?.node else panic("the text `{span.text}` is lost")
    for style in span.styles {
      if not landed.styles.has(style) { repairs.push(:unstyled(style.name, given.path)) }
    }
  }

  repairs
}

pub fn audit(trial: Trial, outcome: Pasted) {
  seen = Audit { trial, outcome, nodes: found_in(outcome.document) }

  // These compare every kind, attribute, style and link, and what's inside what.
  expect own_part([:block(outcome.document)]) == [:block(trial.original)]
  expect pasted_part(outcome.document.children) == seen.what_remains_of(trial.fragment)

  expect outcome.repairs.filter(repair => repair is :unstyled(_, _)) == seen.removed_styles()
}
