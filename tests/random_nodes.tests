// Draws notes and fragments for the random tests.

import sim
import ../src/document { Block, Node, Span, Style }
import ../src/notation { read_block }
import ../src/pattern { KindId, Pattern }
import ../src/rules { Rules }
import ../src/syntax { text_kind }
import ./kinds { is_line }
import ./trees { empty_span, own_prefix }

// The notes' rules don't declare the last of these, and random rules only declare the first two.
const style_names: List<Text> = ["bold", "link", "italic", "blink"]

// Gives each node and style that it draws a label of its own, as its text or its attributes.
pub data Drawer { schema: read Rules, prefix: Text, count: Int = 0 }

fn Drawer.label(edit self) -> Text {
  @count += 1
  "{@prefix}{@count}"
}

// A style may be drawn twice, as two links can overlap.
fn Drawer.span(edit self, choices: [Text]) -> Node {
  var span = Span { text: @label() }
  for _ in 0..Sim.below(3) {
    if choices.is_empty() { break }
    span.styles.push(Style { name: sim.one_of(choices), attributes: @label() })
  }

  :text(span)
}

// Returns none if the rules would need more depth. If it's text, it has some of the `styles`.
pub fn Drawer.valid_node(edit self, id: KindId, depth: Int, styles: [Text] = []) -> Node? {
  if id == text_kind { return @span(styles) }
  if depth == 0 { return none }
  kind = @schema.kinds[id]
  children = try @valid_children(kind.content, depth - 1, kind.styles)
  :block(Block { kind: kind.name, attributes: @label(), children })
}

pub fn Drawer.sound_block(edit self, kind: Str) -> Block {
  id = @schema.block_ids.get(kind) else panic("the rules have no {kind}")
  some(:block(block)) = @valid_node(id, 5) else panic("a {kind} needs more depth")
  block
}

pub fn Drawer.valid_children(
  edit self,
  content: Pattern,
  depth: Int,
  styles: [Text] = [],
) -> List<Node>? {
  match content {
    :empty => []
    :one(id) => [try @valid_node(id, depth, styles)]
    :sequence(first, second) =>
      (try @valid_children(first, depth, styles)) + (try @valid_children(second, depth, styles))
    :either(left, right) if Sim.below(3) == 0 =>
      @valid_children(left, depth, styles) else @valid_children(right, depth, styles)
    :either(left, right) =>
      @valid_children(right, depth, styles) else @valid_children(left, depth, styles)
    :one_or_more(item) if Sim.below(3) == 0 => @valid_children(:sequence(item, item), depth, styles)
    :one_or_more(item) => @valid_children(item, depth, styles)
  }
}

// Mixes valid blocks with styled text, unknown blocks, and blocks that hold anything at all.
pub fn Drawer.fragment(edit self, depth: Int) -> List<Node> {
  var nodes = List<Node>()
  for _ in 0..Sim.below(4) {
    id = Sim.below(@schema.kinds.size)
    if depth == 0 or Sim.below(4) == 0 {
      nodes.push(@span(style_names))
    } else if Sim.below(2) == 0 and @valid_node(id, 3) is some(node) {
      nodes.push(node)
    } else {
      kind = if id == text_kind { "unknown" } else { @schema.kinds[id].name }
      nodes.push(:block(Block { kind, attributes: @label(), children: @fragment(depth - 1) }))
    }
  }

  nodes
}

// Mixes text with blocks of any kind that are each sound in themselves.
pub fn Drawer.sound_fragment(edit self) -> List<Node> {
  var nodes = List<Node>()
  for _ in 0..Sim.below(6) {
    id = if Sim.below(3) == 0 { text_kind } else { Sim.below(@schema.kinds.size) }
    if @valid_node(id, 4, style_names) is some(node) { nodes.push(node) }
  }

  nodes
}

// Gives new labels to a block and to everything in it.
pub fn Drawer.relabel(edit self, edit block: Block) {
  block.attributes = @label()
  for edit child in block.children {
    match edit child {
      :text(span) => span.text = @label()
      :block(inner) => @relabel(edit inner)
    }
  }
}

pub fn some_empty_spans() -> List<Node> { List.filled(Sim.below(3), empty_span) }

// Draws a note with a list or a checklist that's nested up to ten deep, perhaps in
// quotes. At each level, there may be other blocks on either side.
pub fn draw_nested_note(schema: Rules) -> Block {
  (outer, inner) = sim.one_of([("list", "item"), ("checklist", "task")])
  beside: List<Text> = ["", "paragraph('x') "]
  siblings: List<Text> = ["", "{inner}(paragraph('y')) "]
  var body = "paragraph('innermost') "
  for level in 0..=Sim.below(10) {
    if level > 0 { body = "paragraph('z') {body}" }
    if inner == "item" { body = among(beside, body) }
    body = "{outer}({among(siblings, "{inner}({body}) ")}) "
  }

  for _ in 0..Sim.below(3) { body = "quote({among(beside, body)}) " }
  var note = read_block("note(title {among(beside, body)})".replace(" )", ")"))
  var drawer = Drawer { schema, prefix: own_prefix }
  drawer.relabel(edit note)
  note
}

fn among(neighbors: [Text], middle: Str) -> Text {
  "{sim.one_of(neighbors)}{middle}{sim.one_of(neighbors)}"
}

// Adds up to two lines with no children to each list of nodes, at every depth.
pub fn with_blank_lines(schema: Rules, nodes: [Node], label: Str) -> List<Node> {
  var more: List<Node> = nodes.map(node => if node is :block(block) and Sim.below(2) == 0 {
    :block(Block { ..block, children: with_blank_lines(schema, block.children, block.attributes) })
  } else {
    node
  })

  for number in 0..Sim.below(3) {
    kind = sim.one_of(schema.kinds.filter(kind => kind.is_plain or is_line(schema, kind.name))).name
    blank = Block { kind, attributes: "{label}_{number}", children: [] }
    more.insert(Sim.below(more.size + 1), :block(blank))
  }

  more
}

// Turns some cells into unknown blocks, or into just what they held, and puts other nodes beside
// them.
pub fn with_odd_cells(edit clipboard: Drawer, nodes: [Node]) -> List<Node> {
  var changed = List<Node>()
  for node in nodes {
    if Sim.below(8) == 0 { changed.append(clipboard.fragment(2)) }
    match node {
      :block(block) if block.kind != "cell" => {
        changed.push(:block(Block {
          ..block,
          children: with_odd_cells(edit clipboard, block.children),
        }))
      }
      :block(block) if Sim.below(3) == 0 => {
        changed.push(:block(Block { ..block, kind: sim.one_of(["th", "quote", "paragraph"]) }))
      }
      else => changed.push(node)
    }
  }

  changed
}
