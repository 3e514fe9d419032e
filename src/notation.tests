// A short way to write documents in tests, as in `heading#2('Plans ' 'for May'.italic)`. What
// follows a # is the attributes of a block or a style, and a | marks the cursor.

import scan
import ./document { Block, Node, Position, Span, Style }
import ./rules { Rules }

const word_letters = ascii_set_where(c => c is 'a'..='z' | '0'..='9' | '_')
pub const note_source: Str = embed "../hosts/rust/notes.rules"

pub fn note_rules() -> Rules { compiled(note_source) }

pub fn compiled(source: Str) -> Rules {
  Rules.compile(source) catch e { panic("{e}") }
}

pub fn read_nodes(source: Str) -> List<Node> {
  var input = scan.new(source)
  nodes = read_siblings(edit input)
  if not input.is_at_end() { panic("too many closing parentheses") }
  nodes
}

pub fn read_block(source: Str) -> Block {
  [:block(block)] = read_nodes(source) else panic("expected one block")
  block
}

// Reads a document that has a cursor in it.
pub fn read_with_cursor(source: Str) -> (Block, Position) {
  is_in_text = source.cut('|').0.count("'") % 2 == 1
  root = read_block(source.replace(if is_in_text { "|" } else { "| " }, "").replace("|", ""))
  cursor = positions_in(root).first_where(position => show(root, position) == source)
    else panic("expected a document as `show` writes it")
  (root, cursor)
}

pub fn positions_in(block: Block) -> List<Position> {
  var found = List.filled_by(block.children.size + 1, offset => Position { path: [], offset })
  for index, child in block.children {
    match child {
      :block(inner) => for position in positions_in(inner) {
        found.push(Position { path: [index] + position.path, offset: position.offset })
      }
      :text(span) => for offset in 0..=span.text.size {
        if span.text.slice(0, offset) is not none { found.push(Position { path: [index], offset }) }
      }
    }
  }

  found
}

pub fn show(block: Block, cursor: Position? = none) -> Text {
  var parts = List<Text>()
  for index, child in block.children {
    var inner: Position? = none
    if cursor is some(at) and at.path.first() == index {
      inner = Position { ..at, path: at.path[1..] }
    }

    parts.push(match child {
      :block(nested) => show(nested, inner)
      :text(span) => show_span(span, inner)
    })
  }

  if cursor is some(at) and at.path.is_empty() { parts.insert(at.offset, "|") }
  name = show_name(block.kind, block.attributes)
  if parts.is_empty() { name } else { "{name}({parts.join(" ")})" }
}

fn show_span(span: Span, cursor: Position?) -> Text {
  var text = copy span.text
  if cursor is some(at) { text.insert(at.offset, "|") }
  "'{text}'" + span.styles.map(style => ".{show_name(style.name, style.attributes)}").join("")
}

fn show_name(name: Str, attributes: Str) -> Text {
  if attributes.is_empty() { name } else { "{name}#{attributes}" }
}

fn read_siblings(edit input: scan.Scanner) -> List<Node> {
  var nodes = List<Node>()
  while input.skip_to_token() is some(next) and next != ')' { nodes.push(read_node(edit input)) }
  nodes
}

fn read_node(edit input: scan.Scanner) -> Node {
  if input.eat("'") {
    var span = Span { text: input.eat_until('\'') }
    if not input.eat("'") { panic("a quote isn't closed") }
    while input.eat(".") {
      span.styles.push(Style {
        name: read_word(edit input),
        attributes: read_attributes(edit input),
      })
    }

    return :text(span)
  }

  var block = Block {
    kind: read_word(edit input),
    attributes: read_attributes(edit input),
    children: [],
  }

  if input.eat("(") {
    block.children = read_siblings(edit input)
    if not input.eat(")") { panic("a block isn't closed") }
  }

  :block(block)
}

fn read_attributes(edit input: scan.Scanner) -> Text {
  if input.eat("#") { read_word(edit input) } else { "" }
}

fn read_word(edit input: scan.Scanner) -> Text {
  word = input.eat_word(word_letters)
  if word.is_empty() { panic("expected a word") }
  word
}
