// A short way to write documents in tests, as in `heading#2('Plans ' 'for May'.italic)`. What
// follows a # is the attributes of a block or a style.

import scan
import ./document { Block, Node, Span, Style }
import ./rules { Rules }

const word_letters = ascii_set_where(c => c is 'a'..='z' | '0'..='9' | '_')
const note_source: Str = embed "../hosts/rust/notes.rules"

pub fn note_rules() -> Rules { compiled(note_source) }

pub fn compiled(source: Str) -> Rules {
  Rules.compile(source) catch e { panic("{e}") }
}

pub fn read_nodes(source: Str) -> List<Node> {
  var input = scan.new(source)
  nodes = read_siblings(edit input)
  if not input.is_at_end() { panic("too many closing parentheses") }
  nodes
}

pub fn read_block(source: Str) -> Block {
  [:block(block)] = read_nodes(source) else panic("expected one block")
  block
}

fn read_siblings(edit input: scan.Scanner) -> List<Node> {
  var nodes = List<Node>()
  while input.skip_to_token() is some(next) and next != ')' { nodes.push(read_node(edit input)) }
  nodes
}

fn read_node(edit input: scan.Scanner) -> Node {
  if input.eat("'") {
    var span = Span { text: input.eat_until('\'') }
    if not input.eat("'") { panic("a quote isn't closed") }
    while input.eat(".") {
      span.styles.push(Style {
        name: read_word(edit input),
        attributes: read_attributes(edit input),
      })
    }

    return :text(span)
  }

  var block = Block {
    kind: read_word(edit input),
    attributes: read_attributes(edit input),
    children: [],
  }

  if input.eat("(") {
    block.children = read_siblings(edit input)
    if not input.eat(")") { panic("a block isn't closed") }
  }

  :block(block)
}

fn read_attributes(edit input: scan.Scanner) -> Text {
  if input.eat("#") { read_word(edit input) } else { "" }
}

fn read_word(edit input: scan.Scanner) -> Text {
  word = input.eat_word(word_letters)
  if word.is_empty() { panic("expected a word") }
  word
}
