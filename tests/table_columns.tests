// What a reader can't see doesn't move a pasted cell to another row or column.

import sim
import ../pastefit { Pasted, blend, paste }
import ../src/document { Block, Node, Span }
import ../src/notation { note_rules, read_nodes, read_with_cursor, show }
import ./random_pastes { draw_trial_of_table, expect_no_harm }
import ./sifting_model { show_case }
import ./trials { Trial, blocks_in, draw_trial, pasted_prefix }

fn cell(words: Str) -> Text { "cell(paragraph('{words}'))" }

type Manner = paste | blend

fn Trial.outcome(self, manner: Manner) -> Pasted {
  match manner {
    :paste => paste(@schema, @original, @position, @fragment)
    :blend => blend(@schema, @original, @position, @fragment)
  }
}

fn outcome_of(manner: Manner, body: Str, fragment: Str) -> Pasted {
  (original, position) = read_with_cursor("note(title {body})")
  Trial { schema: note_rules(), original, position, fragment: read_nodes(fragment) }.outcome(manner)
}

fn Pasted.body(self) -> Text {
  show(@document, @cursor).trim_prefix("note(title ").trim_suffix(")")
}

const heads = "row({cell("Item")} {cell("Price")})"
const spaced_prices = "table({heads} '' row({cell("Tea")} '' {cell("4")}))"

test "an empty span between rows or cells adds no row or cell" {
  outcome = outcome_of(each(Manner.all), "paragraph('x|')", spaced_prices)
  expect outcome.body() == "paragraph('x') table({heads} row({cell("Tea")} {cell("4")})) |"
}

fn is_row_or_cell(node: Node) -> Bool { node is :block(Block { kind: "row" | "cell", .. }) }

// Puts some of the rows or cells in unknown blocks, such as a `tbody`, and leaves some loose.
fn loosened(nodes: [Node]) -> List<Node> {
  nodes.flat_map(node => {
    :block(block) = node else return [node]
    if block.kind is not "table" | "row" { return [node] }
    children = loosened(block.children)
    match Sim.below(8) {
      0 => children
      1 => [:block(Block { ..block, kind: "unknown", children })]
      else => [:block(Block { ..block, children })]
    }
  })
}

// Draws a table or its parts, and a position that's sometimes anywhere, even in another table.
fn draw_trial_of_cells() -> Trial {
  except: List<Text> = if Sim.below(4) == 0 { [] } else { ["table", "row", "cell", "image"] }
  var trial = draw_trial_of_table(except)
  fragment = loosened(trial.fragment)
  if Sim.below(3) == 0 {
    trial = draw_trial(trial.schema) else panic("a note has two levels")
  }

  Trial { ..trial, fragment }
}

fn holds_rows_or_cells(node: Node) -> Bool {
  is_row_or_cell(node)
    or (node is :block(block)
      and block.kind == "unknown"
      and block.children.any(holds_rows_or_cells))
}

fn some_empty_spans() -> List<Node> { List.filled(Sim.below(3), Node.text(Span { text: "" })) }

fn with_empty_spans(nodes: [Node]) -> List<Node> {
  nodes.flat_map(node => {
    :block(block) = node else return [node]
    inner = Node.block(Block { ..block, children: with_empty_spans(block.children) })
    if holds_rows_or_cells(node) {
      some_empty_spans() + [inner] + some_empty_spans()
    } else {
      [inner]
    }
  })
}

test "empty spans beside rows and cells change nothing in the result" (_seed: Int) {
  trial = draw_trial_of_cells()
  spaced = Trial { ..trial, fragment: with_empty_spans(trial.fragment) }
  for manner in Manner.all {
    plain = trial.outcome(manner) catch :no_fit(_) { continue }

    // Only a fragment that fits as it is keeps its blank lines in a blend.
    if manner is :blend and plain.repairs.is_empty() { continue }
    outcome = spaced.outcome(manner)
    expect_no_harm(spaced, outcome)
    case = show_case(spaced)
    expect (case, show(outcome.document, outcome.cursor))
      == (case, show(plain.document, plain.cursor))
  }
}
