// What a reader can't see doesn't move a pasted cell to another row or column.

import sim
import ../src/document { Block, Node, Span }
import ../src/fallbacks { Manner }
import ../src/notation { compiled, show }
import ../src/repair { Repair }
import ./examples { blended, blended_under, body_of, cell, outcome_of }
import ./no_harm { expect_no_harm }
import ./random_nodes { some_empty_spans }
import ./trees { empty_span, found_in, grid_of, holder_of, is_pasted, table_parts }
import ./trials {
  Trial, blended_whole, draw_trial_of_cells, draw_trial_of_odd_cells, draw_trial_of_table,
  show_case,
}

const heads = "row({cell("Item")} {cell("Price")})"
const spaced_prices = "table({heads} '' row({cell("Tea")} '' {cell("4")}))"

test "an empty span between rows or cells adds no row or cell" {
  outcome = outcome_of(each(Manner.all), "paragraph('x|')", spaced_prices)
  expect body_of(outcome) == "paragraph('x') table({heads} row({cell("Tea")} {cell("4")})) |"
  expect outcome.repairs
    == [:moved_after("paragraph", [1]), :dropped_empty_span([0, 1]), :dropped_empty_span([0, 2, 1])]
}

test "an empty span that's all that a cell or a row holds isn't dropped" {
  blank = "cell(paragraph(''))"
  fragment = "table(row(th('') '' {cell("Q1")}) row(''))"
  expect body_of(outcome_of(each(Manner.all), "paragraph('x|')", fragment))
    == "paragraph('x') table(row({blank} {cell("Q1")}) row({blank})) |"
}

test "an empty span between two cells of an unknown kind adds no line" {
  expect body_of(outcome_of(each(Manner.all), "paragraph('x|')", "table(row(th('a') '' th('b')))"))
    == "paragraph('x') table(row(cell(paragraph('a') paragraph('b')))) |"
}

test "an unknown block that only holds an empty span gets a cell" {
  fragment = "table(row({cell("a")} span('') {cell("b")}))"
  outcome = outcome_of(each(Manner.all), "paragraph('x|')", fragment)
  expect body_of(outcome) == "paragraph('x') table(row({cell("a")} {cell("")} {cell("b")})) |"
  expect outcome.repairs.has(:wrapped("cell", [0, 0, 1, 0]))
  expect not outcome.repairs.any(repair => repair is :dropped_empty_span(_))
}

test "empty spans beside a loose row are dropped, even if that's the only repair" {
  outcome = outcome_of(each(Manner.all), "table(row({cell("x")}) |)", "'' row({cell("a")}) ''")
  expect body_of(outcome) == "table(row({cell("x")}) row({cell("a")}) |)"
  expect outcome.repairs == [:dropped_empty_span([0]), :dropped_empty_span([2])]
}

test "a space between two cells is text, and its cell is reported" {
  outcome =
    outcome_of(each(Manner.all), "paragraph('x|')", "table(row({cell("a")} ' ' {cell("b")}))")
  expect body_of(outcome) == "paragraph('x') table(row({cell("a")} {cell(" ")} {cell("b")})) |"
  expect outcome.repairs.has(:wrapped("cell", [0, 0, 1]))
}

test "a refusal's path counts the empty spans among cells" {
  expect outcome_of(
    each(Manner.all),
    "paragraph('x|')",
    "table('' row('' {cell("a")} '' video))",
  ) fails :no_fit([0, 1, 3])
}

test "an empty span stays if the paste would be refused without it" {
  pairs = compiled("root r = pair*; firm pair = half half; firm half = text;")
  expect blended_under(pairs, "r(|)", "pair(half('a') '')") == "r(pair(half('a') half('')) |)"
}

const lisbon = "row({cell("Lisbon")} {cell("90")})"

test "a blend keeps a table's blank corner" {
  rows = each(
    "row(th(paragraph) {cell("Q1")}) row(th(paragraph('Lisbon')) {cell("90")})",
    "row(paragraph {cell("Q1")}) row(paragraph('Lisbon') {cell("90")})",
  )

  expect blended("paragraph('x|')", "table({rows})")
    == "paragraph('x') table(row(cell(paragraph) {cell("Q1")}) {lisbon}) |"
}

test "a blank cell of another kind keeps one line, and only if nothing else is left of it" {
  (corner, wanted) = each(
    ("th(paragraph#1('') paragraph#2)", "paragraph#1('')"),
    ("th(heading paragraph#1) th(paragraph#2)", "paragraph#1"),
    ("th(heading(''))", "paragraph('')"),
    ("list(item(paragraph#1))", "paragraph#1"),
    ("paragraph#1 figure", "paragraph#1"),
    ("th(paragraph#1 paragraph('a') paragraph#2)", "paragraph('a')"),
  )

  expect blended(
    "paragraph('x|')",
    "paragraph table(row({corner} {cell("Q1")}) {lisbon}) paragraph",
  ) == "paragraph('x') table(row(cell({wanted}) {cell("Q1")}) {lisbon}) |"
}

test "a blank line between two rows, or two loose cells, stays as it does in a paste" {
  expect blended("paragraph('x|')", "paragraph table({lisbon} tr(td(paragraph)) {lisbon})")
    == "paragraph('x') table({lisbon} row(cell(paragraph)) {lisbon}) |"
  expect blended("paragraph('x|')", "{cell("a")} paragraph {cell("b")}")
    == "paragraph('x') table(row({cell("a")} cell(paragraph) {cell("b")} |))"
  expect blended("paragraph('x|')", "paragraph {cell("a")} {cell("b")} paragraph")
    == "paragraph('x') table(row({cell("a")} {cell("b")} |))"
}

test "between two of my cells, a blank line only stays if a pasted cell follows it" {
  body = "table(row({cell("x")} |))"
  expect blended(body, "paragraph {cell("a")}")
    == "table(row({cell("x")} cell(paragraph) {cell("a")} |))"
  expect blended(body, "{cell("a")} paragraph") == "table(row({cell("x")} {cell("a")} |))"
}

fn is_row_or_cell(node: Node) -> Bool { node is :block(Block { kind: "row" | "cell", .. }) }

fn holds_rows_or_cells(node: Node) -> Bool {
  is_row_or_cell(node)
    or (node is :block(block)
      and block.kind == "unknown"
      and block.children.any(holds_rows_or_cells))
}

fn with_empty_spans(nodes: [Node]) -> List<Node> {
  nodes.flat_map(node => {
    :block(block) = node else return [node]
    inner = Node.block(Block { ..block, children: with_empty_spans(block.children) })
    if holds_rows_or_cells(node) {
      some_empty_spans() + [inner] + some_empty_spans()
    } else {
      [inner]
    }
  })
}

test "empty spans beside rows and cells change nothing in the result" (_seed: Int) {
  trial = draw_trial_of_cells()
  spaced = Trial { ..trial, fragment: with_empty_spans(trial.fragment) }
  for manner in Manner.all {
    plain = trial.outcome(manner) catch :no_fit(_) { continue }

    // Only a fragment that fits as it is keeps its blank lines in a blend.
    if manner is :blend and plain.repairs.is_empty() { continue }
    outcome = spaced.outcome(manner)
    expect_no_harm(spaced, outcome)
    expect outcome.repairs.filter(repair => repair is :dropped_empty_span(_))
      == found_in(holder_of(spaced.fragment))
        .filter(found => found.node == empty_span)
        .map(found => Repair.dropped_empty_span(found.path))
    case = show_case(spaced)
    expect (case, show(outcome.document, outcome.cursor))
      == (case, show(plain.document, plain.cursor))
  }
}

// Returns each pasted cell's label, its row and its column.
fn places_of_cells(document: Block) -> List<(Text, List<Size>)> {
  found_in(document).filter_map(found => {
    :block(Block { kind: "cell", attributes, .. }) = found.node else return none
    if is_pasted(found.node) { (attributes, copy found.path.last_items(2)) } else { none }
  })
}

test "leaving out blank lines moves no cell to another row or column" (_seed: Int) {
  trial = draw_trial_of_odd_cells()
  whole = blended_whole(trial) else return
  outcome = trial.outcome(:blend)
  expect_no_harm(trial, outcome)
  case = show_case(trial)
  expect (case, places_of_cells(outcome.document)) == (case, places_of_cells(whole))
}

// Puts a space in front of some of the rows and cells, as indented HTML has.
fn indented(nodes: [Node]) -> List<Node> {
  var more = List<Node>()
  for node in nodes {
    if is_row_or_cell(node) and Sim.below(12) == 0 { more.push(:text(Span { text: " " })) }
    more.push(
      if node is :block(block) {
        :block(Block { ..block, children: indented(block.children) })
      } else {
        node
      }
    )
  }

  more
}

// README.md gives this test to servers.
fn tells_of_damage(repair: Repair) -> Bool {
  repair is :unwrapped(kind, _) | :wrapped(kind, _) and table_parts.has(kind)
}

test "the repairs tell whether a table was torn, or got another row or cell" (_seed: Int) {
  var trial =
    draw_trial_of_table(except: if Sim.below(4) == 0 { [] } else { table_parts + ["image"] })
  given = places_of_cells(holder_of(trial.fragment))
  trial.fragment = with_empty_spans(indented(trial.fragment))
  for manner in Manner.all {
    outcome = trial.outcome(manner)
    is_intact = places_of_cells(outcome.document) == given
      and grid_of(outcome.document.children) == grid_of(trial.fragment)
    expect is_intact == not outcome.repairs.any(tells_of_damage)
  }
}
