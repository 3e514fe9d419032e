// What a reader can't see doesn't move a pasted cell to another row or column.

import ../pastefit { Pasted, blend, paste }
import ../src/notation { note_rules, read_nodes, read_with_cursor, show }

fn cell(words: Str) -> Text { "cell(paragraph('{words}'))" }

type Manner = paste | blend

fn outcome_of(manner: Manner, body: Str, fragment: Str) -> Pasted {
  (original, position) = read_with_cursor("note(title {body})")
  match manner {
    :paste => paste(note_rules(), original, position, read_nodes(fragment))
    :blend => blend(note_rules(), original, position, read_nodes(fragment))
  }
}

fn Pasted.body(self) -> Text {
  show(@document, @cursor).trim_prefix("note(title ").trim_suffix(")")
}

const heads = "row({cell("Item")} {cell("Price")})"
const spaced_prices = "table({heads} '' row({cell("Tea")} '' {cell("4")}))"

test "an empty span between rows or cells adds no row or cell" {
  outcome = outcome_of(each(Manner.all), "paragraph('x|')", spaced_prices)
  expect outcome.body() == "paragraph('x') table({heads} row({cell("Tea")} {cell("4")})) |"
}
