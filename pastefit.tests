import ./src/notation { note_rules, read_block, read_nodes, read_with_cursor, show }

fn paste_under(schema: Rules, source: Str, fragment: Str) -> Pasted {
  (original, position) = read_with_cursor(source)
  paste(schema, original, position, read_nodes(fragment))
}

fn Pasted.shown(self) -> Text { show(@document, @cursor) }

// Pastes into the body of a note that has an empty title, and returns the new body.
fn pasted(body: Str, fragment: Str) -> Text {
  outcome = paste_under(note_rules(), "note(title {body})", fragment)
  outcome.shown().trim_prefix("note(title ").trim_suffix(")")
}

test "a fragment that fits is inserted as it is" {
  expect pasted("paragraph('a|b'.link#x)", "'c'.bold line_break")
    == "paragraph('a'.link#x 'c'.bold line_break | 'b'.link#x)"
  expect pasted("paragraph#1 | paragraph#2", "heading#3('a') figure(image#cat)")
    == "paragraph#1 heading#3('a') figure(image#cat) | paragraph#2"
  expect pasted("paragraph('a' |)", "") == "paragraph('a' |)"
}

test "pasting at either end of a span leaves no empty one" {
  expect pasted("paragraph('|é')", "'x'") == "paragraph('x' | 'é')"
  expect pasted("paragraph('é|')", "'x'") == "paragraph('é' 'x' |)"
}

test "a position that the document doesn't have is refused" {
  position = each(
    Position { path: [], offset: 3 },
    Position { path: [2], offset: 0 },
    Position { path: [1, 0], offset: 1 },
    Position { path: [1, 0], offset: 3 },
    Position { path: [1, 0, 0], offset: 0 },
  )
  original = read_block("note(title paragraph('é'))")
  expect paste(note_rules(), original, position, []) fails :bad_position
}

test "a broken note is refused, unless the fragment is just what it lacks" {
  expect pasted("checklist paragraph(|)", "'a'") fails :invalid_document(Violation {
    path: [1],
    problem: :incomplete("checklist"),
  })

  expect pasted("checklist(|)", "task(paragraph)") == "checklist(task(paragraph) |)"
}
