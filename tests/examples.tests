// Runs an example that's written in the tests' notation, as a paste or as a blend.

import ../pastefit { Pasted }
import ../src/fallbacks { Manner }
import ../src/notation { note_rules, read_nodes, read_with_cursor, show }
import ../src/repair { Repair }
import ../src/rules { Rules }
import ./trials { Trial }

pub fn outcome_under(manner: Manner, schema: Rules, note: Str, fragment: Str) -> Pasted {
  (original, position) = read_with_cursor(note)
  Trial { schema, original, position, fragment: read_nodes(fragment) }.outcome(manner)
}

// The note is under the notes' rules, and has an empty title and then this body.
pub fn outcome_of(manner: Manner, body: Str, fragment: Str) -> Pasted {
  outcome_under(manner, note_rules(), "note(title {body})", fragment)
}

pub fn note_of(outcome: Pasted) -> Text { show(outcome.document, outcome.cursor) }

pub fn body_of(outcome: Pasted) -> Text {
  note_of(outcome).trim_prefix("note(title ").trim_suffix(")")
}

// These take a body, and return the new one or the repairs.
pub fn pasted(body: Str, fragment: Str) -> Text { body_of(outcome_of(:paste, body, fragment)) }
pub fn blended(body: Str, fragment: Str) -> Text { body_of(outcome_of(:blend, body, fragment)) }

pub fn repairs_for(manner: Manner, body: Str, fragment: Str) -> List<Repair> {
  outcome_of(manner, body, fragment).repairs
}

// These take a whole note, and return the new one.
pub fn pasted_under(schema: Rules, note: Str, fragment: Str) -> Text {
  note_of(outcome_under(:paste, schema, note, fragment))
}

pub fn blended_under(schema: Rules, note: Str, fragment: Str) -> Text {
  note_of(outcome_under(:blend, schema, note, fragment))
}

pub fn is_just_a_paste(schema: Rules, note: Str, fragment: Str) -> Bool {
  outcome_under(:blend, schema, note, fragment) == outcome_under(:paste, schema, note, fragment)
}

pub fn task(words: Str) -> Text { "task(paragraph('{words}'))" }
pub fn item(words: Str) -> Text { "item(paragraph('{words}'))" }
pub fn cell(words: Str) -> Text { "cell(paragraph('{words}'))" }
