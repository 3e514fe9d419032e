// Fits pasted fragments into documents, under rules about which blocks may contain which.

import ./src/document { Block, Node, Position }
import ./src/draft { Draft }
import ./src/rules { Rules, Violation }

// The outcome of a paste. The cursor is just after what was pasted.
pub data Pasted { document: Block, cursor: Position }

// Why nothing was pasted.
pub type Refusal =
  // The document has no such position, or it's in the middle of a character.
  | bad_position
  // The document broke the rules before the paste.
  | invalid_document(Violation)
  // The fragment doesn't fit.
  | no_fit

Refusal is Shown {
  fn text(self) -> Text {
    match self {
      :bad_position => "the document has no such position"
      :invalid_document(violation) => "the document already breaks the rules: {violation}"
      :no_fit => "the fragment doesn't fit"
    }
  }
}

// Returns a new document with the fragment pasted at the position.
export fn paste(schema: Rules, original: Block, position: Position, fragment: [Node]) -> Pasted
    fails Refusal {
  opened = Draft.at(original, position) else fail :bad_position
  plain = opened.document_with(fragment)
  if schema.find_violation(plain) is none {
    return Pasted { document: plain, cursor: opened.cursor_after(fragment) }
  }

  if schema.find_violation(original) is some(violation) { fail :invalid_document(violation) }
  fail :no_fit
}
