// The tree that a document is made of, and places in it.

// A part of a document, such as a paragraph, a table or a picture. A document is a block too.
pub data Block {
  kind: Text,
  // Whatever the caller wants kept with the block, such as JSON. The library never reads it.
  attributes: Text = "",
  children: List<Node>,
}

// A run of text that has the same styles throughout.
pub data Span { text: Text, styles: List<Style> = [] }

// A text style, such as bold or a link. Its attributes are the caller's, as a block's are.
pub data Style { name: Text, attributes: Text = "" }

pub type Node = text(Span) | block(Block)

// A place for the cursor. `path` has the index of each child on the way from the root to a node.
// If that's a block, `offset` counts its children before the cursor. If it's text, `offset` counts
// its UTF-8 bytes before the cursor.
pub data Position { path: List<Size>, offset: Size }
