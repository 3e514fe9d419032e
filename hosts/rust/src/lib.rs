//! The part of a notes server that calls the library. Storage and revisions stay on this side.

use std::time::Duration;
use stet_pastefit::{blend, paste, stet, Block, Node, Pasted, Position, Refusal, Rules, Span};

/// Runs the README's example as a test.
#[cfg(doctest)]
#[doc = include_str!("../../../README.md")]
struct Readme;

pub const NOTE_RULES: &str = include_str!("../notes.rules");

#[derive(Clone, Debug, PartialEq)]
pub struct Note {
    pub document: Block,
    pub revision: u64,
}

impl Note {
    pub fn new(title: &str, mut body: Vec<Node>) -> Note {
        body.insert(0, block("title", vec![text(title)]));
        Note { document: Block::with_defaults("note".into(), body), revision: 0 }
    }

    /// Stores the paste as the next revision. A refusal leaves the note as it was.
    pub fn paste(
        &mut self,
        rules: &Rules,
        position: &Position,
        fragment: &[Node],
    ) -> Result<Pasted, stet::Error<Refusal>> {
        self.store(|document| paste(rules, document, position, fragment))
    }

    /// Does the same, and lets the fragment join the line or the list that the position is in.
    pub fn blend(
        &mut self,
        rules: &Rules,
        position: &Position,
        fragment: &[Node],
    ) -> Result<Pasted, stet::Error<Refusal>> {
        self.store(|document| blend(rules, document, position, fragment))
    }

    fn store(
        &mut self,
        change: impl FnOnce(&Block) -> Result<Pasted, stet::Error<Refusal>>,
    ) -> Result<Pasted, stet::Error<Refusal>> {
        // A clipboard can hold anything, so one paste only gets a share of the server.
        let limits = stet::Limits::new().memory(512 << 20).time(Duration::from_secs(10));
        let pasted = limits.run(|| change(&self.document))?;
        self.document = pasted.document.clone();
        self.revision += 1;
        Ok(pasted)
    }
}

pub fn block(kind: &str, children: Vec<Node>) -> Node {
    Node::Block(Block::with_defaults(kind.into(), children))
}

pub fn text(words: &str) -> Node {
    Node::Text(Span::with_defaults(words.into()))
}

pub fn paragraph(words: &str) -> Node {
    block("paragraph", vec![text(words)])
}

/// Writes a block on one line, as in `task(paragraph("Book a room"))`.
pub fn outline(block: &Block) -> String {
    let children: Vec<String> = block
        .children
        .iter()
        .map(|child| match child {
            Node::Text(span) => format!("{:?}", span.text),
            Node::Block(inner) => outline(inner),
        })
        .collect();
    format!("{}({})", block.kind, children.join(" "))
}
