//! Blends three lines of an email into a checklist.

use stet_pastefit::{blend, Block, Node, Position, Rules, Span};

const RULES: &str = "
    root note = (paragraph | checklist)+;
    plain paragraph = text*;
    series checklist = task+;
    block task = paragraph;";

fn block(kind: &str, children: Vec<Node>) -> Node {
    Node::Block(Block::with_defaults(kind.into(), children))
}

fn paragraph(spans: &[&str]) -> Node {
    let spans = spans.iter().map(|&words| Node::Text(Span::with_defaults(words.into())));
    block("paragraph", spans.collect())
}

fn main() -> Result<(), Box<dyn std::error::Error>> {
    let rules = Rules::compile(RULES)?;
    let task = |spans| block("task", vec![paragraph(spans)]);
    let checklist = block("checklist", vec![task(&["Buy "])]);
    let note = Block::with_defaults("note".into(), vec![checklist]);

    // The path leads through the checklist, its task and its paragraph to the text.
    let cursor = Position { path: vec![0, 0, 0, 0], offset: "Buy ".len() };
    let fragment = [paragraph(&["milk"]), paragraph(&[]), paragraph(&["Call Ann"])];
    let blended = blend(&rules, &note, &cursor, &fragment)?;

    let tasks = vec![task(&["Buy ", "milk"]), task(&["Call Ann"])];
    assert_eq!(blended.document.children, [block("checklist", tasks)]);
    for repair in &blended.repairs {
        println!("{repair:?}");
    }
    println!("{:?}", blended.cursor);
    Ok(())
}
