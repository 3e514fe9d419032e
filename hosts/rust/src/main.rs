//! Pastes a table into the middle of a checklist.

use notes::{block, outline, paragraph, Note, NOTE_RULES};
use stet_pastefit::{Node, Position, Rules};

fn main() -> Result<(), Box<dyn std::error::Error>> {
    let rules = Rules::compile(NOTE_RULES)?;
    let task = |words| block("task", vec![paragraph(words)]);
    let checklist = block("checklist", vec![task("Compare prices"), task("Book a room")]);
    let mut note = Note::new("Offsite", vec![checklist]);

    let cell = |words| block("cell", vec![paragraph(words)]);
    let table = block("table", vec![block("row", vec![cell("Lisbon"), cell("€90")])]);
    let position = Position { path: vec![1, 0, 0, 0], offset: "Compare prices".len() };
    let pasted = note.paste(&rules, &position, &[table])?;

    for child in &note.document.children {
        if let Node::Block(part) = child {
            println!("{}", outline(part));
        }
    }
    for repair in &pasted.repairs {
        println!("{repair:?}");
    }
    println!("{:?}", pasted.cursor);
    Ok(())
}
