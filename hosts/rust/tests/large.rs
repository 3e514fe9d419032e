//! Pastes at and beyond the sizes that a server would see. `--nocapture` shows the times.

use notes::{block, paragraph, text, Note, NOTE_RULES};
use std::time::{Duration, Instant};
use stet_pastefit::{blend, paste, stet, Node, Pasted, Position, Refusal, Repair, Rules};

const COUNT: usize = 10_000;

/// Pastes after the first letter of the note's body.
fn timed(name: &str, body: Vec<Node>, fragment: &[Node]) -> Result<Pasted, stet::Error<Refusal>> {
    let mut path = vec![1];
    let mut node = &body[0];
    while let Node::Block(parent) = node {
        path.push(0);
        node = &parent.children[0];
    }

    let rules = Rules::compile(NOTE_RULES).unwrap();
    let note = Note::new("Large", body);
    let start = Instant::now();
    let outcome = paste(&rules, &note.document, &Position { path, offset: 1 }, fragment);
    println!("{name}: {:?}", start.elapsed());
    outcome
}

fn stop_reason(outcome: Result<Pasted, stet::Error<Refusal>>) -> stet::ErrorKind {
    let Err(stet::Error::Call(error)) = outcome else { panic!("expected the call to be stopped") };
    error.kind
}

fn checklist() -> Node {
    block("checklist", vec![block("task", vec![paragraph("ab")]); 3])
}

fn quoted(depth: usize, inner: Node) -> Node {
    (0..depth).fold(inner, |node, _| block("quote", vec![node]))
}

fn foreign_lines() -> Vec<Node> {
    vec![block("div", vec![text("line")]); COUNT]
}

#[test]
fn a_heading_in_a_long_note() {
    let fragment = [block("heading", vec![text("x")])];
    let pasted = timed("long note", vec![paragraph("ab"); 10 * COUNT], &fragment).unwrap();
    assert_eq!(pasted.document.children.len(), 10 * COUNT + 3);
}

#[test]
fn a_large_table_in_a_checklist() {
    let row = block("row", vec![block("cell", vec![paragraph("x")]); 10]);
    let fragment = [block("table", vec![row; COUNT])];
    let pasted = timed("large table", vec![checklist()], &fragment).unwrap();
    assert_eq!(pasted.repairs.len(), 3);
    assert!(pasted.document.children[2] == fragment[0]);
}

#[test]
fn a_large_table_with_a_list_in_every_cell() {
    let table = |content| {
        block("table", vec![block("row", vec![block("cell", content); 10]); COUNT / 10])
    };

    let list = block("list", vec![block("item", vec![paragraph("x")]); 3]);
    let pasted = timed("lists in cells", vec![checklist()], &[table(vec![list])]).unwrap();
    assert!(pasted.document.children[2] == table(vec![paragraph("x"); 3]));
}

#[test]
fn a_large_blank_table_among_the_deepest_subtasks() {
    const DEPTH: usize = 38;
    let task = |children| block("task", children);
    let body = (0..DEPTH).fold(checklist(), |inner, _| {
        block("checklist", vec![task(vec![paragraph("a"), inner]), task(vec![paragraph("b")])])
    });
    let table = |content| {
        block("table", vec![block("row", vec![block("cell", content); 10]); COUNT])
    };

    let rules = Rules::compile(NOTE_RULES).unwrap();
    let path = [vec![1], [0, 1].repeat(DEPTH), vec![0, 0, 0]].concat();
    let mut note = Note::new("Large", vec![body]);
    let pasted = note.paste(&rules, &Position { path, offset: 1 }, &[table(vec![])]).unwrap();
    assert!(pasted.document.children[2] == table(vec![block("paragraph", vec![])]));

    let empties = pasted.repairs.iter().filter(|repair| matches!(repair, Repair::AddedEmpty { .. }));
    assert_eq!(empties.count(), 10 * COUNT + DEPTH);
}

#[test]
fn many_blocks_that_each_need_repair() {
    let pasted = timed("many repairs", vec![checklist()], &foreign_lines()).unwrap();
    assert_eq!(pasted.document.children.len(), COUNT + 1);
}

#[test]
fn a_refusal_at_the_very_end() {
    let mut fragment = vec![paragraph("line"); COUNT];
    fragment.push(block("video", vec![]));
    let outcome = timed("late refusal", vec![checklist()], &fragment);
    let Err(stet::Error::Failed(refusal)) = outcome else { panic!("expected a refusal") };
    assert_eq!(refusal, Refusal::NoFit { fragment_path: vec![COUNT] });
}

#[test]
fn a_deep_fragment_in_a_deep_note() {
    let pasted = timed("deep", vec![quoted(30, paragraph("ab"))], &[quoted(30, text("x"))]);
    assert_eq!(pasted.unwrap().repairs.len(), 2);
}

#[test]
fn a_server_can_limit_the_time() {
    let limits = stet::Limits::new().time(Duration::from_millis(200));
    let body = vec![quoted(60, paragraph("ab"))];
    let outcome = limits.run(|| timed("stopped", body, &foreign_lines()));
    assert_eq!(stop_reason(outcome), stet::ErrorKind::TimedOut);
}

#[test]
fn a_server_can_limit_the_memory() {
    let limits = stet::Limits::new().memory(16 << 20);
    let outcome = limits.run(|| timed("too large", vec![checklist()], &foreign_lines()));
    assert_eq!(stop_reason(outcome), stet::ErrorKind::TooLarge);
}

#[test]
fn absurd_nesting_is_an_error_and_not_a_crash() {
    let outcome = timed("too deep", vec![checklist()], &[quoted(1_000, text("x"))]);
    assert_eq!(stop_reason(outcome), stet::ErrorKind::TooDeep);
}

/// Blends after the first letter of the note's body, or into its first line if that's blank.
fn blended(name: &str, body: Vec<Node>, fragment: &[Node]) -> Pasted {
    let mut path = vec![1];
    let mut node = &body[0];
    while let Node::Block(parent) = node {
        let Some(first) = parent.children.first() else { break };
        path.push(0);
        node = first;
    }

    let offset = if matches!(node, Node::Text(_)) { 1 } else { 0 };
    let rules = Rules::compile(NOTE_RULES).unwrap();
    let note = Note::new("Large", body);
    let start = Instant::now();
    let outcome = blend(&rules, &note.document, &Position { path, offset }, fragment).unwrap();
    println!("{name}: {:?}", start.elapsed());
    outcome
}

fn blank_checklist() -> Node {
    block("checklist", vec![block("task", vec![block("paragraph", vec![])])])
}

#[test]
fn many_lines_blended_into_a_checklist() {
    let outcome = blended("blended lines", vec![checklist()], &vec![paragraph("x"); 10 * COUNT]);
    let [_, Node::Block(list)] = &outcome.document.children[..] else { panic!("it was cut") };
    assert_eq!(list.children.len(), 10 * COUNT + 2);
}

#[test]
fn a_long_checklist_blended_into_a_blank_task() {
    let fragment = [block("checklist", vec![block("task", vec![paragraph("x")]); 10 * COUNT])];
    let outcome = blended("blended checklist", vec![blank_checklist()], &fragment);
    assert!(outcome.document.children[1..] == fragment);
}

#[test]
fn many_blocks_that_each_need_repair_use_up_a_blank_line() {
    let fragment = vec![block("div", vec![block("heading", vec![text("x")])]); COUNT];
    let outcome = blended("blank line", vec![blank_checklist()], &fragment);
    assert_eq!(outcome.document.children.len(), COUNT + 1);
}

#[test]
fn a_word_blended_into_a_long_note() {
    let outcome = blended("blended word", vec![paragraph("ab"); 10 * COUNT], &[paragraph("x")]);
    assert_eq!(outcome.document.children.len(), 10 * COUNT + 1);
}

/// Puts a blank line after each of so many copies of a node.
fn spaced(node: Node, count: usize) -> Vec<Node> {
    vec![[node, block("paragraph", vec![])]; count].concat()
}

#[test]
fn a_long_email_blended_into_a_checklist() {
    let outcome = blended("email", vec![checklist()], &spaced(paragraph("x"), 10 * COUNT));
    let [_, Node::Block(list)] = &outcome.document.children[..] else { panic!("it was cut") };
    assert_eq!(list.children.len(), 10 * COUNT + 2);
}

/// A paste's search of these would pass the server's limits, so the blend has to do without one.
#[test]
fn a_long_email_with_spans_in_its_lines() {
    let line = block("paragraph", vec![block("span", vec![text("x")]); 2]);
    let mut note = Note::new("Large", vec![checklist()]);
    let position = Position { path: vec![1, 0, 0, 0], offset: 2 };
    note.blend(&Rules::compile(NOTE_RULES).unwrap(), &position, &spaced(line, 3 * COUNT)).unwrap();
    let [_, Node::Block(list)] = &note.document.children[..] else { panic!("it was cut") };
    assert_eq!(list.children.len(), 3 * COUNT + 3);
}

#[test]
fn a_long_quote_loses_its_blank_lines() {
    let fragment = [block("quote", spaced(paragraph("x"), 10 * COUNT))];
    let outcome = blended("spaced quote", vec![paragraph("a")], &fragment);
    assert!(outcome.document.children[2] == block("quote", vec![paragraph("x"); 10 * COUNT]));
}

#[test]
fn many_loose_lines_stay_apart_without_their_blank_ones() {
    let outcome = blended("loose lines", vec![paragraph("a")], &spaced(text("x"), COUNT));
    assert_eq!(outcome.document.children.len(), COUNT + 1);
}
