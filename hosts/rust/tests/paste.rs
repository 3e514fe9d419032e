use notes::{block, outline, paragraph, text, Note, NOTE_RULES};
use stet_pastefit::{paste, stet, Block, Node, Position, Problem, Refusal, Repair, Rules, Side};

const README: &str = include_str!("../../../README.md");

fn rules() -> Rules {
    Rules::compile(NOTE_RULES).unwrap()
}

fn at(path: &[usize], offset: usize) -> Position {
    Position { path: path.to_vec(), offset }
}

#[test]
fn text_is_pasted_between_characters() {
    let mut note = Note::new("Menu", vec![paragraph("café!")]);
    let pasted = note.paste(&rules(), &at(&[1, 0], 5), &[text(" ☕")]).unwrap();
    assert_eq!(outline(&note.document), r#"note(title("Menu") paragraph("café" " ☕" "!"))"#);
    assert_eq!(pasted.cursor, at(&[1], 2));
    assert_eq!(note.revision, 1);
}

#[test]
fn a_position_inside_a_character_changes_nothing() {
    let mut note = Note::new("Menu", vec![paragraph("café!")]);
    let before = note.clone();
    let outcome = note.paste(&rules(), &at(&[1, 0], 4), &[text("x")]);
    assert!(matches!(outcome, Err(stet::Error::Failed(Refusal::BadPosition))));
    assert_eq!(note, before);
}

#[test]
fn a_broken_note_is_found() {
    let note = Note::new("Old", vec![block("checklist", vec![paragraph("stray")])]);
    let violation = rules().find_violation(&note.document).unwrap().unwrap();
    assert_eq!(violation.path, [1, 0]);
    assert_eq!(violation.problem, Problem::Misplaced("paragraph".into()));
}

#[test]
fn a_mistake_in_the_rules_is_located() {
    let Err(stet::Error::Failed(error)) = Rules::compile("root note = pargraph+;") else {
        panic!("expected an error in the rules");
    };
    assert_eq!(error.to_string(), "line 1, column 13: `pargraph` is never declared");
}

#[test]
fn the_server_can_find_an_empty_block_by_its_repair() {
    let mut note = Note::new("Menu", vec![paragraph("ab")]);
    let cells = vec![block("cell", vec![paragraph("Tea")]), block("cell", vec![])];
    let table = block("table", vec![block("row", cells)]);
    let pasted = note.paste(&rules(), &at(&[1, 0], 1), &[table]).unwrap();
    let [Repair::Split { .. }, Repair::AddedEmpty { kind, result_path }] = &pasted.repairs[..] else {
        panic!("expected a split and an empty block");
    };
    assert_eq!(result_path, &[2, 0, 1, 0]);

    let added = result_path.iter().fold(&note.document, |parent, &index| {
        let Node::Block(child) = &parent.children[index] else { panic!("expected a block") };
        child
    });
    assert_eq!(kind, "paragraph");
    assert_eq!(outline(added), "paragraph()");
}

#[test]
fn the_server_can_tell_that_a_table_was_torn() {
    let unwrapped = |content| {
        let cells = vec![block("cell", vec![content]), block("cell", vec![paragraph("90")])];
        let table = block("table", vec![block("row", cells)]);
        let mut note = Note::new("Trip", vec![paragraph("ab")]);
        let repairs = note.paste(&rules(), &at(&[1, 0], 1), &[table]).unwrap().repairs;
        let kinds = repairs.into_iter().filter_map(|repair| match repair {
            Repair::Unwrapped { kind, .. } => Some(kind),
            _ => None,
        });
        kinds.collect::<Vec<_>>()
    };

    let list = block("list", vec![block("item", vec![paragraph("a")]); 3]);
    assert_eq!(unwrapped(list), ["list", "item", "item", "item"]);
    assert_eq!(unwrapped(block("image", vec![])), ["table", "row", "cell"]);
}

/// Pastes a row that has this text between its two cells, and returns the repairs of the table.
fn repairs_with_text_between_cells(words: &str) -> Vec<Repair> {
    let cell = |content| block("cell", vec![paragraph(content)]);
    let table = block("table", vec![block("row", vec![cell("Tea"), text(words), cell("4")])]);
    let mut note = Note::new("Menu", vec![paragraph("ab")]);
    note.paste(&rules(), &at(&[], 2), &[table]).unwrap().repairs
}

#[test]
fn the_server_is_told_that_an_empty_span_was_dropped() {
    let dropped = Repair::DroppedEmptySpan { fragment_path: vec![0, 0, 1] };
    assert_eq!(repairs_with_text_between_cells(""), [dropped]);
}

#[test]
fn the_server_can_tell_that_a_space_got_a_cell() {
    let wrapped = |kind: &str| Repair::Wrapped { kind: kind.into(), fragment_path: vec![0, 0, 1] };
    assert_eq!(repairs_with_text_between_cells(" "), [wrapped("cell"), wrapped("paragraph")]);
}

#[test]
fn the_server_is_told_which_way_a_paste_passed_empty_spans() {
    let rules = Rules::compile("root note = line+; block line = icon? text*; block icon;").unwrap();
    let Node::Block(note) = block("note", vec![block("line", vec![text(""), text("a")])]) else {
        panic!("expected a block");
    };
    let pasted = paste(&rules, &note, &at(&[0], 1), &[block("icon", vec![])]).unwrap();
    assert_eq!(outline(&pasted.document), r#"note(line(icon() "" "a"))"#);
    assert_eq!(pasted.repairs, [Repair::MovedPastEmptySpans { side: Side::Before }]);
}

#[test]
fn a_copied_word_is_blended_into_my_sentence() {
    let mut note = Note::new("Hi", vec![paragraph("Hello  world")]);
    let blended = note.blend(&rules(), &at(&[1, 0], 6), &[paragraph("big")]).unwrap();
    assert_eq!(outline(&note.document), r#"note(title("Hi") paragraph("Hello " "big" " world"))"#);
    let joined = Repair::Joined { kind: "paragraph".into(), fragment_path: vec![0] };
    assert_eq!(blended.repairs, [joined]);
    assert_eq!(blended.cursor, at(&[1], 2));
    assert_eq!(note.revision, 1);
}

#[test]
fn the_server_is_told_that_a_blank_line_was_used_up() {
    let mut note = Note::new("Hi", vec![block("paragraph", vec![])]);
    let blended = note.blend(&rules(), &at(&[1], 0), &[block("heading", vec![text("H")])]).unwrap();
    assert_eq!(outline(&note.document), r#"note(title("Hi") heading("H"))"#);
    let removed = Repair::Removed { kind: "paragraph".into(), document_path: vec![1] };
    assert_eq!(blended.repairs, [removed]);
}

#[test]
fn the_server_is_told_which_pasted_blank_lines_were_left_out() {
    let mut note = Note::new("Hi", vec![paragraph("Hello  world")]);
    let fragment = [block("paragraph", vec![]), paragraph("big"), paragraph("")];
    let blended = note.blend(&rules(), &at(&[1, 0], 6), &fragment).unwrap();
    assert_eq!(outline(&note.document), r#"note(title("Hi") paragraph("Hello " "big" " world"))"#);
    let left_out = |index| Repair::LeftOut { kind: "paragraph".into(), fragment_path: vec![index] };
    let joined = Repair::Joined { kind: "paragraph".into(), fragment_path: vec![1] };
    assert_eq!(blended.repairs, [left_out(0), joined, left_out(2)]);
}

fn captioned_picture() -> Note {
    let caption = block("caption", vec![text("ab")]);
    Note::new("Team", vec![block("figure", vec![block("image", vec![]), caption])])
}

#[test]
fn a_picture_in_a_caption_changes_nothing() {
    let mut note = captioned_picture();
    let outcome = note.paste(&rules(), &at(&[1, 1, 0], 1), &[text("x"), block("image", vec![])]);
    let Err(stet::Error::Failed(refusal)) = outcome else { panic!("expected a refusal") };
    assert_eq!(refusal.to_string(), "there's no place for the fragment's node at [1]");
    assert_eq!(note, captioned_picture());
}

#[test]
fn threads_share_the_rules_as_they_paste_headings_into_captions() {
    let rules = &rules();
    std::thread::scope(|scope| {
        for author in 0..8 {
            scope.spawn(move || {
                for round in 0..100 {
                    let words = format!("{author}.{round}");
                    let heading = block("heading", vec![text(&words)]);
                    let mut note = captioned_picture();
                    let pasted = note.paste(rules, &at(&[1, 1, 0], 1), &[heading]).unwrap();
                    let repair =
                        Repair::Unwrapped { kind: "heading".into(), fragment_path: vec![0] };
                    assert_eq!(pasted.repairs, [repair]);
                    assert!(outline(&note.document).contains(&format!(r#"("a" "{words}" "b")"#)));
                }
            });
        }
    });
}

fn assert_readme_shows_output_of(program: &str) {
    let output = std::process::Command::new(program).output().unwrap();
    let printed = String::from_utf8(output.stdout).unwrap();
    assert!(output.status.success());
    assert!(README.contains(&format!("```text\n{printed}```")));
}

#[test]
fn the_demo_prints_what_the_readme_shows() {
    assert_readme_shows_output_of(env!("CARGO_BIN_EXE_notes"));
}

#[test]
fn the_readmes_blend_runs_as_shown() {
    let (_heading, source) = include_str!("../src/bin/blend.rs").split_once("\n\n").unwrap();
    assert!(README.contains(&format!("```rust\n{source}```")));
    assert_readme_shows_output_of(env!("CARGO_BIN_EXE_blend"));
}

#[test]
fn loose_text_is_wrapped_in_a_paragraph() {
    let rules = Rules::compile("root note = paragraph*; block paragraph = text*;").unwrap();
    let note = Block::with_defaults("note".into(), vec![]);
    let pasted = paste(&rules, &note, &at(&[], 0), &[text("Hello")]).unwrap();
    let wrapped = Repair::Wrapped { kind: "paragraph".into(), fragment_path: vec![0] };
    assert_eq!(pasted.repairs, [wrapped]);
    assert_eq!(pasted.cursor, at(&[0], 1));
    assert_eq!(rules.find_violation(&pasted.document).unwrap(), None);
}
