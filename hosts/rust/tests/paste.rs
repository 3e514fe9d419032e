use notes::{block, outline, paragraph, text, Note, NOTE_RULES};
use stet_pastefit::{stet, Position, Problem, Refusal, Rules};

fn rules() -> Rules {
    Rules::compile(NOTE_RULES).unwrap()
}

fn at(path: &[usize], offset: usize) -> Position {
    Position { path: path.to_vec(), offset }
}

#[test]
fn text_is_pasted_between_characters() {
    let mut note = Note::new("Menu", vec![paragraph("café!")]);
    let pasted = note.paste(&rules(), &at(&[1, 0], 5), &[text(" ☕")]).unwrap();
    assert_eq!(outline(&note.document), r#"note(title("Menu") paragraph("café" " ☕" "!"))"#);
    assert_eq!(pasted.cursor, at(&[1], 2));
    assert_eq!(note.revision, 1);
}

#[test]
fn a_position_inside_a_character_changes_nothing() {
    let mut note = Note::new("Menu", vec![paragraph("café!")]);
    let before = note.clone();
    let outcome = note.paste(&rules(), &at(&[1, 0], 4), &[text("x")]);
    assert!(matches!(outcome, Err(stet::Error::Failed(Refusal::BadPosition))));
    assert_eq!(note, before);
}

#[test]
fn a_broken_note_is_found() {
    let note = Note::new("Old", vec![block("checklist", vec![paragraph("stray")])]);
    let violation = rules().find_violation(&note.document).unwrap().unwrap();
    assert_eq!(violation.path, [1, 0]);
    assert_eq!(violation.problem, Problem::Misplaced("paragraph".into()));
}

#[test]
fn a_mistake_in_the_rules_is_located() {
    let Err(stet::Error::Failed(error)) = Rules::compile("root note = pargraph+;") else {
        panic!("expected an error in the rules");
    };
    assert_eq!(error.to_string(), "line 1, column 13: `pargraph` is never declared");
}
