# pastefit

A library for a Rust notes server. It compiles rules about which document blocks may contain which, and makes a pasted fragment fit by wrapping, splitting or unwrapping. A paste returns a new document, the repairs and the new cursor, or else a refusal. It never changes what it's given.

## Try it

    stet build --lib rust pastefit.stet --cancelable -o dist/rust
    cargo run --quiet --manifest-path hosts/rust/Cargo.toml

That pastes a table at the end of a checklist's first task:

```text
title("Offsite")
checklist(task(paragraph("Compare prices")))
table(row(cell(paragraph("Lisbon")) cell(paragraph("€90"))))
checklist(task(paragraph("Book a room")))
MovedAfter { kind: "paragraph", document_path: [1, 0, 0] }
MovedAfter { kind: "task", document_path: [1, 0] }
Split { kind: "checklist", document_path: [1] }
Position { path: [], offset: 3 }
```
