# pastefit

A library for a Rust notes server. It compiles rules about which document blocks may contain which, and makes a pasted fragment fit by wrapping, splitting, unwrapping or adding empty blocks. A paste returns a new document, the repairs and the new cursor, or else a refusal. It never changes what it's given. A blend is a paste that also joins the line or the list that the cursor is in.

## Try it

```sh
stet build --lib rust pastefit.stet --cancelable -o dist/rust
cargo run --quiet --manifest-path hosts/rust/Cargo.toml
```

That pastes a table at the end of a checklist's first task:

```text
title("Offsite")
checklist(task(paragraph("Compare prices")))
table(row(cell(paragraph("Lisbon")) cell(paragraph("€90"))))
checklist(task(paragraph("Book a room")))
MovedAfter { kind: "paragraph", document_path: [1, 0, 0] }
MovedAfter { kind: "task", document_path: [1, 0] }
Split { kind: "checklist", document_path: [1] }
Position { path: [], offset: 3 }
```

## Call it

Add `stet_pastefit = { path = "dist/rust" }` to your dependencies.

```rust
use stet_pastefit::{paste, Block, Node, Position, Repair, Rules, Span};

fn main() -> Result<(), Box<dyn std::error::Error>> {
    let rules = Rules::compile("root note = paragraph*; block paragraph = text*;")?;
    let note = Block::with_defaults("note".into(), vec![]);
    let fragment = [Node::Text(Span::with_defaults("Hello".into()))];

    let pasted = paste(&rules, &note, &Position { path: vec![], offset: 0 }, &fragment)?;
    assert_eq!(pasted.repairs, [Repair::Wrapped { kind: "paragraph".into(), fragment_path: vec![0] }]);
    assert_eq!(pasted.cursor, Position { path: vec![0], offset: 1 });
    assert_eq!(rules.find_violation(&pasted.document)?, None);
    Ok(())
}
```

- A position is a path of child indexes, and an offset. In a block that counts children, and in text it counts **UTF-8 bytes**.
- The new cursor is just after what was pasted. After a bare picture, that's behind its new figure.
- Blocks and styles have `attributes`, a string of yours that's carried along and never read.
- Each empty block is reported as `AddedEmpty { kind, result_path }`, even one inside another. Its path is in the **new** document, while the other repairs' paths are in the fragment or the old document.
- If a paste goes to the other side of empty spans at the cursor, its first repair is `MovedPastEmptySpans { side }`. That's `Side::Before` if it went in front of them, and `Side::After` if it went behind.
- An empty span beside a pasted table's rows or cells is dropped, and reported as `DroppedEmptySpan { fragment_path }`.
- A refusal is `BadPosition`, `InvalidDocument` or `NoFit`. The last two say where.
- **Renaming or removing another program's kinds, such as `th` and `div`, is your server's job.** The library unwraps a block that the rules don't declare, so a row of `th` becomes one cell. An empty one may be a video or the like, so it refuses the whole paste.
- Compile the rules once. Threads can share them.

## Paste or blend

`blend` has the same inputs, outcome and refusals as `paste`.

- **Call `blend` when a person pastes at their cursor.** A copied word joins their sentence, lines become tasks in their checklist, their own blank line is used up, and the blank lines that they paste are left out.
- **Call `paste` when blocks should stay blocks,** as for a template, an import or a block that's dragged. It takes as few blocks apart as it can, keeps the fragment's blank lines, and never removes one of the note's.

| The note | The fragment | `paste` | `blend` |
|-|-|-|-|
| `p("x\|y")` | `p("a")` | `p("x") p("a") p("y")` | `p("x" "a" "y")` |
| `list(item(p("x\|")))` | `p("a") p("b")` | `list(item(p("x") p("a") p("b")))` | `list(item(p("x" "a")) item(p("b")))` |
| `p(\|)` | `heading("H")` | `heading("H") p()` | `heading("H")` |
| `p("x\|y")` | `p("a") p()` | `p("x") p("a") p() p("y")` | `p("x" "a" "y")` |

A *line* is a block that may hold text, and is neither inline nor sealed. It's *blank* if it holds nothing, not even a space. *My line* directly holds the cursor. The children of a `series` are *entries*, and *my entry* is my line's parent, if that's one. Empty spans count as nothing.

If the fragment fits as it is, a blend is just a paste, and keeps its blank lines. Otherwise **the fragment's blank lines are left out first,** at any depth, with each block that this leaves childless.

- If a block has other children left and needs a line among them, as a task with subtasks does, the first blank line that will do stays.
- A sound table arrives whole, with its blank lines, and any other keeps its rows and cells. So a blank line stays where it stands for one, as in a blank `th`. That's unless it has to be taken apart because my cursor is in a cell or a figure.
- Lines that a blank one parted stay apart. In the rare case that only the blank lines can do that, or keep a cell in its column, or that the rest would be refused, they all stay.

What's left is blended as if it were the whole fragment. If I have no line, or it fits as it is, it's just pasted. So if nothing is left, my own line stays even if it's blank. Otherwise these rules apply to its outermost nodes, and a paste's repairs do the rest. Where there's no way to follow the first two, it's just a paste too. **Two pasted lines that a paste keeps apart always stay apart,** even if they then don't become entries.

1. **Lines join.** A pasted line can join mine if it's `plain` or of the same kind, and all that it holds can stay in mine. Its children go in, less any styles that aren't allowed. My line keeps its kind and attributes, in both halves if it's split.
   - A line that's the whole fragment joins at the cursor.
   - Otherwise the first node joins what's before the cursor, if there's anything there or my line is blank. The last joins what's after it, if there's anything there.
   - No other pasted node runs into a line that has joined.
2. **Entries go beside mine,** if every node is a plain line or a series of the same kind as mine.
   - Each line that doesn't join gets a new entry of my entry's kind, with no attributes. Each series gives up its entries, whole.
   - After any joins, they go in front of my entry if the cursor is at its start, behind it if the cursor is at its end, and else between its halves. If my line is split, so is my entry.
   - But if my line ends at the cursor, and a series of that kind follows it, they go at the start of that series. So my task keeps its subtasks.
   - A half of my entry whose own lines would all be blank takes the nearest pasted line, even if it has a sublist, unless a series is pasted too.
3. **My blank line is used up,** if nothing joins it or lands in it. It's removed, with each unsealed block that this leaves childless, unless the note would then break the rules.

Each line that joins, and each series that gives up its entries, is reported as `Joined { kind, fragment_path }`. Each block that's removed is reported as `Removed { kind, document_path }`. Each pasted block that's left out is reported as `LeftOut { kind, fragment_path }`, after those inside it. A paste reports none of these. Every `fragment_path`, in a repair or a refusal, counts the fragment as it was given. If the last node is a line that joins, the cursor is just after its children.

## Write rules

```text
styles bold italic link;                  # Declare styles and groups before you use them.
group flow = paragraph | list | figure;

root note = title flow+;                  # The outermost block.
block title = text*;
plain paragraph = text* [bold italic link];   # Ordinary text, and the styles that it may have.
series list = item+;                      # A list. Only a blend tells `plain` or `series` from `block`.
block item = paragraph list?;
sealed figure = image caption?;           # A paste inside a sealed block never splits or leaves it.
sealed caption = text* [italic];
block image;                              # A leaf, which has no children.
firm cell = paragraph+;                   # Sealed, and the last thing to be taken apart when pasted.
```

Children are a pattern of names, with `|`, `?`, `*`, `+` and parentheses. `text` is one or more spans. hosts/rust/notes.rules has checklists and tables too.

## How repairs are chosen

The library searches for the repairs that do the least harm. Each line here only decides a tie in those above it. NOTES.md lists the few repairs that it doesn't try.

1. Unwrap the fewest firm blocks.
2. Unwrap the fewest pasted blocks, firm or not.
3. Run the fewest lines of text together.
4. Add the fewest blocks, whether wrappers, halves or empty blocks.
5. Avoid nesting, such as a new list inside a list.
6. Stay closest to the cursor.
7. Avoid splitting a block at its very start or end.
8. Wrap in the blocks that the rules mention first.
9. Add the empty blocks that the rules mention first.

An empty block goes where the rules need a child that isn't there, as in a blank cell, or in the second half of a task that's split among its subtasks. It has no attributes, and holds only the empty blocks that it needs itself. Text is never made up, and nor is a leaf such as a picture.

Styles that aren't allowed where their text lands are then removed. Every repair is reported.

### Lines

Between two parts of a fragment, a line starts wherever a block begins or ends that the rules declare and that isn't inline. So `heading("Title") "body"` becomes two paragraphs in a cell. NOTES.md says which blocks are inline, such as mentions. The fragment's first and last lines may still join the note's own text.

**The library can't tell a `div` from a `span`.** Two unknown blocks side by side start a line, and one beside loose text doesn't. So `span("a") span("b")` is two lines, and `div("a") "b"` is one.

### Tables

Sealing doesn't keep a pasted block from being unwrapped, so the notes' rules make tables, rows and cells firm. A list, a quote or a heading in a pasted cell then becomes paragraphs in that cell.

**A picture or another table inside a cell can still cost a table its columns.** The paste isn't refused: the table is cut in two, or a row gets longer.

**Strip the indentation between blocks before you paste.** An empty span between rows or cells is dropped, but a space is text and has to survive, so it gets a row or a cell of its own.

A server can tell that a table may be damaged by an `Unwrapped` or a `Wrapped` repair whose `kind` is `table`, `row` or `cell`, and whose `fragment_path` says where. If there's none, each cell of a pasted table is still in that table, in its row and its column.

## Known limits

- Under other rules than the notes', a blend only keeps a table's blank cells if they're firm, and it can take apart a table or a figure that a paste keeps whole.
- Seal a block that may hold text but keeps its content in attributes, such as an embed with an optional label. Otherwise a blend may take it for a blank line.
- Where the rules fix a row's length, a short row's empty cells may go in any column.
- With pictures in cells, a neighboring block can be pulled into a table.
- An unknown block that only holds an empty span, such as `span("")`, gets a cell if it's between two cells. The library can't tell it from a blank `th("")`, and reports it as `Wrapped`.
- Unknown blocks inside one paragraph run together, so `paragraph(div("a") div("b"))` reads "ab".
- Time also grows with the fragment's depth. 10,000 `div`s take 0.9 s in one quote, and 7 s in quotes that are nested 50 deep.

## What's proved

These hold for any rules, document, position and fragment, in each call of `paste` or `blend` that returns a result or a refusal. The claims are on those two, in pastefit.stet, and on `find_violation`, in src/rules.stet. A *plain insertion* puts the fragment at the position as it is.

- If a plain insertion obeys the rules, that's the result, with no repairs.
- `find_violation` finds nothing exactly when a document obeys the rules. That covers compiling their patterns, but reading the rules' text is only tested.
- `BadPosition` or `InvalidDocument` is only given if the position or the document is at fault.
- A blend is only refused if the same paste would be. It can still hit a limit on time or memory that the paste wouldn't.

### Checked on every call

A search proposes the repairs, and they're checked as they're carried out. It's proved that a result that gets past those checks keeps the rules below. If a bug made a check fail, the call would end with `Aborted`.

- The result obeys the rules.
- Its text is exactly the text before the position, then the pasted text, then the rest.
- The new cursor is a real position, between the pasted text and the rest.
- No picture, or other leaf that the rules declare, is dropped, repeated or made up.
- Each such leaf keeps its attributes, its place in the text and its side of the cursor. That isn't proved if the position is inside a leaf.
- Nothing changes outside a sealed block that the position is in. That block isn't cut, and the cursor stays in it.
- If there are no repairs, the result is exactly the plain insertion, down to its empty spans.
- The repairs account for how many blocks of each kind are gained or lost.
- If no repair names a kind of block or a style, it's just as it would be in a plain insertion, with its attributes, and on the same side of the cursor. One repair that names `paragraph` takes every paragraph out of this rule. It also leaves out series of my own kind when I blend in an entry, since a blend may step into one with no repair.

**Nothing is proved about which repairs are chosen.** The proofs would allow every paste that needs a repair to be refused. They'd also allow lines to run together, cells to change columns, and a blend to join nothing or keep every blank line. Those are only tested.

### Only tested

**That repairs are found, and do the least harm.** tests/model.tests tries every series of single edits, and random pastes of up to 12 nodes are compared with it. They have to do the same harm, and be refused only if it finds nothing.

- Under the notes' rules, and under random ones where each kind has one parent, the model may use any wrappers, up to five and three deep. Those random rules never need a third chain of wrappers, which the search doesn't try.
- Under other random rules it only uses the compiled chains of wrappers, as the search does. Those are compared with every chain of up to three.
- The model shares the search's other limits, which NOTES.md lists.

**By examples, and by random pastes** under the notes' rules and random ones:

- Each repair is true, with its path, and none is missing.
- Blocks and styles of the kinds that repairs name keep their attributes and their places too. A style is removed only if it isn't allowed where its text lands.
- The cursor is exactly after the last pasted node, after a new wrapper that would shut it in, or after a split that has to follow it.
- Under the notes' rules, a picture can be pasted or blended again at the new cursor, unless it began in a figure.
- No empty block can be left out, alone or with others, and no empty span is made up.
- A sound table or figure arrives whole, with any blank cells.
- A table keeps its rows and columns, whatever declared blocks its cells hold, apart from pictures and parts of tables. With those it's still accepted.
- Empty spans beside rows and cells change nothing in a paste or a blend, and each is reported. The repairs tell whether a table was torn, or got another row or cell.
- Pasted lines stay apart, even if they hold blocks such as mentions. Those of a pasted cell do, if each block in it is sound.
- An empty block of an unknown kind isn't dropped.
- Among empty spans, a paste does no more harm than on either side of them, and one repair says which way it went, if it moved.

**That a blend follows its three rules.** tests/blend_model.tests builds the result by hand, and random blends under the notes' rules and random ones have to give the same note, cursor, joins and removals. The model has no answer where joins or entries come with other repairs, or a line is unable to join. It also has none for a blank line among added empty blocks, except under the notes' rules. Examples cover those. Random blends also test that:

- No two lines run together that the same paste keeps apart.
- No empty block can be left out, and the repairs account for each block with its attributes.
- A table keeps its rows and columns among blended lines, or inside a pasted entry.
- Under the notes' rules, sound paragraphs and series never cut my list, nest a new one or add a blank line.
- Empty spans at the cursor or among the outermost nodes don't change a blend that joins something.

**Which blank lines a blend leaves out.** tests/sifting_model.tests works out what's left of a random fragment. The blend has to give the same note, cursor and repairs as a blend of just that, with paths in the whole fragment and a repair for each block that's left out. The model takes the blend's word for which of its own blank lines an unsound block needs. A blend may also keep every blank line among loose cells or in a torn table, where lines run together, or where a blank line is between or inside inline nodes. Examples cover those. Random blends also test that:

- No lines run together that would stay apart if nothing were left out.
- Under the notes' rules, each pasted cell is in the row and column that it would be in if nothing were left out.
- Under the notes' rules, sound paragraphs never add a blank entry to my list.

**By examples alone:** reading the rules' text, the places that errors name, and the Rust caller.

## Size

| A paste of | Time | The process's peak memory |
|-|-|-|
| a heading, into a note of 100,000 paragraphs | 0.1 s | 100 MB |
| a table of 100,000 cells, into a checklist | 0.7 s | 240 MB |
| a table of 100,000 blank cells, among subtasks 38 deep | 0.3 s | 170 MB |
| a table of 10,000 cells that each hold a list of three, into a checklist | 0.1 s | 70 MB |
| the same, with a picture in one more row | 4 s | 460 MB |
| 10,000 blocks that each need repair, into a checklist | 0.9 s | 120 MB |
| the same, into a list that's nested 11 deep | 9 s | 590 MB |
| 10,000 blocks, into a checklist, refused at the last | 2.2 s | 190 MB |

| A blend of | Time | The process's peak memory |
|-|-|-|
| a paragraph, into a note of 100,000 | 0.1 s | 100 MB |
| 100,000 paragraphs, into a checklist | 0.6 s | 220 MB |
| the same, with a blank line after each | 0.8 s | 260 MB |
| a checklist of 100,000 tasks, into a blank task | 1.1 s | 210 MB |
| 10,000 blocks that each need repair, into a blank task | 2.4 s | 230 MB |

A blend that turns out to be just a paste may search twice. So may one that runs lines together, to see whether a paste would. One that leaves out blank lines may do all its searching again with them, if the rest is refused, runs lines together, or has loose cells or a torn table. A repair's cost grows with the fragment's size times the cursor's depth. It also grows with the rules: with eight kinds of box that each need a line of text and can then hold each other, 1,000 lines that need repair take 4 s. The library sets no limit on time or memory, so a server should set its own with `stet::Limits`, as hosts/rust/src/lib.rs does. Use those too if you compile rules that you didn't write, since a contrived pattern can take exponential time. Blocks nested more than about 85 deep are an error, unless you raise `Limits::depth`.
