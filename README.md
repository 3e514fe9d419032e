# pastefit

When someone pastes a table into a checklist, or a heading into a caption, their note can end up in a shape that the editor can't display. This library stops that. Your Rust server describes once what a note may contain, and then hands over each paste. The library returns a note that the editor can display, with all of the text in order, or else it refuses the paste.

## Blend what a person pastes

A note, or *document*, is a tree of *blocks*, such as paragraphs and checklists, which hold *spans* of text. The *rules* say which blocks may contain which. What's pasted is a list of blocks and spans, called the *fragment*. `blend` fits a fragment in at the cursor, and returns the new document, the new cursor, and a list of the changes that it needed, which are called *repairs*. It never changes what it's given.

This program blends three lines of an email into a checklist whose only task reads "Buy ". The first line joins that task, the blank one is left out, and the last becomes a new task.

```rust
use stet_pastefit::{blend, Block, Node, Position, Rules, Span};

const RULES: &str = "
    root note = (paragraph | checklist)+;
    plain paragraph = text*;
    series checklist = task+;
    block task = paragraph;";

fn block(kind: &str, children: Vec<Node>) -> Node {
    Node::Block(Block::with_defaults(kind.into(), children))
}

fn paragraph(spans: &[&str]) -> Node {
    let spans = spans.iter().map(|&words| Node::Text(Span::with_defaults(words.into())));
    block("paragraph", spans.collect())
}

fn main() -> Result<(), Box<dyn std::error::Error>> {
    let rules = Rules::compile(RULES)?;
    let task = |spans| block("task", vec![paragraph(spans)]);
    let checklist = block("checklist", vec![task(&["Buy "])]);
    let note = Block::with_defaults("note".into(), vec![checklist]);

    // The path leads through the checklist, its task and its paragraph to the text.
    let cursor = Position { path: vec![0, 0, 0, 0], offset: "Buy ".len() };
    let fragment = [paragraph(&["milk"]), paragraph(&[]), paragraph(&["Call Ann"])];
    let blended = blend(&rules, &note, &cursor, &fragment)?;

    let tasks = vec![task(&["Buy ", "milk"]), task(&["Call Ann"])];
    assert_eq!(blended.document.children, [block("checklist", tasks)]);
    for repair in &blended.repairs {
        println!("{repair:?}");
    }
    println!("{:?}", blended.cursor);
    Ok(())
}
```

To run it, give these commands in this folder:

```sh
stet build --lib rust pastefit.stet --cancelable -o dist/rust
cargo run --quiet --manifest-path hosts/rust/Cargo.toml --bin blend
```

It prints the repairs and the new cursor:

```text
Joined { kind: "paragraph", fragment_path: [0] }
LeftOut { kind: "paragraph", fragment_path: [1] }
MovedAfter { kind: "paragraph", document_path: [0, 0, 0] }
MovedAfter { kind: "task", document_path: [0, 0] }
Wrapped { kind: "task", fragment_path: [2] }
Position { path: [0, 1], offset: 1 }
```

In your own crate, add `stet_pastefit = { path = "dist/rust" }` to the dependencies, with the path to that folder.

## What your server has to do

hosts/rust/src/lib.rs shows the part of a server that calls the library.

1. **Compile the rules once.** Threads can share them.
2. **Rename or remove another program's kinds of block, such as `th` and `div`.** The library unwraps a block that the rules don't declare, so a row of `th` becomes one cell. An empty one may be a video or the like, so it refuses the whole paste.
3. **Strip the indentation between blocks.** A space is text and has to survive, so between rows or cells it gets a row or a cell of its own.
4. **Give the cursor as a path of child indexes and an offset.** The offset counts children in a block, and **UTF-8 bytes** in text.
5. **Limit time and memory with `stet::Limits`,** since the library sets no limit on either. Do so too if you compile rules that you didn't write, because a contrived pattern can take exponential time. Blocks that are nested more than about 85 deep are an error, unless you raise `Limits::depth`.
6. **Store and synchronize the new document.** After a refusal, keep the old one. A refusal is `BadPosition`, `InvalidDocument` or `NoFit`, and the last two say where the trouble is.
7. **Give out new ids, if your blocks have them.** Blocks and styles have `attributes`, a string of yours that's carried along and never read. Both halves of a split block have the same attributes, and a new block has none.
8. **Check for a damaged table, if you want to warn the person.** The sign is an `Unwrapped` or a `Wrapped` repair whose `kind` is `table`, `row` or `cell`, and its `fragment_path` says where. If there's none, each cell of a pasted table is still in that table, in its row and its column.

## When to call `paste`

`paste` has the same inputs, outcome and refusals as `blend`. Call it when blocks should stay blocks, as for a template, an import or a block that's dragged. It takes as few blocks apart as it can, keeps the fragment's blank lines, and never removes one of the note's.

| The note | The fragment | `paste` | `blend` |
|-|-|-|-|
| `p("x\|y")` | `p("a")` | `p("x") p("a") p("y")` | `p("x" "a" "y")` |
| `list(item(p("x\|")))` | `p("a") p("b")` | `list(item(p("x") p("a") p("b")))` | `list(item(p("x" "a")) item(p("b")))` |
| `p(\|)` | `heading("H")` | `heading("H") p()` | `heading("H")` |
| `p("x\|y")` | `p("a") p()` | `p("x") p("a") p() p("y")` | `p("x" "a" "y")` |

Without `--bin blend`, the command above pastes a table at the end of a checklist's first task:

```text
title("Offsite")
checklist(task(paragraph("Compare prices")))
table(row(cell(paragraph("Lisbon")) cell(paragraph("€90"))))
checklist(task(paragraph("Book a room")))
MovedAfter { kind: "paragraph", document_path: [1, 0, 0] }
MovedAfter { kind: "task", document_path: [1, 0] }
Split { kind: "checklist", document_path: [1] }
Position { path: [], offset: 3 }
```

## Write rules

```text
styles bold italic link;                  # Declare styles and groups before you use them.
group flow = paragraph | list | figure;

root note = title flow+;                  # The root is the outermost block.
block title = text*;
plain paragraph = text* [bold italic link];   # A plain block is ordinary text. It may have these styles.
series list = item+;                      # A series is a list. Only a blend heeds `plain` and `series`.
block item = paragraph list?;
sealed figure = image caption?;           # A paste inside a sealed block never splits or leaves it.
sealed caption = text* [italic];
block image;                              # A leaf has no children.
firm cell = paragraph+;                   # A firm block is sealed, and is the last to be taken apart.
```

A block's children are a pattern of names, with `|`, `?`, `*`, `+` and parentheses. `text` is one or more spans. *The notes' rules* are the full set in hosts/rust/notes.rules, which has checklists and tables too. A block is *sound* if it and everything in it obey the rules.

## What you can rely on

### Proved

These hold for any rules, document, position and fragment, in each call of `paste` or `blend` that returns a result or a refusal. The claims are in pastefit.stet and src/rules.stet. A *plain insertion* puts the fragment at the position as it is.

- If a plain insertion obeys the rules, that's the result, with no repairs.
- `Rules::find_violation` finds nothing exactly when a document obeys the rules. That covers compiling their patterns, but reading the rules' text is only tested.
- `BadPosition` or `InvalidDocument` is only given if the position or the document is at fault.
- A blend is only refused if the same paste would be. It can still hit a limit on time or memory that the paste wouldn't.

### Checked on every call

A search proposes the repairs, and they're checked as they're carried out. It's proved that a result that gets past those checks keeps the rules below. If a bug made a check fail, the call would end with `Aborted`.

- The result obeys the rules.
- Its text is exactly the text before the position, then the pasted text, then the rest.
- The new cursor is a real position, between the pasted text and the rest.
- No picture, or other leaf that the rules declare, is dropped, repeated or made up.
- Each such leaf keeps its attributes, its place in the text and its side of the cursor. That isn't proved if the position is inside a leaf.
- Nothing changes outside a sealed block that the position is in. That block isn't cut, and the cursor stays in it.
- If there are no repairs, the result is exactly the plain insertion, down to its empty spans.
- The repairs account for how many blocks of each kind are gained or lost.
- If no repair names a kind of block or a style, it's just as it would be in a plain insertion, with its attributes, and on the same side of the cursor. One repair that names `paragraph` takes every paragraph out of this rule. A blend in an entry of a series also takes out that kind of series, since it may step into one with no repair.

### Only tested

**Nothing is proved about which repairs are chosen.** The proofs would allow every paste that needs a repair to be refused. They'd also allow lines to run together, cells to change columns, and a blend to join nothing or keep every blank line.

Random inputs are compared with three slow models in tests/, and examples cover their gaps:

- model.tests checks that a paste of up to 12 nodes does the least harm, and is only refused if it has to be. It shares the search's limits, which NOTES.md lists, but tries any wrappers up to five deep under the notes' rules.
- blend_model.tests checks a blend's three rules. It has no answer where joins or entries come with other repairs, where a line can't join, or for some blank lines among added empty blocks.
- sifting_model.tests checks which blank lines are left out, and which stand for cells. It can't say which lines an unsound block needs, or when they all have to stay.

Other random tests check the rest of NOTES.md's numbered rules, the sign of a damaged table, the effect of empty spans, and a paste's exact cursor, attributes and repairs. Only examples test reading the rules' text, the places that errors name, and the Rust caller.

## What a blend does, in detail

A *line* is a block that may hold text, and is neither inline, as a mention is, nor sealed. It's *blank* if it holds nothing, not even a space. *The cursor's line* directly holds the cursor. The children of a series are *entries*, and *the cursor's entry* is that line's parent, if that's one. Empty spans count as nothing.

If the fragment fits as it is, a blend is just a paste, and keeps its blank lines. Otherwise **the fragment's blank lines are left out first,** at any depth, with each block that this leaves childless.

- If a block has other children left and needs a line among them, as a task with subtasks does, the first blank line that will do stays.
- A sound table arrives whole, with its blank lines, and any other keeps its rows and cells. So a blank line stays where it stands for one, as in a blank `th`. That's unless the table has to be taken apart because the cursor is in a cell or a figure.
- Lines that a blank one parted stay apart.
- In rare cases all the blank lines stay. They do if the rest would be refused, if only they keep two lines apart, or if only they keep a cell in its row and column, as among loose cells or in a torn table.

What's left is blended as if it were the whole fragment. If the cursor has no line, as in a caption, or what's left fits as it is, it's just pasted. So if nothing is left, the cursor's line stays even if it's blank. Otherwise these three rules apply to its outermost nodes, and a paste's repairs do the rest. Where there's no way to follow the first two, it's just a paste too. **Two pasted lines that a paste keeps apart always stay apart,** even if they then don't become entries.

1. **Lines join.** A pasted line can join the cursor's if it's `plain` or of the same kind, and all that it holds can stay there. Its children go in, less any styles that aren't allowed. The cursor's line keeps its kind and attributes, in both halves if it's split.
   - A line that's the whole fragment joins at the cursor.
   - Otherwise the first node joins what's before the cursor, if there's anything there or the cursor's line is blank. The last joins what's after it, if there's anything there.
   - No other pasted node runs into a line that has joined.
   - If the last node joins, the new cursor is just after its children.
2. **Entries go beside the cursor's entry,** if every node is a plain line or a series of the same kind as the one that holds it.
   - Each line that doesn't join gets a new entry of the same kind, with no attributes. Each series gives up its entries, whole.
   - After any joins, they go in front of the cursor's entry if the cursor is at its start, behind it if the cursor is at its end, and else between its halves. If the cursor's line is split, so is its entry.
   - But if that line ends at the cursor, and a series of that kind follows it, they go at the start of that series. So a task keeps its subtasks.
   - A half of the entry whose own lines would all be blank takes the nearest pasted line, even if it has a sublist, unless a series is pasted too.
3. **The cursor's line is used up if it's blank,** and nothing joins it or lands in it. It's removed, with each unsealed block that this leaves childless, unless the note would then break the rules.

## How repairs are chosen

The library searches for the repairs that do the least harm. Each aim here only decides a tie in those above it. NOTES.md lists the few repairs that it doesn't try.

1. Unwrap the fewest firm blocks.
2. Unwrap the fewest pasted blocks, firm or not.
3. Run the fewest lines of text together.
4. Add the fewest blocks, whether wrappers, halves or empty blocks.
5. Avoid nesting, such as a new list inside a list.
6. Stay closest to the cursor.
7. Avoid splitting a block at its very start or end.
8. Wrap in the blocks that the rules mention first.
9. Add the empty blocks that the rules mention first.

An empty block goes where the rules need a child that isn't there, as in a blank cell, or in the second half of a task that's split among its subtasks. It holds only the empty blocks that it needs itself. Text is never made up, and nor is a leaf such as a picture. Styles that aren't allowed where their text lands are then removed. The new cursor is just after what was pasted, and after a bare picture, that's behind its new figure.

A new line starts wherever a pasted block begins or ends that the rules declare and that isn't inline. So `heading("Title") "body"` becomes two paragraphs in a cell. NOTES.md says which blocks are inline. The fragment's first and last lines may still run into the note's own text.

Sealing doesn't keep a pasted block from being unwrapped, so the notes' rules make tables, rows and cells firm. A list, a quote or a heading in a pasted cell then becomes paragraphs in that cell.

## How repairs are reported

Every repair is reported, and the crate's documentation describes each. A `fragment_path`, in a repair or a refusal, counts the fragment as it was given. A `document_path` is in the old document, and a `result_path` is in the **new** one.

- `AddedEmpty` reports each empty block, even one inside another.
- `MovedPastEmptySpans` comes first if the paste went to the other side of empty spans at the cursor. It has `Side::Before` if the paste went in front of them, and `Side::After` if it went behind.
- `DroppedEmptySpan` reports an empty span that was dropped from beside a pasted table's rows or cells.
- Only a blend has the last three. `Joined` reports each line that joins, and each series that gives up its entries. `Removed` reports each block of the note that's removed. `LeftOut` reports each pasted block that's left out, after those inside it.

## Known limits

- A picture or another table inside a cell can cost a table its columns. The paste isn't refused, but the table is cut in two, or a row gets longer. With pictures in cells, a neighboring block can also be pulled into a table.
- The library can't tell a `div` from a `span`. Two unknown blocks side by side start a line, and one beside loose text doesn't. So `span("a") span("b")` is two lines, and `div("a") "b"` is one.
- Unknown blocks inside one paragraph run together, so `paragraph(div("a") div("b"))` reads "ab".
- An unknown block that only holds an empty span, such as `span("")`, gets a cell if it's between two cells. The library can't tell it from a blank `th("")`, and reports the cell as `Wrapped`.
- Under other rules than the notes', a blend only keeps a table's blank cells if they're firm, and it can take apart a table or a figure that a paste keeps whole.
- A block that may hold text but keeps its content in attributes, such as an embed with an optional label, has to be sealed. Otherwise a blend may take it for a blank line.
- Where the rules fix a row's length, a short row's empty cells may go in any column.
- Time grows with the fragment's depth. 10,000 `div`s take 0.9 s in one quote, and 7 s in quotes that are nested 50 deep.

## Time and memory

| The call | Time | Peak memory |
|-|-|-|
| Paste or blend a line into a note of 100,000 | 0.1 s | 100 MB |
| Paste a table of 100,000 cells into a checklist | 0.7 s | 240 MB |
| Paste a table of 10,000 lists and one picture | 4 s | 460 MB |
| Paste 10,000 blocks that need repair into a checklist | 0.9 s | 120 MB |
| Paste those into a list that's nested 11 deep | 9 s | 590 MB |
| Blend those into a blank task | 2.4 s | 230 MB |
| Blend 100,000 paragraphs and their blank lines into a checklist | 0.8 s | 260 MB |
| Refuse the last of 10,000 blocks | 2.2 s | 190 MB |

A repair's cost grows with the fragment's size times the cursor's depth. It also grows with the rules. With eight kinds of box that each need a line of text and can then hold each other, 1,000 lines that need repair take 4 s.

A blend searches again for each fallback that it needs, or has to compare itself with. src/fallbacks.stet shows what's tried, and in what order.
