# Reviews

## 2027-01-08, after "Leave out the blank lines that I blend"

I called the built crate from Rust. I tried the ticket's seven blends, about 120 cases by hand, a note pasted into a note, fragments of up to 200,000 blocks, and nesting past the depth limit. I also tried 450,000 random cases under the notes' rules, and 1.5 million under random rules, each as a paste and as a blend.

No random call aborted, and time grew in step with size. Under the notes' rules, a sound fragment that needed repair always blended as it did with its blank lines taken out by hand, and the repairs' paths led to blocks of the right kinds.

Cases are under the notes' rules, and show a note's body. `|` is the cursor, and P(x) stands for `paragraph('x')`, T(x) for `task(P(x))`, I(x) for `item(P(x))` and C(x) for `cell(P(x))`.

### Bugs

**1. In a list or checklist, a blend runs together the lines inside a pasted paragraph.**

- Input: blend `paragraph(P(milk) paragraph P(eggs) paragraph P(tea))` into `checklist(T(Buy|))`. A server gets that shape from an email's nested `div`s, if it renames them as README.md says to.
- Right: milk, eggs and tea stay three lines. Rule 16 says that leaving out a blank line never runs two together, and README.md that "lines that a blank one parted stay apart". A paste keeps them apart, and so does this blend into `P(Buy|)`.
- Got: `checklist(T(Buy) task(paragraph('milk' 'eggs' 'tea') |))`, which reads "milkeggstea". Both blank lines are reported as left out.
- A list does the same. So does `paragraph('milk' paragraph div('eggs'))`, though `paragraph('milk' paragraph 'eggs')` stays two lines. It happens with no blank line too: `paragraph('Shop:' list(I(milk) I(eggs)))` reads "Shop:milkeggs", where a paste keeps the list whole.

**2. A blend moves a table's cells to the wrong column, after a blank cell of an unknown kind.**

- Input: blend `table(row(th(paragraph) C(Q1)) row(th(P(Lisbon)) C(90)))` into `P(x|)`. That's a table with row headers and a blank corner.
- Right: Q1 stays in the second column, above 90, by rule 9. A paste gives `table(row(cell(paragraph) C(Q1)) row(C(Lisbon) C(90)))`.
- Got: `table(row(C(Q1)) row(C(Lisbon) C(90)))`, with Q1 above Lisbon. No repair names a table, a row or a cell, so README.md's test for a damaged table passes.
- README.md leaves renaming `th` to the server, so the owner may excuse this. But it only warns that a row of them becomes one cell.

**3. Sound paragraphs can still add a blank entry to a list.**

- Input: blend `P(a) P(b)` into `list(item(P(x|) paragraph list(item(paragraph))))`.
- Right: no new blank entry, by rule 15. Without the sublist, b goes in the second half of my item, and there's none.
- Got: `list(item(paragraph('x' 'a')) item(P(b) |) item(paragraph list(item(paragraph))))`. The last item is new, and has no text at any depth.
- With `list(I(s))` as the sublist, there's likewise a new bullet with a blank line, and s moves under it.

### For the owner to decide

These follow the ticket, or are gaps that README.md or NOTES.md names. I saw each one.

- **Under other rules, a blend drops blank cells unless `cell` is firm.** With `sealed` in place of `firm`, the sound `table(row(cell(paragraph) C(Q1)) row(C(Lisbon) C(90)))` loses its corner, and Q1 ends up above Lisbon. README.md's "a sound table arrives whole" doesn't give that condition.
- **A block whose content is in its attributes can count as a blank line.** With `block embed = text*`, where the text is an optional label, a blend leaves out an `embed` with no label, and its address with it.
- **One odd block keeps every blank line in the fragment.** `P(a) paragraph P(b) paragraph heading('x' paragraph span('y'))`, blended into `list(I(Buy|))`, keeps all three.
- **Some blank-looking lines are kept.** `paragraph(line_break)` and `paragraph(span(''))` each still become a task. The first is how many emails write a blank line.
- **A blend can time out where a paste doesn't.** 20,000 paragraphs with a blank line after each, into the middle of a title, took 4 s to paste and 14 s to blend. The sample server allows 10 s. Refusing 2,000 of them and an empty `video`, in a list four deep, took the same.
