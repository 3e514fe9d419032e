# Reviews

## 2027-01-08, after "Leave out the blank lines that I blend"

I called the built crate from Rust. I tried the ticket's seven blends, about 120 cases by hand, a note pasted into a note, fragments of up to 200,000 blocks, and nesting past the depth limit. I also tried 450,000 random cases under the notes' rules, and 1.5 million under random rules, each as a paste and as a blend.

No random call aborted, and time grew in step with size. Under the notes' rules, a sound fragment that needed repair always blended as it did with its blank lines taken out by hand, and the repairs' paths led to blocks of the right kinds.

Cases are under the notes' rules, and show a note's body. `|` is the cursor, and P(x) stands for `paragraph('x')`, T(x) for `task(P(x))`, I(x) for `item(P(x))` and C(x) for `cell(P(x))`.

### Bugs

**1. In a list or checklist, a blend runs together the lines inside a pasted paragraph.**

- Input: blend `paragraph(P(milk) paragraph P(eggs) paragraph P(tea))` into `checklist(T(Buy|))`. A server gets that shape from an email's nested `div`s, if it renames them as README.md says to.
- Right: milk, eggs and tea stay three lines. Rule 16 says that leaving out a blank line never runs two together, and README.md that "lines that a blank one parted stay apart". A paste keeps them apart, and so does this blend into `P(Buy|)`.
- Got: `checklist(T(Buy) task(paragraph('milk' 'eggs' 'tea') |))`, which reads "milkeggstea". Both blank lines are reported as left out.
- A list does the same. So does `paragraph('milk' paragraph div('eggs'))`, though `paragraph('milk' paragraph 'eggs')` stays two lines. It happens with no blank line too: `paragraph('Shop:' list(I(milk) I(eggs)))` reads "Shop:milkeggs", where a paste keeps the list whole.

**2. A blend moves a table's cells to the wrong column, after a blank cell of an unknown kind.**

- Input: blend `table(row(th(paragraph) C(Q1)) row(th(P(Lisbon)) C(90)))` into `P(x|)`. That's a table with row headers and a blank corner.
- Right: Q1 stays in the second column, above 90, by rule 9. A paste gives `table(row(cell(paragraph) C(Q1)) row(C(Lisbon) C(90)))`.
- Got: `table(row(C(Q1)) row(C(Lisbon) C(90)))`, with Q1 above Lisbon. No repair names a table, a row or a cell, so README.md's test for a damaged table passes.
- README.md leaves renaming `th` to the server, so the owner may excuse this. But it only warns that a row of them becomes one cell.

**3. Sound paragraphs can still add a blank entry to a list.**

- Input: blend `P(a) P(b)` into `list(item(P(x|) paragraph list(item(paragraph))))`.
- Right: no new blank entry, by rule 15. Without the sublist, b goes in the second half of my item, and there's none.
- Got: `list(item(paragraph('x' 'a')) item(P(b) |) item(paragraph list(item(paragraph))))`. The last item is new, and has no text at any depth.
- With `list(I(s))` as the sublist, there's likewise a new bullet with a blank line, and s moves under it.

### For the owner to decide

These follow the ticket, or are gaps that README.md or NOTES.md names. I saw each one.

- **Under other rules, a blend drops blank cells unless `cell` is firm.** With `sealed` in place of `firm`, the sound `table(row(cell(paragraph) C(Q1)) row(C(Lisbon) C(90)))` loses its corner, and Q1 ends up above Lisbon. README.md's "a sound table arrives whole" doesn't give that condition.
- **A block whose content is in its attributes can count as a blank line.** With `block embed = text*`, where the text is an optional label, a blend leaves out an `embed` with no label, and its address with it.
- **One odd block keeps every blank line in the fragment.** `P(a) paragraph P(b) paragraph heading('x' paragraph span('y'))`, blended into `list(I(Buy|))`, keeps all three.
- **Some blank-looking lines are kept.** `paragraph(line_break)` and `paragraph(span(''))` each still become a task. The first is how many emails write a blank line.
- **A blend can time out where a paste doesn't.** 20,000 paragraphs with a blank line after each, into the middle of a title, took 4 s to paste and 14 s to blend. The sample server allows 10 s. Refusing 2,000 of them and an empty `video`, in a list four deep, took the same.

## 2027-01-08, a second review of the same code

I looked where the first didn't: at pastes as well as blends, rules that differ from the notes' by a line or two, the rules' text, and the Rust boundary. I tried about 150 cases by hand, 800,000 random ones under the notes' rules, and 560,000 under 26 small changes to them, each as a paste and as a blend. I also tried odd and mistaken rules, up to 1,000 kinds of block, absurd positions, results past the depth limit, and 14 shapes of large fragment.

No random call aborted. Four threads shared one `Rules` while two of them kept hitting a limit on time or memory. The other two always got the right answer, and stopped calls leaked no memory.

Cases are written as above. Bugs 5 to 7 each change one line of hosts/rust/notes.rules, and the other cases use it as it is.

### Bugs

**4. An empty span or a space between two cells moves the later cells one column right.**

- Input: paste or blend `table(row(C(Item) C(Price)) row(C(Tea) '' C(4)))` into `P(x|)`.
- Right: 4 stays under Price. Rule 9 only excepts a picture or part of another table, and README.md says that in a blend "empty spans count as nothing".
- Got: `table(row(C(Item) C(Price)) row(C(Tea) cell(paragraph('')) C(4)))`, with 4 in a third column. The new cell is reported as `Wrapped`, and nothing as `Unwrapped`, so README.md's test for a damaged table passes.
- `' '` does the same, and either one between two rows becomes a row. Indented HTML has such text between its cells. NOTES.md says that loose text gets a paragraph, but nothing warns that it costs a table its columns, or tells a server to remove it.

**5. Where tasks can't have subtasks, a blend runs a pasted task and its subtasks into one line.**

- Input: with `block task = paragraph;`, blend `checklist(task(P(Trip) checklist(T(Visa) T(Hotel))))` into `checklist(T(Buy|))`.
- Right: three lines. A paste gives `checklist(T(Buy)) P(Trip) checklist(T(Visa) T(Hotel)) |`, with two blocks unwrapped.
- Got: `checklist(T(Buy) task(paragraph('Trip' 'Visa' 'Hotel')) |)`, which reads "TripVisaHotel", with six unwrapped.
- `checklist(task(P(milk) paragraph P(eggs)))` likewise reads "milkeggs", and its blank line is reported as left out, against rule 16. This is like bug 1, but no paragraph here holds a block.

**6. Where paragraphs need text, a blend tears a sound table that a paste keeps whole.**

- Input: with `inline+` in place of the paragraph's `inline*`, blend `table(row(C(Lisbon) C(90))) P(Book)` into `checklist(task(P(Trip) checklist(T(|Hotel))))`.
- Right: the table arrives whole. README.md says that it does unless my cursor is in a cell or a figure, and that firm blocks are the last to be taken apart. A paste gives `checklist(T(Trip)) table(row(C(Lisbon) C(90))) checklist(task(P(Book) | checklist(T(Hotel))))`.
- Got: `checklist(T(Trip)) table(row(C(Lisbon))) checklist(task(P(90) checklist(task(paragraph('Book' | 'Hotel')))))`. The price is now a task, with my Hotel as its subtask. The table, its row and that cell are reported as unwrapped.
- A figure's caption becomes a task in the same way.
- Under these rules a blend also drops the first cell of `row(cell(heading('')) C(Q1))`, in a table that's blended into `P(x|)`. A paste keeps it.

**7. Where the rules fix a row's length, a short row's values are scattered among the columns.**

- Input: with `firm row = cell cell cell;`, paste or blend `table(row(C(Item) C(Qty) C(Price)) row(C(Tea) C(2)))` into `P(x|)`.
- Right: the empty cell goes last, so 2 stays under Qty. README.md's order of harm leaves this a tie, and rule 9 is about the notes' rules, but no owner would want a quantity to turn into a price.
- Got: `row(C(Tea) cell(paragraph) C(2))`. Nothing is reported as unwrapped.
- It has no pattern that a server could allow for. A row's only cell ends up first of three columns, but last of two or of five. Three cells of five end up in columns 1, 2 and 4.

### For the owner to decide

These follow README.md or NOTES.md, or are gaps that they name. I saw each one.

- **A picture can't be pasted twice in a row.** `image` into `P(x|y)` leaves the cursor in the new wrapper, as `figure(image |)`. There a second `image` is refused, and `table(row(C(Tea) C(4)))` becomes the caption "Tea4". After `image caption('Map')`, even one letter is refused at the returned cursor.
- **Pictures in cells can pull other blocks into a table.** `table(row(C(Tea) cell(image) C(4))) P(Drinks) table(row(C(Jam) cell(image) C(6)))` gives, between the two pictures, `table(row(C(4) C(Drinks) C(Jam)))`. That row mixes two tables and the paragraph between them. README.md only warns of a cut table or a longer row.
- **Spaces between pasted paragraphs turn off rule 14.** `P(milk) ' ' P(eggs) ' ' P(tea)`, blended into `checklist(T(Buy|) T(z))`, cuts the checklist, makes no new task, and adds two paragraphs that look blank. As in bug 4, indented HTML has that shape.
- **Even a paste runs together the unknown blocks inside a paragraph.** `paragraph(div('milk') div('eggs'))` reads "milkeggs", since keeping the paragraph comes first. README.md says that two such blocks start a line.
- **Time also grows with the fragment's own depth,** which README.md doesn't say. 10,000 `div`s took 0.8 s to paste in one quote, 2 s as a thread of replies 10 quotes deep, and 8 s at 50 deep. Refusing 10,000 paragraphs and an empty `video` took 14 s at 50 deep. The sample server allows 10 s.
