# Notes

"I" am the person who pastes. *My line* is the line that my cursor is in, and *my entry* is the entry that holds it. README.md defines the other terms.

## Rules that must always hold
Rules 1 to 10 hold for a blend as they do for a paste.

1. A paste never leaves a note that the editor can't display: the result obeys the rules, or the paste is refused and nothing changes.
2. No text is lost, repeated or reordered: the note reads as what was before the cursor, then what I pasted, then what was after it.
3. What already fits is inserted as it is, with no repairs, and a paste that reports no repairs is exactly the plain insertion at my cursor.
4. My cursor ends up at a real place in the note, just after what I pasted.
5. A picture, or any other block that can't have children, is never dropped.
6. A repair never makes up text or a picture, and every block that it adds is reported.
7. No empty block is added that the result would be valid without, whether alone or together with others.
8. Under the notes' rules, a table keeps its shape. Wherever I paste, neither an empty span between its rows or cells, nor leaving out a blank line, moves a pasted cell to another row or column. If I paste into any text outside the title, a table or a figure, however deep the cursor is:
   - A sound table or figure arrives whole.
   - A table keeps every cell in its row and column, even if some cells have no children, and whatever declared blocks they hold, unless one holds a picture or part of another table. (A line break that has children can't be kept or dropped, so rule 5 refuses that paste.)
   - In such a table, no two lines of a cell run together, if each block in the cell is sound in itself.
9. A paste never cuts or leaves a sealed block that my cursor is in.
10. Under the notes' rules, a picture that's accepted can be pasted again at the cursor that I get back, unless I began inside a figure.
11. A blend accepts whatever a paste accepts.
12. Under the notes' rules, sound paragraphs, or a sound series of the same kind, blended into a line of a list or checklist never cut it, nest a new one, or add a blank line that I didn't paste. Sound paragraphs also never add a blank entry, which is one whose own lines are all blank.
13. A blend never runs together two pasted lines that the same paste keeps apart, and leaving out a blank line never runs two pasted lines together.

## Other rules
- A line break that has no place, as in a caption or the middle of a title, refuses the whole paste.
- A pasted block that lacks text or a leaf that it needs, such as a figure's image, is unwrapped.
- Blocks that are unwrapped into one caption run together, with no space added. They stay separate spans.
- A link that isn't allowed where it lands is removed with its address.
- A paste into a broken note is refused, unless inserting the fragment as it is mends the note. A blend is also accepted if what's left without its blank lines mends it.
- The note's own blocks are never unwrapped.
- A split only leaves an empty half if that does less harm than any other repair, and never leaves two.
- Of the blocks that the cursor is at the very end of, only the innermost can be split. So a paste may get a nested wrapper, or go further out, where a copy of an outer one would have done.
- A wrapper counts as nested if one of the note's blocks around it has its kind. Inside a pasted block, only that block counts.
- A block is *inline*, like a line break or a mention, if every block that may hold it allows it between two texts, and the root can't hold it. It's part of a line, so it never keeps two lines apart. Hence a mention that's also allowed where text isn't can be put around a line to part it from the next, and a paragraph that's only ever allowed among text doesn't part two.
- An inline block can be a wrapper, so where a footnote holds paragraphs, one that's pasted into a line becomes a footnote.
- If a heading or the like begins or ends a link, or another inline block that can only hold inline ones, the line is parted outside the link. An inline block that may hold other blocks, such as a footnote, doesn't break the line that it's in, unless it's unwrapped.
- Loose text beside a declared block is a line even if it's blank or empty, so it gets a paragraph. The exception is an empty span beside a row or a cell.
- A *row* or a *cell* is a firm block whose possible parents are all firm, and can't hold text.
- An empty span is dropped if it's beside a row or a cell, even a loose one, or beside an unknown block that holds some. So is one that's beside anything else in a table or a row. One that's alone in its block stays, since `th('')` is a blank cell. Under other rules, they all stay if the paste would be refused without them.
- For each outermost wrapper, only the shortest chains of wrappers are tried, and only one of those that tie. A wrapper may later take a second chain that it couldn't have begun with, as a figure takes a caption, but no third starts inside that. So under other rules than the notes', a paste may get more blocks, be unwrapped or be refused although another chain would have worked. With `section = heading paragraph+`, where both may be empty, three loose lines become three sections.
- An empty block may go in a block of the note that isn't split, as when a list is pasted at the very start of an item.
- An empty block never goes in front of any of the note's nodes that are before the cursor, so under unusual rules a paste may be unwrapped or refused although one there would have helped.
- A tie between wrappers goes to the least sum of their places in the rules, where an empty block counts as the last.
- Where several empty blocks are needed side by side, a tie goes to the kinds that the rules mention earliest on average.
- The rules can't say that a table's rows are equally long, so a paste between two cells can lengthen one row.
- If the cursor is in or beside empty spans, a paste that doesn't fit there goes in front of them all or behind them all, where that does less harm.
- Spans are never merged. A paste in the middle of one divides it, even if the fragment is empty.
- The new cursor is always between a block's children. It stays inside any wrapper around the last pasted node, even a row, unless a block had to be split after that node. Empty blocks that follow don't move it. But it's never left directly in a new wrapper that's sealed, isn't firm and can't hold text itself, such as a figure: it goes just after that (rule 10).

### Blends
- A line only joins if my line, or its half, then obeys the rules with nothing added, and nothing in the pasted line has to be unwrapped. So a paragraph that holds an unknown `span` doesn't join.
- In a fragment of several nodes, a line that joins one side of the cursor is parted from the other side, even if the other nodes come to nothing.
- A pasted series' child that isn't an entry gets a paste's repairs, inside my series. If an entry or a line can't be kept there, or a firm block would be unwrapped, the blend is just a paste.
- If entries would run two lines together that a paste keeps apart (rule 13), no entries are made, but lines still join and my blank line is still used up. If those would too, the blend is just a paste.
- A series only *follows* my line if it's the next node in my entry. Entries go into it even if my line is blank and starts the entry. That move has no repair of its own.
- A pasted line that goes in a blank half of my entry (rule 12) gets no entry of its own. Loose text in that half counts as a line, and a half with neither a line nor a sublist takes none.
- A blank line and the blocks that it leaves childless go together or stay together. A block that's removed isn't also reported as moved past, and a half that would be removed is never split off. An empty block that only the line needed goes with it.
- Where lines join or entries go beside mine, a blend drops the empty spans among the fragment's outermost nodes. With entries, it also drops those in a pasted series, and those beside my line that its entry doesn't need. A blank line that's removed takes its empty spans with it, pasted or not. None of this has a repair, unless the span is beside a row or a cell.

### Blank lines that I blend
- Empty spans beside a block that's left out go with it, with no repair unless they're among rows or cells. A block that was childless to begin with, and isn't a line, isn't left out.
- A block keeps the fewest blank lines that it needs, and only its own children count. A child that will be unwrapped, such as a heading in an item, is taken to supply the line. If it doesn't, an empty one is added.
- A line that a block needs stays even if the block is then unwrapped.
- A sound firm block keeps its blank lines, unless it's a row or a cell of an unsound one. No firm block is left out. Neither holds where the sealed block around my cursor can't hold that kind, as a cell can't hold a table.
- What's in a table or a row but in no cell, such as a `th`, gets a cell. If all of it between two rows or cells would be left out, the first line that a cell can hold stays (rule 8), even at the end of a row, or if the table is then unwrapped.
- A line still ends where a blank one was, so loose text on either side of it becomes two lines. A pasted line that it parts neither joins mine nor becomes an entry. Running the two together counts as one more unwrapped block.
