# Notes

## Open questions
- **May a repair add text?** Two paragraphs or cells that are unwrapped into one caption run together, so "1" and "2" read as "12". The spec names only wrapping, splitting and unwrapping, so no space is added. They stay separate spans, and get separate blocks wherever the rules allow.
- **May a style be removed?** Bold text that lands where bold isn't allowed loses the style, and that's reported as a repair. So does a link, with its address. The other choice was to refuse the paste.
- **What about notes that are already broken?** A paste into one is refused, with the place that's wrong, unless inserting the fragment as it is makes the note valid.

## Rules that must always hold
1. A paste never leaves a note that the editor can't display: the result obeys the rules, or the paste is refused and nothing changes.
2. No text is lost, repeated or reordered: the note reads as what was before the cursor, then what I pasted, then what was after it.
3. What already fits is inserted as it is, with no repairs.
4. My cursor ends up at a real place in the note, just after what I pasted.
5. A picture, or any other block that can't have children, is never dropped.

## Other rules
- A pasted block of an unknown kind is unwrapped. If it's empty it may be a video or the like, so the paste is refused.
- A missing child, such as a figure's image, is never made up. The pasted block that lacks it is unwrapped.
- The note's own blocks are never removed or unwrapped, not even an empty paragraph at the cursor.
- Both halves of a split block have its attributes, so a server that keeps ids there has to give the second half a new one. A wrapper has no attributes.
- A split only leaves an empty half if that does less harm than any other repair, and never leaves two.
- Only the shortest chains of wrappers are tried, so under unusual rules a paste may be unwrapped or refused although a longer chain would have worked.
- The rules can't say that a table's rows are equally long, so a paste between two cells can lengthen one row.
- Spans are never merged. A paste in the middle of one divides it, even if the fragment is empty.
- The new cursor is always between a block's children. It stays inside any wrapper around the last pasted node, unless a block had to be split after that node.
