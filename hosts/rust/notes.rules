# The rules of a shared note.
styles bold italic code link;

group inline = text | line_break;
group flow = paragraph | heading | checklist | list | table | figure | quote | code_block;

root note = title flow+;
block title = text*;

block paragraph = inline* [bold italic code link];
block heading = text* [italic code];
block code_block = text*;
block quote = flow+;
block line_break;

block checklist = task+;
block task = paragraph checklist?;
block list = item+;
block item = paragraph (paragraph | list)*;

firm table = row+;
firm row = cell+;
firm cell = paragraph+;

sealed figure = image caption?;
sealed caption = text* [italic link];
block image;
