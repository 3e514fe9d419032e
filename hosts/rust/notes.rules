# The rules of a shared note.
styles bold italic code link;

group inline = text | line_break;
group flow = paragraph | heading | checklist | list | table | figure | quote | code_block;

root note = title flow+;
block title = text*;

plain paragraph = inline* [bold italic code link];
block heading = text* [italic code];
block code_block = text*;
block quote = flow+;
block line_break;

series checklist = task+;
block task = paragraph checklist?;
series list = item+;
block item = paragraph (paragraph | list)*;

firm table = row+;
firm row = cell+;
firm cell = paragraph+;

sealed figure = image caption?;
sealed caption = text* [italic link];
block image;
