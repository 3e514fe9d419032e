import ./src/notation { compiled, note_rules, note_source, read_block }
import ./tests/examples { cell, note_of, outcome_under, pasted, pasted_under, repairs_for }

test "a fragment that fits is inserted as it is" {
  expect pasted("paragraph('a|b'.link#x)", "'c'.bold line_break")
    == "paragraph('a'.link#x 'c'.bold line_break | 'b'.link#x)"
  expect pasted("paragraph#1 | paragraph#2", "heading#3('a') figure(image#cat)")
    == "paragraph#1 heading#3('a') figure(image#cat) | paragraph#2"
  expect pasted("paragraph('a' |)", "") == "paragraph('a' |)"
}

test "pasting at either end of a span leaves no empty one" {
  expect pasted("paragraph('|é')", "'x'") == "paragraph('x' | 'é')"
  expect pasted("paragraph('é|')", "'x'") == "paragraph('é' 'x' |)"
}

test "a position that the document doesn't have is refused" {
  position = each(
    Position { path: [], offset: 3 },
    Position { path: [2], offset: 0 },
    Position { path: [1, 0], offset: 1 },
    Position { path: [1, 0], offset: 3 },
    Position { path: [1, 0, 0], offset: 0 },
  )
  original = read_block("note(title paragraph('é'))")
  expect paste(note_rules(), original, position, []) fails :bad_position
}

test "a broken note is refused, unless the fragment is just what it lacks" {
  expect pasted("checklist paragraph(|)", "'a'") fails :invalid_document(Violation {
    path: [1],
    problem: :incomplete("checklist"),
  })

  expect pasted("checklist(|)", "task(paragraph)") == "checklist(task(paragraph) |)"
}

test "a heading that's pasted into a caption is unwrapped" {
  body = "figure(image caption('a|b'))"
  expect pasted(body, "heading#2('x'.italic)") == "figure(image caption('a' 'x'.italic | 'b'))"
  expect repairs_for(:paste, body, "heading#2('x'.italic)") == [:unwrapped("heading", [0])]
}

test "text between blocks is wrapped, and the cursor stays with it" {
  expect pasted("| heading", "'a' line_break 'b'") == "paragraph('a' line_break 'b' |) heading"
  expect repairs_for(:paste, "| heading", "'a' line_break 'b'") == [:wrapped("paragraph", [0])]
}

test "loose cells and rows share one table" {
  fragment = "cell(paragraph) cell(paragraph) row(cell(paragraph)) heading"
  expect pasted("paragraph |", fragment)
    == "paragraph table(row(cell(paragraph) cell(paragraph)) row(cell(paragraph))) heading |"
  expect repairs_for(:paste, "paragraph |", fragment)
    == [:wrapped("table", [0]), :wrapped("row", [0])]
}

test "only the styles that aren't allowed are removed" {
  expect pasted("heading(|)", "'a' 'b'.bold.italic.link#x") == "heading('a' 'b'.italic |)"
  expect repairs_for(:paste, "heading(|)", "'a' 'b'.bold.italic.link#x")
    == [:unstyled("bold", [1]), :unstyled("link", [1])]
}

test "the inside of a pasted block is repaired too" {
  fragment = "figure#1(image caption(heading('a'))) checklist#2('b')"
  expect pasted("paragraph |", fragment)
    == "paragraph figure#1(image caption('a')) checklist#2(task(paragraph('b'))) |"
  expect repairs_for(:paste, "paragraph |", fragment)
    == [:unwrapped("heading", [0, 1, 0]), :wrapped("task", [1, 0]), :wrapped("paragraph", [1, 0])]
}

test "a block is unwrapped if it's unknown, or lacks a child that can't be made up" {
  expect pasted("paragraph(|)", "div(span('a'))") == "paragraph('a' |)"
  expect pasted("paragraph(|)", "figure(caption('a'))") == "paragraph('a' |)"
  expect pasted("paragraph(|)", "figure(caption('a')) checklist")
    == "paragraph('a') checklist(task(paragraph)) |"
}

test "a leaf is never dropped" {
  leaf = each("image", "image('alt')", "line_break", "video")
  expect pasted("figure(image caption(|))", "'a' {leaf}") fails :no_fit([1])
}

const grid = "table(row(cell(paragraph('x'))))"

test "a table that's pasted into a checklist splits it" {
  body = "checklist#1(task#done(paragraph('a|b')) task(paragraph('c')))"
  expect pasted(body, grid)
    == "checklist#1(task#done(paragraph('a'))) {grid} | "
      + "checklist#1(task#done(paragraph('b')) task(paragraph('c')))"
  expect repairs_for(:paste, body, grid)
    == [:split("paragraph", [1, 0, 0]), :split("task", [1, 0]), :split("checklist", [1])]
}

test "a block isn't split at its start or its end" {
  expect pasted("paragraph('|a')", grid) == "{grid} | paragraph('a')"
  expect repairs_for(:paste, "paragraph('|a')", grid) == [:moved_before("paragraph", [1])]

  body = "checklist(task(paragraph('a|')) task(paragraph('b')))"
  expect pasted(body, grid)
    == "checklist(task(paragraph('a'))) {grid} | checklist(task(paragraph('b')))"
  expect repairs_for(:paste, body, grid) == [
    :moved_after("paragraph", [1, 0, 0]),
    :moved_after("task", [1, 0]),
    :split("checklist", [1]),
  ]
}

test "an empty block at the cursor is kept, and isn't doubled" {
  expect pasted("paragraph#1(|)", grid) == "{grid} | paragraph#1"
}

test "a split goes no further out than it has to" {
  expect pasted("quote(paragraph('a|b'))", grid) == "quote(paragraph('a') {grid} | paragraph('b'))"
}

test "text at the ends of a fragment goes into the halves" {
  expect pasted("heading('a|b')", "'1' {grid} '2' {grid} '3'")
    == "heading('a' '1') {grid} paragraph('2') {grid} heading('3' | 'b')"
}

test "an empty half is made if the rules need one" {
  expect pasted("list(item(paragraph('a|') list(item(paragraph('b')))))", grid)
    == "list(item(paragraph('a'))) {grid} | list(item(paragraph list(item(paragraph('b')))))"
}

test "a block isn't split if there can't be two of it" {
  expect pasted_under(note_rules(), "note(title('a|b') paragraph)", grid)
    == "note(title('a' 'x' | 'b') paragraph)"
}

test "a paste stays inside a sealed block" {
  expect pasted("table(row(cell(paragraph('a|'))))", grid)
    == "table(row(cell(paragraph('a') paragraph('x') |)))"
}

test "a pasted block can complete the second half" {
  sections = compiled("root r = section+; block section = h p*; block h = text; block p = text;")
  expect pasted_under(sections, "r(section(h('a') | p('b')))", "h('1') h('2')")
    == "r(section(h('a')) section(h('1')) section(h('2') | p('b')))"
}

test "a block is split after the fragment if its other children can't follow" {
  pairs = compiled("root r = pair+; block pair = a | a? b; block a; block b;")
  expect pasted_under(pairs, "r(pair(a | b#old))", "b#new") == "r(pair(a b#new) | pair(b#old))"
}

test "text that follows a block gets a wrapper, and not a copy of the block that was left" {
  expect pasted("heading#1('a|')", "{grid} 'b'") == "heading#1('a') {grid} paragraph('b' |)"
}

test "unwrapped blocks keep their own lines where the rules allow it" {
  headings = "heading('1') heading('2') heading('3')"
  expect pasted("table(row(cell(paragraph('a|b'))))", headings)
    == "table(row(cell(paragraph('a' '1') paragraph('2') paragraph('3' | 'b'))))"
  expect pasted("figure(image caption(|))", headings) == "figure(image caption('1' '2' '3' |))"
}

test "unwrapping a block in the middle of a line doesn't break the line" {
  expect pasted("paragraph(|)", "'1' span('2') '3'") == "paragraph('1' '2' '3' |)"
}

test "an item that's pasted into a list goes beside mine, and doesn't start a list inside it" {
  expect pasted("list(item(paragraph('a|b')))", "item(paragraph('x'))")
    == "list(item(paragraph('a')) item(paragraph('x')) | item(paragraph('b')))"
}

test "a paragraph between two tasks becomes a task" {
  expect pasted("checklist(task(paragraph) | task(paragraph))", "paragraph('x')")
    == "checklist(task(paragraph) task(paragraph('x') |) task(paragraph))"
}

test "a leaf is never split into two copies" {
  framed = compiled("root r = image (text image)?; block image;")
  expect pasted_under(framed, "r(image(|))", "'a'") fails :no_fit([])
}

const tea = "table(row(cell(paragraph('Tea')) cell#e cell(paragraph('4'))))"

test "a blank cell keeps its column" {
  expect pasted("paragraph('x') |", tea)
    == "paragraph('x') table(row(cell(paragraph('Tea')) cell#e(paragraph) cell(paragraph('4')))) |"
  expect repairs_for(:paste, "paragraph('x') |", tea) == [:added_empty("paragraph", [2, 0, 1, 0])]
}

test "an empty block holds the empty blocks that it needs, and each is reported" {
  expect pasted("paragraph('x') |", "checklist#c")
    == "paragraph('x') checklist#c(task(paragraph)) |"
  expect repairs_for(:paste, "paragraph('x') |", "checklist#c")
    == [:added_empty("task", [2, 0]), :added_empty("paragraph", [2, 0, 0])]
}

test "a pasted block gets empty blocks before, between and after its children" {
  cards = compiled("root r = card*; block card = p x p x p; block p = text*; block x;")
  expect pasted_under(cards, "r(|)", "card(x x)") == "r(card(p x p x p) |)"
}

test "an empty block is added early if a later child needs it" {
  cards = compiled("root r = card*; block card = x | p x x; block p = text*; block x;")
  expect pasted_under(cards, "r(|)", "card(x x)") == "r(card(p x x) |)"
}

test "a wrapper begins with an empty block only if a later node needs that" {
  cards = compiled("root r = card?; block card = x | p x x; block p = text*; block x;")
  expect pasted_under(cards, "r(|)", "x") == "r(card(x |))"
  expect pasted_under(cards, "r(|)", "x x") == "r(card(p x x |))"
}

test "a wrapper gets the children that it lacks, after the cursor" {
  glossary =
    compiled("root r = entry*; block entry = term sense; block term = text; block sense = text*;")
  outcome = outcome_under(:paste, glossary, "r(|)", "'a'")
  expect note_of(outcome) == "r(entry(term('a' |) sense))"
  expect outcome.repairs
    == [:wrapped("entry", [0]), :wrapped("term", [0]), :added_empty("sense", [0, 1])]
}

test "a wrapper gets the children that have to come first" {
  subtasks = "checklist#2(task(paragraph('a')))"
  expect pasted("paragraph |", "checklist#1({subtasks})")
    == "paragraph checklist#1(task(paragraph {subtasks})) |"
  expect repairs_for(:paste, "paragraph |", "checklist#1({subtasks})")
    == [:wrapped("task", [0, 0]), :added_empty("paragraph", [2, 0, 0])]
}

test "no empty block is added just to keep two lines apart" {
  spaced = compiled("root r = box*; block box = text (gap text)?; block gap = x*; block x;")
  expect pasted_under(spaced, "r(|)", "box(div('1') div('2'))") == "r(box('1' '2') |)"
}

test "a node goes into a block that's needed, and not beside an empty one" {
  folds = compiled("root r = fold*; block fold = summary text*; block summary = text*;")
  expect pasted_under(folds, "r(|)", "fold('a')") == "r(fold(summary('a')) |)"
}

const trip = "checklist(task#t(paragraph('Trip') "
  + "checklist(task(paragraph('Flights|')) task(paragraph('Hotel')))))"

const trip_head = "checklist(task#t(paragraph('Trip') checklist(task(paragraph('Flights')))))"
const trip_tail = "checklist(task#t(paragraph checklist(task(paragraph('Hotel')))))"
const prices = "table(row(cell(paragraph('Lisbon')) cell(paragraph('90'))))"

test "a table or a figure that's pasted among subtasks arrives whole" {
  whole = each(prices, "figure(image#map)", "figure(image#map caption('Route'))")
  expect pasted(trip, whole) == "{trip_head} {whole} | {trip_tail}"
  expect repairs_for(:paste, trip, whole) == [
    :moved_after("paragraph", [1, 0, 1, 0, 0]),
    :moved_after("task", [1, 0, 1, 0]),
    :split("checklist", [1, 0, 1]),
    :split("task", [1, 0]),
    :split("checklist", [1]),
    :added_empty("paragraph", [3, 0, 0]),
  ]
}

test "a table that's pasted into a nested list arrives whole" {
  body = "list(item(paragraph('a') list(item(paragraph('b') list(item(paragraph('c|d')))))))"
  expect pasted(body, prices)
    == "list(item(paragraph('a') list(item(paragraph('b') list(item(paragraph('c'))))))) {prices} | "
      + "list(item(paragraph list(item(paragraph list(item(paragraph('d')))))))"
  expect repairs_for(:paste, body, prices).filter(repair => repair is not :split(_, _))
    == [:added_empty("paragraph", [3, 0, 0]), :added_empty("paragraph", [3, 0, 1, 0, 0])]
}

test "a paragraph that's pasted among subtasks becomes one, with no empty block" {
  expect pasted(trip, "paragraph('Visa')")
    == "checklist(task#t(paragraph('Trip') checklist(task(paragraph('Flights')) "
      + "task(paragraph('Visa') |) task(paragraph('Hotel')))))"
  expect not repairs_for(:paste, trip, "paragraph('Visa')")
    .any(repair => repair is :added_empty(_, _))
}

test "each half of a split block gets the children that it lacks" {
  cards =
    compiled("root r = (card | x)+; block card = e p+ e; block e = text*; block p = text; block x;")
  expect pasted_under(cards, "r(card(e#1 p('a|b') e#2))", "x")
    == "r(card(e#1 p('a') e) x | card(e p('b') e#2))"
}

test "a second half gets empty blocks between and after its own children" {
  cards = compiled("""
    root r = (card | x)+;
    block card = x p y? | p e y e;
    block e = text*; block p = text; block x; block y;
    """)
  outcome = outcome_under(:paste, cards, "r(card(x p('a|b') y))", "x card(x p('1')) '2'")
  expect note_of(outcome) == "r(card(x p('a')) x card(x p('1')) card(p('2' | 'b') e y e))"
  expect outcome.repairs[2..] == [:added_empty("e", [3, 1]), :added_empty("e", [3, 3])]
}

test "a block isn't split if an empty block lets the paste fit inside it" {
  glossary = compiled("""
    root r = entries+;
    block entries = (term sense)+;
    block term = text; block sense = text*;
    """)
  expect pasted_under(glossary, "r(entries(term('a') sense#1 | term('c') sense#2))", "term('b')")
    == "r(entries(term('a') sense#1 term('b') | sense term('c') sense#2))"
}

test "a block that's unwrapped to nothing doesn't take the cursor past an empty block" {
  expect pasted(trip, "{prices} figure") == "{trip_head} {prices} | {trip_tail}"
}

test "a node in front of the title is blamed, since an empty title is no help" {
  expect pasted_under(note_rules(), "note(| title paragraph)", "image") fails :no_fit([0])
}

test "an outer block isn't split at its end, even if that would keep the paste closer" {
  body = "list(item#1(paragraph list#2(item(paragraph('a|'))) paragraph('b')))"
  expect repairs_for(:paste, body, "item(paragraph) paragraph item(paragraph)")
      .filter(repair => repair is :split(_, _))
    == [:split("item", [1, 0])]
}

test "a block can be wrapped in another of its own kind, so that nothing is unwrapped" {
  expect pasted("paragraph |", "task#1(checklist#2(task(paragraph)) 'a')")
    == "paragraph checklist(task#1(paragraph checklist(task(paragraph checklist#2(task(paragraph))) "
      + "task(paragraph('a')))) |)"

  nested = compiled("root r = box?; sealed box = (box | x)+; block x;")
  expect pasted_under(nested, "r(|)", "box#1(x) box#2(x)") == "r(box(box#1(x) box#2(x)) |)"
}

test "a node gets a wrapper inside one that it couldn't have begun" {
  figures =
    compiled("root r = figure*; block figure = image caption; block image; block caption = text;")
  expect pasted_under(figures, "r(|)", "image 'a'") == "r(figure(image caption('a' |)))"

  glossary =
    compiled("root r = entry*; block entry = term sense; block term = text; block sense = text;")
  expect pasted_under(glossary, "r(|)", "'a' 'b'") == "r(entry(term('a') sense('b' |)))"
}

test "no empty block is added just so that another wrapper is tried" {
  cards = compiled("""
    root r = card?;
    block card = y box | gap? y tray;
    block gap = text*; block box = x; block tray = x z?; block x; block y; block z;
    """)
  expect pasted_under(cards, "r(|)", "y x z") == "r(card(y tray(x z |)))"
}

test "a wrapper can take several later nodes, each in a wrapper of its own kind" {
  glossary = compiled("""
    root r = entry*;
    block entry = term sense source;
    block term = text; block sense = text; block source = text;
    """)
  expect pasted_under(glossary, "r(|)", "'a' 'b' 'c'")
    == "r(entry(term('a') sense('b') source('c' |)))"
}

const chat = """
  root r = (p | caption)+;
  block p = (text | mention | emoji)*;
  sealed caption = (text | mention)*;
  block mention = text; block emoji;
  """

test "a line isn't made into a mention to part it from its neighbors" {
  lines = "div('1') div('2') div('3')"
  expect pasted_under(compiled(chat), "r(p(|))", lines) == "r(p('1') p('2') p('3' |))"
  expect pasted_under(compiled(chat), "r(caption(|))", lines) == "r(caption('1' '2' '3' |))"
}

test "lines stay apart when an emoji or a mention ends one or begins the next" {
  expect pasted_under(compiled(chat), "r(p(|))", "div('1' emoji) div('2')")
    == "r(p('1' emoji) p('2' |))"
  expect pasted_under(compiled(chat), "r(p(|))", "div('1') div(mention('Ann') '2')")
    == "r(p('1') p(mention('Ann') '2' |))"
}

test "a blank line between two pasted lines is kept" {
  expect pasted("paragraph(|)", "div('1') div(line_break) div('2')")
    == "paragraph('1') paragraph(line_break) paragraph('2' |)"
}

test "an empty span after the cursor doesn't shut a paste in the title" {
  fragment = "heading('x') figure(image)"
  expect pasted_under(note_rules(), "note(title('|') paragraph)", fragment)
    == "note(title('') {fragment} | paragraph)"
  expect pasted_under(note_rules(), "note(title('a|' '') paragraph)", grid)
    == "note(title('a' '') {grid} | paragraph)"
}

test "a refusal names the node that has no place on either side of an empty span" {
  ends = compiled("root r = text x?; block x;")
  expect pasted_under(ends, "r('|')", "x video") fails :no_fit([1])
}

test "a block isn't split just to leave an empty span behind" {
  expect pasted("list(item(paragraph('' '|a')))", grid) == "{grid} | list(item(paragraph('' 'a')))"
}

const abc_list = "list(item(paragraph('a')) item(paragraph('b')) item(paragraph('c')))"
const abc_lines = "paragraph('a') paragraph('b') paragraph('c')"
const row_with_list = "table(row({cell("Lisbon")} cell#n({abc_list}) {cell("90")}))"

test "a list in a pasted cell is flattened, and the table keeps its columns" {
  expect pasted("paragraph('x') |", row_with_list)
    == "paragraph('x') table(row({cell("Lisbon")} cell#n({abc_lines}) {cell("90")})) |"
  expect repairs_for(:paste, "paragraph('x') |", row_with_list) == [
    :unwrapped("list", [0, 0, 1, 0]),
    :unwrapped("item", [0, 0, 1, 0, 0]),
    :unwrapped("item", [0, 0, 1, 0, 1]),
    :unwrapped("item", [0, 0, 1, 0, 2]),
  ]
}

test "a table that's only sealed is cut, if that unwraps fewer blocks" {
  only_sealed = compiled(note_source.replace("firm", "sealed"))
  expect pasted_under(only_sealed, "note(title paragraph('x') |)", row_with_list)
    == "note(title paragraph('x') table(row({cell("Lisbon")})) {abc_list} table(row({cell("90")})) |)"
}

test "a table with subtasks in a cell keeps its columns in a checklist" {
  subtasks = "checklist(task(paragraph('a') checklist(task(paragraph('b')) task(paragraph('c')))))"
  body = "checklist(task(paragraph('Trip|')) task(paragraph('Hotel')))"
  expect pasted(body, "table(row(cell({subtasks}) {cell("90")}))")
    == "checklist(task(paragraph('Trip'))) table(row(cell({abc_lines}) {cell("90")})) | "
      + "checklist(task(paragraph('Hotel')))"
}

test "a picture in a cell cuts the table, but the other rows stay whole" {
  fragment = "table(row({cell("Lisbon")} cell(image#m)) row({cell("Rome")} cell({abc_list})))"
  expect pasted("paragraph('x') |", fragment)
    == "paragraph('x') table(row({cell("Lisbon")})) figure(image#m) "
      + "table(row({cell("Rome")} cell({abc_lines})) |)"
}

test "a figure is taken apart to keep the paragraphs in its caption" {
  lines = "paragraph('Harbour') paragraph('At dawn')"
  expect pasted("paragraph('x') |", "figure(image#m caption({lines}))")
    == "paragraph('x') figure(image#m) {lines} |"
}

test "a declared block doesn't run into the loose text beside it" {
  expect pasted("table(row(cell(paragraph('a|'))))", "heading('Title') 'body'")
    == "table(row(cell(paragraph('a' 'Title') paragraph('body' |))))"
  expect pasted("paragraph('x') |", "table(row(cell('Due' heading('Friday') 'noon')))")
    == "paragraph('x') table(row(cell(paragraph('Due') paragraph('Friday') paragraph('noon')))) |"
}

test "a declared block starts and ends a line even inside an unknown one, or if it's empty" {
  middle = each("span(heading('2'))", "heading '2' heading")
  expect pasted("table(row(cell(paragraph(|))))", "'1' {middle} '3'")
    == "table(row(cell(paragraph('1') paragraph('2') paragraph('3' |))))"
}

test "an unknown block only starts a line beside another block" {
  expect pasted("paragraph('x|y')", "'a' span('b') 'c'") == "paragraph('x' 'a' 'b' 'c' | 'y')"
  expect pasted("paragraph('x|y')", "span('a') span('b')")
    == "paragraph('x' 'a') paragraph('b' | 'y')"
}

const essay = """
  root r = (p | heading | box)+;
  sealed box = p+;
  block p = (text | link | footnote)*;
  block heading = text*;
  block link = text*;
  block footnote = remark+;
  block remark = text*;
  """

test "a heading that's inside a link doesn't run into the text beside the link" {
  expect pasted_under(compiled(essay), "r(box(p(|)))", "'1' link(heading('2')) '3'")
    == "r(box(p('1') p(link('2')) p('3' |)))"
}

test "the lines of a footnote don't break the line that it's in" {
  expect pasted_under(compiled(essay), "r(box(p(|)))", "'1' footnote(heading('2')) '3'")
    == "r(box(p('1' footnote(remark('2')) '3' |)))"
}

const icons = "root note = line+; block line = icon? text*; block icon;"

test "a paste that goes in front of empty spans says so" {
  outcome = outcome_under(:paste, compiled(icons), "note(line('' | 'a'))", "icon")
  expect note_of(outcome) == "note(line(icon | '' 'a'))"
  expect outcome.repairs == [:moved_past_empty_spans(:before)]
}

test "a paste that goes behind several empty spans says so once, ahead of its other repairs" {
  outcome = outcome_under(:paste, note_rules(), "note(title('a|' '' '') paragraph)", grid)
  expect outcome.repairs == [:moved_past_empty_spans(:after), :moved_after("title", [0])]
}

test "a paste that fits beside empty spans has no repairs" {
  outcome = outcome_under(:paste, compiled(icons), "note(line(| '' 'a'))", "icon")
  expect note_of(outcome) == "note(line(icon | '' 'a'))"
  expect outcome.repairs == []
}

test "two pictures can be pasted in a row" {
  once = pasted("paragraph('x|y')", "image")
  expect once == "paragraph('x') figure(image) | paragraph('y')"
  expect pasted(once, "image") == "paragraph('x') figure(image) figure(image) | paragraph('y')"
  expect pasted("paragraph('x|y')", "image caption('Map')")
    == "paragraph('x') figure(image caption('Map')) | paragraph('y')"
}

test "the cursor stays in a new row or caption" {
  cells = "{cell("a")} {cell("b")}"
  expect pasted("paragraph('x|y')", cells) == "paragraph('x') table(row({cells} |)) paragraph('y')"
  expect pasted("figure(image |)", "'Map'") == "figure(image caption('Map' |))"
}
