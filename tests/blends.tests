// Examples of blends. A note is shown by its body, unless the test is about its title.

import ../pastefit { blend }
import ../src/document { Position }
import ../src/notation { compiled, note_rules, note_source, read_block, show }
import ./examples {
  blended, blended_under, is_just_a_paste, item, outcome_under, repairs_for, task,
}

test "a line that's the whole fragment joins at the cursor" {
  body = "paragraph#p('Hello | world')"
  expect blended(body, "paragraph#q('big'.bold)") == "paragraph#p('Hello ' 'big'.bold | ' world')"
  expect repairs_for(:blend, body, "paragraph#q('big'.bold)") == [:joined("paragraph", [0])]
  expect blended("paragraph#p(|)", "paragraph#q('a')") == "paragraph#p('a' |)"
  expect blended("paragraph('x|y')", "paragraph") == "paragraph('x' | 'y')"
}

test "a line that joins loses the styles that mine doesn't allow" {
  body = "heading('Hello | world')"
  expect blended(body, "paragraph#q('big'.bold)") == "heading('Hello ' 'big' | ' world')"
  expect repairs_for(:blend, body, "paragraph#q('big'.bold)")
    == [:joined("paragraph", [0]), :unstyled("bold", [0, 0])]
}

test "a line that isn't plain only joins one of its own kind" {
  expect blended("heading#1('x|y')", "heading#2('H')") == "heading#1('x' 'H' | 'y')"
  expect blended("paragraph('x|y')", "heading('H')")
    == "paragraph('x') heading('H') | paragraph('y')"
  expect is_just_a_paste(note_rules(), "note(title paragraph('x|y'))", "heading('H')")
}

test "a line only joins if all that it holds can stay in mine" {
  broken = "paragraph('a' line_break 'b')"
  expect blended("paragraph('x|y')", broken) == "paragraph('x' 'a' line_break 'b' | 'y')"
  expect blended("heading('x|y')", broken) == "heading('x') {broken} | heading('y')"

  fragment = each(broken, "paragraph(span('a'))", "paragraph(table(row(cell(paragraph('a')))))")
  expect is_just_a_paste(note_rules(), "note(title heading('x|y'))", fragment)
}

const linked = """
  styles bold;
  root r = p+;
  plain p = icon? (text | link)* [bold];
  plain link = text*;
  block icon;
  """

test "a line's children have to be allowed at the cursor, and to stay whole" {
  schema = compiled(linked)
  expect blended_under(schema, "r(p(| 'y'))", "p(icon 'a')") == "r(p(icon 'a' | 'y'))"
  expect blended_under(schema, "r(p('x|'))", "p(link('a'.bold))") == "r(p('x' link('a') |))"
  expect is_just_a_paste(schema, "r(p('x|y'))", each("p(icon 'a')", "p(link(span('a')))"))
}

test "an inline block isn't a line, even if it's plain" {
  expect is_just_a_paste(compiled(linked), "r(p(link('x|y')))", each("p('a')", "link('a')"))
}

test "with no line, or a fragment that fits, a blend is just a paste" {
  body = each("figure(image caption('x|y'))", "paragraph |", "list(item(paragraph) |)")
  expect is_just_a_paste(note_rules(), "note(title {body})", "paragraph('a')")
  expect is_just_a_paste(note_rules(), "note(title paragraph(|))", each("", "'a' line_break"))

  nested = compiled("root r = p+; plain p = (text | p)*;")
  expect blended_under(nested, "r(p('x|y'))", "p('a')") == "r(p('x' p('a') | 'y'))"
}

test "a blend has a paste's refusals" {
  expect blended("paragraph('x|y')", "paragraph('a') video") fails :no_fit([1])
  expect blended("checklist paragraph(|)", "paragraph('a')") fails :invalid_document(_)

  nowhere = Position { path: [2], offset: 0 }
  expect blend(note_rules(), read_block("note(title paragraph)"), nowhere, []) fails :bad_position
}

test "the first and last lines join the halves of mine" {
  fragment = "paragraph('a') heading('H') paragraph('b')"
  expect blended("paragraph#p('x|y')", fragment)
    == "paragraph#p('x' 'a') heading('H') paragraph#p('b' | 'y')"
  expect repairs_for(:blend, "paragraph#p('x|y')", fragment)
    == [:joined("paragraph", [0]), :split("paragraph", [1]), :joined("paragraph", [2])]
  expect blended("table(row(cell(paragraph#p('x|y'))))", fragment)
    == "table(row(cell(paragraph#p('x' 'a') paragraph('H') paragraph#p('b' | 'y'))))"
}

const two_lines = "paragraph('a') paragraph('b')"

test "a line only joins a side that has something, or a blank line" {
  expect blended("paragraph#p(| 'y')", "paragraph#q('a') paragraph#r('b')")
    == "paragraph#q('a') paragraph#p('b' | 'y')"
  expect blended("heading#h(|)", two_lines) == "heading#h('a') paragraph('b') |"
  expect blended_under(note_rules(), "note(title('T|') paragraph('z'))", two_lines)
    == "note(title('T' 'a') paragraph('b') | paragraph('z'))"
}

test "a blank line doesn't join, or cut mine" {
  expect blended("heading#h(|)", "paragraph paragraph('b')") == "heading#h('b' |)"
  expect blended("paragraph#p('x|y')", "paragraph paragraph") == "paragraph#p('x' | 'y')"
}

test "no other node runs into a line that has joined" {
  expect blended("paragraph#p('x|y')", "paragraph('a') 'b'")
    == "paragraph#p('x' 'a') paragraph#p('b' | 'y')"
  expect blended("paragraph#p('x|y')", "'a' paragraph('b')")
    == "paragraph#p('x' 'a') paragraph#p('b' | 'y')"
  expect blended("paragraph#p('x|y')", "paragraph('a') 'm' paragraph('b')")
    == "paragraph#p('x' 'a') paragraph('m') paragraph#p('b' | 'y')"
  expect blended("paragraph#p('x|y')", "paragraph('a') figure paragraph('b')")
    == "paragraph#p('x' 'a') paragraph#p('b' | 'y')"
}

test "one end can join although the other can't" {
  expect blended_under(compiled(linked), "r(p#1('x|y'))", "p#2(icon 'a') p#3('b')")
    == "r(p#1('x') p#2(icon 'a') p#1('b' | 'y'))"
  expect blended("paragraph#p('x|y')", "paragraph('a') heading('H')")
    == "paragraph#p('x' 'a') heading('H') | paragraph#p('y')"
}

test "where my line can't be parted, a blend is just a paste" {
  expect blended_under(note_rules(), "note(title('T|x') paragraph('z'))", two_lines)
    == "note(title('T' 'a' 'b' | 'x') paragraph('z'))"
  expect is_just_a_paste(note_rules(), "note(title({each("'T|x'", "'|x'")}) paragraph)", two_lines)
}

const groceries = "paragraph('milk') paragraph('eggs') paragraph('tea')"

test "lines that don't join become entries, behind mine or between its halves" {
  milk = "task#done(paragraph('a' 'milk'))"
  expect blended("checklist(task#done(paragraph('a|')) {task("b")})", groceries)
    == "checklist({milk} {task("eggs")} task(paragraph('tea') |) {task("b")})"
  expect blended("checklist(task#done(paragraph('a|z')) {task("b")})", groceries)
    == "checklist({milk} {task("eggs")} task#done(paragraph('tea' | 'z')) {task("b")})"
}

test "entries go in front of mine if the cursor is at its start" {
  expect blended("checklist(task#done(paragraph('|z')))", groceries)
    == "checklist({task("milk")} {task("eggs")} task#done(paragraph('tea' | 'z')))"
}

test "my entry is split if my line is, although it could hold both halves" {
  expect blended("list(item#i(paragraph('x|y')))", two_lines)
    == "list(item#i(paragraph('x' 'a')) item#i(paragraph('b' | 'y')))"
  expect blended("list(item#i(paragraph('x|y')))", "paragraph('a')")
    == "list(item#i(paragraph('x' 'a' | 'y')))"
}

test "my entry is split between two of its lines" {
  expect blended("list(item#i(paragraph('x|') paragraph('y')))", two_lines)
    == "list(item#i(paragraph('x' 'a')) item(paragraph('b') |) item#i(paragraph('y')))"
  expect blended("list(item#i(paragraph('x') paragraph('|y')))", two_lines)
    == "list(item#i(paragraph('x')) {item("a")} item#i(paragraph('b' | 'y')))"
}

test "a series gives up its entries whole" {
  entries = "item#m(paragraph('m') list#n({item("n")})) {item("o")}"
  body = "list#l({item("x|y")})"
  expect blended(body, "list#k({entries})") == "list#l({item("x")} {entries} | {item("y")})"
  expect repairs_for(:blend, body, "list#k({entries})")
    == [:split("paragraph", [1, 0, 0]), :split("item", [1, 0]), :joined("list", [0])]
  expect blended(body, "paragraph('a') list({entries}) paragraph('b')")
    == "list#l(item(paragraph('x' 'a')) {entries} item(paragraph('b' | 'y')))"
}

test "any other node leaves the list to a paste's repairs" {
  note = "note(title list({item("x|")} {item("y")}))"
  expect is_just_a_paste(
    note_rules(),
    note,
    each("checklist({task("a")})", "heading('H')", item("a")),
  )
  expect blended("list({item("x|")} {item("y")})", "paragraph('a') heading('H')")
    == "list(item(paragraph('x' 'a'))) heading('H') | list({item("y")})"
}

test "what's unsound in a pasted series is repaired inside mine" {
  expect blended("list({item("x|")})", "list('a' item(heading('b')) item#e)")
    == "list({item("x")} {item("a")} {item("b")} item#e(paragraph) |)"
}

test "a table or a figure in a pasted line or entry still arrives whole" {
  whole = each("table(row(cell(paragraph('1'))))", "figure(image)")
  fragment = each("list(item(paragraph('a') {whole}))", "list({whole})", "paragraph({whole})")
  expect is_just_a_paste(note_rules(), "note(title list({item("x|")}))", fragment)
}

const steps = """
  root r = (p | steps)+;
  plain p = text*;
  series steps = (step | locked | labeled)+;
  block step = tick p tick;
  sealed locked = p+;
  block labeled = label;
  block tick = text*; block label = text*;
  """

test "new entries and halves get the empty blocks that they need" {
  expect blended_under(
    compiled(steps),
    "r(steps(step(tick#1 p('x|y') tick#2)))",
    "p('a') p('m') p('b')",
  )
    == "r(steps(step(tick#1 p('x' 'a') tick) step(tick p('m') tick) step(tick p('b' | 'y') tick#2)))"
}

test "if my entry can't be left, or a new one can't hold a line, a blend is just a paste" {
  entry = each("locked(p('x|y'))", "labeled(label('x|'))")
  expect is_just_a_paste(compiled(steps), "r(steps({entry}))", "p('a') p('b')")
}

test "my task keeps its subtasks" {
  body = "checklist(task#t(paragraph('Trip|') checklist#s({task("Hotel")})))"
  entries = "task#done(paragraph('Visa')) {task("Train")}"
  expect blended(body, "checklist#c({entries})")
    == "checklist(task#t(paragraph('Trip') checklist#s({entries} | {task("Hotel")})))"
  expect repairs_for(:blend, body, "checklist#c({entries})")
    == [:moved_after("paragraph", [1, 0, 0]), :joined("checklist", [0])]
  expect blended(body, two_lines)
    == "checklist(task#t(paragraph('Trip' 'a') checklist#s(task(paragraph('b') |) {task("Hotel")})))"
}

test "entries only go into a series that comes right after the cursor" {
  nested = "list({item("s")})"
  expect blended("list(item(paragraph('x|y') {nested}))", two_lines)
    == "list(item(paragraph('x' 'a')) item(paragraph('b' | 'y') {nested}))"
  expect blended("list(item(paragraph('x|') paragraph('y') {nested}))", "list({item("a")})")
    == "list({item("x")} {item("a")} | item(paragraph('y') {nested}))"
}

test "a blank entry is used up" {
  body = "list#l({item("a")} item(paragraph(|)) {item("b")})"
  entries = "{item("m")} {item("n")}"
  expect blended(body, "list#k({entries})") == "list#l({item("a")} {entries} | {item("b")})"
  expect repairs_for(:blend, body, "list#k({entries})")
    == [:removed("paragraph", [1, 1, 0]), :removed("item", [1, 1]), :joined("list", [0])]
  expect blended("list#l(item(paragraph(|)))", "list#k({entries})") == "list#l({entries} |)"
}

const grid = "table(row(cell(paragraph('1'))))"

test "a blank line is removed, with each block that it leaves childless" {
  body = "paragraph('x') checklist(task(paragraph(|)))"
  expect blended(body, grid) == "paragraph('x') {grid} |"
  expect repairs_for(:blend, body, grid)
    == [:removed("paragraph", [2, 0, 0]), :removed("task", [2, 0]), :removed("checklist", [2])]
  expect blended("paragraph(|)", "heading('H')") == "heading('H') |"
  expect blended("paragraph(|)", "heading('H') paragraph('a')") == "heading('H') paragraph('a') |"
  expect blended("quote(paragraph(|))", "heading('H')") == "quote(heading('H') |)"
  expect blended("checklist({task("a")} task(paragraph(|)) {task("b")})", grid)
    == "checklist({task("a")}) {grid} | checklist({task("b")})"
}

test "a blank line among the other lines of an entry is used up" {
  (x, y, fragment) = ("paragraph('x')", "paragraph('y')", "list({item("a")})")
  expect blended("list(item#i(paragraph(|) {y}))", fragment) == "list({item("a")} | item#i({y}))"
  expect blended("list(item#i({x} paragraph(|)))", fragment) == "list(item#i({x}) {item("a")} |)"
  expect blended("list(item#i({x} paragraph(|) {y}))", fragment)
    == "list(item#i({x}) {item("a")} | item#i({y}))"
  expect blended("list(item#i({x} paragraph(|) list({item("s")})))", fragment)
    == "list(item#i({x} list({item("a")} | {item("s")})))"
}

test "a blank line stays if something lands in it" {
  expect blended("paragraph#p(|)", "'a' {grid}") == "paragraph#p('a') {grid} |"
  expect blended("paragraph#p(|)", "{grid} 'a'") == "{grid} paragraph#p('a' |)"
  expect blended("table(row(cell(paragraph#p(|))))", "heading('H')")
    == "table(row(cell(paragraph#p('H' |))))"
}

test "a blank line stays if the note needs it" {
  expect is_just_a_paste(note_rules(), "note(title(|) paragraph)", "heading('H')")

  body = "checklist(task(paragraph#p(|) checklist({task("s")})))"
  expect is_just_a_paste(note_rules(), "note(title {body})", grid)
  expect blended(body, "checklist({task("a")})")
    == "checklist(task(paragraph#p checklist({task("a")} | {task("s")})))"
}

test "an empty block that only the blank line needed goes with it" {
  gaps = compiled("root r = p | x (gap p)?; block p = text*; block gap = text*; block x;")
  expect blended_under(gaps, "r(p(|))", "x") == "r(x |)"
}

test "an empty block that's still needed is reported where it ends up" {
  body = "list(item(paragraph('x') list(item(paragraph(|))) list({item("s")})))"
  expect blended(body, grid) == "list({item("x")}) {grid} | list(item(paragraph list({item("s")})))"
  expect repairs_for(:blend, body, grid).last() == :added_empty("paragraph", [3, 0, 0])
}

test "empty spans at the cursor count as nothing" {
  expect blended("paragraph('|')", "paragraph('a')") == "paragraph('a' | '')"
  expect blended("paragraph#p('x|' '')", two_lines) == "paragraph#p('x' '' 'a') paragraph('b') |"
  expect repairs_for(:blend, "paragraph#p('x|' '')", two_lines).first()
    == :moved_past_empty_spans(:after)
  expect blended("paragraph#p('' '|y')", two_lines) == "paragraph('a') paragraph#p('b' | '' 'y')"
  expect blended("list(item(paragraph('' | '')))", "list({item("a")})") == "list({item("a")} |)"
  expect blended("paragraph('' | '')", "heading('H')") == "heading('H') |"
  expect blended_under(compiled(linked), "r(p('' | 'y'))", "p(icon)") == "r(p(icon | '' 'y'))"
}

test "empty spans among the pasted nodes count as nothing" {
  expect blended("paragraph('x|y')", "'' paragraph('a') ''") == "paragraph('x' 'a' | 'y')"
  expect blended("list({item("x|")})", "'' paragraph('a') '' list('' {item("b")} '') ''")
    == "list(item(paragraph('x' 'a')) {item("b")} |)"
  expect blended("paragraph(|)", each("'' heading('H')", "heading('H') span('')"))
    == "heading('H') |"
  expect blended("checklist(task(paragraph(|)))", "'' paragraph '' checklist '' heading ''")
    == blended("checklist(task(paragraph(|)))", "paragraph checklist heading")
  expect blended("list(item(paragraph(|)))", "'' list({item("a")})") == "list({item("a")} |)"
  expect blended("paragraph('x|')", "paragraph('a') div('b') '' div('c')")
    == "paragraph('x' 'a') paragraph('b') paragraph('c' |)"
  expect is_just_a_paste(note_rules(), "note(title heading(|) paragraph)", "''.bold")
}

test "empty spans beside my line count as nothing, where an entry may hold text" {
  loose =
    compiled("root r = (p | ul)+; plain p = text*; series ul = li+; block li = (text | p | ul)*;")
  fragment = "ul(li('a'))"
  expect blended_under(loose, "r(ul(li('' p('|x'))))", fragment) == "r(ul(li('a') | li(p('x'))))"
  expect blended_under(loose, "r(ul(li(p('x|') '')))", fragment) == "r(ul(li(p('x')) li('a') |))"
  expect blended_under(loose, "r(ul(li('' p(|) '')))", fragment) == "r(ul(li('a') |))"
  expect blended_under(loose, "r(ul(li(p('x|') '' ul(li('s')))))", fragment)
    == "r(ul(li(p('x') ul(li('a') | li('s')))))"
}

test "a half that only holds the blank line goes or stays with it" {
  fragment = "x h('n')"
  free = compiled("root r = (p | x)+; block p = h? text*; block h = text*; block x;")
  expect blended_under(free, "r(p#1(h(|) 'y'))", fragment) == "r(x p#1(h('n') | 'y'))"

  needed = compiled("root r = p (x p)?; block p = h text* | text; block h = text*; block x;")
  expect is_just_a_paste(needed, "r(p#1(h(|) 'y'))", "x")
}

test "a blank line isn't traded for an empty block" {
  pairs = compiled("root r = (s | x)+; block s = (e e)+; block e = p*; block p = text*; block x;")
  expect is_just_a_paste(pairs, "r(s(e#1(p(|) p('y')) e#2))", "e#3 x")
}

test "a blank line is removed from the end of a half that pasted nodes have begun" {
  twos = compiled("root r = s+; block s = e e?; block e = p; block p = text*;")
  expect blended_under(twos, "r(s#1(e#2(p#3) e#4(p(|))))", "e#5(p('a')) e#6(p('b'))")
    == "r(s#1(e#2(p#3) e#5(p('a'))) s#1(e#6(p('b')) |))"
}

test "the README's table is true" {
  (body, fragment, pasted, wanted) = each(
    ("p('x|y')", "p('a')", "p('x') p('a') p('y')", "p('x' 'a' 'y')"),
    (
      "list(item(p('x|')))",
      "p('a') p('b')",
      "list(item(p('x') p('a') p('b')))",
      "list(item(p('x' 'a')) item(p('b')))",
    ),
    ("p(|)", "heading('H')", "heading('H') p", "heading('H')"),
    ("p('x|y')", "p('a') p", "p('x') p('a') p p('y')", "p('x' 'a' 'y')"),
  )

  schema = compiled(note_source.replace("paragraph", "p"))
  note = "note(title {body})"
  expect show(outcome_under(:paste, schema, note, fragment).document) == "note(title {pasted})"
  expect show(outcome_under(:blend, schema, note, fragment).document) == "note(title {wanted})"
}

test "two pictures can be blended in a row" {
  once = blended("paragraph('x|y')", "image")
  expect once == "paragraph('x') figure(image) | paragraph('y')"
  expect blended(once, "image") == "paragraph('x') figure(image) figure(image) | paragraph('y')"
  expect blended("paragraph('x|y')", "image caption('Map')")
    == "paragraph('x') figure(image caption('Map')) | paragraph('y')"
}
