// Examples of the blank lines that a blend leaves out.

import ../src/notation { compiled, note_rules }
import ../src/repair { Repair }
import ./examples { blended, blended_under, cell, is_just_a_paste, item, pasted, repairs_for, task }

fn omissions(body: Str, fragment: Str) -> List<Repair> {
  repairs_for(:blend, body, fragment).filter(repair => repair is :left_out(_, _))
}

test "an email's blank lines don't become tasks" {
  body = "checklist({task("a|")} {task("b")})"
  fragment = "paragraph('milk') paragraph paragraph('eggs') paragraph"
  expect blended(body, fragment)
    == "checklist(task(paragraph('a' 'milk')) task(paragraph('eggs') |) {task("b")})"
  expect omissions(body, fragment) == [:left_out("paragraph", [1]), :left_out("paragraph", [3])]
  expect repairs_for(:blend, body, fragment).filter(repair => repair is :wrapped(_, _))
    == [:wrapped("task", [2])]
}

test "one line among blank ones joins at the cursor" {
  (body, fragment) = ("paragraph#p('Hello | world')", "paragraph paragraph('big') paragraph('')")
  expect blended(body, fragment) == "paragraph#p('Hello ' 'big' | ' world')"
  expect repairs_for(:blend, body, fragment)
    == [:left_out("paragraph", [0]), :joined("paragraph", [1]), :left_out("paragraph", [2])]
}

test "if nothing is left, my own line stays even if it's blank" {
  body = "paragraph('x') paragraph#p(|)"
  expect blended(body, "paragraph heading") == body
  expect repairs_for(:blend, body, "paragraph heading")
    == [:left_out("paragraph", [0]), :left_out("heading", [1])]
}

test "a line that holds a space or a line break isn't blank" {
  middle = each("paragraph(' ')", "paragraph(line_break)")
  fragment = "paragraph('a') {middle} paragraph('b')"
  expect blended("paragraph('x|y')", fragment) == "paragraph('x' 'a') {middle} paragraph('b' | 'y')"
  expect omissions("paragraph('x|y')", fragment) == []
}

const spaced = "paragraph('a') paragraph paragraph('b')"

test "a paste keeps its blank lines" {
  expect pasted("paragraph('x|y')", spaced) == "paragraph('x') {spaced} | paragraph('y')"
}

test "a fragment that fits as it is keeps its blank lines" {
  expect blended("paragraph('x') |", spaced) == "paragraph('x') {spaced} |"
  expect repairs_for(:blend, "paragraph('x') |", spaced) == []
}

test "blank lines are left out where I have no line" {
  expect blended("checklist({task("x")} |)", spaced)
    == "checklist({task("x")}) paragraph('a') paragraph('b') |"
  expect omissions("figure(image caption(|))", spaced) == [:left_out("paragraph", [1])]
}

test "a rest that fits is inserted as it is, even into a note that it mends" {
  expect blended("paragraph('x|y')", "'a' paragraph") == "paragraph('x' 'a' | 'y')"
  expect blended("checklist(|)", "{task("a")} paragraph") == "checklist({task("a")} |)"
  expect blended("checklist(|)", "paragraph") fails :invalid_document(_)

  nested = compiled("root r = (p | h)+; plain p = (text | p)*; block h = text*;")
  expect blended_under(nested, "r(p('x|y'))", "p('a') h") == "r(p('x' p('a') | 'y'))"
}

test "empty spans go with the blank line that they're beside" {
  expect blended("paragraph('x|y')", "heading('H') '' '' paragraph '' heading('I')")
    == "paragraph('x') heading('H') heading('I') | paragraph('y')"
  expect blended("paragraph('x|y')", "'' '' paragraph 'a'") == "paragraph('x' 'a' | 'y')"
}

test "paths count the fragment as I gave it" {
  expect repairs_for(:blend, "heading('x|y')", "paragraph paragraph('a'.bold)").last()
    == :unstyled("bold", [1, 0])
  expect blended("paragraph('x|y')", "paragraph paragraph('a') paragraph video") fails :no_fit([3])
}

test "blank lines stay if the rest would be refused without them" {
  schema = compiled("root r = p (h x p)?; plain p = text*; block h = text+; block x;")
  expect is_just_a_paste(schema, "r(p('x|y'))", "h('') x")
}

test "lines that only a blank one parted stay apart" {
  fragment = each("'a' paragraph 'b'", "div('a') paragraph 'b'", "'a' '' heading '' span('b')")
  expect blended("paragraph('x|y')", fragment) == "paragraph('x' 'a') paragraph('b' | 'y')"
  expect omissions("paragraph('x|y')", fragment).size == 1
}

test "a blank line stays if nothing else can part two lines" {
  schema = compiled("root r = (text (p text)?)?; block p = text*;")
  expect blended_under(schema, "r(|)", "'a'.link p 'b'") == "r('a' p 'b' |)"
}

test "a blank line is left out where lines would run together anyway" {
  body = "figure(image caption(|))"
  expect blended(body, "'a' paragraph 'b'") == "figure(image caption('a' 'b' |))"
  expect repairs_for(:blend, body, "'a' paragraph 'b'") == [:left_out("paragraph", [1])]
}

test "a blank entry of a pasted list is left out" {
  body = "list#l({item("a|")} {item("b")})"
  fragment = "list#k({item("m")} item(paragraph) {item("n")})"
  expect blended(body, fragment) == "list#l({item("a")} {item("m")} {item("n")} | {item("b")})"
  expect omissions(body, fragment) == [:left_out("paragraph", [0, 1, 0]), :left_out("item", [0, 1])]
}

test "a block that's left childless is left out too" {
  fragment = "heading quote#q({spaced}) quote(paragraph)"
  expect blended("paragraph('x|y')", fragment)
    == "paragraph('x') quote#q(paragraph('a') paragraph('b')) | paragraph('y')"
  expect repairs_for(:blend, "paragraph('x|y')", fragment) == [
    :left_out("heading", [0]),
    :split("paragraph", [1]),
    :left_out("paragraph", [1, 1]),
    :left_out("paragraph", [2, 0]),
    :left_out("quote", [2]),
  ]

  emptied = each("div(paragraph)", "quote('' heading(''))", "paragraph(heading)")
  expect blended("paragraph('x|y')", emptied) == "paragraph('x' | 'y')"
}

test "a block that had no children isn't a blank line, unless it's a line" {
  expect is_just_a_paste(
    note_rules(),
    "note(title paragraph('x|'))",
    each("quote", "figure(image caption)"),
  )
}

test "a picture isn't left out with the blank line that it held" {
  expect blended("paragraph('x|')", "image#i(paragraph)") == "paragraph('x') figure(image#i) |"
}

fn grid(cells: Str) -> Text { "table(row({cells}) row(cell(paragraph) cell(paragraph)))" }

test "a sound table arrives whole, with its blank lines" {
  whole = grid("cell(paragraph) cell({spaced})")
  fragment = each("paragraph {whole} paragraph", "list(item(paragraph {whole}))")
  expect blended("paragraph('x|')", fragment) == "paragraph('x') {whole} |"
}

test "any other table loses its blank lines, but no row or cell" {
  expect blended("paragraph('x|')", grid("cell(list(item(heading))) cell({spaced})"))
    == "paragraph('x') {grid("cell(paragraph) cell(paragraph('a') paragraph('b'))")} |"
}

test "a table that has to be taken apart in my cell loses its blank cells" {
  expect blended("table(row(cell(paragraph('x|'))))", grid("cell(paragraph) cell({spaced})"))
    == "table(row(cell(paragraph('x') paragraph('a') paragraph('b') |)))"
}

test "lines that a blank one parted inside a pasted block stay apart" {
  expect blended("paragraph('x|')", "quote('a' paragraph 'b')")
    == "paragraph('x') quote(paragraph('a') paragraph('b')) |"

  fragment = each("paragraph('a' heading 'b')", "div('a' paragraph) 'b'", "'a' div(paragraph) 'b'")
  expect blended("paragraph('x|y')", fragment) == "paragraph('x' 'a') paragraph('b' | 'y')"
  expect blended("list({item("x|y")})", fragment)
    == "list(item(paragraph('x' 'a') paragraph('b' | 'y')))"
}

test "a blank line at the edge of a link parts my line, and one in a footnote doesn't" {
  links = compiled("root r = p+; plain p = (text | link)*; block link = text*;")
  edge = each("p", "'' p ''")
  expect blended_under(
    links,
    "r(p('x|y'))",
    each("link('a' {edge}) 'b'", "p(link('a' {edge}) 'b')"),
  ) == "r(p('x' link('a')) p('b' | 'y'))"
  expect blended_under(links, "r(p('x|y'))", "'a' link({edge} 'b')")
    == "r(p('x' 'a') p(link('b') | 'y'))"
  expect blended_under(links, "r(p('x|y'))", "'a' link(link p 'b')")
    == "r(p('x' 'a') p(link('b') | 'y'))"

  notes = compiled("root r = p+; plain p = (text | footnote)*; block footnote = p+;")
  expect blended_under(notes, "r(p('x|'))", "p('a' footnote(p p('n') p) 'b')")
    == "r(p('x' 'a' footnote(p('n')) 'b' |))"
}

test "a task keeps the blank line that its subtasks need" {
  fragment = "checklist(task#t(paragraph#p checklist({task("s")} task(paragraph))))"
  expect blended("paragraph('x|')", fragment)
    == "paragraph('x') checklist(task#t(paragraph#p checklist({task("s")}))) |"
  expect repairs_for(:blend, "paragraph('x|')", fragment) == [
    :moved_after("paragraph", [1]),
    :left_out("paragraph", [0, 0, 1, 1, 0]),
    :left_out("task", [0, 0, 1, 1]),
  ]
}

test "only the first blank line that will do stays, and only if it's needed" {
  inner = "list({item("s")})"
  (children, wanted) = each(
    ("heading#0 paragraph#1('') paragraph#2 {inner} paragraph#3", "paragraph#1('') {inner}"),
    ("paragraph#1 paragraph('a') {inner}", "paragraph('a') {inner}"),
    ("{inner} paragraph#1", "paragraph {inner}"),
    ("paragraph#1 'a' {inner}", "paragraph('a') {inner}"),
    ("paragraph#1 heading('a') {inner}", "paragraph('a') {inner}"),
    ("paragraph#1 {inner} heading('a')", "paragraph#1 {inner} paragraph('a')"),
    ("paragraph#1 {item("s")}", "paragraph#1 {inner}"),
  )

  expect blended("list({item("x|")})", "list(item({children}))")
    == "list({item("x")} item({wanted}) |)"
}

test "a block that needs two blank lines keeps both" {
  schema =
    compiled("root r = (p | step)+; plain p = text*; block step = tick p tick; block tick = text+;")
  expect blended_under(
    schema,
    "r(p('x|'))",
    "step(tick#0 tick#1('') p p('a') tick#2('') tick#3(''))",
  ) == "r(p('x') step(tick#1('') p('a') tick#2('')) |)"
}

test "a cell that only has blank lines keeps the first" {
  expect blended("paragraph('x|')", "table(row(cell(paragraph#1 paragraph#2) cell('a')))")
    == "paragraph('x') table(row(cell(paragraph#1) cell(paragraph('a')))) |"
}

test "pasted lines don't cut my own blank line off as a blank entry" {
  fragment = "paragraph('a') paragraph('m') paragraph('b')"
  expect blended("list(item#i(paragraph('x|') paragraph#p))", fragment)
    == "list(item#i(paragraph('x' 'a')) {item("m")} item#i(paragraph('b') | paragraph#p))"
  expect blended("list(item#i(paragraph#p paragraph('|y')))", fragment)
    == "list(item#i(paragraph#p paragraph('a')) {item("m")} item#i(paragraph('b' | 'y')))"
}

test "a half whose own lines are blank takes the nearest pasted line, even with a sublist" {
  fragment = "paragraph('a') paragraph('b')"
  sublist = each("list(item(paragraph))", "list({item("s")})")
  expect blended("list(item(paragraph('x|') paragraph {sublist}))", fragment)
    == "list(item(paragraph('x' 'a')) item(paragraph('b') | paragraph {sublist}))"
  expect blended("list(item(paragraph {sublist} paragraph('|x')))", fragment)
    == "list(item(paragraph {sublist} paragraph('a')) item(paragraph('b' | 'x')))"
}

test "blank lines, empty spans among cells and styles are reported in reading order" {
  (body, cells) = ("paragraph('x|')", "{cell("a")} '' {cell("b")}")
  fragment = "paragraph table('' row({cells})) paragraph heading('H'.bold)"
  expect blended(body, fragment)
    == "paragraph('x') table(row({cell("a")} {cell("b")})) heading('H') |"
  expect repairs_for(:blend, body, fragment) == [
    :left_out("paragraph", [0]),
    :moved_after("paragraph", [1]),
    :dropped_empty_span([1, 0]),
    :dropped_empty_span([1, 1, 1]),
    :left_out("paragraph", [2]),
    :unstyled("bold", [3, 0]),
  ]
}

test "blank lines are left out on the way into my subtasks, and no repair names that checklist" {
  body = "checklist(task(paragraph('Trip|') checklist#s({task("Hotel")})))"
  fragment = "paragraph('a') paragraph paragraph('b'.blink)"
  expect blended(body, fragment)
    == "checklist(task(paragraph('Trip' 'a') checklist#s(task(paragraph('b') |) {task("Hotel")})))"
  expect repairs_for(:blend, body, fragment) == [
    :joined("paragraph", [0]),
    :left_out("paragraph", [1]),
    :moved_after("paragraph", [1, 0, 0]),
    :wrapped("task", [2]),
    :unstyled("blink", [2, 0]),
  ]
}

test "only the blank line that stands for a cell stays, and those around it go" {
  cells = "th(paragraph#1 paragraph#2) cell(paragraph('Q1') paragraph)"
  (body, fragment) =
    ("paragraph('x|')", "quote(paragraph('a') paragraph) table(row({cells})) paragraph")
  expect blended(body, fragment)
    == "paragraph('x') quote(paragraph('a')) table(row(cell(paragraph#1) {cell("Q1")})) |"
  expect omissions(body, fragment) == [
    :left_out("paragraph", [0, 1]),
    :left_out("paragraph", [1, 0, 0, 1]),
    :left_out("paragraph", [1, 0, 1, 1]),
    :left_out("paragraph", [2]),
  ]
}

test "a picture among blank lines uses up mine" {
  (body, fragment) = ("paragraph('x') paragraph#p(|)", "paragraph image paragraph")
  expect blended(body, fragment) == "paragraph('x') figure(image) |"
  expect repairs_for(:blend, body, fragment) == [
    :removed("paragraph", [2]),
    :left_out("paragraph", [0]),
    :wrapped("figure", [1]),
    :left_out("paragraph", [2]),
  ]
}
