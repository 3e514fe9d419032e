// Examples of the blank lines that a blend leaves out.

import ../pastefit { paste }
import ../src/notation { compiled, note_rules, read_nodes, read_with_cursor, show }
import ../src/repair { Repair }
import ./blends { blended, blended_under, is_just_a_paste, item, repairs_for, task }

fn omissions(body: Str, fragment: Str) -> List<Repair> {
  repairs_for(body, fragment).filter(repair => repair is :left_out(_, _))
}

test "an email's blank lines don't become tasks" {
  body = "checklist({task("a|")} {task("b")})"
  fragment = "paragraph('milk') paragraph paragraph('eggs') paragraph"
  expect blended(body, fragment)
    == "checklist(task(paragraph('a' 'milk')) task(paragraph('eggs') |) {task("b")})"
  expect omissions(body, fragment) == [:left_out("paragraph", [1]), :left_out("paragraph", [3])]
  expect repairs_for(body, fragment).filter(repair => repair is :wrapped(_, _))
    == [:wrapped("task", [2])]
}

test "one line among blank ones joins at the cursor" {
  (body, fragment) = ("paragraph#p('Hello | world')", "paragraph paragraph('big') paragraph('')")
  expect blended(body, fragment) == "paragraph#p('Hello ' 'big' | ' world')"
  expect repairs_for(body, fragment)
    == [:left_out("paragraph", [0]), :joined("paragraph", [1]), :left_out("paragraph", [2])]
}

test "if nothing is left, my own line stays even if it's blank" {
  body = "paragraph('x') paragraph#p(|)"
  expect blended(body, "paragraph heading") == body
  expect repairs_for(body, "paragraph heading")
    == [:left_out("paragraph", [0]), :left_out("heading", [1])]
}

test "a line that holds a space or a line break isn't blank" {
  middle = each("paragraph(' ')", "paragraph(line_break)")
  fragment = "paragraph('a') {middle} paragraph('b')"
  expect blended("paragraph('x|y')", fragment) == "paragraph('x' 'a') {middle} paragraph('b' | 'y')"
  expect omissions("paragraph('x|y')", fragment) == []
}

const spaced = "paragraph('a') paragraph paragraph('b')"

test "a paste keeps its blank lines" {
  (original, position) = read_with_cursor("note(title paragraph('x|y'))")
  outcome = paste(note_rules(), original, position, read_nodes(spaced))
  expect show(outcome.document, outcome.cursor)
    == "note(title paragraph('x') {spaced} | paragraph('y'))"
}

test "a fragment that fits as it is keeps its blank lines" {
  expect blended("paragraph('x') |", spaced) == "paragraph('x') {spaced} |"
  expect repairs_for("paragraph('x') |", spaced) == []
}

test "blank lines are left out where I have no line" {
  expect blended("checklist({task("x")} |)", spaced)
    == "checklist({task("x")}) paragraph('a') paragraph('b') |"
  expect omissions("figure(image caption(|))", spaced) == [:left_out("paragraph", [1])]
}

test "a rest that fits is inserted as it is, even into a note that it mends" {
  expect blended("paragraph('x|y')", "'a' paragraph") == "paragraph('x' 'a' | 'y')"
  expect blended("checklist(|)", "{task("a")} paragraph") == "checklist({task("a")} |)"
  expect blended("checklist(|)", "paragraph") fails :invalid_document(_)

  nested = compiled("root r = (p | h)+; plain p = (text | p)*; block h = text*;")
  expect blended_under(nested, "r(p('x|y'))", "p('a') h") == "r(p('x' p('a') | 'y'))"
}

test "empty spans go with the blank line that they're beside" {
  expect blended("paragraph('x|y')", "heading('H') '' '' paragraph '' heading('I')")
    == "paragraph('x') heading('H') heading('I') | paragraph('y')"
  expect blended("paragraph('x|y')", "'' '' paragraph 'a'") == "paragraph('x' 'a' | 'y')"
}

test "paths count the fragment as I gave it" {
  expect repairs_for("heading('x|y')", "paragraph paragraph('a'.bold)").last()
    == :unstyled("bold", [1, 0])
  expect blended("paragraph('x|y')", "paragraph paragraph('a') paragraph video") fails :no_fit([3])
}

test "blank lines stay if the rest would be refused without them" {
  schema = compiled("root r = p (h x p)?; plain p = text*; block h = text+; block x;")
  expect is_just_a_paste(schema, "r(p('x|y'))", "h('') x")
}

test "lines that only a blank one parted stay apart" {
  fragment = each("'a' paragraph 'b'", "div('a') paragraph 'b'", "'a' '' heading '' span('b')")
  expect blended("paragraph('x|y')", fragment) == "paragraph('x' 'a') paragraph('b' | 'y')"
  expect omissions("paragraph('x|y')", fragment).size == 1
}

test "a blank line stays if nothing else can part two lines" {
  schema = compiled("root r = (text (p text)?)?; block p = text*;")
  expect blended_under(schema, "r(|)", "'a'.link p 'b'") == "r('a' p 'b' |)"
}

test "a blank line is left out where lines would run together anyway" {
  body = "figure(image caption(|))"
  expect blended(body, "'a' paragraph 'b'") == "figure(image caption('a' 'b' |))"
  expect repairs_for(body, "'a' paragraph 'b'") == [:left_out("paragraph", [1])]
}
