// A blend keeps apart the pasted lines that a paste does.

import ../src/notation { compiled, note_source }
import ./blends { blended, blended_under, item, repairs_for, task }

const email = "paragraph(paragraph('milk') paragraph paragraph('eggs') paragraph paragraph('tea'))"

test "the lines inside a pasted paragraph stay apart, without their blank lines" {
  (checklist, groceries) =
    ("checklist({task("Buy")})", "paragraph('milk') paragraph('eggs') paragraph('tea')")

  (body, wanted) = each(
    ("checklist({task("Buy|")})", "{checklist} {groceries} |"),
    ("list({item("Buy|")})", "list(item(paragraph('Buy') {groceries} |))"),
  )

  expect blended(body, email) == wanted
  expect repairs_for(body, email).filter(repair => repair is :left_out(_, _))
    == [:left_out("paragraph", [0, 1]), :left_out("paragraph", [0, 3])]
}

const shopping = "list({item("milk")} {item("eggs")})"

test "a list inside a pasted paragraph keeps its lines" {
  expect blended("checklist({task("Buy|")})", "paragraph('Shop:' {shopping})")
    == "checklist(task(paragraph('Buy' 'Shop:'))) {shopping} |"
}

test "a line that a paste would run together still becomes an entry" {
  expect blended("checklist({task("Buy|")})", "paragraph(span('a') span('b'))")
    == "checklist({task("Buy")} task(paragraph('a' 'b') |))"
}

test "where entries would run lines together, my line is still joined or used up" {
  expect blended("checklist({task("Buy|")})", "paragraph('a') paragraph({shopping})")
    == "checklist(task(paragraph('Buy' 'a'))) {shopping} |"
  expect blended("checklist(task(paragraph(|)))", "paragraph({shopping})") == "{shopping} |"
}

test "where a task can't have subtasks, those that I paste stay apart" {
  flat = compiled(note_source.replace("paragraph checklist?", "paragraph"))
  subtasks = "checklist({task("Visa")} {task("Hotel")})"
  expect blended_under(
    flat,
    "note(title checklist({task("Buy|")}))",
    "checklist(task(paragraph('Trip') {subtasks}))",
  ) == "note(title checklist({task("Buy")}) paragraph('Trip') {subtasks} |)"
}

test "where a series may hold text, that of two pasted series stays apart" {
  loose = compiled("root r = (p | s)+; plain p = text*; series s = (e | text)+; block e = p;")
  expect blended_under(loose, "r(s(e(p('x|'))))", "s('a') s('b')")
    == "r(s(e(p('x'))) s('a') s('b') |)"
}
