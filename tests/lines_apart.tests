// A blend keeps apart the pasted lines that a paste does.

import sim
import ../src/document { Block, Node, Span }
import ../src/notation { compiled, note_rules, note_source }
import ../src/rules { Rules }
import ./examples { blended, blended_under, item, repairs_for, task }
import ./layout { expect_no_new_run_ons }
import ./no_harm { expect_no_harm }
import ./random_nodes { draw_nested_note, with_blank_lines }
import ./random_rules { draw_rules_of_lines, draw_rules_of_series }
import ./trials { Trial, draw_trial_in_line }

const email = "paragraph(paragraph('milk') paragraph paragraph('eggs') paragraph paragraph('tea'))"

test "the lines inside a pasted paragraph stay apart, without their blank lines" {
  (checklist, groceries) =
    ("checklist({task("Buy")})", "paragraph('milk') paragraph('eggs') paragraph('tea')")

  (body, wanted) = each(
    ("checklist({task("Buy|")})", "{checklist} {groceries} |"),
    ("list({item("Buy|")})", "list(item(paragraph('Buy') {groceries} |))"),
  )

  expect blended(body, email) == wanted
  expect repairs_for(:blend, body, email).filter(repair => repair is :left_out(_, _))
    == [:left_out("paragraph", [0, 1]), :left_out("paragraph", [0, 3])]
}

const shopping = "list({item("milk")} {item("eggs")})"

test "a list inside a pasted paragraph keeps its lines" {
  expect blended("checklist({task("Buy|")})", "paragraph('Shop:' {shopping})")
    == "checklist(task(paragraph('Buy' 'Shop:'))) {shopping} |"
}

test "a line that a paste would run together still becomes an entry" {
  expect blended("checklist({task("Buy|")})", "paragraph(span('a') span('b'))")
    == "checklist({task("Buy")} task(paragraph('a' 'b') |))"
}

test "such a line becomes an entry between two that join" {
  fragment = "paragraph('a') paragraph(span('b') span('c')) paragraph('d')"
  expect blended("list({item("x|y")})", fragment)
    == "list(item(paragraph('x' 'a')) item(paragraph('b' 'c')) item(paragraph('d' | 'y')))"
}

test "where entries would run lines together, my line is still joined or used up" {
  expect blended("checklist({task("Buy|")})", "paragraph('a') paragraph({shopping})")
    == "checklist(task(paragraph('Buy' 'a'))) {shopping} |"
  expect blended("checklist(task(paragraph(|)))", "paragraph({shopping})") == "{shopping} |"
}

test "where entries would run lines together, blank lines are still left out" {
  body = "checklist({task("Buy|")})"
  fragment = "paragraph('a') paragraph paragraph(paragraph('b') paragraph paragraph('c'))"
  expect blended(body, fragment)
    == "checklist(task(paragraph('Buy' 'a'))) paragraph('b') paragraph('c') |"
  expect repairs_for(:blend, body, fragment)
      .filter(repair => repair is :joined(_, _) | :left_out(_, _))
    == [:joined("paragraph", [0]), :left_out("paragraph", [1]), :left_out("paragraph", [2, 1])]
}

test "where a task can't have subtasks, those that I paste stay apart" {
  flat = compiled(note_source.replace("paragraph checklist?", "paragraph"))
  subtasks = "checklist({task("Visa")} {task("Hotel")})"
  expect blended_under(
    flat,
    "note(title checklist({task("Buy|")}))",
    "checklist(task(paragraph('Trip') {subtasks}))",
  ) == "note(title checklist({task("Buy")}) paragraph('Trip') {subtasks} |)"
}

test "a line doesn't become an entry if a paste has no room for it, and parts it" {
  tight = compiled("""
    root r = s h*;
    plain p = text*; block h = text*; series s = e e?; block e = p;
    """)
  expect blended_under(tight, "r(s(e(p('x|'))))", "p('a') p(span('b') span('c'))")
    == "r(s(e(p('x')) e(p('a'))) h('b') h('c' |))"
}

test "where a series may hold text, that of two pasted series stays apart" {
  loose = compiled("root r = (p | s)+; plain p = text*; series s = (e | text)+; block e = p;")
  expect blended_under(loose, "r(s(e(p('x|'))))", "s('a') s('b')")
    == "r(s(e(p('x'))) s('a') s('b') |)"
}

// Puts some of the nodes in plain lines or series, as an email nests them, and adds empty spans.
fn nested(schema: Rules, nodes: [Node], label: Str) -> List<Node> {
  kinds = schema.kinds.filter(kind => kind.is_plain or kind.is_series)
  var outer = copy nodes
  for number in 0..Sim.below(4) {
    first = Sim.below(outer.size + 1)
    end = if Sim.below(2) == 0 { outer.size } else { first + Sim.below(outer.size - first + 1) }
    if Sim.below(4) == 0 { outer.insert(first, :text(Span { text: "" })) }
    kind = sim.one_of(kinds).name
    block = Block { kind, attributes: "{label}{number}", children: outer[first..end] }
    outer = outer[..first] + [:block(block)] + outer[end..]
  }

  outer
}

fn draw_trial_of_nested_lines() -> Trial? {
  var trial = try match Sim.below(4) {
    0 => draw_trial_in_line(note_rules(), draw_nested_note(note_rules()))
    1 => draw_trial_in_line(draw_rules_of_lines(line: "plain"))
    else => draw_trial_in_line(draw_rules_of_series())
  }

  if Sim.below(2) == 0 {
    trial.fragment = with_blank_lines(trial.schema, trial.fragment, "p")
  }

  Trial { ..trial, fragment: nested(trial.schema, trial.fragment, "pn") }
}

test "under any rules, a blend never runs together two lines that a paste keeps apart" (
  _seed: Int,
) {
  for _ in 0..5 {
    trial = draw_trial_of_nested_lines() else continue
    pasted = (trial.outcome(:paste) catch _ { continue }).document
    outcome = trial.outcome(:blend)
    expect_no_harm(trial, outcome)
    expect_no_new_run_ons(trial, outcome.document, rival: pasted)
  }
}
