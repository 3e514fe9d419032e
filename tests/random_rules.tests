// Draws rules for the random tests.

import sim
import ../src/notation { compiled, note_rules }
import ../src/rules { Rules }

const names: List<Text> = ["a", "b", "c", "d", "leaf", "text"]

pub fn draw_rules() -> Rules {
  var source = "styles bold link; block leaf; root r = ({draw_content(2)})+ [{draw_allowed()}];"
  for name in names[..4] {
    keyword = if Sim.below(5) == 0 { sim.one_of(["sealed", "firm"]) } else { "block" }
    source.add("{keyword} {name} = {draw_content(2)} [{draw_allowed()}];")
  }

  compiled(source)
}

// Draws rules whose blocks need several children in a row, of which `c` and `d` can be empty.
pub fn draw_rules_of_sequences() -> Rules {
  compiled("""
    block leaf; root r = (a | {draw_sequence(3)})+;
    block a = {draw_sequence(4)} | {draw_sequence(3)};
    block b = {draw_sequence(2)} | text;
    block c = text*;
    block d = {sim.one_of(["c", "c c", "leaf*"])};
    """)
}

// Draws rules in which each kind has one parent apart from the root, so that there's never a choice
// between two chains of wrappers that begin alike. Either `a` can begin with `b`, or `b` with `d`,
// since the search only starts a second chain of wrappers, and never a third.
pub fn draw_rules_of_one_tree() -> Rules {
  (in_a, in_b) = sim.one_of([("b |", ""), ("", "d |")])
  compiled("""
    block leaf; block pin; block mark;
    root r = (a | {draw_content(1)})+;
    block a = {in_a} {draw_content(2, ["b", "c", "mark"])};
    block b = {in_b} {draw_content(2, ["d", "leaf"])};
    block c = {draw_content(1, ["pin"])};
    block d = {draw_content(1, ["text"])};
    """)
}

// Draws rules whose paragraphs hold blocks among their text. `line` is their keyword.
pub fn draw_rules_of_lines(line: Str = "block") -> Rules {
  compiled("""
    block leaf; root r = (p | box)+;
    {line} p = (text | leaf | link)*;
    block link = {sim.one_of(["text", "text*", "(text | leaf)+", "p+", "(text | p)*"])};
    {sim.one_of(["block", "sealed", "firm"])} box = {sim.one_of(["p+", "p box?", "(text | link)*", "link+"])};
    """)
}

// Draws rules with plain lines, other lines and a series.
pub fn draw_rules_of_series() -> Rules {
  kinds: List<Text> = ["p", "h", "s", "box", "leaf"]
  lines: List<Text> = ["text*", "text*", "text+", "(text | leaf)*", "leaf? text*", "h? text*"]
  entries: List<Text> = ["p s?", "p (p | s)*", "h? p h", "(text | p | s)*", draw_content(2, kinds)]
  compiled("""
    styles bold link; block leaf;
    root r = (s | {draw_content(2, kinds)})+;
    plain p = {sim.one_of(lines)} [{draw_allowed()}];
    {sim.one_of(["block", "plain", "sealed"])} h = {sim.one_of(lines)} [{draw_allowed()}];
    series s = {sim.one_of(["e+", "e*", "e e?", "(e e)+", "(e | box)+", "h e+"])};
    {sim.one_of(["block", "block", "block", "sealed"])} e = {sim.one_of(entries)};
    {sim.one_of(["block", "block", "sealed", "firm"])} box = {draw_content(2, kinds)};
    """)
}

fn draw_sequence(most: Int) -> Text {
  var items = List<Text>()
  for _ in 0..=Sim.below(most) {
    items.push(match Sim.below(4) {
      0 => "({sim.one_of(names)} {sim.one_of(names)}){sim.one_of(["?", "*", "+"])}"
      1 => sim.one_of(["c", "d"])
      else => sim.one_of(names)
    })
  }

  items.join(" ")
}

fn draw_allowed() -> Text { sim.one_of(["", "bold", "link", "bold link"]) }

fn draw_content(depth: Int, choices: [Text] = names) -> Text {
  if depth == 0 or Sim.below(3) == 0 {
    return sim.one_of(choices) + sim.one_of(["", "?", "*", "+"])
  }

  "({draw_content(depth - 1, choices)} {sim.one_of(["", "|"])} {draw_content(depth - 1, choices)}){sim.one_of(["", "+"])}"
}

// Draws rules that give a blend something to do.
pub fn draw_schema() -> Rules {
  if Sim.below(2) == 0 { note_rules() } else { draw_rules_of_series() }
}
