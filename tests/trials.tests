// Draws rules, documents, positions and fragments for the random tests.

import sim
import ../pastefit { Pasted, blend, paste }
import ../src/document { Block, Node, Position, Span, Style }
import ../src/notation { compiled, positions_in, show }
import ../src/pattern { KindId, Pattern }
import ../src/repair { Repair }
import ../src/rules { Rules }
import ../src/syntax { text_kind }
import ./trees { blocks_around, empty_span, holder_of, own_prefix, pasted_prefix, with_children }

const names: List<Text> = ["a", "b", "c", "d", "leaf", "text"]

pub fn draw_rules() -> Rules {
  var source = "styles bold link; block leaf; root r = ({draw_content(2)})+ [{draw_allowed()}];"
  for name in names[..4] {
    keyword = if Sim.below(5) == 0 { sim.one_of(["sealed", "firm"]) } else { "block" }
    source.add("{keyword} {name} = {draw_content(2)} [{draw_allowed()}];")
  }

  compiled(source)
}

// Draws rules whose blocks need several children in a row, of which `c` and `d` can be empty.
pub fn draw_rules_of_sequences() -> Rules {
  compiled("""
    block leaf; root r = (a | {draw_sequence(3)})+;
    block a = {draw_sequence(4)} | {draw_sequence(3)};
    block b = {draw_sequence(2)} | text;
    block c = text*;
    block d = {sim.one_of(["c", "c c", "leaf*"])};
    """)
}

// Draws rules in which each kind has one parent apart from the root, so that there's never a choice
// between two chains of wrappers that begin alike. Either `a` can begin with `b`, or `b` with `d`,
// since the search only starts a second chain of wrappers, and never a third.
pub fn draw_rules_of_one_tree() -> Rules {
  (in_a, in_b) = sim.one_of([("b |", ""), ("", "d |")])
  compiled("""
    block leaf; block pin; block mark;
    root r = (a | {draw_content(1)})+;
    block a = {in_a} {draw_content(2, ["b", "c", "mark"])};
    block b = {in_b} {draw_content(2, ["d", "leaf"])};
    block c = {draw_content(1, ["pin"])};
    block d = {draw_content(1, ["text"])};
    """)
}

// Draws rules whose paragraphs hold blocks among their text. `line` is their keyword.
pub fn draw_rules_of_lines(line: Str = "block") -> Rules {
  compiled("""
    block leaf; root r = (p | box)+;
    {line} p = (text | leaf | link)*;
    block link = {sim.one_of(["text", "text*", "(text | leaf)+", "p+", "(text | p)*"])};
    {sim.one_of(["block", "sealed", "firm"])} box = {sim.one_of(["p+", "p box?", "(text | link)*", "link+"])};
    """)
}

// Draws rules with plain lines, other lines and a series.
pub fn draw_rules_of_series() -> Rules {
  kinds: List<Text> = ["p", "h", "s", "box", "leaf"]
  lines: List<Text> = ["text*", "text*", "text+", "(text | leaf)*", "leaf? text*", "h? text*"]
  entries: List<Text> = ["p s?", "p (p | s)*", "h? p h", "(text | p | s)*", draw_content(2, kinds)]
  compiled("""
    styles bold link; block leaf;
    root r = (s | {draw_content(2, kinds)})+;
    plain p = {sim.one_of(lines)} [{draw_allowed()}];
    {sim.one_of(["block", "plain", "sealed"])} h = {sim.one_of(lines)} [{draw_allowed()}];
    series s = {sim.one_of(["e+", "e*", "e e?", "(e e)+", "(e | box)+", "h e+"])};
    {sim.one_of(["block", "block", "block", "sealed"])} e = {sim.one_of(entries)};
    {sim.one_of(["block", "block", "sealed", "firm"])} box = {draw_content(2, kinds)};
    """)
}

fn draw_sequence(most: Int) -> Text {
  var items = List<Text>()
  for _ in 0..=Sim.below(most) {
    items.push(match Sim.below(4) {
      0 => "({sim.one_of(names)} {sim.one_of(names)}){sim.one_of(["?", "*", "+"])}"
      1 => sim.one_of(["c", "d"])
      else => sim.one_of(names)
    })
  }

  items.join(" ")
}

fn draw_allowed() -> Text { sim.one_of(["", "bold", "link", "bold link"]) }

fn draw_content(depth: Int, choices: [Text] = names) -> Text {
  if depth == 0 or Sim.below(3) == 0 {
    return sim.one_of(choices) + sim.one_of(["", "?", "*", "+"])
  }

  "({draw_content(depth - 1, choices)} {sim.one_of(["", "|"])} {draw_content(depth - 1, choices)}){sim.one_of(["", "+"])}"
}

// The notes' rules don't declare the last of these, and random rules only declare the first two.
const style_names: List<Text> = ["bold", "link", "italic", "blink"]

// Gives each node and style that it draws a label of its own, as its text or its attributes.
pub data Drawer { schema: read Rules, prefix: Text, count: Int = 0 }

fn Drawer.label(edit self) -> Text {
  @count += 1
  "{@prefix}{@count}"
}

// A style may be drawn twice, as two links can overlap.
fn Drawer.span(edit self, choices: [Text]) -> Node {
  var span = Span { text: @label() }
  for _ in 0..Sim.below(3) {
    if choices.is_empty() { break }
    span.styles.push(Style { name: sim.one_of(choices), attributes: @label() })
  }

  :text(span)
}

// Returns none if the rules would need more depth. If it's text, it has some of the `styles`.
pub fn Drawer.valid_node(edit self, id: KindId, depth: Int, styles: [Text] = []) -> Node? {
  if id == text_kind { return @span(styles) }
  if depth == 0 { return none }
  kind = @schema.kinds[id]
  children = try @valid_children(kind.content, depth - 1, kind.styles)
  :block(Block { kind: kind.name, attributes: @label(), children })
}

pub fn Drawer.sound_block(edit self, kind: Str) -> Block {
  id = @schema.block_ids.get(kind) else panic("the rules have no {kind}")
  some(:block(block)) = @valid_node(id, 5) else panic("a {kind} needs more depth")
  block
}

pub fn Drawer.valid_children(
  edit self,
  content: Pattern,
  depth: Int,
  styles: [Text] = [],
) -> List<Node>? {
  match content {
    :empty => []
    :one(id) => [try @valid_node(id, depth, styles)]
    :sequence(first, second) =>
      (try @valid_children(first, depth, styles)) + (try @valid_children(second, depth, styles))
    :either(left, right) if Sim.below(3) == 0 =>
      @valid_children(left, depth, styles) else @valid_children(right, depth, styles)
    :either(left, right) =>
      @valid_children(right, depth, styles) else @valid_children(left, depth, styles)
    :one_or_more(item) if Sim.below(3) == 0 => @valid_children(:sequence(item, item), depth, styles)
    :one_or_more(item) => @valid_children(item, depth, styles)
  }
}

// Mixes valid blocks with styled text, unknown blocks, and blocks that hold anything at all.
pub fn Drawer.fragment(edit self, depth: Int) -> List<Node> {
  var nodes = List<Node>()
  for _ in 0..Sim.below(4) {
    id = Sim.below(@schema.kinds.size)
    if depth == 0 or Sim.below(4) == 0 {
      nodes.push(@span(style_names))
    } else if Sim.below(2) == 0 and @valid_node(id, 3) is some(node) {
      nodes.push(node)
    } else {
      kind = if id == text_kind { "unknown" } else { @schema.kinds[id].name }
      nodes.push(:block(Block { kind, attributes: @label(), children: @fragment(depth - 1) }))
    }
  }

  nodes
}

// Mixes text with blocks of any kind that are each sound in themselves.
pub fn Drawer.sound_fragment(edit self) -> List<Node> {
  var nodes = List<Node>()
  for _ in 0..Sim.below(6) {
    id = if Sim.below(3) == 0 { text_kind } else { Sim.below(@schema.kinds.size) }
    if @valid_node(id, 4, style_names) is some(node) { nodes.push(node) }
  }

  nodes
}

// Gives new labels to a block and to everything in it.
pub fn Drawer.relabel(edit self, edit block: Block) {
  block.attributes = @label()
  for edit child in block.children {
    match edit child {
      :text(span) => span.text = @label()
      :block(inner) => @relabel(edit inner)
    }
  }
}

pub fn some_empty_spans() -> List<Node> { List.filled(Sim.below(3), empty_span) }

pub data Trial { schema: Rules, original: Block, position: Position, fragment: List<Node> }

pub type Manner = paste | blend

pub fn Trial.outcome(self, manner: Manner) -> Pasted {
  match manner {
    :paste => paste(@schema, @original, @position, @fragment)
    :blend => blend(@schema, @original, @position, @fragment)
  }
}

// This is compared along with each result, so that a failure shows its input.
pub fn show_case(trial: Trial) -> Text {
  show(trial.original, trial.position) + show(holder_of(trial.fragment))
}

// Lets two lists of repairs be compared, whatever their order.
pub fn sorted(repairs: [Repair]) -> List<Text> { repairs.map(repair => "{repair}").sorted() }

pub fn draw_trial(schema: Rules) -> Trial? {
  var existing = Drawer { schema, prefix: own_prefix }
  var clipboard = Drawer { schema, prefix: pasted_prefix }
  :block(original) = try existing.valid_node(schema.root, 5) else panic("the root is a block")
  Trial {
    schema,
    original,
    position: sim.one_of(positions_in(original)),
    fragment: clipboard.fragment(3),
  }
}

// Draws a position in a block that may hold text, which is often blank. The fragment often has just
// the kinds that a blend is for.
pub fn draw_trial_in_line(schema: Rules, note: Block? = none) -> Trial? {
  var trial = try draw_trial(schema)
  if note is some(given) { trial.original = given }
  positions = positions_in(trial.original).filter(position => {
    holder = blocks_around(trial.original, position.path).last() else panic("there's a root")
    schema.block_ids.get(holder.kind) is some(id) and schema.automata[id].allows_run([text_kind])
  })

  if positions.is_empty() { return none }
  trial.position = sim.one_of(positions)
  path = copy trial.position.path[..blocks_around(trial.original, trial.position.path).size - 1]
  blanked = with_children(trial.original, path, [])
  if Sim.below(3) == 0 and schema.find_violation(blanked) is none {
    (trial.original, trial.position) = (blanked, Position { path, offset: 0 })
  }

  if Sim.below(2) == 0 { return trial }
  var clipboard = Drawer { schema, prefix: pasted_prefix }
  trial.fragment = if Sim.below(2) == 0 { clipboard.fragment(2) } else { [] }
  plain = try schema.kinds.find_where(kind => kind.is_plain)
  for _ in 0..=Sim.below(3) {
    id = Sim.below(schema.kinds.size)
    node =
      clipboard.valid_node(if schema.kinds[id].is_series { id } else { plain }, 4) else continue
    trial.fragment.insert(sim.one_of([0, trial.fragment.size]), node)
  }

  trial
}
