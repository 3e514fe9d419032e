// Pastes random fragments at random positions, under the notes' rules and under random ones.

import sim
import ../pastefit { Pasted, paste }
import ../src/automaton { State }
import ../src/document { Block, Node, Position }
import ../src/notation { compiled, note_rules, positions_in, read_block, read_nodes, show }
import ../src/rules { Rules }
import ./audit { audit, is_pasted }
import ./trials {
  Drawer, Trial, all_nodes, blocks_around, blocks_in, draw_rules, draw_rules_of_sequences,
  draw_trial, own_prefix, pasted_prefix,
}

// Returns what a reader sees, which is the text and the leaves.
fn content_of(nodes: [Node]) -> Text {
  var seen = ""
  for node in all_nodes(nodes) {
    match node {
      :text(span) => seen.add(span.text)
      :block(block) if is_leaf(block) => seen.add("<{block.attributes}>")
      :block(_) => {}
    }
  }

  seen
}

fn is_leaf(block: Block) -> Bool {
  block.kind is "leaf" | "image" | "line_break"
    or (block.kind == "unknown" and block.children.is_empty())
}

fn content_before(block: Block, path: [Size], offset: Size) -> Text {
  [index, ..] = path else return content_of(block.children[..offset])
  content_of(block.children[..index]) + match block.children[index] {
    :text(span) => span.text[..offset]
    :block(inner) => content_before(inner, path[1..], offset)
  }
}

fn Trial.expect_content_is_kept(self, outcome: Pasted) {
  var before = content_before(@original, @position.path, @position.offset)

  // A position inside a leaf is on neither side of it, until a repair chooses one.
  if outcome.repairs.any(repair => repair is :moved_after(_, path) and path == @position.path) {
    left = blocks_around(@original, @position.path)[@position.path.size]
    if is_leaf(left) { before.add(content_of([:block(left)])) }
  }

  whole = content_of(@original.children)
  up_to_cursor = before + content_of(@fragment)
  expect content_of(outcome.document.children) == up_to_cursor + whole[before.size..]
  expect content_before(outcome.document, outcome.cursor.path, outcome.cursor.offset)
    == up_to_cursor
}

// Every block that appears or disappears has a repair that says so.
fn Trial.expect_repairs_add_up(self, outcome: Pasted) {
  given = @original.children + @fragment
  holder = Block { kind: "", children: @fragment }
  var expected = blocks_in(given).map(block => (block.kind, block.attributes))
  for repair in outcome.repairs {
    match repair {
      :wrapped(kind, _) | :added_empty(kind, _) => expected.push((kind, ""))
      :unwrapped(kind, path) | :joined(kind, path) | :left_out(kind, path) =>
        expected.retain(block => block != (kind, blocks_around(holder, path)[path.size].attributes))
      :removed(kind, path) => expected.retain(
        block => block != (kind, blocks_around(@original, path)[path.size].attributes)
      )
      :split(kind, path) =>
        expected.push((kind, blocks_around(@original, path)[path.size].attributes))
      :unstyled(_, _) | :moved_before(_, _) | :moved_after(_, _) => {}
      :moved_past_empty_spans(_) | :dropped_empty_span(_) => {}
    }
  }

  found = blocks_in(outcome.document.children).map(block => (block.kind, block.attributes))
  expect found.sorted() == expected.sorted()
}

// Each is where its repair says, and holds only others like it. None can be left out, alone or
// with others.
fn Trial.expect_empty_blocks_are_needed(self, outcome: Pasted) {
  var paths = List<List<Size>>()
  for repair in outcome.repairs {
    :added_empty(kind, path) = repair else continue
    paths.push(path)
    around = blocks_around(outcome.document, path)
    added = around[path.size]
    expect added.kind == kind and added.attributes == "" and not is_leaf(added)
    for index in 0..added.children.size {
      expect outcome.repairs.any(other => other is :added_empty(_, at) and at == path + [index])
    }
  }

  expect not can_spare_any(@schema, outcome.document, paths)
}

// Whether the document would be valid without some of the blocks at these paths. The rules judge
// each block's children by themselves, so it's enough to look at one parent at a time.
fn can_spare_any(schema: Rules, document: Block, paths: [List<Size>]) -> Bool {
  paths.any(path => {
    above = path[..path.size - 1]
    parent = blocks_around(document, above)[above.size]
    content = schema.automata[schema.block_ids.get(parent.kind) else panic("it's valid")]

    // Each way to read the children so far ends in a state, and may have skipped some.
    var ways = Set.of([(automaton.start, false)])
    for index, kind in schema.kinds_of(parent.children) {
      var longer = Set<(State, Bool)>()
      for (state, has_skipped) in ways {
        if content.step(state, kind) is some(next) { longer.add((next, has_skipped)) }
        if paths.has(above + [index]) { longer.add((state, true)) }
      }

      ways = longer
    }

    ways.any(((state, has_skipped)) => has_skipped and content.is_complete(state))
  })
}

test "two empty blocks that only need each other count as spare" {
  pairs = compiled("root r = (a x b)? x? (a b)*; block a = text*; block b = text*; block x;")
  expect can_spare_any(pairs, read_block("r(x a b)"), [[1], [2]])
  expect can_spare_any(pairs, read_block("r(a x b)"), [[0], [2]])
  expect not can_spare_any(pairs, read_block("r(x a b)"), [[2]])
}

fn Trial.expect_seals_hold(self, outcome: Pasted) {
  around_cursor = blocks_around(outcome.document, outcome.cursor.path)
  all_blocks = blocks_in([:block(outcome.document)])
  for block in blocks_around(@original, @position.path) {
    if @schema.kinds.any(kind => kind.name == block.kind and kind.is_sealed) {
      expect around_cursor.any(other => other.attributes == block.attributes)
      expect all_blocks.count(other => other.attributes == block.attributes) == 1
    }
  }
}

// These hold for a blend too.
pub fn expect_no_harm(trial: Trial, outcome: Pasted) {
  expect trial.schema.find_violation(outcome.document) is none
  trial.expect_content_is_kept(outcome)
  trial.expect_repairs_add_up(outcome)
  trial.expect_empty_blocks_are_needed(outcome)
  trial.expect_seals_hold(outcome)
}

// Returns whether the paste was accepted.
fn Trial.run(self) -> Bool {
  outcome = @outcome(:paste) catch :no_fit(_) { return false }
  expect_no_harm(self, outcome)
  audit(self, outcome)
  true
}

test "a paste under random rules keeps everything, and reports what it changed" (_seed: Int) {
  schema = draw_rules()
  for _ in 0..5 {
    if draw_trial(schema) is some(trial) { _ = trial.run() }
  }
}

test "wherever a note has text, a fragment without leaves is accepted" (_seed: Int) {
  schema = note_rules()
  for _ in 0..5 {
    trial = draw_trial(schema) else panic("a note needs only two levels")
    is_in_text = blocks_around(trial.original, trial.position.path).size == trial.position.path.size
    expect trial.run() or not is_in_text or blocks_in(trial.fragment).any(is_leaf)
  }
}

// Draws a note, with the cursor in some text that's outside its title, tables and figures.
fn draw_trial_in_text(schema: Rules, block: Block) -> Trial {
  loop {
    original = if Sim.below(3) == 0 {
      Drawer { schema, prefix: own_prefix }.sound_block("note")
    } else {
      draw_nested_note(schema)
    }

    positions = positions_in(original).filter(position => {
      around = blocks_around(original, position.path)
      around.size == position.path.size
        and not around.any(outer => outer.kind is "title" | "table" | "figure")
    })

    if positions.is_empty() { continue }
    return Trial { schema, original, position: sim.one_of(positions), fragment: [:block(block)] }
  }
}

fn Trial.expect_arrival_of(self, wanted: Block) {
  outcome = @outcome(:paste)
  found =
    blocks_in(outcome.document.children).filter(block => block.attributes == wanted.attributes)
  expect found.map(block => show(block)) == [show(wanted)]
  expect @run()
}

// Returns the block with other children in the cells that have these labels.
fn with_cells(block: Block, labels: [Text], children: [Node]) -> Block {
  if labels.has(block.attributes) { return Block { ..block, children } }
  var changed = block
  for edit child in changed.children {
    if child is :block(inner) { child = :block(with_cells(inner, labels, children)) }
  }

  changed
}

test "a table keeps every cell in its row and column, whichever are blank" (_seed: Int) {
  schema = note_rules()
  sound = Drawer { schema, prefix: pasted_prefix }.sound_block("table")
  blank = blocks_in(sound.children)
    .filter(block => block.kind == "cell" and Sim.below(2) == 0)
    .map(cell => cell.attributes)

  trial = draw_trial_in_text(schema, with_cells(sound, blank, []))
  trial.expect_arrival_of(with_cells(sound, blank, read_nodes("paragraph")))
}

// Draws text and declared blocks, apart from those of these kinds. A leaf has no children.
fn draw_contents(edit clipboard: Drawer, except: [Text], is_sound: Bool) -> List<Node> {
  schema = clipboard.schema
  drawn = if is_sound { clipboard.sound_fragment() } else { clipboard.fragment(3) }
  drawn.filter(node => {
    blocks_in([node]).all(block => {
      schema.block_ids.has(block.kind)
        and not except.has(block.kind)
        and (block.children.is_empty() or not is_leaf(block))
    })
  })
}

// Draws a table that has such contents in about half of its cells.
pub fn draw_trial_of_table(except: [Text], is_sound: Bool = false) -> Trial {
  schema = note_rules()
  var clipboard = Drawer { schema, prefix: pasted_prefix }
  var full = Drawer { schema, prefix: "t" }.sound_block("table")
  for cell in blocks_in(full.children) {
    if cell.kind != "cell" or Sim.below(2) == 0 { continue }
    full = with_cells(full, [cell.attributes], draw_contents(edit clipboard, except, is_sound))
  }

  clipboard.relabel(edit full)
  draw_trial_in_text(schema, full)
}

pub const table_parts: List<Text> = ["table", "row", "cell"]

// Returns each table, row and cell, with what a reader sees in it.
pub fn grid_of(nodes: [Node]) -> List<(Text, Text)> {
  blocks_in(nodes)
    .filter(block => table_parts.has(block.kind) and not block.attributes.starts_with(own_prefix))
    .map(block => (block.attributes, content_of(block.children)))
}

test "a table keeps every cell in its row and column, whatever declared blocks they hold" (
  _seed: Int,
) {
  for _ in 0..5 {
    trial = draw_trial_of_table(except: table_parts + ["image"])
    outcome = trial.outcome(:paste)
    expect grid_of(outcome.document.children) == grid_of(trial.fragment)
    expect trial.run()
  }
}

test "a table that holds pictures or tables is accepted, and the repairs tell if it was torn" (
  _seed: Int,
) {
  trial = draw_trial_of_table(except: [])
  outcome = trial.outcome(:paste)
  expect (grid_of(outcome.document.children) != grid_of(trial.fragment))
    == outcome.repairs.any(repair => repair is :unwrapped(kind, _) and table_parts.has(kind))
  expect trial.run()
}

// Writes out the text and the leaves, with a new line at both ends of every other block.
fn laid_out(nodes: [Node]) -> Text {
  var page = ""
  for node in nodes {
    match node {
      :block(block) if not is_leaf(block) => page.add("\n{laid_out(block.children)}\n")
      else => page.add(content_of([node]))
    }
  }

  page
}

fn lines_of(nodes: [Node]) -> List<Text> {
  laid_out(nodes).lines().filter(line => not line.is_empty()).map(line => copy line)
}

test "each line of a pasted cell stays a line, if the blocks in it are sound" (_seed: Int) {
  for _ in 0..5 {
    trial = draw_trial_of_table(except: table_parts + ["image"], is_sound: true)
    outcome = trial.outcome(:paste)
    arrived = all_nodes(outcome.document.children)
      .filter(node => is_pasted(node) and node is :block(Block { kind: "table", .. }))
    expect lines_of(arrived) == lines_of(trial.fragment)
  }
}

// Leaves out some of the blocks inside this one that show a reader nothing.
fn thinned(block: Block) -> Block {
  var children = List<Node>()
  for child in block.children {
    if content_of([child]).is_empty() and Sim.below(2) == 0 { continue }
    children.push(if child is :block(inner) { :block(thinned(inner)) } else { child })
  }

  Block { ..block, children }
}

test "under random rules, a block that only lacks empty blocks isn't unwrapped" (_seed: Int) {
  schema = draw_rules()
  for _ in 0..5 {
    original = (draw_trial(schema) else continue).original

    // The root's children can be repeated, so a second set fits in front of them.
    var clipboard = Drawer { schema, prefix: pasted_prefix }
    sound = clipboard.valid_children(schema.kinds[schema.root].content, 3) else continue
    fragment = sound.map(node => if node is :block(block) { :block(thinned(block)) } else { node })
    position = Position { path: [], offset: 0 }
    repairs = paste(schema, original, position, fragment).repairs
    expect not repairs.any(repair => repair is :unwrapped(_, _))
    expect Trial { schema, original, position, fragment }.run()
  }
}

// Draws a note with a list or a checklist that's nested up to ten deep, perhaps in
// quotes. At each level, there may be other blocks on either side.
pub fn draw_nested_note(schema: Rules) -> Block {
  (outer, inner) = sim.one_of([("list", "item"), ("checklist", "task")])
  beside: List<Text> = ["", "paragraph('x') "]
  siblings: List<Text> = ["", "{inner}(paragraph('y')) "]
  var body = "paragraph('innermost') "
  for level in 0..=Sim.below(10) {
    if level > 0 { body = "paragraph('z') {body}" }
    if inner == "item" { body = among(beside, body) }
    body = "{outer}({among(siblings, "{inner}({body}) ")}) "
  }

  for _ in 0..Sim.below(3) { body = "quote({among(beside, body)}) " }
  var note = read_block("note(title {among(beside, body)})".replace(" )", ")"))
  var drawer = Drawer { schema, prefix: own_prefix }
  drawer.relabel(edit note)
  note
}

fn among(neighbors: [Text], middle: Str) -> Text {
  "{sim.one_of(neighbors)}{middle}{sim.one_of(neighbors)}"
}

test "a sound table or figure arrives whole, however deep the cursor is" (_seed: Int) {
  schema = note_rules()
  sound = Drawer { schema, prefix: pasted_prefix }.sound_block(sim.one_of(["table", "figure"]))
  draw_trial_in_text(schema, sound).expect_arrival_of(sound)
}

// The sequences in `draw_rules` are short, so they seldom need several empty blocks side by side.
test "no empty blocks are spare where the rules have long sequences" (_seed: Int) {
  schema = draw_rules_of_sequences()
  for _ in 0..5 {
    if draw_trial(schema) is some(trial) { _ = trial.run() }
  }
}

test "lines that are pasted into an empty paragraph each get one, with just what they held" (
  _seed: Int,
) {
  schema = compiled("""
    root r = p+;
    block p = (text | emoji | mention | link)*;
    block emoji; block mention = text; block link = (text | emoji)*;
    """)
  parts: List<Text> = ["'a'", "emoji", "mention('b')", "link", "link('c' emoji)"]
  lines = List.filled_by(1 + Sim.below(5), _ => {
    List.filled_by(1 + Sim.below(3), _ => copy sim.one_of(parts)).join(" ")
  })

  fragment = read_nodes(lines.map(line => "div({line})").join(" "))
  outcome = paste(schema, read_block("r(p)"), Position { path: [0], offset: 0 }, fragment)
  expect outcome.document == read_block("r({lines.map(line => "p({line})").join(" ")})")
}
