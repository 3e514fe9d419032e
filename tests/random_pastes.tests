// Pastes random fragments at random positions, under the notes' rules and under random ones.

import sim
import ../pastefit { paste }
import ../src/document { Block, Node, Position }
import ../src/notation { compiled, note_rules, read_block, read_nodes, show }
import ./audit { audit }
import ./no_harm { expect_no_harm }
import ./random_nodes { Drawer }
import ./random_rules { draw_rules, draw_rules_of_sequences }
import ./trees {
  all_nodes, blocks_around, blocks_in, content_of, grid_of, is_leaf, is_pasted, pasted_prefix,
  table_parts, with_cells,
}
import ./trials { Trial, draw_trial, draw_trial_in_text, draw_trial_of_table }

// Returns whether the paste was accepted.
fn Trial.run(self) -> Bool {
  outcome = @outcome(:paste) catch :no_fit(_) { return false }
  expect_no_harm(self, outcome)
  audit(self, outcome)
  true
}

test "a paste under random rules keeps everything, and reports what it changed" (_seed: Int) {
  schema = draw_rules()
  for _ in 0..5 {
    if draw_trial(schema) is some(trial) { _ = trial.run() }
  }
}

test "wherever a note has text, a fragment without leaves is accepted" (_seed: Int) {
  schema = note_rules()
  for _ in 0..5 {
    trial = draw_trial(schema) else panic("a note needs only two levels")
    is_in_text = blocks_around(trial.original, trial.position.path).size == trial.position.path.size
    expect trial.run() or not is_in_text or blocks_in(trial.fragment).any(is_leaf)
  }
}

fn Trial.expect_arrival_of(self, wanted: Block) {
  outcome = @outcome(:paste)
  found =
    blocks_in(outcome.document.children).filter(block => block.attributes == wanted.attributes)
  expect found.map(block => show(block)) == [show(wanted)]
  expect @run()
}

test "a table keeps every cell in its row and column, whichever are blank" (_seed: Int) {
  schema = note_rules()
  sound = Drawer { schema, prefix: pasted_prefix }.sound_block("table")
  blank = blocks_in(sound.children)
    .filter(block => block.kind == "cell" and Sim.below(2) == 0)
    .map(cell => cell.attributes)

  trial = draw_trial_in_text(schema, with_cells(sound, blank, []))
  trial.expect_arrival_of(with_cells(sound, blank, read_nodes("paragraph")))
}

test "a table keeps every cell in its row and column, whatever declared blocks they hold" (
  _seed: Int,
) {
  for _ in 0..5 {
    trial = draw_trial_of_table(except: table_parts + ["image"])
    outcome = trial.outcome(:paste)
    expect grid_of(outcome.document.children) == grid_of(trial.fragment)
    expect trial.run()
  }
}

test "a table that holds pictures or tables is accepted, and the repairs tell if it was torn" (
  _seed: Int,
) {
  trial = draw_trial_of_table(except: [])
  outcome = trial.outcome(:paste)
  expect (grid_of(outcome.document.children) != grid_of(trial.fragment))
    == outcome.repairs.any(repair => repair is :unwrapped(kind, _) and table_parts.has(kind))
  expect trial.run()
}

// Writes out the text and the leaves, with a new line at both ends of every other block.
fn laid_out(nodes: [Node]) -> Text {
  var page = ""
  for node in nodes {
    match node {
      :block(block) if not is_leaf(block) => page.add("\n{laid_out(block.children)}\n")
      else => page.add(content_of([node]))
    }
  }

  page
}

fn lines_of(nodes: [Node]) -> List<Text> {
  laid_out(nodes).lines().filter(line => not line.is_empty()).map(line => copy line)
}

test "each line of a pasted cell stays a line, if the blocks in it are sound" (_seed: Int) {
  for _ in 0..5 {
    trial = draw_trial_of_table(except: table_parts + ["image"], is_sound: true)
    outcome = trial.outcome(:paste)
    arrived = all_nodes(outcome.document.children)
      .filter(node => is_pasted(node) and node is :block(Block { kind: "table", .. }))
    expect lines_of(arrived) == lines_of(trial.fragment)
  }
}

// Leaves out some of the blocks inside this one that show a reader nothing.
fn thinned(block: Block) -> Block {
  var children = List<Node>()
  for child in block.children {
    if content_of([child]).is_empty() and Sim.below(2) == 0 { continue }
    children.push(if child is :block(inner) { :block(thinned(inner)) } else { child })
  }

  Block { ..block, children }
}

test "under random rules, a block that only lacks empty blocks isn't unwrapped" (_seed: Int) {
  schema = draw_rules()
  for _ in 0..5 {
    original = (draw_trial(schema) else continue).original

    // The root's children can be repeated, so a second set fits in front of them.
    var clipboard = Drawer { schema, prefix: pasted_prefix }
    sound = clipboard.valid_children(schema.kinds[schema.root].content, 3) else continue
    fragment = sound.map(node => if node is :block(block) { :block(thinned(block)) } else { node })
    position = Position { path: [], offset: 0 }
    repairs = paste(schema, original, position, fragment).repairs
    expect not repairs.any(repair => repair is :unwrapped(_, _))
    expect Trial { schema, original, position, fragment }.run()
  }
}

test "a sound table or figure arrives whole, however deep the cursor is" (_seed: Int) {
  schema = note_rules()
  sound = Drawer { schema, prefix: pasted_prefix }.sound_block(sim.one_of(["table", "figure"]))
  draw_trial_in_text(schema, sound).expect_arrival_of(sound)
}

// The sequences in `draw_rules` are short, so they seldom need several empty blocks side by side.
test "no empty blocks are spare where the rules have long sequences" (_seed: Int) {
  schema = draw_rules_of_sequences()
  for _ in 0..5 {
    if draw_trial(schema) is some(trial) { _ = trial.run() }
  }
}

test "lines that are pasted into an empty paragraph each get one, with just what they held" (
  _seed: Int,
) {
  schema = compiled("""
    root r = p+;
    block p = (text | emoji | mention | link)*;
    block emoji; block mention = text; block link = (text | emoji)*;
    """)
  parts: List<Text> = ["'a'", "emoji", "mention('b')", "link", "link('c' emoji)"]
  lines = List.filled_by(1 + Sim.below(5), _ => {
    List.filled_by(1 + Sim.below(3), _ => copy sim.one_of(parts)).join(" ")
  })

  fragment = read_nodes(lines.map(line => "div({line})").join(" "))
  outcome = paste(schema, read_block("r(p)"), Position { path: [0], offset: 0 }, fragment)
  expect outcome.document == read_block("r({lines.map(line => "p({line})").join(" ")})")
}
