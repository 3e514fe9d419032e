// Blends random fragments into random lines. Whatever has to hold for a paste has to hold here.

import sim
import ../pastefit { Pasted, blend, paste }
import ../src/document { Block, Node }
import ../src/notation { note_rules, positions_in, read_nodes }
import ./no_harm { expect_no_harm }
import ./random_nodes { Drawer, draw_nested_note }
import ./random_rules { draw_rules_of_series }
import ./sifting_model { modeled_rest }
import ./trees { blocks_around, blocks_in, grid_of, own_prefix, pasted_prefix, table_parts }
import ./trials { Trial, draw_trial, draw_trial_in_line, draw_trial_of_table }

// Returns none if the blend is refused.
fn Trial.checked_blend(self) -> Pasted? {
  outcome = @outcome(:blend) catch refusal {
    again = @outcome(:paste) catch e {
      expect e == refusal
      return none
    }

    panic("a paste is accepted, with {again.repairs}")
  }

  expect_no_harm(self, outcome)
  outcome
}

test "a blend keeps everything, reports what it changed, and accepts what a paste does" (
  _seed: Int,
) {
  schema = if Sim.below(3) == 0 { note_rules() } else { draw_rules_of_series() }
  for _ in 0..10 {
    if draw_trial_in_line(schema) is some(trial) { _ = trial.checked_blend() }
  }
}

fn draw_paragraphs(edit clipboard: Drawer) -> List<Node> {
  List.filled_by(Sim.below(3), _ => Node.block(clipboard.sound_block("paragraph")))
}

test "a table keeps its rows and columns among blended lines, or inside a pasted entry" (
  _seed: Int,
) {
  var trial = draw_trial_of_table(except: table_parts + ["image"])
  var clipboard = Drawer { schema: trial.schema, prefix: pasted_prefix, count: 1_000 }
  var middle = copy trial.fragment
  for kind in sim.one_of<List<Text>>([[], ["paragraph"], ["item", "list"], ["task", "checklist"]]) {
    middle = [:block(Block { kind, attributes: "{pasted_prefix}{kind}", children: middle })]
  }

  fragment = draw_paragraphs(edit clipboard) + middle + draw_paragraphs(edit clipboard)
  trial.fragment = fragment
  outcome = trial.checked_blend() else panic("a paste would be accepted")
  expect grid_of(outcome.document.children) == grid_of(trial.fragment)
}

fn labels_of(nodes: [Node], is_wanted: fn(Block) -> Bool) -> List<Text> {
  blocks_in(nodes).filter(is_wanted).map(block => copy block.attributes)
}

fn is_series(block: Block) -> Bool { block.kind is "list" | "checklist" }

fn is_blank_paragraph(block: Block) -> Bool {
  block.kind == "paragraph" and block.children.is_empty()
}

test "paragraphs and entries never cut my list, nest a new one or add a blank line" (_seed: Int) {
  schema = note_rules()
  for _ in 0..5 {
    var trial = draw_trial_in_line(schema, draw_nested_note(schema)) else panic("it has lines")
    [.., series, _, _] = blocks_around(trial.original, trial.position.path) else continue
    if not is_series(series) { continue }
    var clipboard = Drawer { schema, prefix: pasted_prefix }
    trial.fragment = List.filled_by(1 + Sim.below(4), _ => {
      Node.block(clipboard.sound_block(sim.one_of(["paragraph", series.kind[..]])))
    })

    outcome = trial.checked_blend() else panic("a paste would be accepted")
    (own, found) = (trial.original.children, outcome.document.children)
    rest = modeled_rest(trial) else panic("the fragment is sound")
    nested = rest.flat_map(node => if node is :block(block) { block.children } else { [] })
    expect labels_of(found, is_series).sorted() == labels_of(own + nested, is_series).sorted()

    blank = labels_of(own + trial.fragment, is_blank_paragraph)
    expect labels_of(found, is_blank_paragraph).all(label => blank.has(label))
  }
}

// An entry shows a blank bullet if its own lines are blank, whatever its sublists hold.
fn count_blank_entries(note: Block) -> Int {
  blocks_in(note.children).count(block => {
    block.kind is "item" | "task"
      and block.children.all(
        child => child is :block(inner) and (is_blank_paragraph(inner) or is_series(inner))
      )
  })
}

test "sound paragraphs never add a blank entry" (_seed: Int) {
  schema = note_rules()
  var existing = Drawer { schema, prefix: own_prefix }
  var clipboard = Drawer { schema, prefix: pasted_prefix }
  for _ in 0..10 {
    series = existing.sound_block(sim.one_of(["list", "checklist"]))
    note = Block {
      kind: "note",
      attributes: own_prefix,
      children: [:block(existing.sound_block("title")), :block(series)],
    }

    var trial = draw_trial_in_line(schema, note) else panic("it has lines")
    if trial.position.path[0] == 0 { continue }
    trial.fragment = draw_paragraphs(edit clipboard) + draw_paragraphs(edit clipboard)
    outcome = trial.checked_blend() else panic("a paste would be accepted")
    expect count_blank_entries(outcome.document) <= count_blank_entries(trial.original)
  }
}

test "a picture that's accepted can be pasted again, unless I began in a figure" (_seed: Int) {
  schema = note_rules()
  note = if Sim.below(2) == 0 {
    draw_nested_note(schema)
  } else {
    (draw_trial(schema) else panic("a note needs only two levels")).original
  }

  for _ in 0..10 {
    position = sim.one_of(positions_in(note))
    if blocks_around(note, position.path).any(block => block.kind == "figure") { continue }
    picture = read_nodes(sim.one_of(["image", "image caption('a')", "div(image)", "figure(image)"]))
    pasted = paste(schema, note, position, picture) catch :no_fit(_) { continue }
    for first in [pasted, blend(schema, note, position, picture)] {
      expect paste(schema, first.document, first.cursor, picture) succeeds
      expect blend(schema, first.document, first.cursor, picture) succeeds
    }
  }
}
