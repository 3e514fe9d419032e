// Compares the harm that a paste does with the least that the model can find.

import sim
import ../pastefit { Pasted }
import ../src/document { Block, Node, Position, Span }
import ../src/draft { Side }
import ../src/notation { note_rules }
import ../src/rules { Rules }
import ./audit { audit }
import ./kinds { inline_kinds }
import ./model { Cost, charge, charge_empty, charge_unwrap, least_cost, starts_line, tags_of }
import ./random_nodes { Drawer }
import ./random_rules {
  draw_rules, draw_rules_of_lines, draw_rules_of_one_tree, draw_rules_of_sequences,
}
import ./trees {
  all_nodes, blocks_around, blocks_in, found_in, is_new, is_pasted, label_of, own_prefix,
  pasted_prefix,
}
import ./trials { Trial, draw_trial }

fn is_empty_block(node: Node) -> Bool { all_nodes([node]).all(is_new) }

// Measures a result, whose list of repairs has been audited.
fn cost_of(trial: Trial, outcome: Pasted) -> Cost {
  var cost: Cost = [0; 9]
  charge(edit cost, :run_on, count_run_ons(trial, outcome.document))
  charge_new_blocks(edit cost, trial, outcome.document)
  for repair in outcome.repairs {
    if repair is :unwrapped(kind, _) { charge_unwrap(edit cost, trial.schema, kind) }
    if repair is :moved_before(_, _) | :moved_after(_, _) | :split(_, _) {
      charge(edit cost, :exit)
    }

    if repair is :split(_, path) {
      charge(edit cost, :new_block)
      whole = blocks_around(trial.original, path)[path.size]
      if is_split_at_edge(whole, outcome.document) { charge(edit cost, :edge_split) }
    }
  }

  cost
}

fn is_split_at_edge(whole: Block, document: Block) -> Bool {
  [first, second] = blocks_in(document.children)
      .filter(block => block.attributes == whole.attributes)
    else panic("a split makes two halves")
  first.children.all(is_empty_block) or second.children.all(node => is_new(node) or is_pasted(node))
}

// Reads a result in order, and counts the pasted lines that carry on the one before them.
type LineReader {
  inline_names: Set<Text>,
  // The labels of the pasted nodes that each began a line of the fragment.
  first_nodes: Set<Text> = Set(),
  is_in_line: Bool = false,
  run_ons: Int = 0,
}

fn count_run_ons(trial: Trial, document: Block) -> Int {
  var reader = LineReader { inline_names: inline_kinds(trial.schema) }
  kept = all_nodes(document.children).map(node => copy label_of(node))
  tags = tags_of(trial.fragment)
  var is_at_new_line = false
  for at, tag in tags {
    if starts_line(trial.schema, tags, at, reader.inline_names) { is_at_new_line = true }
    match tag {
      :text(label) | :start(Block { attributes: label, .. }) | :end(Block { attributes: label, .. })
        if kept.has(label) => if replace(edit is_at_new_line, false) and tag is not :end(_) {
          reader.first_nodes.add(label)
        }
      else => {}
    }
  }

  reader.read_nodes(document.children)
  reader.run_ons
}

fn LineReader.read_nodes(edit self, nodes: [Node]) {
  for node in nodes.filter(node => not is_empty_block(node)) {
    is_inline = if node is :block(block) { @inline_names.has(block.kind) } else { true }
    if not is_pasted(node) and not is_new(node) {
      // One of the note's own nodes only ends a line, unless it's part of one.
      if not is_inline { @is_in_line = false }
      if node is :block(own) { @read_nodes(own.children) }
      if not is_inline { @is_in_line = false }
      continue
    }

    first = all_nodes([node]).first_where(is_pasted) else panic("it isn't an empty block")
    if is_inline and @is_in_line and @first_nodes.has(label_of(first)) { @run_ons += 1 }
    @is_in_line = false
    if node is :block(added) { @read_nodes(added.children) }
    @is_in_line = is_inline
  }
}

fn charge_new_blocks(edit cost: Cost, trial: Trial, document: Block) {
  for found in found_in(document) {
    :block(block) = found.node else continue
    around = blocks_around(document, found.path[..found.path.size - 1])
    if not is_new(found.node) or is_empty_block(:block(around[around.size - 1])) { continue }
    kind = trial.schema.block_ids.get(block.kind) else panic("the result is valid")
    if is_empty_block(found.node) {
      charge_empty(edit cost, trial.schema, kind, all_nodes([found.node]).size)
      continue
    }

    charge(edit cost, :new_block)
    charge(edit cost, :wrapper_rank, kind)
    is_nested = match around.last_where(outer => is_pasted(:block(outer))) {
      some(pasted) => pasted.kind == block.kind
      none => around.any(outer => outer.kind == block.kind and not is_new(:block(outer)))
    }

    if is_nested { charge(edit cost, :nesting) }
  }
}

// Returns none if the paste is refused.
fn actual_cost(trial: Trial) -> Cost? {
  outcome = trial.outcome(:paste) catch :no_fit(_) { return none }

  audit(trial, outcome)
  cost_of(trial, outcome)
}

// The model is slow, so the fragment has at most twelve nodes.
fn draw_small_trial(schema: Rules) -> Trial? {
  var trial = try draw_trial(schema)
  var clipboard = Drawer { schema, prefix: pasted_prefix }
  for depth in [2, 2, 1, 1, 0] {
    if 1 <= all_nodes(trial.fragment).size <= 12 { break }
    trial.fragment = clipboard.fragment(depth)
  }

  trial
}

test "under the notes' rules, a paste does the least harm, and is only refused if it has to be" (
  _seed: Int,
) {
  trial = draw_small_trial(note_rules()) else panic("a note needs only two levels")
  expect actual_cost(trial) == least_cost(trial, :any_up_to(5))
}

test "where each kind has one parent, a paste does the least harm, and is only refused if it has to be" (
  _seed: Int,
) {
  schema = draw_rules_of_one_tree()
  for _ in 0..5 {
    trial = draw_small_trial(schema) else continue
    expect actual_cost(trial) == least_cost(trial, :any_up_to(3))
  }
}

test "under random rules, a paste does the least harm that its chains of wrappers allow" (
  _seed: Int,
) {
  schema = if Sim.below(2) == 0 { draw_rules() } else { draw_rules_of_sequences() }
  for _ in 0..5 {
    trial = draw_small_trial(schema) else continue
    expect actual_cost(trial) == least_cost(trial, :compiled)
  }
}

test "where blocks can be part of a line, a paste does the least harm that its chains allow" (
  _seed: Int,
) {
  trial = draw_small_trial(draw_rules_of_lines()) else panic("a note needs only two levels")
  expect actual_cost(trial) == least_cost(trial, :compiled)
}

// Stands for an empty span, since the audit needs each to have a label.
const blank = "{own_prefix}blank"

fn with_nodes(block: Block, path: [Size], offset: Size, nodes: [Node]) -> Block {
  [index, ..] = path else return Block {
    ..block,
    children: block.children[..offset] + nodes + block.children[offset..],
  }

  :block(inner) = block.children[index] else panic("the path leads to a block")
  var changed = block
  changed.children[index] = :block(with_nodes(inner, path[1..], offset, nodes))
  changed
}

fn emptied(block: Block) -> Block {
  children = block.children.map(node => match node {
    :text(span) if span.text.starts_with(blank) => Node.text(Span { text: "" })
    :text(_) => node
    :block(inner) => :block(emptied(inner))
  })

  Block { ..block, children }
}

fn expect_empty_spans_do_no_harm(drawn: Trial) {
  Position { path, offset } = drawn.position
  if blocks_around(drawn.original, path).size == path.size { return }
  count = 1 + Sim.below(3)
  spans = List.filled_by(count, number => Node.text(Span { text: "{blank}{number}" }))
  original = with_nodes(drawn.original, path, offset, spans)
  if drawn.schema.find_violation(original) is not none { return }

  // These are the same place to a reader. The earliest in this list wins a tie.
  own = offset + Sim.below(count + 1)
  rivals = [own, offset, offset + count].map(at => Trial {
    ..drawn,
    original,
    position: Position { path, offset: at },
  })

  best = rivals
    .filter(rival => actual_cost(rival) is not none)
    .min_by(rival => actual_cost(rival) else panic("it isn't refused"))
    .map(rival => {
      var outcome = rival.outcome(:paste)
      if rival.position.offset != own {
        side: Side = if rival.position.offset < own { :before } else { :after }
        outcome.repairs.insert(0, :moved_past_empty_spans(side))
      }

      outcome
    })

  is_in_span = own < offset + count and Sim.below(2) == 0
  position = if is_in_span {
    Position { path: path + [own], offset: 0 }
  } else {
    rivals[0].position
  }

  trial = Trial { ..drawn, original: emptied(original), position }
  actual: Pasted? = trial.outcome(:paste) catch :no_fit(_) { none }
  expect actual == best.map(outcome => Pasted { ..outcome, document: emptied(outcome.document) })
}

test "among empty spans, a paste does no more harm than on either side, and says if it moved" (
  _seed: Int,
) {
  schema = if Sim.below(2) == 0 { note_rules() } else { draw_rules() }
  for _ in 0..10 {
    expect_empty_spans_do_no_harm(draw_small_trial(schema) else continue)
  }
}
