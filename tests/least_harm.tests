// Compares the harm that a paste does with the least that the model can find.

import sim
import ../pastefit { Pasted, paste }
import ../src/document { Block, Node }
import ../src/notation { note_rules }
import ../src/rules { Rules }
import ./audit { audit, found_in, is_new, is_pasted }
import ./model { Cost, charge, charge_empty, least_cost, starts_line, tags_of }
import ./trials {
  Drawer, Trial, all_nodes, blocks_around, blocks_in, draw_rules, draw_rules_of_one_tree,
  draw_rules_of_sequences, draw_trial, pasted_prefix,
}

fn is_empty_block(node: Node) -> Bool { all_nodes([node]).all(is_new) }

// Measures a result, whose list of repairs has been audited.
fn cost_of(trial: Trial, outcome: Pasted) -> Cost {
  var cost: Cost = [0; 8]
  charge(edit cost, :unwrap, outcome.repairs.count(repair => repair is :unwrapped(_, _)))
  charge(edit cost, :joined_line, joined_lines(trial, outcome.document))
  charge_new_blocks(edit cost, trial, outcome.document)
  for repair in outcome.repairs {
    if repair is :moved_before(_, _) | :moved_after(_, _) | :split(_, _) {
      charge(edit cost, :exit)
    }

    if repair is :split(_, path) {
      charge(edit cost, :new_block)
      whole = blocks_around(trial.original, path)[path.size]
      if is_split_at_edge(whole, outcome.document) { charge(edit cost, :edge_split) }
    }
  }

  cost
}

fn is_split_at_edge(whole: Block, document: Block) -> Bool {
  [first, second] = blocks_in(document.children)
      .filter(block => block.attributes == whole.attributes)
    else panic("a split makes two halves")
  first.children.all(is_empty_block) or second.children.all(node => is_new(node) or is_pasted(node))
}

fn joined_lines(trial: Trial, document: Block) -> Int {
  tags = tags_of(trial.fragment)
  var count = 0
  for block in blocks_in([:block(document)]) {
    nodes = block.children.filter(node => not is_empty_block(node))
    for at in 1..nodes.size {
      (:text(_), :text(span)) = (nodes[at - 1], nodes[at]) else continue
      if not (is_pasted(nodes[at - 1]) and is_pasted(nodes[at])) { continue }
      if starts_line(tags, tags.find(:text(span.text)) else panic("it was pasted")) { count += 1 }
    }
  }

  count
}

fn charge_new_blocks(edit cost: Cost, trial: Trial, document: Block) {
  for found in found_in(document) {
    :block(block) = found.node else continue
    around = blocks_around(document, found.path[..found.path.size - 1])
    if not is_new(found.node) or is_empty_block(:block(around[around.size - 1])) { continue }
    kind = trial.schema.block_ids.get(block.kind) else panic("the result is valid")
    if is_empty_block(found.node) {
      charge_empty(edit cost, trial.schema, kind, all_nodes([found.node]).size)
      continue
    }

    charge(edit cost, :new_block)
    charge(edit cost, :wrapper_rank, kind)
    is_nested = match around.last_where(outer => is_pasted(:block(outer))) {
      some(pasted) => pasted.kind == block.kind
      none => around.any(outer => outer.kind == block.kind and not is_new(:block(outer)))
    }

    if is_nested { charge(edit cost, :nesting) }
  }
}

// Returns none if the paste is refused.
fn actual_cost(trial: Trial) -> Cost? {
  outcome = paste(trial.schema, trial.original, trial.position, trial.fragment) catch :no_fit(_) {
    return none
  }

  audit(trial, outcome)
  cost_of(trial, outcome)
}

// The model is slow, so the fragment has at most twelve nodes.
fn draw_small_trial(schema: Rules) -> Trial? {
  var trial = try draw_trial(schema)
  var clipboard = Drawer { schema, prefix: pasted_prefix }
  for depth in [2, 2, 1, 1, 0] {
    if 1 <= all_nodes(trial.fragment).size <= 12 { break }
    trial.fragment = clipboard.fragment(depth)
  }

  trial
}

test "under the notes' rules, a paste does the least harm, and is only refused if it has to be" (
  _seed: Int,
) {
  trial = draw_small_trial(note_rules()) else panic("a note needs only two levels")
  expect actual_cost(trial) == least_cost(trial, :any_up_to(5))
}

test "where each kind has one parent, a paste does the least harm, and is only refused if it has to be" (
  _seed: Int,
) {
  schema = draw_rules_of_one_tree()
  for _ in 0..5 {
    trial = draw_small_trial(schema) else continue
    expect actual_cost(trial) == least_cost(trial, :any_up_to(3))
  }
}

test "under random rules, a paste does the least harm that its chains of wrappers allow" (
  _seed: Int,
) {
  schema = if Sim.below(2) == 0 { draw_rules() } else { draw_rules_of_sequences() }
  for _ in 0..5 {
    trial = draw_small_trial(schema) else continue
    expect actual_cost(trial) == least_cost(trial, :compiled)
  }
}
