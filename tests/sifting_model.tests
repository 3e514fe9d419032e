// A plain model of what a blend leaves out. Every node has a label, so it goes by those.

import sim
import ../pastefit { blend }
import ../src/automaton
import ../src/document { Block, Node }
import ../src/notation { show }
import ../src/repair { Repair }
import ../src/rules { Rules }
import ./kinds { inline_kinds, is_blank_line }
import ./layout { expect_no_new_run_ons, run_ons }
import ./no_harm { expect_no_harm }
import ./random_nodes { with_blank_lines }
import ./random_rules { draw_rules_of_lines, draw_schema }
import ./trees { blocks_around, blocks_in, found_in, holder_of, label_of, table_parts }
import ./trials { Trial, blended_whole, draw_trial_in_line, show_case, sorted }

fn may_hold(schema: Rules, parent: Str, child: Str) -> Bool {
  (outer, inner) = (schema.block_ids.get(parent), schema.block_ids.get(child))
  outer is some(id) and inner is some(kind) and schema.automata[id].allows_run([kind])
}

// Whether a block is firm, and could be somewhere in the nearest sealed block around the position.
fn is_firm_here(trial: Trial, kind: Str) -> Bool {
  schema = trial.schema
  if not schema.kinds.any(other => other.name == kind and other.is_firm) { return false }
  around = blocks_around(trial.original, trial.position.path)
  fence = around.last_where(block => schema.is_sealed(block.kind)) else around[0]
  var holders: List<Text> = [fence.kind]
  for _ in schema.kinds {
    for other in schema.kinds {
      if holders.any(holder => may_hold(schema, holder, other.name)) {
        holders.push_unique(other.name)
      }
    }
  }

  holders.any(holder => may_hold(schema, holder, kind))
}

// The model can't say which lines a block needs, if it breaks the rules whichever of them stay.
type Unsound {}

// Returns none if the node is left out.
fn sifted(trial: Trial, node: Node, parent: Str) -> Node? fails Unsound {
  schema = trial.schema
  :block(block) = node else return node
  if is_blank_line(schema, node) { return none }
  is_firm = is_firm_here(trial, block.kind)
  is_part = is_firm and is_firm_here(trial, parent) and may_hold(schema, parent, block.kind)
  if is_firm and not is_part and schema.violation_in_block(block) is none { return node }

  children = block.children.map(child => sifted(trial, child, block.kind))
  if not (children.is_empty() or is_firm or schema.is_leaf(block.kind))
      and children.all(child => child is none) {
    return none
  }

  :block(Block { ..block, children: with_needed_lines(schema, block, children) })
}

// Tries each choice of the block's blank lines, from the fewest and the earliest.
fn with_needed_lines(schema: Rules, block: Block, sifted_children: [Node?]) -> List<Node>
    fails Unsound {
  var choices: List<List<Size>> = [[]]
  for at, child in block.children {
    if is_blank_line(schema, child)
        and child is :block(line)
        and schema.violation_in_block(line) is none {
      choices += choices.map(choice => choice + [at])
    }
  }

  for choice in choices.sorted_by(choice => (choice.size, choice)) {
    children = List
      .filled_by(block.children.size, at => if choice.has(at) {
        some(block.children[at])
      } else {
        sifted_children[at]
      })
      .filter_map(child => child)
    id = schema.block_ids.get(block.kind) else return children
    kinds = schema.kinds_of(children)
    if choices.size == 1
        or (kinds.size == children.size and schema.automata[id].accepts(automaton.start, kinds)) {
      return children
    }
  }

  fail Unsound {}
}

// Returns the fragment without what a blend should leave out, if it doesn't fit as it is.
pub fn modeled_rest(trial: Trial) -> List<Node>? {
  trial.fragment.filter_map(node => sifted(trial, node, parent: "")) catch Unsound {} { none }
}

// Returns the fragment without the blocks that these repairs say were left out.
pub fn reported_rest(nodes: [Node], repairs: [Repair], path: [Size] = []) -> List<Node> {
  var rest = List<Node>()
  for index, node in nodes {
    here = path + [index]
    if node is :block(block) {
      if repairs.has(:left_out(block.kind, here)) { continue }
      rest.push(:block(Block { ..block, children: reported_rest(block.children, repairs, here) }))
    } else {
      rest.push(node)
    }
  }

  rest
}

// Returns the path in the whole fragment of the node that's at this path in the rest.
fn given_path(trial: Trial, rest: [Node], path: [Size]) -> List<Size> {
  node = (found_in(holder_of(rest)).first_where(found => found.path == path)
    else panic("the path is real")).node
  (found_in(holder_of(trial.fragment)).first_where(found => label_of(found.node) == label_of(node))
    else panic("the node was given")).path
}

// Returns the repairs that the whole fragment should get, given those of the rest.
fn repairs_with_omissions(trial: Trial, rest: [Node], repairs: [Repair]) -> List<Repair> {
  var all: List<Repair> = repairs.map(repair => match repair {
    :wrapped(kind, path) => Repair.wrapped(kind, given_path(trial, rest, path))
    :unwrapped(kind, path) => :unwrapped(kind, given_path(trial, rest, path))
    :unstyled(style, path) => :unstyled(style, given_path(trial, rest, path))
    :joined(kind, path) => :joined(kind, given_path(trial, rest, path))
    else => repair
  })

  kept = found_in(holder_of(rest)).map(found => copy label_of(found.node))
  for found in found_in(holder_of(trial.fragment)) {
    if found.node is :block(block) and not kept.has(block.attributes) {
      all.push(:left_out(block.kind, found.path))
    }
  }

  all
}

fn draw_trial_with_blank_lines(schema: Rules) -> Trial? {
  trial = try draw_trial_in_line(schema)
  Trial { ..trial, fragment: with_blank_lines(schema, trial.fragment, "p") }
}

fn fits(trial: Trial) -> Bool {
  (trial.outcome(:paste) catch _ { return false }).repairs.is_empty()
}

// Whether something was left out between two inline nodes, or inside one. A line still ends there.
fn parts_inline_nodes(trial: Trial, rest: [Node]) -> Bool {
  schema = trial.schema
  given = blocks_in([:block(holder_of(trial.fragment))])
  blocks_in([:block(holder_of(rest))]).any(block => {
    whole =
      given.first_where(other => other.attributes == block.attributes) else panic("it's given")
    labels = whole.children.map(child => copy label_of(child))
    (block != whole and inline_kinds(schema).has(block.kind)) or any at in 1..block.children.size {
      pair = block.children[at - 1..=at]
      schema.kinds_of(pair).count(kind => schema.is_inline[kind]) == 2
        and labels.find(copy label_of(pair[0])).map(first => first + 1)
          != labels.find(copy label_of(pair[1]))
    }
  })
}

// Counts the nodes that are in a table or a row, and not in one of its cells.
fn count_outside_cells(nodes: [Node], is_in_table: Bool = false) -> Int {
  nodes.sum(node => {
    :block(block) = node else return Int(is_in_table)
    if table_parts.has(block.kind) {
      return count_outside_cells(block.children, block.kind != "cell")
    }

    Int(is_in_table) + count_outside_cells(block.children, is_in_table)
  })
}

// Returns the labels of the tables, rows and cells that a blend would give if it left nothing out.
fn tables_from(trial: Trial) -> List<(Text, Text)> {
  document = blended_whole(trial) else return []
  blocks_in(document.children)
    .filter(block => table_parts.has(block.kind))
    .map(block => (block.kind, block.attributes))
}

// Whether something was left out that stands for a cell, or that decides where one goes.
fn changes_tables(trial: Trial, rest: [Node]) -> Bool {
  blocks_in(trial.fragment).any(block => table_parts.has(block.kind))
    and is_firm_here(trial, "cell")
    and (count_outside_cells(trial.fragment) != count_outside_cells(rest)
      or tables_from(trial) != tables_from(Trial { ..trial, fragment: rest }))
}

test "a blend gives what the rest alone would, with paths in the whole fragment" (_seed: Int) {
  schema = draw_schema()
  for _ in 0..5 {
    trial = draw_trial_with_blank_lines(schema) else continue
    if fits(trial) { continue }
    outcome = trial.outcome(:blend) catch _ { continue }
    var rest = modeled_rest(trial) else reported_rest(trial.fragment, outcome.repairs)

    // Some blank lines have to stay if they'd change a table. Examples say which.
    if changes_tables(trial, rest) { rest = reported_rest(trial.fragment, outcome.repairs) }

    wanted = blend(schema, trial.original, trial.position, rest) catch _ { continue }

    // The next test is about lines that blank ones may keep apart.
    if not run_ons(trial, wanted.document.children, wanted.document).is_empty() { continue }
    if not run_ons(trial, rest, wanted.document).is_empty() { continue }
    if parts_inline_nodes(trial, rest) { continue }

    case = show_case(trial)
    expect (case, show(outcome.document, outcome.cursor))
      == (case, show(wanted.document, wanted.cursor))
    expect sorted(outcome.repairs) == sorted(repairs_with_omissions(trial, rest, wanted.repairs))
  }
}

test "leaving out blank lines never runs two lines together" (_seed: Int) {
  schema = if Sim.below(4) == 0 { draw_rules_of_lines() } else { draw_schema() }
  for _ in 0..5 {
    trial = draw_trial_with_blank_lines(schema) else continue
    whole = blended_whole(trial) else continue
    outcome = trial.outcome(:blend)
    expect_no_harm(trial, outcome)
    expect_no_new_run_ons(trial, outcome.document, rival: whole)
  }
}
