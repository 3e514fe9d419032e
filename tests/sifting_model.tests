// A plain model of what a blend leaves out. Every node has a label, so it goes by those.

import sim
import ../src/automaton
import ../src/document { Block, Node }
import ../src/notation { show }
import ../src/repair { Repair }
import ../src/rules { Rules }
import ./kinds { inline_kinds, is_blank_line }
import ./layout { expect_no_new_run_ons, run_ons }
import ./no_harm { expect_no_harm }
import ./random_nodes { with_blank_lines }
import ./random_rules { draw_rules_of_lines, draw_schema }
import ./trees { all_nodes, blocks_around, blocks_in, found_in, holder_of, label_of, table_parts }
import ./trials {
  Trial, blended_whole, draw_trial_in_line, draw_trial_of_odd_cells, show_case, sorted,
}

fn may_hold(schema: Rules, parent: Str, child: Str) -> Bool {
  (outer, inner) = (schema.block_ids.get(parent), schema.block_ids.get(child))
  outer is some(id) and inner is some(kind) and schema.automata[id].allows_run([kind])
}

// Whether a block is firm, and could be somewhere in the nearest sealed block around the position.
fn is_firm_here(trial: Trial, kind: Str) -> Bool {
  schema = trial.schema
  if not schema.kinds.any(other => other.name == kind and other.is_firm) { return false }
  around = blocks_around(trial.original, trial.position.path)
  fence = around.last_where(block => schema.is_sealed(block.kind)) else around[0]
  var holders: List<Text> = [fence.kind]
  for _ in schema.kinds {
    for other in schema.kinds {
      if holders.any(holder => may_hold(schema, holder, other.name)) {
        holders.push_unique(other.name)
      }
    }
  }

  holders.any(holder => may_hold(schema, holder, kind))
}

// The model can't say which lines a block needs, if it breaks the rules whichever of them stay. A
// `hint` has the labels that a blend kept, which settle just that block's own lines.
type Unsound {}

// Returns none if the node is left out.
fn sifted(trial: Trial, node: Node, parent: Str, hint: Set<Text>?) -> Node? fails Unsound {
  schema = trial.schema
  :block(block) = node else return node
  if is_blank_line(schema, node) { return none }
  is_firm = is_firm_here(trial, block.kind)
  is_part = is_firm and is_firm_here(trial, parent) and may_hold(schema, parent, block.kind)
  if is_firm and not is_part and schema.violation_in_block(block) is none { return node }

  children = block.children.map(child => sifted(trial, child, block.kind, hint))
  if not (children.is_empty() or is_firm or schema.is_leaf(block.kind))
      and children.all(child => child is none) {
    return none
  }

  :block(Block { ..block, children: with_needed_lines(schema, block, children, hint) })
}

// Tries each choice of the blank lines that the block may hold, from the fewest and the earliest.
fn with_needed_lines(
  schema: Rules,
  block: Block,
  sifted_children: [Node?],
  hint: Set<Text>?,
) -> List<Node> fails Unsound {
  var choices: List<List<Size>> = [[]]
  for at, child in block.children {
    if is_blank_line(schema, child)
        and child is :block(line)
        and may_hold(schema, block.kind, line.kind)
        and schema.violation_in_block(line) is none {
      choices += choices.map(choice => choice + [at])
    }
  }

  for choice in choices.sorted_by(choice => (choice.size, choice)) {
    children = with_choice(block, sifted_children, choice)
    id = schema.block_ids.get(block.kind) else return children
    kinds = schema.kinds_of(children)
    if choices.size == 1
        or (kinds.size == children.size and schema.automata[id].accepts(automaton.start, kinds)) {
      return children
    }
  }

  kept = hint else fail Unsound {}
  hinted = choices[choices.size - 1].filter(at => kept.has(label_of(block.children[at])))
  with_choice(block, sifted_children, hinted)
}

fn with_choice(block: Block, sifted_children: [Node?], choice: [Size]) -> List<Node> {
  List
    .filled_by(block.children.size, at => if choice.has(at) {
      some(block.children[at])
    } else {
      sifted_children[at]
    })
    .filter_map(child => child)
}

fn is_table_part(node: Node) -> Bool { node is :block(block) and table_parts.has(block.kind) }

// Returns the nodes in reading order, with none in place of each table, row or cell. A block around
// one of those is passed over, since it will be unwrapped.
fn outside_cells(nodes: [Node]) -> List<Node?> {
  var found = List<Node?>()
  for node in nodes {
    if is_table_part(node) {
      found.push(none)
      continue
    }

    if not all_nodes([node]).any(is_table_part) { found.push(node) }
    if node is :block(block) { found.append(outside_cells(block.children)) }
  }

  found
}

// What's in a table or a row but in no cell gets one. If all of it between two rows or cells would
// be left out, the first line that a cell can hold stays. Returns the labels of those lines.
fn lines_for_cells(trial: Trial, kept: Set<Text>) -> List<Text> {
  if not is_firm_here(trial, "cell") { return [] }
  var labels = List<Text>()
  for block in blocks_in(trial.fragment).filter(block => block.kind is "table" | "row") {
    for stretch in outside_cells(block.children).split_where(node => node is none) {
      contents = stretch.filter_map(node => node).filter(node => {
        node is :text(_) | :block(Block { kind: "paragraph" | "line_break", .. })
      })

      if contents.first() is some(first) and not contents.any(node => kept.has(label_of(node))) {
        labels.push(label_of(first))
      }
    }
  }

  labels
}

// Returns the nodes that have these labels, and the blocks around them.
fn with_only(nodes: [Node], labels: Set<Text>) -> List<Node> {
  nodes.filter(node => labels_in([node]).has_any(labels)).map(node => if node is :block(block) {
    :block(Block { ..block, children: with_only(block.children, labels) })
  } else {
    node
  })
}

fn labels_in(nodes: [Node]) -> Set<Text> {
  Set.of(all_nodes(nodes).map(node => copy label_of(node)))
}

// Returns the fragment without what a blend should leave out, if it doesn't fit as it is.
pub fn modeled_rest(trial: Trial, hint: Set<Text>? = none) -> List<Node>? {
  rest = trial.fragment.filter_map(node => sifted(trial, node, "", hint)) catch Unsound {} {
    return none
  }

  var kept = labels_in(rest)
  kept.extend(lines_for_cells(trial, kept))
  with_only(trial.fragment, kept)
}

// Returns the fragment without the blocks that these repairs say were left out.
pub fn reported_rest(nodes: [Node], repairs: [Repair], path: [Size] = []) -> List<Node> {
  var rest = List<Node>()
  for index, node in nodes {
    here = path + [index]
    if node is :block(block) {
      if repairs.has(:left_out(block.kind, here)) { continue }
      rest.push(:block(Block { ..block, children: reported_rest(block.children, repairs, here) }))
    } else {
      rest.push(node)
    }
  }

  rest
}

// Returns the path in the whole fragment of the node that's at this path in the rest.
fn given_path(trial: Trial, rest: [Node], path: [Size]) -> List<Size> {
  node = (found_in(holder_of(rest)).first_where(found => found.path == path)
    else panic("the path is real")).node
  (found_in(holder_of(trial.fragment)).first_where(found => label_of(found.node) == label_of(node))
    else panic("the node was given")).path
}

// Returns the repairs that the whole fragment should get, given those of the rest.
fn repairs_with_omissions(trial: Trial, rest: [Node], repairs: [Repair]) -> List<Repair> {
  var all: List<Repair> = repairs.map(repair => match repair {
    :wrapped(kind, path) => Repair.wrapped(kind, given_path(trial, rest, path))
    :unwrapped(kind, path) => :unwrapped(kind, given_path(trial, rest, path))
    :unstyled(style, path) => :unstyled(style, given_path(trial, rest, path))
    :joined(kind, path) => :joined(kind, given_path(trial, rest, path))
    else => repair
  })

  kept = found_in(holder_of(rest)).map(found => copy label_of(found.node))
  for found in found_in(holder_of(trial.fragment)) {
    if found.node is :block(block) and not kept.has(block.attributes) {
      all.push(:left_out(block.kind, found.path))
    }
  }

  all
}

fn draw_trial_with_blank_lines(schema: Rules) -> Trial? {
  trial = try draw_trial_in_line(schema)
  Trial { ..trial, fragment: with_blank_lines(schema, trial.fragment, "p") }
}

fn fits(trial: Trial) -> Bool {
  (trial.outcome(:paste) catch _ { return false }).repairs.is_empty()
}

// Whether something was left out between two inline nodes, or inside one. A line still ends there.
fn parts_inline_nodes(trial: Trial, rest: [Node]) -> Bool {
  schema = trial.schema
  given = blocks_in([:block(holder_of(trial.fragment))])
  blocks_in([:block(holder_of(rest))]).any(block => {
    whole =
      given.first_where(other => other.attributes == block.attributes) else panic("it's given")
    labels = whole.children.map(child => copy label_of(child))
    (block != whole and inline_kinds(schema).has(block.kind)) or any at in 1..block.children.size {
      pair = block.children[at - 1..=at]
      schema.kinds_of(pair).count(kind => schema.is_inline[kind]) == 2
        and labels.find(copy label_of(pair[0])).map(first => first + 1)
          != labels.find(copy label_of(pair[1]))
    }
  })
}

// Returns the labels of the tables, rows and cells that a blend would give if it left nothing out.
fn tables_from(trial: Trial) -> List<(Text, Text)> {
  document = blended_whole(trial) else return []
  blocks_in(document.children)
    .filter(block => table_parts.has(block.kind))
    .map(block => (block.kind, block.attributes))
}

// Whether the rest has loose cells or a torn table, and its cells would be in other places.
fn moves_cells(trial: Trial, rest: [Node], repairs: [Repair]) -> Bool {
  is_torn = repairs.any(repair => repair is :unwrapped(kind, _) and table_parts.has(kind))
  (is_torn or has_loose_cells(rest))
    and is_firm_here(trial, "cell")
    and tables_from(trial) != tables_from(Trial { ..trial, fragment: rest })
}

fn has_loose_cells(nodes: [Node]) -> Bool {
  nodes.any(node => {
    node is :block(block)
      and block.kind != "table"
      and (is_table_part(node) or has_loose_cells(block.children))
  })
}

fn expect_blend_of_rest(trial: Trial) {
  if fits(trial) { return }
  outcome = trial.outcome(:blend) catch _ { return }
  reported = reported_rest(trial.fragment, outcome.repairs)

  // A blend leaves out just what the model does, or else nothing at all, which is no hint.
  keeps_all = reported == trial.fragment
  rest = modeled_rest(trial, if keeps_all { none } else { labels_in(reported) }) else return
  case = show_case(trial)
  if not keeps_all {
    expect (case, show(holder_of(reported))) == (case, show(holder_of(rest)))
  }

  // It may keep them all if the rest would be refused, move a cell or run two lines together. Other
  // tests are about the last two.
  wanted = Trial { ..trial, fragment: rest }.outcome(:blend) catch _ { return }
  if keeps_all and moves_cells(trial, rest, wanted.repairs) { return }
  if not run_ons(trial, wanted.document.children, wanted.document).is_empty() { return }
  if not run_ons(trial, rest, wanted.document).is_empty() { return }
  if parts_inline_nodes(trial, rest) { return }

  expect (case, show(outcome.document, outcome.cursor))
    == (case, show(wanted.document, wanted.cursor))
  expect sorted(outcome.repairs) == sorted(repairs_with_omissions(trial, rest, wanted.repairs))
}

test "a blend gives what the rest alone would, with paths in the whole fragment" (_seed: Int) {
  schema = draw_schema()
  for _ in 0..5 {
    expect_blend_of_rest(draw_trial_with_blank_lines(schema) else continue)
  }
}

test "among tables too, a blend gives what the rest alone would" (_seed: Int) {
  expect_blend_of_rest(draw_trial_of_odd_cells())
}

test "leaving out blank lines never runs two lines together" (_seed: Int) {
  schema = if Sim.below(4) == 0 { draw_rules_of_lines() } else { draw_schema() }
  for _ in 0..5 {
    trial = draw_trial_with_blank_lines(schema) else continue
    whole = blended_whole(trial) else continue
    outcome = trial.outcome(:blend)
    expect_no_harm(trial, outcome)
    expect_no_new_run_ons(trial, outcome.document, rival: whole)
  }
}
