// A trial is the input of one paste or blend. These run one, show one, and draw random ones.

import sim
import ../pastefit { Pasted, blend, paste }
import ../src/assembly { assemble }
import ../src/document { Block, Node, Position }
import ../src/draft { Draft }
import ../src/fallbacks { Manner, blend_pieces }
import ../src/notation { note_rules, positions_in, show }
import ../src/outline { pieces_of }
import ../src/repair { Repair }
import ../src/rules { Rules }
import ../src/syntax { text_kind }
import ./random_nodes { Drawer, draw_nested_note, with_blank_lines, with_odd_cells }
import ./trees {
  blocks_around, blocks_in, holder_of, is_leaf, own_prefix, pasted_prefix, table_parts, with_cells,
  with_children,
}

pub data Trial { schema: Rules, original: Block, position: Position, fragment: List<Node> }

pub fn Trial.outcome(self, manner: Manner) -> Pasted {
  match manner {
    :paste => paste(@schema, @original, @position, @fragment)
    :blend => blend(@schema, @original, @position, @fragment)
  }
}

// This is compared along with each result, so that a failure shows its input.
pub fn show_case(trial: Trial) -> Text {
  show(trial.original, trial.position) + show(holder_of(trial.fragment))
}

// Lets two lists of repairs be compared, whatever their order.
pub fn sorted(repairs: [Repair]) -> List<Text> { repairs.map(repair => "{repair}").sorted() }

// Returns what a blend would give if it left nothing out.
pub fn blended_whole(trial: Trial) -> Block? {
  Trial { schema, original, position, fragment } = trial
  opened = try Draft.at(original, position)
  chosen = blend_pieces(schema, opened, pieces_of(schema, fragment)) catch _ { return none }
  series = opened.levels.get(opened.levels.size - 3).map(level => copy level.kind)
  assemble(schema, opened, position.path, fragment, chosen, series).draft.finish([]).0
}

pub fn draw_trial(schema: Rules) -> Trial? {
  var existing = Drawer { schema, prefix: own_prefix }
  var clipboard = Drawer { schema, prefix: pasted_prefix }
  :block(original) = try existing.valid_node(schema.root, 5) else panic("the root is a block")
  Trial {
    schema,
    original,
    position: sim.one_of(positions_in(original)),
    fragment: clipboard.fragment(3),
  }
}

// Draws a position in a block that may hold text, which is often blank. The fragment often has just
// the kinds that a blend is for.
pub fn draw_trial_in_line(schema: Rules, note: Block? = none) -> Trial? {
  var trial = try draw_trial(schema)
  if note is some(given) { trial.original = given }
  positions = positions_in(trial.original).filter(position => {
    holder = blocks_around(trial.original, position.path).last() else panic("there's a root")
    schema.block_ids.get(holder.kind) is some(id) and schema.automata[id].allows_run([text_kind])
  })

  if positions.is_empty() { return none }
  trial.position = sim.one_of(positions)
  path = copy trial.position.path[..blocks_around(trial.original, trial.position.path).size - 1]
  blanked = with_children(trial.original, path, [])
  if Sim.below(3) == 0 and schema.find_violation(blanked) is none {
    (trial.original, trial.position) = (blanked, Position { path, offset: 0 })
  }

  if Sim.below(2) == 0 { return trial }
  var clipboard = Drawer { schema, prefix: pasted_prefix }
  trial.fragment = if Sim.below(2) == 0 { clipboard.fragment(2) } else { [] }
  plain = try schema.kinds.find_where(kind => kind.is_plain)
  for _ in 0..=Sim.below(3) {
    id = Sim.below(schema.kinds.size)
    node =
      clipboard.valid_node(if schema.kinds[id].is_series { id } else { plain }, 4) else continue
    trial.fragment.insert(sim.one_of([0, trial.fragment.size]), node)
  }

  trial
}

// Draws a note, with the cursor in some text that's outside its title, tables and figures.
pub fn draw_trial_in_text(schema: Rules, block: Block) -> Trial {
  loop {
    original = if Sim.below(3) == 0 {
      Drawer { schema, prefix: own_prefix }.sound_block("note")
    } else {
      draw_nested_note(schema)
    }

    positions = positions_in(original).filter(position => {
      around = blocks_around(original, position.path)
      around.size == position.path.size
        and not around.any(outer => outer.kind is "title" | "table" | "figure")
    })

    if positions.is_empty() { continue }
    return Trial { schema, original, position: sim.one_of(positions), fragment: [:block(block)] }
  }
}

// Draws text and declared blocks, apart from those of these kinds. A leaf has no children.
fn draw_contents(edit clipboard: Drawer, except: [Text], is_sound: Bool) -> List<Node> {
  schema = clipboard.schema
  drawn = if is_sound { clipboard.sound_fragment() } else { clipboard.fragment(3) }
  drawn.filter(node => {
    blocks_in([node]).all(block => {
      schema.block_ids.has(block.kind)
        and not except.has(block.kind)
        and (block.children.is_empty() or not is_leaf(block))
    })
  })
}

// Draws a table that has such contents in about half of its cells.
pub fn draw_trial_of_table(except: [Text], is_sound: Bool = false) -> Trial {
  schema = note_rules()
  var clipboard = Drawer { schema, prefix: pasted_prefix }
  var full = Drawer { schema, prefix: "t" }.sound_block("table")
  for cell in blocks_in(full.children) {
    if cell.kind != "cell" or Sim.below(2) == 0 { continue }
    full = with_cells(full, [cell.attributes], draw_contents(edit clipboard, except, is_sound))
  }

  clipboard.relabel(edit full)
  draw_trial_in_text(schema, full)
}

// Puts some of the rows or cells in unknown blocks, such as a `tbody`, and leaves some loose.
fn loosened(nodes: [Node]) -> List<Node> {
  nodes.flat_map(node => {
    :block(block) = node else return [node]
    if block.kind is not "table" | "row" { return [node] }
    children = loosened(block.children)
    match Sim.below(8) {
      0 => children
      1 => [:block(Block { ..block, kind: "unknown", children })]
      else => [:block(Block { ..block, children })]
    }
  })
}

// Draws a table or its parts, and a position that's sometimes anywhere, even in another table.
pub fn draw_trial_of_cells() -> Trial {
  except: List<Text> = if Sim.below(4) == 0 { [] } else { table_parts + ["image"] }
  var trial = draw_trial_of_table(except)
  fragment = loosened(trial.fragment)
  if Sim.below(3) == 0 {
    trial = draw_trial(trial.schema) else panic("a note has two levels")
  }

  Trial { ..trial, fragment }
}

// Draws such a trial with blank lines, and with other nodes among the cells or in their place.
pub fn draw_trial_of_odd_cells() -> Trial {
  var trial = draw_trial_of_cells()
  var clipboard = Drawer { schema: trial.schema, prefix: pasted_prefix, count: 1_000 }
  odd = with_odd_cells(edit clipboard, trial.fragment)
  trial.fragment = with_blank_lines(trial.schema, odd, pasted_prefix)
  trial
}
