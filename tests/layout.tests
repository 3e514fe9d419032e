// Lays out the pasted nodes in lines, to see whether two lines have run together.

import ../src/document { Block, Node }
import ../src/rules { Rules }
import ./kinds { inline_kinds }
import ./trees { all_nodes, found_in, is_new, is_pasted, label_of }
import ./trials { Trial, show_case }

// A pasted text or childless block, and the number of the line that it's in.
type Atom { label: Text, line: Int }

// `kept` has the labels of the pasted nodes that are in some result.
type Layout {
  schema: read Rules,
  inline_names: Set<Text>,
  kept: Set<Text>,
  atoms: List<Atom> = [],
  line: Int = 0,
}

// A line starts wherever a block begins or ends that's declared and isn't inline, and between two
// unknown blocks.
fn Layout.add(edit self, nodes: [Node]) {
  var is_after_unknown = false
  for node in nodes {
    is_unknown = @schema.kind_of(node) is none
    @line += Int(is_unknown and is_after_unknown)
    is_after_unknown = is_unknown
    :block(block) = node else {
      @add_atom(node)
      continue
    }

    is_own_line = not is_unknown and not @inline_names.has(block.kind)
    holds_lines =
      @kept.has(block.attributes) and @schema.kind_of(node) is some(id) and @schema.holds_lines[id]
    if is_own_line or holds_lines {
      // Unless it's unwrapped, an inline block with lines of its own is part of those beside it.
      if not is_own_line { @add_atom(node) }
      @line += 1
      @add(block.children)
      @line += 1
      if not is_own_line { @add_atom(node) }
    } else if block.children.is_empty() or @schema.is_leaf(block.kind) {
      // A leaf takes the place of any children that it had, so their lines count on both sides.
      @add(block.children)
      @add_atom(node)
      @add(block.children)
    } else {
      (count, line) = (@atoms.size, @line)
      @add(block.children)

      // A new footnote around a blank line doesn't part the line that it's in.
      if is_new(node) and @atoms.size == count { @line = line }
    }
  }
}

fn Layout.add_atom(edit self, node: Node) {
  if is_pasted(node) { @atoms.push(Atom { label: label_of(node), line: @line }) }
}

fn atoms_of(schema: Rules, nodes: [Node], document: Block) -> List<Atom> {
  kept = Set.of(all_nodes(document.children).filter(is_pasted).map(node => copy label_of(node)))
  var layout = Layout { schema, inline_names: inline_kinds(schema), kept }
  layout.add(nodes)
  layout.atoms
}

// Returns each atom that's in the same line as the one before it, and wasn't in the fragment.
pub fn run_ons(trial: Trial, nodes: [Node], document: Block) -> Set<Text> {
  given = atoms_of(trial.schema, trial.fragment, document)
  var found = Set<Text>(), previous: (Int, Int)? = none
  for atom in atoms_of(trial.schema, nodes, document) {
    // A block that has lost its children wasn't an atom of the fragment.
    first = given.first_where(other => other.label == atom.label) else continue
    last = given.last_where(other => other.label == atom.label) else first
    if previous is some((line, given_line)) and line == atom.line and given_line < first.line {
      found.add(atom.label)
    }

    previous = (atom.line, last.line)
  }

  found
}

// Each two lines that are apart in the rival result are apart in this one.
pub fn expect_no_new_run_ons(trial: Trial, document: Block, rival: Block) {
  lost =
    run_ons(trial, document.children, document).difference(run_ons(trial, rival.children, rival))

  // An inline block that the rival loses has nothing to be compared with.
  labels = found_in(rival).map(found => copy label_of(found.node))
  case = show_case(trial)
  expect lost.filter(label => labels.has(label)).map(label => "{label} in {case}") == []
}
