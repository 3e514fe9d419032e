// Takes the blank lines out of a fragment, before a blend places the rest.

import ./automaton
import ./blank_cells { keep_blank_cells }
import ./document { Block, Node }
import ./draft { Draft, is_visible }
import ./lines { blank_line_kind }
import ./needed_lines { Child, needed_lines }
import ./outline { Piece, pieces_without }
import ./pattern { KindId }
import ./plan { Fate }
import ./remainder { Remainder, kept_nodes }
import ./rules { Rules }

// Returns none if there's nothing to leave out. The pieces are those of the fragment.
pub fn without_blank_lines(
  rules: Rules,
  draft: Draft,
  fragment: [Node],
  pieces: [Piece],
) -> Remainder? {
  var sieve = Sieve { rules, firm_kinds: firm_kinds_at(rules, draft) }
  _ = sieve.sift(fragment, parent: none)
  if not sieve.is_out.has(true) { return none }

  if sieve.firm_kinds.any(kind => rules.is_row_or_cell[kind]) {
    keep_blank_cells(rules, pieces, edit sieve.is_out)
    if not sieve.is_out.has(true) { return none }
  }

  fates = List.filled_by(pieces.size, number => fate_of(pieces[number], sieve.is_out[number]))
  Remainder {
    nodes: kept_nodes(fragment, fates),
    pieces: pieces_without(rules, pieces, sieve.is_out),
    fates,
  }
}

fn fate_of(piece: Piece, is_out: Bool) -> Fate {
  if not is_out { :kept } else if piece.is_empty_span { :ignored } else { :left_out }
}

type Sieve {
  rules: read Rules,
  // The firm kinds that have a place at the cursor. Any others will be unwrapped anyway.
  firm_kinds: Set<KindId>,
  // One for each node that has been seen, in reading order.
  is_out: List<Bool> = [],
}

fn firm_kinds_at(rules: Rules, draft: Draft) -> Set<KindId> {
  fence = draft.levels.last_where(level => rules.is_sealed(level.kind)) else draft.levels[0]
  var kinds = rules.kinds_inside(rules.block_ids.get(fence.kind) else rules.root)
  kinds.retain(kind => rules.kinds[kind].is_firm)
  kinds
}

// Returns whether that leaves the parent childless. The fragment itself has no kind.
fn Sieve.sift(edit self, nodes: [Node], parent: KindId?) -> Bool {
  var numbers = List<Size>()
  for node in nodes {
    number = @is_out.size
    numbers.push(number)
    match node {
      :block(_) if blank_line_kind(@rules, node) is not none => @mark(node, is_out: true)
      :block(block) if not @arrives_whole(block, parent) => {
        @is_out.push(false)
        is_emptied = @sift(block.children, @rules.kind_of(node))
        @is_out[number] = is_emptied
      }
      else => @mark(node, is_out: false)
    }
  }

  if not numbers.any(number => @is_out[number]) { return false }
  stays = @must_stay(parent)
    or any at, node in nodes { is_visible(node) and not @is_out[numbers[at]] }
  if stays and parent is some(kind) { @keep_needed_lines(kind, nodes, numbers) }
  @mark_empty_spans(nodes, numbers)
  not stays
}

fn Sieve.keep_needed_lines(edit self, parent: KindId, nodes: [Node], numbers: [Size]) {
  var children = List<Child>(), places = List<Size>()
  for at, node in nodes {
    if is_visible(node) and not @is_out[numbers[at]] {
      children.push(:other(@rules.kind_of(node)))
    } else if blank_line_kind(@rules, node) is some(kind) and is_complete(@rules, kind, node) {
      children.push(:blank_line(kind))
    } else {
      continue
    }

    places.push(at)
  }

  for index in needed_lines(@rules, parent, children) {
    at = places[index]
    for number in numbers[at]..(numbers.get(at + 1) else @is_out.size) { @is_out[number] = false }
  }
}

// A picture is never dropped, and a table keeps its cells.
fn Sieve.must_stay(self, kind: KindId?) -> Bool {
  kind is some(id) and (@rules.kinds[id].content is :empty or @firm_kinds.has(id))
}

// A sound table does. Its rows and cells aren't judged by themselves.
fn Sieve.arrives_whole(self, block: Block, parent: KindId?) -> Bool {
  kind = @rules.block_ids.get(block.kind) else return false
  @firm_kinds.has(kind)
    and not (parent is some(id) and @firm_kinds.has(id) and @rules.automata[id].allows_run([kind]))
    and @rules.violation_in_block(block) is none
}

fn Sieve.mark(edit self, node: Node, is_out: Bool) {
  @is_out.push(is_out)
  if node is :block(block) {
    for child in block.children { @mark(child, is_out) }
  }
}

// Those beside a block that's left out go with it, or they'd become a blank line themselves.
fn Sieve.mark_empty_spans(edit self, nodes: [Node], numbers: [Size]) {
  for at in 1..nodes.size {
    if @is_out[numbers[at - 1]] and not is_visible(nodes[at]) { @is_out[numbers[at]] = true }
  }

  for at in reverse 1..nodes.size {
    if @is_out[numbers[at]] and not is_visible(nodes[at - 1]) { @is_out[numbers[at - 1]] = true }
  }
}

// A line that needs text won't do without even an empty span.
fn is_complete(rules: Rules, kind: KindId, node: Node) -> Bool {
  node is :block(line)
    and rules.automata[kind].accepts(automaton.start, rules.kinds_of(line.children))
}
