// Takes the result of a paste apart by its labels, to see what really happened to each node.

import ../pastefit { Pasted }
import ../src/document { Block, Node, Position, Span }
import ../src/repair { Repair }
import ../src/syntax { text_kind }
import ./trees {
  Found, blocks_around, found_in, holder_of, is_new, is_pasted, label_of, own_prefix,
}
import ./trials { Trial, sorted }

fn is_inside(path: [Size], outer: [Size]) -> Bool { path.first_items(outer.size) == outer }

// Paths compare in reading order, and so does a position once it's written as one.
fn path_of(position: Position) -> List<Size> { position.path + [position.offset] }

// `given` has the nodes of the fragment, and `nodes` has those of the result.
type Audit { trial: read Trial, given: List<Found>, nodes: List<Found> }

fn Audit.find(self, node: Node) -> read Found? {
  @nodes.first_where(found => label_of(found.node) == label_of(node))
}

// Returns where a block of the note is now, which is two places if it was split.
fn Audit.paths_of(self, block: Block) -> List<List<Size>> {
  @nodes
    .filter(found => found.node is :block(other) and other.attributes == block.attributes)
    .map(found => found.path)
}

fn Audit.pasted_paths(self) -> List<List<Size>> {
  @nodes.filter(found => is_pasted(found.node)).map(found => found.path)
}

fn Audit.allows(self, parent: Str, style: Str) -> Bool {
  @trial.schema.kinds.any(kind => kind.name == parent and kind.styles.has(style))
}

// Leaves out all that was pasted or added, and puts the halves of what was cut back together.
fn own_part(nodes: [Node]) -> List<Node> {
  var kept = List<Node>()
  for node in nodes {
    if is_pasted(node) or is_new(node) { continue }
    if kept.last() is some(last) and made_whole(last, node) is some(whole) {
      kept[kept.size - 1] = whole
    } else {
      kept.push(node)
    }
  }

  kept.map(node => if node is :block(block) {
    :block(Block { ..block, children: own_part(block.children) })
  } else {
    node
  })
}

fn made_whole(first: Node, second: Node) -> Node? {
  match (first, second) {
    (:text(head), :text(tail))
      if head.styles == tail.styles and not tail.text.starts_with(own_prefix) =>
        :text(Span { ..head, text: head.text + tail.text })
    (:block(head), :block(tail)) if head.kind == tail.kind and head.attributes == tail.attributes =>
      :block(Block { ..head, children: head.children + tail.children })
    else => none
  }
}

// Leaves out all that wasn't pasted.
fn pasted_part(nodes: [Node]) -> List<Node> {
  nodes.flat_map(node => match node {
    :block(block) if is_pasted(node) => [
      :block(Block { ..block, children: pasted_part(block.children) }),
    ]
    :block(block) => pasted_part(block.children)
    :text(_) => if is_pasted(node) { [node] } else { [] }
  })
}

// Returns a fragment without the blocks that are gone, or the styles that aren't allowed where
// their text landed.
fn Audit.what_remains_of(self, nodes: [Node]) -> List<Node> {
  nodes.flat_map(node => match node {
    :block(block) if @find(node) is none => @what_remains_of(block.children)
    :block(block) => [:block(Block { ..block, children: @what_remains_of(block.children) })]
    :text(span) => {
      parent = (@find(node) else panic("the text `{span.text}` is lost")).parent
      [:text(Span { ..span, styles: span.styles.filter(style => @allows(parent, style.name)) })]
    }
  })
}

fn Audit.removals(self) -> List<Repair> {
  var repairs = List<Repair>()
  for given in @given {
    match (given.node, @find(given.node)?.node) {
      (:block(block), none) => repairs.push(:unwrapped(block.kind, given.path))
      (:text(span), some(:text(landed))) => for style in span.styles {
        if not landed.styles.has(style) { repairs.push(:unstyled(style.name, given.path)) }
      }
      else => {}
    }
  }

  repairs
}

// A new block is a wrapper of the first pasted node in it, or else an empty block.
fn Audit.additions(self) -> List<Repair> {
  @nodes.filter(found => is_new(found.node)).map(found => {
    :block(block) = found.node else panic("an empty span was made up")
    first = found_in(block).first_where(inner => is_pasted(inner.node))
      else return :added_empty(block.kind, found.path)
    given = @given.first_where(other => label_of(other.node) == label_of(first.node))
      else panic("a node was made up")
    :wrapped(block.kind, given.path)
  })
}

// Tells how the paste left each block around the position. If it left one, it left those inside.
fn Audit.exits(self) -> List<Repair> {
  pasted = @pasted_paths()
  var repairs = List<Repair>(), nearest_second_half: List<Size>? = none
  for depth, block in blocks_around(@trial.original, @trial.position.path) {
    if depth == 0 { continue }
    was_at = copy @trial.position.path[..depth]
    paths = @paths_of(block)
    if paths is [_, second] {
      repairs.push(:split(block.kind, was_at))
      nearest_second_half = second
    } else if pasted.any(path => path < paths[0]) {
      repairs.push(:moved_before(block.kind, was_at))
    } else if pasted.any(path => not is_inside(path, paths[0])) {
      repairs.push(:moved_after(block.kind, was_at))
    } else if nearest_second_half is some(half) {
      is_behind_cut = is_inside(paths[0], half)
      repairs.push(
        if is_behind_cut {
          :moved_before(block.kind, was_at)
        } else {
          :moved_after(block.kind, was_at)
        }
      )
    }
  }

  repairs
}

fn is_at_end(node: Node, path: [Size]) -> Bool {
  match node {
    :text(span) => path == [span.text.size]
    :block(block) if path.size == 1 => path[0] == block.children.size
    :block(block) =>
      path[0] == block.children.size - 1 and is_at_end(block.children[path[0]], path[1..])
  }
}

// A paste only goes in front of a block from its very start, and behind it from its very end.
fn Audit.expect_moves_are_from_edges(self, repairs: [Repair]) {
  around = blocks_around(@trial.original, @trial.position.path)
  origin = path_of(@trial.position)
  for repair in repairs {
    if repair is :moved_before(_, path) { expect origin[path.size..].all(index => index == 0) }
    if repair is :moved_after(_, path) {
      expect is_at_end(:block(around[path.size]), origin[path.size..])
    }
  }
}

// Returns the place just after the last pasted node, or after a split that had to follow it.
fn Audit.end_of_paste(self) -> List<Size>? {
  pasted = @pasted_paths()
  final = try pasted.last()
  last = try pasted.first_where(path => is_inside(final, path))
  for block in blocks_around(@trial.original, @trial.position.path) {
    if @paths_of(block) is [first_half, _] and is_inside(last, first_half) {
      return just_after(first_half)
    }
  }

  var end = copy last
  while @nodes.any(found => found.path == end[..end.size - 1] and @shuts_cursor_in(found.node)) {
    _ = end.pop()
  }

  just_after(end)
}

// The cursor is never left directly in a new wrapper that's sealed, isn't firm and can't hold text.
fn Audit.shuts_cursor_in(self, node: Node) -> Bool {
  schema = @trial.schema
  is_new(node)
    and schema.kind_of(node) is some(id)
    and schema.kinds[id].is_sealed
    and not schema.kinds[id].is_firm
    and not schema.automata[id].allows_run([text_kind])
}

fn just_after(path: [Size]) -> List<Size> { path[..path.size - 1] + [path[path.size - 1] + 1] }

// Each of the note's nodes stays on its side of the paste and the cursor, even if it's blank.
fn Audit.expect_sides_are_kept(self, cursor: Position) {
  origin = path_of(@trial.position)
  start = copy (@pasted_paths().first() else path_of(cursor))
  for own in found_in(@trial.original) {
    if is_inside(@trial.position.path, own.path) { continue }
    now = @nodes.first_where(found => found.node == own.node)
      else panic("a node of the note changed")
    expect if own.path < origin { now.path < start } else { now.path >= path_of(cursor) }
  }
}

pub fn audit(trial: Trial, outcome: Pasted) {
  given = found_in(holder_of(trial.fragment))
  seen = Audit { trial, given, nodes: found_in(outcome.document) }

  // These compare every kind, attribute, style and link, and what's inside what.
  expect own_part([:block(outcome.document)]) == [:block(trial.original)]
  expect pasted_part(outcome.document.children) == seen.what_remains_of(trial.fragment)

  // Each repair is true, with its path, and none is missing.
  expect sorted(outcome.repairs) == sorted(seen.removals() + seen.additions() + seen.exits())
  seen.expect_moves_are_from_edges(outcome.repairs)

  seen.expect_sides_are_kept(outcome.cursor)
  expect blocks_around(outcome.document, outcome.cursor.path).size > outcome.cursor.path.size
  if seen.end_of_paste() is some(end) { expect path_of(outcome.cursor) == end }
}
