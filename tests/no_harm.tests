// Checks what has to hold for the result of every paste and every blend.

import ../pastefit { Pasted }
import ../src/automaton { State }
import ../src/document { Block }
import ../src/notation { compiled, read_block }
import ../src/rules { Rules }
import ./trees { blocks_around, blocks_in, content_of, holder_of, is_leaf }
import ./trials { Trial }

fn content_before(block: Block, path: [Size], offset: Size) -> Text {
  [index, ..] = path else return content_of(block.children[..offset])
  content_of(block.children[..index]) + match block.children[index] {
    :text(span) => span.text[..offset]
    :block(inner) => content_before(inner, path[1..], offset)
  }
}

fn Trial.expect_content_is_kept(self, outcome: Pasted) {
  var before = content_before(@original, @position.path, @position.offset)

  // A position inside a leaf is on neither side of it, until a repair chooses one.
  if outcome.repairs.any(repair => repair is :moved_after(_, path) and path == @position.path) {
    left = blocks_around(@original, @position.path)[@position.path.size]
    if is_leaf(left) { before.add(content_of([:block(left)])) }
  }

  whole = content_of(@original.children)
  up_to_cursor = before + content_of(@fragment)
  expect content_of(outcome.document.children) == up_to_cursor + whole[before.size..]
  expect content_before(outcome.document, outcome.cursor.path, outcome.cursor.offset)
    == up_to_cursor
}

// Every block that appears or disappears has a repair that says so.
fn Trial.expect_repairs_add_up(self, outcome: Pasted) {
  given = @original.children + @fragment
  holder = holder_of(@fragment)
  var expected = blocks_in(given).map(block => (block.kind, block.attributes))
  for repair in outcome.repairs {
    match repair {
      :wrapped(kind, _) | :added_empty(kind, _) => expected.push((kind, ""))
      :unwrapped(kind, path) | :joined(kind, path) | :left_out(kind, path) =>
        expected.retain(block => block != (kind, blocks_around(holder, path)[path.size].attributes))
      :removed(kind, path) => expected.retain(
        block => block != (kind, blocks_around(@original, path)[path.size].attributes)
      )
      :split(kind, path) =>
        expected.push((kind, blocks_around(@original, path)[path.size].attributes))
      :unstyled(_, _) | :moved_before(_, _) | :moved_after(_, _) => {}
      :moved_past_empty_spans(_) | :dropped_empty_span(_) => {}
    }
  }

  found = blocks_in(outcome.document.children).map(block => (block.kind, block.attributes))
  expect found.sorted() == expected.sorted()
}

// Each is where its repair says, and holds only others like it. None can be left out, alone or
// with others.
fn Trial.expect_empty_blocks_are_needed(self, outcome: Pasted) {
  var paths = List<List<Size>>()
  for repair in outcome.repairs {
    :added_empty(kind, path) = repair else continue
    paths.push(path)
    around = blocks_around(outcome.document, path)
    added = around[path.size]
    expect added.kind == kind and added.attributes == "" and not is_leaf(added)
    for index in 0..added.children.size {
      expect outcome.repairs.any(other => other is :added_empty(_, at) and at == path + [index])
    }
  }

  expect not can_spare_any(@schema, outcome.document, paths)
}

// Whether the document would be valid without some of the blocks at these paths. The rules judge
// each block's children by themselves, so it's enough to look at one parent at a time.
fn can_spare_any(schema: Rules, document: Block, paths: [List<Size>]) -> Bool {
  paths.any(path => {
    above = path[..path.size - 1]
    parent = blocks_around(document, above)[above.size]
    content = schema.automata[schema.block_ids.get(parent.kind) else panic("it's valid")]

    // Each way to read the children so far ends in a state, and may have skipped some.
    var ways = Set.of([(automaton.start, false)])
    for index, kind in schema.kinds_of(parent.children) {
      var longer = Set<(State, Bool)>()
      for (state, has_skipped) in ways {
        if content.step(state, kind) is some(next) { longer.add((next, has_skipped)) }
        if paths.has(above + [index]) { longer.add((state, true)) }
      }

      ways = longer
    }

    ways.any(((state, has_skipped)) => has_skipped and content.is_complete(state))
  })
}

test "two empty blocks that only need each other count as spare" {
  pairs = compiled("root r = (a x b)? x? (a b)*; block a = text*; block b = text*; block x;")
  expect can_spare_any(pairs, read_block("r(x a b)"), [[1], [2]])
  expect can_spare_any(pairs, read_block("r(a x b)"), [[0], [2]])
  expect not can_spare_any(pairs, read_block("r(x a b)"), [[2]])
}

fn Trial.expect_seals_hold(self, outcome: Pasted) {
  around_cursor = blocks_around(outcome.document, outcome.cursor.path)
  all_blocks = blocks_in([:block(outcome.document)])
  for block in blocks_around(@original, @position.path) {
    if @schema.kinds.any(kind => kind.name == block.kind and kind.is_sealed) {
      expect around_cursor.any(other => other.attributes == block.attributes)
      expect all_blocks.count(other => other.attributes == block.attributes) == 1
    }
  }
}

pub fn expect_no_harm(trial: Trial, outcome: Pasted) {
  expect trial.schema.find_violation(outcome.document) is none
  trial.expect_content_is_kept(outcome)
  trial.expect_repairs_add_up(outcome)
  trial.expect_empty_blocks_are_needed(outcome)
  trial.expect_seals_hold(outcome)
}
