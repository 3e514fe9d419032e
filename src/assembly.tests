// The search isn't trusted, so these carry out plans that a bug in it might propose.

import sim
import tasks
import ./notation { compiled, read_nodes, read_with_cursor, show }
import ./plan { Fate }

const source = """
  root r = (open | shut | image | text)*;
  block open = (open | image | text)*;
  sealed shut = (open | text)*;
  block image;
  """

// Returns the new document, or "aborted".
fn carried_out(note: Str, fragment: Str, placements: [Placement], removed: Size = 0) -> Text {
  sim.allow_panics(1)
  tasks.isolated(() => {
    (root, position) = read_with_cursor(note)
    opened = Draft.at(root, position) else panic("the cursor is in the document")
    chosen = Plan { removed, placements, last_moves: [], trailing_moves: [] }
    (document, cursor) = assemble(
      compiled(source),
      opened,
      position.path,
      read_nodes(fragment),
      chosen,
    ).draft.finish([])
    show(document, cursor)
  }) catch _ {
    "aborted"
  }
}

fn text_after(moves: [Move], note: Str) -> Text { carried_out(note, "'x'", [Placement { moves }]) }

test "a plan can't cut or leave a sealed block" {
  expect text_after([:split], "r(shut(open('a|b')))") == "r(shut(open('a') 'x' | open('b')))"

  move = each(Move.split, :step_before, :step_after)
  expect text_after([move], "r(open(|))") != "aborted"
  expect text_after([move], "r(shut(|))") == "aborted"
  expect text_after([:split, :split], "r(shut(open('a|b')))") == "aborted"
}

test "a plan can't move the cursor past a block's edge without a repair" {
  expect text_after([:step_before, :enter], "r(open(|))") == "r(open('x' |))"
  expect text_after([:close], "r(open(|))") == "aborted"
  expect text_after([:enter], "r(| open)") == "aborted"
}

test "a plan can't drop, repeat or make up a leaf" {
  image = compiled(source).block_ids.get("image") else panic("it's declared")
  expect carried_out("r(|)", "image", [Placement {}]) == "r(image |)"
  expect carried_out("r(|)", "image", [Placement { fate: :unwrapped }]) == "aborted"
  expect carried_out("r(|)", "image", [Placement { fate: :joined }]) == "aborted"
  expect text_after([:step_after], "r(image(|))") == "r(image 'x' |)"
  expect text_after([:split], "r(image(|))") == "aborted"
  expect text_after([:fill(image)], "r(|)") == "aborted"
  expect text_after([:wrap(image), :close], "r(|)") == "aborted"
}

test "a plan can only remove a blank block that's neither sealed nor a leaf" {
  expect carried_out("r(open(open('' |)))", "'x'", [Placement {}], removed: 2) == "r('x' |)"

  note = each("r(open('a' |))", "r(open(| open))", "r(shut(|))", "r(image(|))")
  expect carried_out(note, "'x'", [Placement {}], removed: 1) == "aborted"
}

test "a plan can't drop text" {
  dropped = [Placement { moves: [:step_after], fate: each(Fate.dropped, :ignored) }]
  expect carried_out("r(open(|))", "''", dropped) == "r(open |)"
  expect carried_out("r(open(|))", "'x'", dropped) == "aborted"
}

test "a plan can't step into a block unless it's my series, or drop a span with no repair at all" {
  expect text_after([:step_after, :step_into], "r(open(|) open)") == "aborted"
  expect carried_out("r(|)", "''", [Placement { fate: :ignored }]) == "aborted"
}
