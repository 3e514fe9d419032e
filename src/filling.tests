import ./notation { compiled }

// Names the empty blocks that complete a root with no children.
fn completion_under(source: Str) -> Text? {
  rules = compiled(source)
  filling = try rules.fillers[rules.root].completion(automaton.start)
  filling.kinds.map(id => rules.kinds[id].name).join(" ")
}

test "only the children that are needed are added" {
  expect completion_under("root r = p* q q+ p?; block p = text*; block q = p;") == "q q"
}

test "text, a leaf and an endless block are never made up" {
  expect completion_under(
    each(
      "root r = text;",
      "root r = image; block image;",
      "root r = p; block p = text;",
      "root r = figure; block figure = image; block image;",
      "root r = a; block a = b; block b = a;",
    )
  ) is none
}

test "the fewest blocks win, and then the kind that's mentioned first" {
  blocks = "block a = d; block b = c; block c = text*; block d = text*;"
  expect completion_under("{blocks} root r = a | c;") == "c"
  expect completion_under("{blocks} root r = c | d;") == "d"
  expect completion_under("root r = c c c | a; {blocks}") == "a"
}

test "what two empty blocks hold doesn't decide between them" {
  blocks = "block c = text*; block a = d; block b = c; block d = text*;"
  expect completion_under("group first = c | a | b; {blocks} root r = b | a;") == "a"
}

test "rules compile even if an empty block's size doubles at each of 70 levels" {
  blocks = List.filled_by(70, level => "block b{level} = b{level + 1} b{level + 1};").join("")
  expect completion_under("root r = b0 | b70; {blocks} block b70 = text*;") == "b70"
}
