import ./notation { compiled, note_rules, read_nodes, read_with_cursor }
import ./outline { pieces_of }

// Describes each node's placement, as its wrappers, as "-" if it's unwrapped, or else as "=".
fn planned(rules: Rules, source: Str, fragment: Str) -> Text {
  (root, position) = read_with_cursor(source)
  opened = Draft.at(root, position) else panic("the cursor is in the document")
  plan_repairs(rules, opened, pieces_of(rules, read_nodes(fragment))).placements
    .map(placement => describe(rules, placement))
    .join(" ")
}

fn describe(rules: Rules, placement: Placement) -> Text {
  if placement.fate is :unwrapped { return "-" }
  wrappers = placement.moves.filter_map(move => if move is :wrap(id) { id } else { none })
  if wrappers.is_empty() { return "=" }
  wrappers.map(id => rules.kinds[id].name).join("/")
}

test "neighbors share their wrappers" {
  expect planned(note_rules(), "note(title | paragraph)", "cell(paragraph) cell(paragraph)")
    == "table/row = = ="
}

test "a block that's kept has its own children repaired" {
  expect planned(note_rules(), "note(title | paragraph)", "checklist(div('a'))")
    == "= - task/paragraph"
}

test "if either of two blocks has to go, the choice that adds no blocks wins" {
  expect planned(note_rules(), "note(title | paragraph)", "checklist(heading('a'))") == "- = ="
}

test "a later node decides how an earlier one is wrapped" {
  rules = compiled("root r = (x | y)?; block x = a b; block y = a c; block a; block b; block c;")
  expect planned(rules, "r(|)", "a b") == "x ="
  expect planned(rules, "r(|)", "a c") == "y ="
  expect planned(rules, "r(|)", "a") fails NoFit { path: [0] }
}

test "the node that has no place is named" {
  expect planned(
    note_rules(),
    "note(title figure(image caption(|)))",
    "'a' quote(paragraph('b') figure(image))",
  ) fails NoFit { path: [1, 1, 0] }
}

test "no node is blamed if the rest of the document can't follow" {
  rules = compiled("root r = (a b)*; block a; block b;")
  expect planned(rules, "r(| a b)", "a") fails NoFit { path: [] }
}
