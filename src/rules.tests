import ./notation { compiled, note_rules, read_block }

fn verdict(source: Str) -> Text {
  if note_rules().find_violation(read_block(source)) is some(found) { "{found}" } else { "valid" }
}

test verdict {
  "note(title paragraph)"                      => "valid"
  "note(title('a' 'b') figure(image caption('c'.link#x)) figure(image))" => "valid"
  "paragraph('a')"                             => "`paragraph` isn't the root block"
  "note(title)"                                => "`note` at [] needs more children"
  "note(title table(row))"                     => "`row` at [1, 0] needs more children"
  "note(title figure(caption image))"          => "`caption` isn't allowed at [1, 0]"
  "note(title figure(image caption(heading)))" => "`heading` isn't allowed at [1, 1, 0]"
  "note(title figure(image('a')))"             => "`text` isn't allowed at [1, 0, 0]"
  "note(title paragraph 'a')"                  => "`text` isn't allowed at [2]"
  "note(title quote(video))"                   => "`video` at [1, 0] isn't in the rules"
  "note(title paragraph(text))"                => "`text` at [1, 0] isn't in the rules"
  "note(title heading('a' 'b'.italic.bold))"   => "the style `bold` isn't allowed at [1, 1]"
  "note(title paragraph('a'.blink))"           => "the style `blink` isn't allowed at [1, 0]"
}

test "a block's styles apply to its own text, and not to that of the blocks inside it" {
  nested = compiled("styles bold; root outer = text inner [bold]; block inner = text;")
  expect nested.find_violation(read_block("outer('a'.bold inner('b'.bold))"))
    == Violation { path: [1, 0], problem: :forbidden_style("bold") }
}
