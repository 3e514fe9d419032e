import ./notation { compiled }

fn inline_blocks(source: Str) -> Text {
  rules = compiled("block x; {source}")
  rules.block_ids.keys()
    .filter(name => rules.block_ids.get(name) is some(id) and rules.is_inline[id])
    .join(" ")
}

test inline_blocks {
  "root r = p+; block p = (text | x)*;"                     => "x"
  "root r = p+; block p = text (x text)?;"                  => "x"
  "root r = p+; block p = text x?;"                         => ""
  "root r = p+; block p = text*;"                           => ""
  "root r = (p | q)+; block p = (text | x)*; block q = x+;" => ""
  "root r = (text | x)*;"                                   => ""
}
