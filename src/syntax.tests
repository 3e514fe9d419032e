fn error_in(source: Str) -> Text {
  _ = parse(source) catch e { return "{e}" }
  "no error"
}

test "a block has children and styles, and may be mentioned before it's declared" {
  description = parse("""
    styles bold link;  # A comment runs to the end of its line.
    root note = image caption;
    sealed caption = text [link];
    block image;
    """)

  expect description.root == 1
  expect description.kinds[1..] == [
    Declaration { name: "note", content: :sequence(:one(2), :one(3)), is_sealed: true },
    Declaration { name: "image" },
    Declaration {
      name: "caption",
      content: :one_or_more(:one(0)),
      styles: ["link"],
      is_sealed: true,
    },
  ]
}

test "a firm block is sealed too" {
  expect parse("root r = a; firm a;").kinds[2]
    == Declaration { name: "a", is_sealed: true, is_firm: true }
}

test "a block can be plain or a series, and neither is sealed" {
  expect parse("root r = a b; plain a; series b;").kinds[2..]
    == [Declaration { name: "a", is_plain: true }, Declaration { name: "b", is_series: true }]
}

test "a repetition binds more tightly than a sequence, and a sequence than a choice" {
  expect parse("root a = a b+ | (a | b)* b?; block b;").kinds[1].content == :either(
    :sequence(:one(1), :one_or_more(:one(2))),
    :sequence(optional(:one_or_more(:either(:one(1), :one(2)))), optional(:one(2))),
  )
}

test "a group stands for its pattern" {
  expect parse("block a; block b; group g = a | b; root r = g+;")
    == parse("block a; block b; root r = (a | b)+;")
}

test error_in {
  ""                        => "line 1, column 1: no block is declared as the root"
  "root a =\n  b;"          => "line 2, column 3: `b` is never declared"
  "root a; root b;"         => "line 1, column 9: `root` is declared twice"
  "root a; block a;"        => "line 1, column 15: `a` is declared twice"
  "root a; group a = text;" => "line 1, column 15: `a` is declared twice"
  "root text;"              => "line 1, column 6: `text` is declared twice"
  "group g = g;"            => "line 1, column 7: `g` is used before its group is declared"
  "root a = text [bold];"   => "line 1, column 16: `bold` isn't a declared style"
  "root a = text |;"        => "line 1, column 16: expected a name"
  "node a;"                 => "line 1, column 1: `node` isn't one of styles, group, root, block, plain, series, sealed or firm"
}

test "rules that are cut short are refused" {
  source = "styles bold; root a = (text | a)* [bold];"
  expect parse(source[..each(0..source.size)]) fails RulesError { .. }
}
