import ./notation { compiled, note_source }

// Returns the kinds that are rows or cells, and then those that hold them.
fn table_kinds(source: Str) -> Text {
  rules = compiled(source)
  [rules.is_row_or_cell, rules.is_table_or_row]
    .map(flags => rules.block_ids.filter_map((name, id) => if flags[id] { name } else { none }))
    .map(names => names.join(" "))
    .join("; ")
}

test table_kinds {
  note_source                           => "row cell; table row"
  note_source.replace("cell = paragraph+", "cell = flow+") => "row cell; table row"
  note_source.replace("row = cell+", "row = (cell | text)+") => "row; table"
  note_source.replace("firm", "sealed") => "; "
}
