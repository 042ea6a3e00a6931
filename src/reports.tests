test "a table in pieces is the same as one that's written whole" {
  cells: List<Text> = ["\u{feff}a", "b,c", "", "\u{feff}d", "=e", " \"f\""]
  var whole = csv.Writer.for_programs(',', line_ending: :lf)
  whole.write_row(["name", "more"])
  count = each(0..=cells.size)
  for cell in cells[..count] { whole.write_row([cell, "x"]) }
  pieces = table_of(["name", "more"], count, each(1, 3), (edit table, item) => {
    table.write_row([cells[item], "x"])
  })

  expect pieces.join("") == whole.take_text()
}
