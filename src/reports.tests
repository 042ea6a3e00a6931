import random
import ./halls { any_hall }

test "a table in pieces is the same as one that's written whole" {
  cells: List<Text> = ["\u{feff}a", "b,c", "", "\u{feff}d", "=e", " \"f\""]
  var whole = csv.Writer.for_programs(',', line_ending: :lf)
  whole.write_row(["name", "more"])
  count = each(0..=cells.size)
  for cell in cells[..count] { whole.write_row([cell, "x"]) }
  pieces = table_of(["name", "more"], count, each(1, 3), (edit table, item) => {
    table.write_row([cells[item], "x"])
  })

  expect pieces.join("") == whole.take_text()
}

// Reads a cell of beams. A space ends a name unless it's in quotes, where two quotes stand for one.
fn names_in(cell: Str) -> List<Text> {
  var names: List<Text> = [""], is_quoted = false, previous = ' '
  for letter in cell.chars {
    if letter == '"' { is_quoted = not is_quoted }
    if letter == ' ' and not is_quoted {
      names.push("")
    } else if letter != '"' or (is_quoted and previous == '"') {
      names[names.size - 1].push_char(letter)
    }

    previous = letter
  }

  names
}

test "each group's beams can be read back from groups.csv, whatever their names" (seed: u64) {
  var rng = random.new(seed), venue = any_hall(seed), used: Set<Text> = Set.of([""])
  for edit transmitter in venue.transmitters {
    var name = ""
    while used.has(name) or rng.chance(0.4) {
      name.add(["a", "é", " ", "\"", ",", "\t", "\n"][rng.below(7)])
    }

    used.add(name)
    transmitter.name = name
  }

  rows = csv.rows(groups_table(venue, Survey(venue)).join(""), ',')
  for seat in venue.seats {
    cell = rows.first_where(row => row[2] == seat.name)?.last() else panic("each seat has a row")
    beams = venue.transmitters.filter(each => each.beam().reaches(seat.point()))
    expect cell.is_empty() == beams.is_empty()
    expect cell.is_empty() or names_in(cell) == beams.map(each => Text(each.name))
  }
}
