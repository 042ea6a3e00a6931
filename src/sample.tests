import ./crowd { Faults }
import ./hall { Hall }
import ./plain
import ./rehearsal { Rehearsal }
import ./shows { produce, whole_show }

test "with no faults, the sample's show plays exactly as written, and its box is out of reach" {
  venue = Hall {
    seats: hall.read_seats(seats_csv(300)),
    transmitters: hall.read_transmitters(transmitters_csv()),
  }

  production = produce(venue, show_json, 3)
  found = production.found
  expect 270 < venue.seats.size < 350
  expect found.unreached.size == 12
  expect found.unreached.all(seat => venue.seats[seat].name.starts_with("Box"))

  var run_through = Rehearsal(production, Faults {}, whole_show(production))
  _ = plain.reels_of(edit run_through, is_exact: false)
  expect run_through.outcomes().all(each => each.learned == each.group and each.error == 0.0)
}
