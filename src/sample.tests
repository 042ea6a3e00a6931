import ./compiler { Link, Production }
import ./crowd { Faults }
import ./hall { Hall }
import ./plain
import ./rehearsal { Rehearsal }
import ./show
import ./survey { Survey }

test "with no faults, the sample's show plays exactly as written, and its box is out of reach" {
  venue = Hall {
    seats: hall.read_seats(seats_csv(300)),
    transmitters: hall.read_transmitters(transmitters_csv()),
  }

  found = Survey(venue)
  expect 270 < venue.seats.size < 350
  expect found.unreached.size == 12
  expect found.unreached.all(seat => venue.seats[seat].name.starts_with("Box"))

  cues = show.read_cues(show_json, venue.area(), found.grid)
  broadcast = compiler.compile(venue, found, cues, Link { baud: 38_400, copies: 3 })
  production = Production { venue, found, cues, broadcast }
  var run_through = Rehearsal(production, Faults {})
  _ = plain.reels_of(edit run_through, is_exact: false)
  expect run_through.outcomes().all(each => each.learned == each.group and each.error == 0.0)
}
