import ./hall { Hall, Seat }
import ./halls { any_hall, row_hall }

fn taught(venue: Hall, copies: Int) -> Air {
  found = Survey(venue)
  var timetable = Air(venue, found, 9600)
  teach(found, copies, edit timetable)
  timetable
}

// Returns what a seat hears, going by the beams' shapes alone.
fn heard_at(seat: Seat, venue: Hall, timetable: Air) -> List<air.Transmission> {
  is_lit = venue.transmitters.map(transmitter => transmitter.beam().reaches(seat.point()))
  timetable.sent
    .filter(each => each.sender is :only(one) and is_lit[one])
    .sorted_by(each => each.start)
}

test "every seat hears one packet at a time, and ends with its group's number" (
  seed: u64,
  twice: Bool,
) {
  venue = any_hall(seed)
  found = Survey(venue)
  copies = if twice { 2 } else { 1 }
  timetable = taught(venue, copies)
  expect timetable.sent.size == found.groups.size * copies
  for index, seat in venue.seats {
    var number = packet.untaught, quiet_from = 0
    for each in heard_at(seat, venue, timetable) {
      expect each.start >= quiet_from
      quiet_from = each.end
      some(:lesson(lesson)) = packet.decode(each.bytes) else panic("only lessons are sent")
      if lesson.from == number { number = lesson.to }
    }

    group = found.groups.first_where(each => each.seats.has(index))
    expect number == (group?.number else packet.untaught)
  }
}

test "transmitters that don't overlap teach at the same time" {
  timetable = taught(row_hall(5), 3)
  expect timetable.sent.size == 15 and timetable.end == 3 * 9  // 70 bits take 8 ms, and a gap 1.
}
