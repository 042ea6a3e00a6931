// The steps from the survey's bit sets and maps to the hall's beams and seats.
part of survey

// The rising indexes of the beams that reach a seat.
spec fn signature_of(seat: Seat, beams: [Beam]) -> [Int] {
  claim result.size <= beams.size and every index in result { 0 <= index < beams.size }
  claim every index, beam in beams { result.has(index) == beam.reaches(seat.point()) }

  last = beams.last() else return []
  before = signature_of(seat, beams[..beams.size - 1])
  if last.reaches(seat.point()) { before + [beams.size - 1] } else { before }
}

// The rising indexes of the seats in `from..to` that have this signature.
spec fn seats_with(signature: [Int], seats: [Seat], beams: [Beam], from: Int, to: Int) -> [Int] {
  require 0 <= from <= to <= seats.size
  decreases to
  claim every seat in result { from <= seat < to }
  claim every seat in from..to {
    result.has(seat) == (signature_of(seats[seat], beams) == signature)
  }

  claim result.all_distinct(seat => seat)

  if to == from { return [] }
  before = seats_with(signature, seats, beams, from, to - 1)
  if signature_of(seats[to - 1], beams) == signature { before + [to - 1] } else { before }
}

// `alike` has just the signatures of the seats in `from..to`, each with its seats.
spec fn is_sorted_out(alike: Alike, seats: [Seat], beams: [Beam], from: Int, to: Int) -> Bool {
  0 <= from <= to <= seats.size and every signature: List<Size> {
    members = seats_with(signature, seats, beams, from, to)
    if alike.get(signature) is some(found) {
      found == members and members.size > 0
    } else {
      members.size == 0
    }
  }
}

proof fn seats_join(signature: [Int], seats: [Seat], beams: [Beam], from: Int, to: Int) {
  require 0 <= from <= to <= seats.size
  claim seats_with(signature, seats, beams, 0, to)
    == seats_with(signature, seats, beams, 0, from) + seats_with(signature, seats, beams, from, to)
}

proof fn run_joins(
  other: [Int],
  signature: [Int],
  seats: [Seat],
  beams: [Beam],
  from: Int,
  next: Int,
  to: Int,
) {
  require 0 <= from <= next <= to <= seats.size
  require every seat in next..to { signature_of(seats[seat], beams) == signature }
  decreases to
  claim seats_with(other, seats, beams, from, to)
    == seats_with(other, seats, beams, from, next)
      + if other == signature { range_list(next, to) } else { [] }

  if to > next {
    run_joins(other, signature, seats, beams, from, next, to - 1)
  }
}

// The beams in `lit` that have a lane.
spec fn signature_in(lit: [(Size, u64)], lane: Int) -> [Int] {
  (index, reached) = lit.last() else return []
  before = signature_in(lit[..lit.size - 1], lane)
  if has_bit(reached, lane) { before + [index] } else { before }
}

spec fn has_run_ends(lit: [(Size, u64)], run_ends: u64) -> Bool {
  every lane in 0..63 {
    has_bit(run_ends, lane) or signature_in(lit, lane) == signature_in(lit, lane + 1)
  }
}

proof fn one_run(lit: [(Size, u64)], run_ends: u64, first: Int, last: Int) {
  require 0 <= first <= last < 64, has_run_ends(lit, run_ends)
  require every lane in first..last { not has_bit(run_ends, lane) }
  decreases last - first
  claim every lane in first..last + 1 { signature_in(lit, lane) == signature_in(lit, last) }

  if first < last { one_run(lit, run_ends, first + 1, last) }
}

// What `Survey.new` knows of its groups, in whatever order they are.
spec fn are_groups(groups: [Group], seats: [Seat], beams: [Beam]) -> Bool {
  groups.all_distinct(group => group.beams)
    and (every group in groups {
      group.beams.size > 0
        and group.seats.size > 0
        and group.seats == seats_with(group.beams, seats, beams, 0, seats.size)
    })
    and every seat in seats {
      signature_of(seat, beams).size == 0
        or any group in groups { group.beams == signature_of(seat, beams) }
    }
}

proof fn every_seat_is_sorted_out(alike: Alike, seats: [Seat], beams: [Beam]) {
  require is_sorted_out(alike, seats, beams, 0, seats.size), beams.size <= 1 << 48
  claim every at, seat in seats { alike.has(signature_of(seat, beams)) } by {
    prove seats_with(signature_of(seat, beams), seats, beams, 0, seats.size).has(at)
  }
}

proof fn same_beams_same_signature(a: Seat, b: Seat, beams: [Beam]) {
  require every beam in beams { beam.reaches(a.point()) == beam.reaches(b.point()) }
  claim signature_of(a, beams) == signature_of(b, beams)
}

spec fn are_beams_of(beams: [Beam], venue: Hall) -> Bool {
  beams.size == venue.transmitters.size
    and every at, beam in beams { identical(beam, venue.transmitters[at].beam()) }
}

proof fn signature_tells(venue: Hall, beams: [Beam], seat: Int) {
  require are_beams_of(beams, venue), 0 <= seat < venue.seats.size

  spec signature = signature_of(venue.seats[seat], beams)
  claim every beam: Size { signature.has(beam) == venue.reaches(beam, seat) }
  claim is_reached(venue, seat) == (signature.size > 0) by {
    if signature.size > 0 { prove venue.reaches(signature[0], seat) }
  }
}

proof fn signatures_tell(venue: Hall, beams: [Beam], a: Int, b: Int) {
  require are_beams_of(beams, venue), 0 <= a < venue.seats.size, 0 <= b < venue.seats.size
  claim have_same_beams(venue, a, b)
    == (signature_of(venue.seats[a], beams) == signature_of(venue.seats[b], beams))

  signature_tells(venue, beams, b)
  if have_same_beams(venue, a, b) {
    same_beams_same_signature(venue.seats[a], venue.seats[b], beams)
  }
}

proof fn unreached_tell(unreached: [Size], venue: Hall, beams: [Beam]) {
  require are_beams_of(beams, venue),
    unreached == seats_with([], venue.seats, beams, 0, venue.seats.size)
  claim every seat: Size {
    unreached.has(seat) == (seat < venue.seats.size and not is_reached(venue, seat))
  } by {
    if seat < venue.seats.size { signature_tells(venue, beams, seat) }
  }
}

proof fn groups_tell(groups: [Group], venue: Hall, beams: [Beam]) {
  require are_beams_of(beams, venue), are_groups(groups, venue.seats, beams)
  claim every group in groups {
    every seat in group.seats {
      seat < venue.seats.size and signature_of(venue.seats[seat], beams) == group.beams
    }
  }

  claim every seat in 0..venue.seats.size {
    is_reached(venue, seat) == any group in groups { group.seats.has(seat) }
  } by {
    signature_tells(venue, beams, seat)
  }

  claim every group in groups {
    every seat in group.seats {
      every beam: Size { group.beams.has(beam) == venue.reaches(beam, seat) }
    }
  } by {
    signature_tells(venue, beams, seat)
  }

  claim every group in groups {
    every seat in group.seats {
      every other in 0..venue.seats.size {
        group.seats.has(other) == have_same_beams(venue, seat, other)
      }
    }
  } by {
    signatures_tell(venue, beams, seat, other)
  }

  claim every later, group in groups {
    every earlier in 0..later {
      every seat in group.seats { not groups[earlier].seats.has(seat) }
    }
  }
}
