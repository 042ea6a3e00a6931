// The timetable of who sends what, and when. It's the only way onto the air, and it holds a packet
// back until every transmitter that overlaps the sender has finished.
import bitset { BitSet }
import ./hall { Hall }
import ./survey { Group, Survey }

pub type Baud = Int where 300 <= it <= 1_000_000

// With this limit, the longest teaching and the longest show fit in a band's clock.
pub type Copies = Int where 1 <= it <= 50

// How fast the beams are, and how many times each lesson and command is sent.
pub data Link { baud: Baud, copies: Copies }

const bits_per_byte = 10  // with a start bit and a stop bit
const gap_ms = 1          // the silence that ends a packet

// `all` is every transmitter, sending the same bytes in step.
pub type Sender = all | only(Size)

// It's on the air from `start` until just before `end`, in milliseconds.
pub data Transmission { sender: Sender, start: Int, end: Int, bytes: List<u8> }

pub type Air {
  pub readonly venue: ProofOnly<Hall>,
  pub readonly baud: Baud,
  // For each transmitter, those that share a seat with it.
  pub readonly overlapping: List<List<Size>>,
  pub readonly sent: List<Transmission> = [],
  busy_until: List<Int>,    // the end of each transmitter's last packet of its own
  all_busy_until: Int = 0,  // the end of the last packet from all of them
  pub readonly end: Int = 0,
}
  // Overlapping transmitters never send different packets together, and nor does one transmitter.
  claim every later in 0..@sent.size {
    every earlier in 0..later {
      if interferes(@venue, @sent[later].sender, @sent[earlier].sender) {
        @sent[earlier].end <= @sent[later].start
      }
    }
  }
  claim @all_busy_until <= @end and every time in @busy_until { time <= @end }
  claim lists_overlaps(@overlapping, @venue)
  claim every each in @sent {
    each.start < each.end <= @end and match each.sender {
      :all => each.end <= @all_busy_until
      :only(one) => one < @busy_until.size and each.end <= @busy_until[one]
    }
  }
  claim every method { identical(@venue, old @venue) and @baud == old @baud }

spec fn overlap(venue: Hall, one: Int, other: Int) -> Bool {
  any seat in 0..venue.seats.size { venue.reaches(one, seat) and venue.reaches(other, seat) }
}

spec fn interferes(venue: Hall, a: Sender, b: Sender) -> Bool {
  match (a, b) {
    (:only(one), :only(other)) => one == other or overlap(venue, one, other)
    else => true
  }
}

spec fn lists_overlaps(overlapping: [List<Size>], venue: Hall) -> Bool {
  overlapping.size == venue.transmitters.size and every one, others in overlapping {
    every other: Size { others.has(other) == overlap(venue, one, other) }
  }
}

pub fn Air.new(venue: Hall, found: Survey, baud: Baud) -> Air {
  proved require found.is_of(venue)
  claim identical(result.venue, venue) and result.baud == baud and result.sent.is_empty()

  count = venue.transmitters.size
  overlapping = sharing_a_group(found.groups, count)
  prove every one in 0..count {
    every other: Size {
      share_a_group(found.groups, one, other) == overlap(venue, one, other)
    }
  }

  Air { venue: proof_only(venue), baud, overlapping, busy_until: List.filled(count, 0) }
}

spec fn share_a_group(groups: [Group], one: Int, other: Int) -> Bool {
  any group in groups { group.beams.has(one) and group.beams.has(other) }
}

// Returns, for each transmitter, those that it shares a group with.
fn sharing_a_group(groups: [Group], transmitter_count: Size) -> List<List<Size>> {
  claim result.size == transmitter_count
  claim every one, others in result {
    every other: Size { others.has(other) == share_a_group(groups, one, other) }
  }

  var sharing = List.filled(transmitter_count, BitSet())
  for done, group in groups {
    invariant every one, others in sharing {
      every other: Size {
        others.has(other) == share_a_group(groups[..done], one, other)
      }
    }

    together = BitSet.of(group.beams)
    for at, beam in group.beams {
      invariant every one, others in sharing {
        every other: Size {
          others.has(other)
            == (share_a_group(groups[..done], one, other)
              or (group.beams[..at].has(one) and group.beams.has(other)))
        }
      }

      sharing[beam].add_all(together)
    }
  }

  sharing.map(others => others.list())
}

// Returns the milliseconds that a packet of this many bytes takes.
pub fn time_for(size: Size, baud: Baud) -> Int {
  // There's time for all its bits, and then for a silence.
  claim (result - 1) * baud >= size * 10 * 1000

  (size * bits_per_byte * 1000).ceil_div(baud) + gap_ms
}

// Sends the bytes as soon as it's safe, from `not_before` on, and returns when they start.
pub fn Air.send(edit self, sender: Sender, take bytes: List<u8>, not_before: Int) -> Int {
  claim result >= not_before
  claim if not_before >= old @end { result == not_before }
  claim @end == max(old @end, result + time_for(old bytes.size, @baud))
  claim @sent
    == old @sent + [
      Transmission {
        sender,
        start: result,
        end: result + time_for(old bytes.size, @baud),
        bytes: old bytes,
      },
    ]

  start = max(not_before, @clear_from(sender))
  end = start + time_for(bytes.size, @baud)
  match sender {
    :all => @all_busy_until = end
    :only(one) => @busy_until[one] = end
  }

  @end = max(@end, end)
  @sent.push(Transmission { sender, start, end, bytes })
  start
}

fn Air.clear_from(self, sender: Sender) -> Int {
  claim result <= @end
  claim every each in @sent {
    if interferes(@venue, sender, each.sender) { each.end <= result }
  }

  :only(one) = sender else return @end
  var time = max(@all_busy_until, @busy_until[one])
  for other in @overlapping[one] { time = max(time, @busy_until[other]) }
  prove every other: Size {
    if overlap(@venue, one, other) { @overlapping[one].has(other) }
  }

  prove every other in @overlapping[one] { @busy_until[other] <= time }

  time
}
