// The timetable of who sends what, and when. It's the only way onto the air, and it holds a packet
// back until every transmitter that overlaps the sender has finished.
import bitset { BitSet }
import ./survey { Survey }

pub type Baud = Int where 300 <= it <= 1_000_000

const bits_per_byte = 10  // with a start bit and a stop bit
const gap_ms = 1          // the silence that ends a packet

// `all` is every transmitter, sending the same bytes in step.
pub type Sender = all | only(Size)

// It's on the air from `start` until just before `end`, in milliseconds.
pub data Transmission { sender: Sender, start: Int, end: Int, bytes: List<u8> }

pub type Air {
  baud: Baud,
  // For each transmitter, those that share a seat with it.
  pub readonly overlapping: List<List<Size>>,
  pub readonly sent: List<Transmission> = [],
  busy_until: List<Int>,    // the end of each transmitter's last packet of its own
  all_busy_until: Int = 0,  // the end of the last packet from all of them
  pub readonly end: Int = 0,
}
  // Overlapping transmitters never send different packets together, and nor does one transmitter.
  claim every later in 0..@sent.size {
    every earlier in 0..later {
      if interferes(@overlapping, @sent[later].sender, @sent[earlier].sender) {
        @sent[earlier].end <= @sent[later].start
      }
    }
  }
  claim every each in @sent {
    each.start < each.end <= @end and match each.sender {
      :all => each.end <= @all_busy_until
      :only(one) => one < @busy_until.size and each.end <= @busy_until[one]
    }
  }

spec fn interferes(overlapping: [List<Size>], a: Sender, b: Sender) -> Bool {
  match (a, b) {
    (:only(one), :only(other)) =>
      one == other or (one < overlapping.size and overlapping[one].has(other))
    else => true
  }
}

pub fn Air.new(found: Survey, transmitter_count: Size, baud: Baud) -> Air {
  var overlapping = List.filled(transmitter_count, BitSet())
  for group in found.groups {
    together = BitSet.of(group.beams)
    for beam in group.beams { overlapping[beam].add_all(together) }
  }

  Air {
    baud,
    overlapping: overlapping.map(others => others.list()),
    busy_until: List.filled(transmitter_count, 0),
  }
}

// Returns the milliseconds that a packet of this many bytes takes.
pub fn Air.time_for(self, size: Size) -> Int {
  (size * bits_per_byte * 1000).ceil_div(@baud) + gap_ms
}

// Sends the bytes as soon as it's safe, from `not_before` on, and returns when they start.
pub fn Air.send(edit self, sender: Sender, take bytes: List<u8>, not_before: Int) -> Int {
  claim result >= not_before
  claim @sent
    == old @sent + [
      Transmission {
        sender,
        start: result,
        end: result + @time_for(old bytes.size),
        bytes: old bytes,
      },
    ]

  start = max(not_before, @clear_from(sender))
  end = start + @time_for(bytes.size)
  match sender {
    :all => @all_busy_until = end
    :only(one) => @busy_until[one] = end
  }

  @end = max(@end, end)
  @sent.push(Transmission { sender, start, end, bytes })
  start
}

fn Air.clear_from(self, sender: Sender) -> Int {
  claim every each in @sent {
    if interferes(@overlapping, sender, each.sender) { each.end <= result }
  }

  :only(one) = sender else return @end
  var time = max(@all_busy_until, @busy_until[one])
  for other in @overlapping[one] { time = max(time, @busy_until[other]) }

  time
}
