// A hall's bands, with the faults of cheap hardware: clocks that drift, and packets that are
// missed.
import splitmix
import cpu/simd512
import ./bands { Band, Block, Rate, Time, exact_rate, lanes }
import ./bits
import ./packet { Packet }

pub type Chance = F64 where 0.0 <= it <= 1.0
pub type Drift = F64 where 0.0 <= it <= 0.1

pub data Faults {
  miss: Chance = 0.0,  // that a band loses some or all of a packet
  drift: Drift = 0.0,  // the most that a band's clock is fast or slow
  seed: u64 = 0,
}

// Each fault has a number of its own, so the results don't depend on the order of the work. Draw 0
// is for the clocks, draw -n for the nth time mark, and draw n for the nth of the other packets. So
// marks don't change who misses a command.
fn Faults.stream(self, draw: Int) -> u64 { splitmix.mix(splitmix.mix(@seed) +% u64.wrap(draw)) }

const roll_limit = 1 << 53

inline fn roll(stream: u64, band: Int) -> u64 {
  splitmix.mix(stream +% u64.wrap(band) *% splitmix.increment) >> 11
}

fn Faults.rate(self, band: Size) -> Rate {
  most = (@drift * F64(exact_rate)).to_int() else panic("a drift is at most a tenth")
  share = F64(roll(@stream(0), band)) / F64(roll_limit)
  offset = (share * F64(2 * most + 1)).to_int() else panic("a share is less than 1")
  Rate(exact_rate - most + offset)
}

// Bytes that have just ended. Nothing else gets to a band. One that would hear only some of a
// packet counts as hearing none, which is the same thing by packet.cut_packet_is_ignored.
pub type Arrival {
  pub readonly bytes: ProofOnly<List<u8>>,
  message: Packet?,
  pub readonly now: Time,
  stream: u64,
  least_heard: u64,  // A band misses it if the band's roll is below this.
}
  claim @message == packet.decode(@bytes)

pub fn Arrival.is_mark(self) -> Bool { @message is some(:mark(_)) }

// `seat` counts from the start of the hall.
pub spec fn Arrival.is_missed_at(self, seat: Int) -> Bool { roll(@stream, seat) < @least_heard }

// What the bytes make of a seat's band.
pub spec fn Arrival.effect_on(self, band: Band, seat: Int, is_in_beam: Bool) -> Band {
  message = packet.decode(@bytes) else return band
  if is_in_beam and not @is_missed_at(seat) { band.after(message, @now) } else { band }
}

// Numbers the packets of a whole hall, in the order that they end.
pub type Ether { faults: Faults, marks_sent: Size = 0, others_sent: Size = 0 }

pub fn Ether.new(faults: Faults) -> Ether { Ether { faults } }

// Carries bytes, which end at `now`. Each block then has to be given them, in its own time.
pub fn Ether.carry(edit self, bytes: [u8], now: Time) -> Arrival {
  claim result.bytes == bytes and result.now == now
  claim if old @faults.miss == 0.0 {
    every seat: Size { not result.is_missed_at(seat) }
  }

  message = packet.decode(bytes)
  is_mark = message is some(:mark(_))
  if is_mark { @marks_sent += 1 } else { @others_sent += 1 }
  least_heard = (@faults.miss * F64(roll_limit)).ceil().to_int() else panic("a chance is at most 1")
  Arrival {
    bytes: proof_only(bytes),
    message,
    now,
    stream: @faults.stream(if is_mark { -@marks_sent } else { @others_sent }),
    least_heard: u64(least_heard),
  }
}

// Some of a hall's blocks in a row.
pub type Crowd { pub readonly first_block: Size, pub readonly blocks: List<Block> }

pub fn Crowd.new(first_block: Size, block_count: Size, faults: Faults) -> Crowd {
  claim result.first_block == first_block and result.blocks.size == block_count
  claim every block in result.blocks {
    every lane in 0..lanes { block.band(lane) == Band.new(block.band(lane).rate) }
  }

  blocks = List.filled_by(block_count, index => {
    var rates = [Rate(exact_rate); lanes]
    for lane, edit rate in rates { rate = faults.rate((first_block + index) * lanes + lane) }
    Block.new(rates)
  })

  Crowd { first_block, blocks }
}

pub spec fn Crowd.seat(self, index: Int, lane: Int) -> Int { (@first_block + index) * lanes + lane }

// The crowds are the same, except perhaps for one block.
pub spec fn Crowd.differs_only_at(self, other: Crowd, index: Int) -> Bool {
  @first_block == other.first_block
    and @blocks.size == other.blocks.size
    and every at in 0..@blocks.size { at == index or @blocks[at] == other.blocks[at] }
}

// Gives bytes to one block, of whose bands those in `lit` are in its beam.
pub inline fn Crowd.deliver(edit self, index: Size, arrival: Arrival, lit: u64) {
  require index < @blocks.size

  // Bytes that aren't a packet change no band.
  claim if packet.decode(arrival.bytes) is none { self == old self }

  // A band is left alone if it's outside the beam, misses the packet, isn't addressed or has had
  // the cue already.
  claim @differs_only_at(old self, index)
  claim every lane in 0..lanes {
    before = (old @blocks)[index].band(lane)
    if not has_bit(lit, lane)
        or arrival.is_missed_at(@seat(index, lane))
        or (packet.decode(arrival.bytes) is some(message) and not before.wants(message)) {
      @blocks[index].band(lane) == before
    }
  }

  // Every other band takes it, whatever shortcuts there are.
  claim every lane in 0..lanes {
    before = (old @blocks)[index].band(lane)
    @blocks[index].band(lane) == arrival.effect_on(before, @seat(index, lane), has_bit(lit, lane))
  }

  message = arrival.message else return
  edit block = @blocks[index]
  waiting = block.listeners(message) & lit
  if waiting == 0 { return }
  heard = hearers(waiting, (@first_block + index) * lanes, arrival.stream, arrival.least_heard)
  if heard != 0 { block.receive(message, heard, arrival.now) }
}

// Up to this many bands, it's quicker to roll for each than for a whole block.
const few = 8

simd fn hearers(waiting: u64, first_band: Size, stream: u64, least_heard: u64) -> u64 {
  claim every lane in 0..lanes {
    has_bit(result, lane)
      == (has_bit(waiting, lane) and roll(stream, first_band + lane) >= least_heard)
  }

  simd512.enable()
  var heard = u64(0)
  if waiting.count_ones() <= few {
    for lane in bits.of(waiting) {
      invariant every at in 0..lanes {
        if has_bit(_rest.left, at) { has_bit(waiting, at) }
      }

      invariant every at in 0..lanes {
        is_done = has_bit(waiting, at) and not has_bit(_rest.left, at)
        has_bit(heard, at) == (is_done and roll(stream, first_band + at) >= least_heard)
      }

      heard |= u64(roll(stream, first_band + lane) >= least_heard) << lane
    }
  } else {
    for lane in 0..lanes {
      invariant every at in 0..lanes {
        has_bit(heard, at) == (at < lane and roll(stream, first_band + at) >= least_heard)
      }

      heard |= if roll(stream, first_band + lane) >= least_heard { u64(1) << lane } else { 0 }
    }
  }

  heard & waiting
}

// Some packets in a row from one beam.
pub data Turn { beam: Size, arrivals: List<Arrival> }

pub spec fn teaches(bytes: [u8], number: u16) -> Bool {
  packet.decode(bytes) is some(:lesson(lesson)) and lesson.to == number
}

pub spec fn Turn.teaches(self, number: u16) -> Bool {
  any arrival in @arrivals { teaches(arrival.bytes, number) }
}

// What some arrivals in a row make of a seat's band.
pub spec fn after_arrivals(arrivals: [Arrival], band: Band, seat: Int, is_in_beam: Bool) -> Band {
  claim is_in_beam or result == band
  claim result.group == band.group
    or any arrival in arrivals { teaches(arrival.bytes, result.group) }

  last = arrivals.last() else return band
  before = after_arrivals(arrivals[..arrivals.size - 1], band, seat, is_in_beam)
  last.effect_on(before, seat, is_in_beam)
}

// The same for some turns, at a seat that just these beams reach.
pub spec fn after_turns(turns: [Turn], band: Band, seat: Int, beams: [Size]) -> Band {
  claim result.group == band.group
    or any turn in turns { beams.has(turn.beam) and turn.teaches(result.group) }

  last = turns.last() else return band
  before = after_turns(turns[..turns.size - 1], band, seat, beams)
  after_arrivals(last.arrivals, before, seat, beams.has(last.beam))
}

// Whether `lit_by` has a lane for just these beams.
pub spec fn is_lit_by(lit_by: [u64], lane: Int, beams: [Size]) -> Bool {
  every beam in 0..lit_by.size { has_bit(lit_by[beam], lane) == beams.has(beam) }
}

// Gives the turns' packets to one block. `lit_by` has the bands that each beam lights.
pub simd fn Crowd.deliver_turns(edit self, index: Size, turns: [Turn], lit_by: [u64]) {
  require index < @blocks.size
  claim @differs_only_at(old self, index)
  claim every lane in 0..lanes {
    every beams: List<Size> {
      if is_lit_by(lit_by, lane, beams) {
        @blocks[index].band(lane)
          == after_turns(turns, (old @blocks)[index].band(lane), @seat(index, lane), beams)
      }
    }
  }

  simd512.enable()
  for done, turn in turns {
    invariant @differs_only_at(old self, index)
    invariant every lane in 0..lanes {
      every beams: List<Size> {
        if is_lit_by(lit_by, lane, beams) {
          @blocks[index].band(lane) == after_turns(
            turns[..done],
            (old @blocks)[index].band(lane),
            @seat(index, lane),
            beams,
          )
        }
      }
    }

    lit = lit_by[turn.beam]
    if lit != 0 { @deliver_all(index, turn.arrivals, lit) }
  }
}

inline fn Crowd.deliver_all(edit self, index: Size, arrivals: [Arrival], lit: u64) {
  require index < @blocks.size
  claim @differs_only_at(old self, index)
  claim every lane in 0..lanes {
    before = (old @blocks)[index].band(lane)
    @blocks[index].band(lane)
      == after_arrivals(arrivals, before, @seat(index, lane), has_bit(lit, lane))
  }

  for done, arrival in arrivals {
    invariant every lane in 0..lanes {
      before = (old @blocks)[index].band(lane)
      @blocks[index].band(lane)
        == after_arrivals(arrivals[..done], before, @seat(index, lane), has_bit(lit, lane))
    }

    @deliver(index, arrival, lit)
  }
}
