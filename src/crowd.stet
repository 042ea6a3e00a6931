// A hall's bands, with the faults of cheap hardware: clocks that drift, and packets that are
// missed.
import splitmix
import cpu/simd512
import ./bands { Block, Rate, Time, exact_rate, lanes }
import ./bits
import ./packet { Packet }

pub type Chance = F64 where 0.0 <= it <= 1.0
pub type Drift = F64 where 0.0 <= it <= 0.1

pub data Faults {
  miss: Chance = 0.0,  // that a band loses some or all of a packet
  drift: Drift = 0.0,  // the most that a band's clock is fast or slow
  seed: u64 = 0,
}

// A whole packet that has just ended. Nothing else gets to a band. One that would hear only some of
// its bytes counts as hearing none, which is the same thing by packet.cut_packet_is_ignored.
pub type Arrival {
  pub readonly message: Packet,
  now: Time,
  stream: u64,  // decides who misses it
}

pub type Crowd {
  faults: Faults,
  least_heard: u64,  // A band misses a packet if its roll is below this.
  pub readonly blocks: List<Block>,
  packets_sent: Size = 0,
}

// Each fault has a number of its own, so the results don't depend on the order of the work. Draw 0
// is for the clocks, and draw n for the nth packet.
fn Faults.stream(self, draw: Size) -> u64 { splitmix.mix(splitmix.mix(@seed) +% u64(draw)) }

const roll_limit = 1 << 53

inline fn roll(stream: u64, band: Int) -> u64 {
  splitmix.mix(stream +% u64.wrap(band) *% splitmix.increment) >> 11
}

fn Faults.rate(self, band: Size) -> Rate {
  most = (@drift * F64(exact_rate)).to_int() else panic("a drift is at most a tenth")
  share = F64(roll(@stream(0), band)) / F64(roll_limit)
  offset = (share * F64(2 * most + 1)).to_int() else panic("a share is less than 1")
  Rate(exact_rate - most + offset)
}

pub fn Crowd.new(size: Size, faults: Faults) -> Crowd {
  blocks = List.filled_by(size.ceil_div(lanes), block => {
    var rates = [Rate(exact_rate); lanes]
    for lane, edit rate in rates { rate = faults.rate(block * lanes + lane) }
    Block.new(rates)
  })

  least_heard = (faults.miss * F64(roll_limit)).ceil().to_int() else panic("a chance is at most 1")
  Crowd { faults, least_heard: u64(least_heard), blocks }
}

// Puts bytes on the air, which end at `now`. Each block then has to be given them, in its own time.
pub fn Crowd.send(edit self, bytes: [u8], now: Time) -> Arrival? {
  claim identical(@blocks, old @blocks)
  claim result?.message == packet.decode(bytes)

  @packets_sent += 1
  Arrival { message: try packet.decode(bytes), now, stream: @faults.stream(@packets_sent) }
}

// Gives a packet to one block, of whose bands those in `lit` are in its beam.
pub inline fn Crowd.deliver(edit self, index: Size, arrival: Arrival, lit: u64) {
  deliver_to(edit @blocks[index], index, arrival, lit, @least_heard)
}

inline fn deliver_to(edit block: Block, index: Size, arrival: Arrival, lit: u64, least_heard: u64) {
  waiting = block.listeners(arrival.message) & lit
  if waiting == 0 { return }
  heard = hearers(waiting, index * lanes, arrival.stream, least_heard)
  if heard != 0 { block.receive(arrival.message, heard, arrival.now) }
}

// Up to this many bands, it's quicker to roll for each than for a whole block.
const few = 8

simd fn hearers(waiting: u64, first_band: Size, stream: u64, least_heard: u64) -> u64 {
  simd512.enable()
  var heard = u64(0)
  if waiting.count_ones() <= few {
    for lane in bits.of(waiting) {
      heard |= u64(roll(stream, first_band + lane) >= least_heard) << lane
    }
  } else {
    for lane in 0..lanes {
      heard |= if roll(stream, first_band + lane) >= least_heard { u64(1) << lane } else { 0 }
    }
  }

  heard & waiting
}

// Some packets in a row from one beam.
pub data Turn { beam: Size, arrivals: List<Arrival> }

// Gives the turns' packets to all the blocks, on all the cores. `lit_in` returns, for each beam,
// the bands that it lights in a block.
pub fn Crowd.deliver_all(edit self, turns: [Turn], lit_in: pure fn(Size) -> List<u64>) {
  least_heard = @least_heard
  @blocks.parallel_each((index, edit block) => {
    deliver_turns(edit block, index, turns, lit_in(index), least_heard)
  })
}

simd fn deliver_turns(
  edit block: Block,
  index: Size,
  turns: [Turn],
  lit_by: [u64],
  least_heard: u64,
) {
  simd512.enable()
  for turn in turns {
    lit = lit_by[turn.beam]
    if lit == 0 { continue }
    for arrival in turn.arrivals { deliver_to(edit block, index, arrival, lit, least_heard) }
  }
}

pub fn Crowd.group(self, band: Size) -> u16 { @blocks[band / lanes].group[band % lanes] }
