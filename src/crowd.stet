// A hall's bands, with the faults of cheap hardware: clocks that drift, and packets that are
// missed.
import splitmix
import ./bands { Block, Rate, Time, exact_rate, lanes }
import ./packet

pub type Chance = F64 where 0.0 <= it <= 1.0
pub type Drift = F64 where 0.0 <= it <= 0.1

pub data Faults {
  miss: Chance = 0.0,  // that a band loses some or all of a packet
  drift: Drift = 0.0,  // the most that a band's clock is fast or slow
  seed: u64 = 0,
}

// The bands that a beam lights, as the lanes of each block that has any.
pub type Reach { blocks: List<(Size, u64)> = [] }

pub fn Reach.new() -> Reach { Reach {} }

pub fn Reach.add(edit self, band: Size) {
  (block, bit) = (band / lanes, u64(1) << (band % lanes))
  if edit @blocks.last() is some(last) and last.0 == block {
    last.1 |= bit
  } else {
    @blocks.push((block, bit))
  }
}

pub type Crowd {
  pub readonly size: Size,
  faults: Faults,
  blocks: List<Block>,
  packets_sent: Size = 0,
}

// Each fault has a number of its own, so the results don't depend on the order of the work. Draw 0
// is for the clocks, and draw n for the nth packet.
fn Faults.roll(self, draw: Size, band: Size) -> F64 {
  stream = splitmix.mix(splitmix.mix(@seed) +% u64(draw))
  F64(splitmix.mix(stream +% u64(band) *% splitmix.increment) >> 11) / F64(1 << 53)
}

fn Faults.rate(self, band: Size) -> Rate {
  most = (@drift * F64(exact_rate)).to_int() else panic("a drift is at most a tenth")
  offset = (@roll(0, band) * F64(2 * most + 1)).to_int() else panic("a roll is less than 1")
  Rate(exact_rate - most + offset)
}

fn Faults.is_missed(self, draw: Size, band: Size) -> Bool { @roll(draw, band) < @miss }

pub fn Crowd.new(size: Size, faults: Faults) -> Crowd {
  blocks = List.filled_by(size.ceil_div(lanes), block => {
    var rates = [Rate(exact_rate); lanes]
    for lane, edit rate in rates { rate = faults.rate(block * lanes + lane) }
    Block.new(rates)
  })

  Crowd { size, faults, blocks }
}

// Sends bytes, which end at `now`, to the bands in reach. A band that would hear only some of them
// counts as hearing none, which is the same thing by packet.cut_packet_is_ignored.
pub fn Crowd.send(edit self, bytes: [u8], reach: Reach, now: Time) {
  claim if packet.decode(bytes) is none { identical(@blocks, old @blocks) }

  @packets_sent += 1
  message = packet.decode(bytes) else return
  for (index, lit) in reach.blocks {
    edit block = @blocks[index]
    var waiting = block.listeners(message) & lit, heard = u64(0)
    while waiting != 0 {
      lane = waiting.trailing_zeros()
      waiting &= waiting - 1
      heard |= u64(not @faults.is_missed(@packets_sent, index * lanes + lane)) << lane
    }

    if heard != 0 { block.receive(message, heard, now) }
  }
}

pub fn Crowd.group(self, band: Size) -> u16 { @blocks[band / lanes].group[band % lanes] }

pub fn Crowd.holds(self, band: Size, cue: Int) -> Bool {
  @blocks[band / lanes].holds(band % lanes, cue)
}

// Returns the color that each band shows at `now`, as 0xRRGGBB.
pub fn Crowd.shine(self, now: Time) -> List<u32> {
  var colors = List.filled(@blocks.size * lanes, u32(0))
  for index, block in @blocks {
    block.shine(now, edit colors[index * lanes..(index + 1) * lanes])
  }

  colors.truncate(@size)
  colors
}
