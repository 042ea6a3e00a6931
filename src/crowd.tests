import sim
import ./beat { Beat }
import ./packet { Address, Command, Envelope, Lesson, Mark, Packet, Span, Wave }
import ./plain { PlainBand }

const flash = Command {
  address: packet.everyone,
  slot: 0,
  cue: 2,
  color: 0xf80,
  wait: 0,
  envelope: Envelope { rise: 10, hold: 10, fall: 10 },
  wave: :flat,
}

// It's lit for a tenth of a second, at 0, 469 and 938 ms.
const pulses = Command {
  ..flash,
  envelope: Envelope { rise: 0, hold: 10, fall: 0 },
  beat: Beat { tempo: 12_800, count: 3 },
}

fn first_bands(count: Int) -> List<Int> { List.filled_by(count, band => band) }

// A crowd, and the ether that carries packets to it.
data Bench { ether: Ether, crowd: Crowd }

fn Bench.new(size: Int, faults: Faults) -> Bench {
  Bench { ether: Ether(faults), crowd: Crowd(0, size.ceil_div(lanes), faults) }
}

fn Bench.group(self, band: Int) -> u16 { @crowd.blocks[band / lanes].group[band % lanes] }

fn Bench.beam(edit self, bytes: [u8], reach: [Int], now: Time) {
  arrival = @ether.carry(bytes, now)
  var lit = List.filled(@crowd.blocks.size, u64(0))
  for band in reach { lit[band / lanes] |= u64(1) << (band % lanes) }
  for index in 0..lit.size { @crowd.deliver(index, arrival, lit[index]) }
}

fn Bench.order(edit self, command: Command, now: Time) {
  @beam(packet.encode(:command(command)), first_bands(@crowd.blocks.size * lanes), now)
}

fn Bench.mark(edit self, elapsed: Int, now: Time, cue: u16 = flash.cue) {
  bytes = packet.encode(:mark(Mark { slot: flash.slot, cue, elapsed }))
  @beam(bytes, first_bands(@crowd.blocks.size * lanes), now)
}

// Returns the colors of the first bands, as 0xRRGGBB.
fn Bench.shine(self, now: Time, count: Int = 1) -> List<u32> {
  lights = @crowd.blocks.map(block => block.shine(now))
  List.filled_by(count, band => {
    (light, lane) = (lights[band / lanes], band % lanes)
    (u32(light.red[lane]) << 16) | (u32(light.green[lane]) << 8) | u32(light.blue[lane])
  })
}

fn Bench.is_lit_at(self, times: [Int]) -> List<Bool> { times.map(now => @shine(now)[0] != 0) }

fn taught_bench(size: Int, faults: Faults = Faults {}) -> Bench {
  var bench = Bench(size, faults)
  bench.beam(packet.encode(:lesson(Lesson { from: 0, to: 1 })), first_bands(size), 0)
  bench
}

// There are few groups, cues and waits, so that packets often meet the same band and slot.
fn any_packet() -> Packet {
  groups: [u16; 4] = [0, 1, 0x0103, 0xff02]
  if Sim.below(3) == 0 {
    return :lesson(Lesson { from: groups[Sim.below(4)], to: groups[1 + Sim.below(3)] })
  }

  if Sim.below(3) == 0 {
    elapsed = Sim.below(1000) - 200
    return :mark(Mark { slot: Sim.below(4), cue: u16(1 + Sim.below(6)), elapsed })
  }

  masks: [u16; 4] = [0, 0, 1, 0xff00]
  waves: [Wave; 3] = [
    :flat,
    :sweep(packet.Sweep { per_column: 900, per_row: -30 }),
    :ripple(packet.Ripple { column: 2, row: -4, per_cell: 100 }),
  ]

  :command(Command {
    address: Address { group: groups[Sim.below(4)], mask: masks[Sim.below(4)] },
    slot: Sim.below(4),
    cue: u16(1 + Sim.below(6)),
    color: u16(Sim.below(4096)),
    wait: Sim.below(400) - 100,
    envelope: Envelope { rise: any_span(), hold: any_span(), fall: any_span() },
    wave: waves[Sim.below(3)],
    beat: if Sim.below(2) == 0 { none } else { any_beat() },
  })
}

fn any_beat() -> Beat {
  Beat { tempo: u16(60_000 - Sim.below(50_000)), count: u16(1 + Sim.below(9)) }
}

fn any_span() -> Span { Span(Sim.below([1, 40, 241][Sim.below(3)])) }

test "packed bands act as plain ones that hear scraps of what they miss" (seed: u64, late: Bool) {
  faults = Faults { miss: 0.3, drift: 0.1, seed }
  var bench = Bench(70, faults), now = if late { bands.max_time - 10_000 } else { 0 }
  var models = List.filled_by(70, band => PlainBand { rate: plain.rate_of(faults, band) })
  var dice = plain.Dice {}, last = any_packet()
  for _ in 0..30 {
    // A mark that's drawn by itself seldom names a cue that the bands hold.
    message: Packet = if last is :command(command) and Sim.below(2) == 0 {
      :mark(Mark { slot: command.slot, cue: command.cue, elapsed: Sim.below(1000) - 200 })
    } else {
      last = any_packet()
      last
    }

    bytes = packet.encode(message)
    draw = dice.draw_for(bytes)
    unlit = Sim.below(5)
    lit = List.filled_by(70, band => band).filter(band => band % 4 != unlit)
    bench.beam(bytes, lit, now)
    for band in lit {
      heard = if plain.is_missed(faults, draw, band) { band % bytes.size } else { bytes.size }
      models[band].hear(bytes[..heard], now)
    }

    now += Sim.below(200)
    expect bench.shine(now, 70).map(color => Int(color)) == models.map(band => band.color(now))
    expect List.filled_by(70, band => Int(bench.group(band))) == models.map(band => band.group)
  }
}

test "an effect rises, holds and falls" {
  var bench = taught_bench(1)
  bench.order(Command { ..flash, wait: 50 }, 1000)
  expect [1049, 1050, 1100, 1150, 1250, 1300, 1350].map(now => bench.shine(now)[0])
    == [0, 0, 0x7f4300, 0xff8800, 0xff8800, 0x7f4300, 0]
}

test "a band counts a beat's pulses by itself, and a repeat adds none" {
  var bench = taught_bench(1)
  bench.order(pulses, 0)
  expect bench.is_lit_at([0, 99, 469, 568]) == [true, true, true, true]
  expect bench.is_lit_at([100, 468, 569]) == [false, false, false]
  bench.order(pulses, 600)
  expect bench.is_lit_at([600, 937, 938, 1037, 1038, 1406])
    == [false, false, true, true, false, false]
}

test "a band that's behind a mark skips ahead" {
  var bench = taught_bench(1)
  bench.order(pulses, 0)
  bench.mark(500, 200)
  expect bench.is_lit_at([200, 268, 269, 637, 638, 738]) == [true, true, false, false, true, false]
}

// The wave reaches the band's cell after 100 ms.
test "a band that's ahead of a mark keeps its light until the show gets there" {
  var bench = taught_bench(1)
  wave = Wave.sweep(packet.Sweep { per_column: 6400, per_row: 0 })
  bench.order(Command { ..pulses, envelope: Envelope { rise: 0, hold: 0, fall: 10 }, wave }, 0)
  bench.mark(110, 150)
  expect [150, 170, 190, 215, 240, 609].map(now => bench.shine(now)[0] >> 16)
    == [127, 127, 127, 63, 0, 255]
}

test "a band that has finished stays dark, whatever a mark says" {
  var bench = taught_bench(1)
  bench.order(pulses, 0)
  bench.mark(each(-50, 0, 950), 1038)
  expect not bench.is_lit_at(List.filled_by(2000, at => 1038 + at)).has(true)
}

test "a mark changes no plain cue, no other beat and no band without its cue" {
  var bench = taught_bench(1)
  held: Command? = each(none, flash, Command { ..pulses, cue: 1 }, Command { ..pulses, cue: 3 })
  if held is some(command) { bench.order(command, 0) }
  before = copy bench.crowd.blocks
  bench.mark(each(0, 500), 50)
  expect bench.crowd.blocks == before
}

// Each pulse fades out, so a band that went back would get brighter.
test "no marks make a band play more pulses than the count" (seed: u64) {
  var bench = taught_bench(lanes, Faults { miss: 0.3, drift: 0.1, seed })
  command = Command { ..pulses, envelope: Envelope { rise: 0, hold: 0, fall: 40 } }
  var reds = [u32(0); lanes], rises = [0; lanes]
  for now in 0..3000 by 20 {
    if Sim.below(10) == 0 { bench.order(command, now) }
    if Sim.below(5) == 0 { bench.mark(now - Sim.below(1000), now) }
    for band, color in bench.shine(now, lanes) {
      rises[band] += Int(color >> 16 > replace(edit reds[band], color >> 16))
    }
  }

  expect rises.all(count => count <= 3)
}

test "a repeat doesn't restart an effect, during it, after it or after the next one" {
  var bench = taught_bench(1)
  bench.order(flash, 0)
  bench.order(flash, 150)
  expect bench.shine(200) == [0xff8800] and bench.shine(300) == [0]
  bench.order(flash, 1000)
  expect bench.shine(1150) == [0]
  bench.order(Command { ..flash, cue: 3, color: 0x00f }, 2000)
  bench.order(flash, 2050)
  expect bench.shine(2150) == [0x0000ff]
}

test "about as many bands miss a packet as were asked for" {
  for (miss, least, most) in [(0.0, 0, 0), (0.25, 440, 560), (1.0, 2000, 2000)] {
    bench = taught_bench(2000, Faults { miss })
    expect least
      <= List.filled_by(2000, band => bench.group(band)).count(group => group == 0)
      <= most
  }
}

test "drifting clocks start a late effect at different times" {
  var bench = taught_bench(500, Faults { drift: 0.01 })
  envelope = Envelope { rise: 0, hold: 100, fall: 0 }
  bench.order(Command { ..flash, wait: 10_000, envelope }, 0)
  lit = [9899, 10_000, 10_103].map(now => bench.shine(now, 500).count(color => color != 0))
  expect lit[0] == 0 and 200 < lit[1] < 300 and lit[2] == 500
}

test "damaged bytes change no band, and nor does a packet outside its beam" {
  var bench = taught_bench(3)
  (blocks, bytes) = (copy bench.crowd.blocks, packet.encode(:command(flash)))
  bench.beam(bytes[..bytes.size - 1], [0, 1, 2], 0)
  bench.beam(bytes.reversed(), [0, 1, 2], 0)
  bench.beam(bytes, [], 0)
  expect bench.crowd.blocks == blocks
  bench.beam(bytes, [1], 0)
  expect bench.shine(150, 3) == [0, 0xff8800, 0]
}
