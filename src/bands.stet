// The wristbands themselves, 64 to a block. Each register is an array with a lane for each band, so
// that a block works out its colors in vector instructions.
import cpu/simd512
import ./packet { Address, Command, Lesson, Packet, Slot, slot_count }

pub const lanes = 64

// A band's clock has 32 bits, which leaves room for this time on a fast clock, and for any wait.
pub const max_time = 1 << 30

// Milliseconds since the first packet began.
pub type Time = Int where 0 <= it <= max_time

// How fast a band's clock runs, which may be up to a tenth off.
pub const exact_rate = 1 << 20
pub type Rate = u32 where exact_rate - exact_rate / 10 <= it <= exact_rate + exact_rate / 10

// The effect that each band holds in one of its slots. Times are by the band's own clock.
type Effects {
  cue: [u16; lanes] = [0; lanes],  // It's kept after the effect ends, so that a repeat is known.
  color: [u16; lanes] = [0; lanes],
  start: [i32; lanes] = [0; lanes],
  rise: [u16; lanes] = [0; lanes],
  hold: [u16; lanes] = [0; lanes],
  fall: [u16; lanes] = [0; lanes],
}

// A stretch of true time, from `start` until just before `end`.
data Spell { start: Int = 0, end: Int = 0 }

pub type Block {
  // When each slot may light a band. The rest of the time, the slot needn't be looked at.
  spells: [Spell; slot_count] = [Spell {}; slot_count],
  around: Address = packet.everyone,  // A command that doesn't meet this is for other blocks.
  slowest: Rate,
  fastest: Rate,
  rate: [Rate; lanes],
  pub readonly group: [u16; lanes] = [packet.untaught; lanes],
  slots: [Effects; slot_count] = [Effects {}; slot_count],
}
  claim every lane in 0..lanes {
    @group[lane] == packet.untaught or @around.includes(@group[lane])
  }

pub fn Block.new(rate: [Rate; lanes]) -> Block {
  Block { rate, slowest: rate.min() else exact_rate, fastest: rate.max() else exact_rate }
}

// A set of a block's bands is a word with a bit for each lane.
pub fn has_lane(set: u64, lane: Int) -> Bool {
  require 0 <= lane < lanes

  (set >> lane) & 1 == 1
}

fn local_time(rate: Rate, now: Time) -> i32 { i32((u64(now) * u64(rate)) >> 20) }

spec fn same_effect(a: Effects, b: Effects, lane: Int) -> Bool {
  a.cue[lane] == b.cue[lane]
    and a.color[lane] == b.color[lane]
    and a.start[lane] == b.start[lane]
    and a.rise[lane] == b.rise[lane]
    and a.hold[lane] == b.hold[lane]
    and a.fall[lane] == b.fall[lane]
}

spec fn same_band(a: Block, b: Block, lane: Int) -> Bool {
  a.group[lane] == b.group[lane]
    and every slot in 0..slot_count { same_effect(a.slots[slot], b.slots[slot], lane) }
}

spec fn is_addressed(message: Packet, group: u16) -> Bool {
  match message {
    :lesson(lesson) => group == lesson.from
    :command(command) =>
      group != 0 and group & command.address.mask == command.address.group & command.address.mask
  }
}

// Whether the packet is addressed to a band, and isn't a cue that the band has had or passed.
pub spec fn Block.wants(self, lane: Int, message: Packet) -> Bool {
  is_addressed(message, @group[lane])
    and if message is :command(command) {
      command.cue > @slots[command.slot].cue[lane]
    } else {
      true
    }
}

// Gives a whole packet, which ended at `now`, to the bands in `heard`.
pub fn Block.receive(edit self, message: Packet, heard: u64, now: Time) {
  // A band changes only on hearing a packet that's addressed to it.
  claim every lane in 0..lanes {
    if not (has_lane(heard, lane) and is_addressed(message, (old @group)[lane])) {
      same_band(self, old self, lane)
    }
  }

  // A repeat never restarts an effect: a band that hears a cue notes it, no packet ever makes it
  // forget, and it then ignores that cue and all earlier ones.
  claim every lane in 0..lanes {
    if message is :command(command) {
      noted = (old @slots)[command.slot].cue[lane]
      if noted >= command.cue {
        same_band(self, old self, lane)
      } else if has_lane(heard, lane) and is_addressed(message, @group[lane]) {
        @slots[command.slot].cue[lane] == command.cue
      } else {
        true
      }
    }
  }

  claim every slot in 0..slot_count {
    every lane in 0..lanes { @slots[slot].cue[lane] >= (old @slots)[slot].cue[lane] }
  }

  match message {
    :lesson(lesson) => {
      learn(edit @group, lesson, heard)
      @around = Address.around(@group)
    }
    :command(command) => {
      waits = waits_for(command, @group)
      @slots[command.slot].load(command, @group, @rate, waits, heard, now)
      @spells[command.slot] = @spell_after(command, waits, heard, now)
    }
  }
}

simd fn learn(edit group: [u16; lanes], lesson: Lesson, heard: u64) {
  simd512.enable()
  for lane in 0..lanes {
    is_pupil = has_lane(heard, lane) & (group[lane] == lesson.from)
    group[lane] = if is_pupil { lesson.to } else { group[lane] }
  }
}

type Pause = i32 where -(1 << 27) <= it <= 1 << 27  // room for any wait and any delay

// Returns how long each band would wait after a command. That's `packet.Wave.delay`, in lanes.
simd fn waits_for(command: Command, group: [u16; lanes]) -> [Pause; lanes] {
  simd512.enable()
  wait = i32(command.wait)
  var waits = [Pause(wait); lanes]
  match command.wave {
    :flat => {}
    :sweep(sweep) => for lane in 0..lanes {
      (column, row) = (i32(group[lane] & 255), i32(group[lane] >> 8))
      waits[lane] =
        wait + ((column * i32(sweep.per_column) + row * i32(sweep.per_row)) >> pace_bits)
    }
    :ripple(ripple) => for lane in 0..lanes {
      across = i32(group[lane] & 255) - i32(ripple.column)
      up = i32(group[lane] >> 8) - i32(ripple.row)
      cells = whole_root(u32(across.abs()) * u32(across.abs()) + u32(up.abs()) * u32(up.abs()))
      waits[lane] = wait + i32((u32(cells) * u32(ripple.per_cell)) >> pace_bits)
    }
  }

  waits
}

const pace_bits = packet.pace_per_ms.trailing_zeros()

// An F32's root is at most 1 off.
inline fn whole_root(square: u32) -> u16 {
  near = u32((F32(i32(square >> 1)) * 2.0).sqrt().to_int_clamped(1, 65_534))
  u16(near + u32((near + 1) * (near + 1) <= square) - u32(near * near > square))
}

simd fn Effects.load(
  edit self,
  command: Command,
  group: [u16; lanes],
  rate: [Rate; lanes],
  waits: [Pause; lanes],
  heard: u64,
  now: Time,
) {
  simd512.enable()
  rise = packet.span_ms(command.envelope.rise)
  hold = packet.span_ms(command.envelope.hold)
  fall = packet.span_ms(command.envelope.fall)
  for lane in 0..lanes {
    is_new = command.cue > @cue[lane]
    takes = has_lane(heard, lane) & command.address.includes(group[lane]) & is_new
    start = local_time(rate[lane], now) + waits[lane]
    @cue[lane] = if takes { command.cue } else { @cue[lane] }
    @color[lane] = if takes { command.color } else { @color[lane] }
    @start[lane] = if takes { start } else { @start[lane] }
    @rise[lane] = if takes { rise } else { @rise[lane] }
    @hold[lane] = if takes { hold } else { @hold[lane] }
    @fall[lane] = if takes { fall } else { @fall[lane] }
  }
}

// Returns a slot's spell, with room for the bands in `heard`. A clock's rounding may add a tick.
simd fn Block.spell_after(
  self,
  command: Command,
  waits: [Pause; lanes],
  heard: u64,
  now: Time,
) -> Spell {
  simd512.enable()
  var least = i32.max_value(), most = i32.min_value()
  for lane in 0..lanes {
    least = min(least, if has_lane(heard, lane) { waits[lane] } else { i32.max_value() })
    most = max(most, if has_lane(heard, lane) { waits[lane] } else { i32.min_value() })
  }

  start = now + max(Int(least) - 1, 0) * exact_rate / @fastest
  end = now + (max(Int(most) + command.envelope.ms() + 1, 0) * exact_rate).ceil_div(@slowest)
  before = @spells[command.slot]
  if before.end <= now { return Spell { start, end } }
  Spell { start: min(start, before.start), end: max(end, before.end) }
}

// Returns the bands that a packet would change if they heard it. Most packets change few, and it
// doesn't matter whether the others hear.
pub inline fn Block.listeners(self, message: Packet) -> u64 {
  claim every lane in 0..lanes { has_bit(result, lane) == @wants(lane, message) }

  var found = u64(0)
  match message {
    :lesson(lesson) => for lane in 0..lanes {
      invariant every at in 0..lanes { has_bit(found, at) == (at < lane and @wants(at, message)) }

      proof set_bit_if(found, lane, @group[lane] == lesson.from)
      found |= if @group[lane] == lesson.from { u64(1) << lane } else { 0 }
    }
    :command(command) => if command.address.meets(@around) {
      for lane in 0..lanes {
        invariant every at in 0..lanes { has_bit(found, at) == (at < lane and @wants(at, message)) }

        is_new = command.cue > @slots[command.slot].cue[lane]
        proof set_bit_if(found, lane, command.address.includes(@group[lane]) and is_new)
        found |= if command.address.includes(@group[lane]) & is_new { u64(1) << lane } else { 0 }
      }
    }
  }

  found
}

// Returns the bands that have a cue in some slot.
pub inline fn Block.holders(self, cue: u16) -> u64 {
  var found = u64(0)
  for effects in @slots {
    for lane in 0..lanes {
      found |= if effects.cue[lane] == cue { u64(1) << lane } else { 0 }
    }
  }

  found
}

// The colors of a block's bands.
pub data Light { red: [Level; lanes], green: [Level; lanes], blue: [Level; lanes] }
pub type Level = u16 where it <= 255
pub type Strength = u16 where it <= 15 * 255  // a channel's four bits, times a level

pub inline fn levels_of(strengths: [Strength; lanes]) -> [Level; lanes] {
  var levels = [Level(0); lanes]
  for lane in 0..lanes { levels[lane] = strengths[lane] / 15 }
  levels
}

// If this is false, every band is dark. Like `shine`, it's for times since the last packet.
pub inline fn Block.may_shine(self, now: Time) -> Bool {
  var may = false
  for spell in @spells { may = may | ((spell.start <= now) & (now < spell.end)) }
  may
}

// Returns the color that each band shows at `now`, from 0 to 255 in each channel.
pub inline fn Block.shine(self, now: Time) -> Light {
  var clock = [i32(0); lanes]
  for lane in 0..lanes { clock[lane] = local_time(@rate[lane], now) }

  var red = [Strength(0); lanes], green = [Strength(0); lanes], blue = [Strength(0); lanes]
  for slot, effects in @slots {
    if not @spells[slot].start <= now < @spells[slot].end { continue }
    var level = [Level(0); lanes]
    for lane in 0..lanes {
      elapsed = clock[lane] -% effects.start[lane]
      level[lane] = brightness(elapsed, effects.rise[lane], effects.hold[lane], effects.fall[lane])
    }

    for lane in 0..lanes {
      color = effects.color[lane]
      red[lane] = max(red[lane], (color >> 8 & 15) * level[lane])
      green[lane] = max(green[lane], (color >> 4 & 15) * level[lane])
      blue[lane] = max(blue[lane], (color & 15) * level[lane])
    }
  }

  Light { red: levels_of(red), green: levels_of(green), blue: levels_of(blue) }
}

// Vectors can't divide integers. These numbers are small enough that an F32 quotient rounds down to
// the same answer.
inline fn brightness(elapsed: i32, rise: u16, hold: u16, fall: u16) -> u8 {
  left = (i32(rise) + i32(hold) + i32(fall)) -% elapsed
  is_rising = elapsed < i32(rise)
  part = if is_rising { elapsed } else { left }
  whole = if is_rising { i32(rise) } else { i32(fall) }
  level = (F32(part) * 255.0 / F32(whole)).to_int_clamped(0, 255)
  if (elapsed >= 0) & (left > 0) { u8(level) } else { 0 }
}
