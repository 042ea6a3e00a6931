// The wristbands themselves, 64 to a block. Each register is an array with a lane for each band, so
// that a block works out its colors in vector instructions.
import ./packet { Command, Lesson, Packet, Slot, slot_count }

pub const lanes = 64

// A band's clock has 32 bits, which leaves room for this time on a fast clock, and for any wait.
pub const max_time = 1 << 30

// Milliseconds since the first packet began.
pub type Time = Int where 0 <= it <= max_time

// How fast a band's clock runs, which may be up to a tenth off.
pub const exact_rate = 1 << 20
pub type Rate = u32 where exact_rate - exact_rate / 10 <= it <= exact_rate + exact_rate / 10

// The effect that each band holds in one of its slots. Times are by the band's own clock.
type Effects {
  cue: [u16; lanes] = [0; lanes],  // It's kept after the effect ends, so that a repeat is known.
  color: [u16; lanes] = [0; lanes],
  start: [i32; lanes] = [0; lanes],
  rise: [u16; lanes] = [0; lanes],
  hold: [u16; lanes] = [0; lanes],
  fall: [u16; lanes] = [0; lanes],
}

pub type Block {
  rate: [Rate; lanes],
  pub readonly group: [u16; lanes] = [packet.untaught; lanes],
  slots: [Effects; slot_count] = [Effects {}; slot_count],
}

pub fn Block.new(rate: [Rate; lanes]) -> Block { Block { rate } }

// A set of a block's bands is a word with a bit for each lane.
pub fn has_lane(set: u64, lane: Int) -> Bool {
  require 0 <= lane < lanes

  (set >> lane) & 1 == 1
}

fn local_time(rate: Rate, now: Time) -> i32 { i32((u64(now) * u64(rate)) >> 20) }

spec fn same_effect(a: Effects, b: Effects, lane: Int) -> Bool {
  a.cue[lane] == b.cue[lane]
    and a.color[lane] == b.color[lane]
    and a.start[lane] == b.start[lane]
    and a.rise[lane] == b.rise[lane]
    and a.hold[lane] == b.hold[lane]
    and a.fall[lane] == b.fall[lane]
}

spec fn same_band(a: Block, b: Block, lane: Int) -> Bool {
  a.group[lane] == b.group[lane]
    and every slot in 0..slot_count { same_effect(a.slots[slot], b.slots[slot], lane) }
}

spec fn is_addressed(message: Packet, group: u16) -> Bool {
  match message {
    :lesson(lesson) => group == lesson.from
    :command(command) =>
      group != 0 and group & command.address.mask == command.address.group & command.address.mask
  }
}

// Gives a whole packet, which ended at `now`, to the bands in `heard`.
pub fn Block.receive(edit self, message: Packet, heard: u64, now: Time) {
  // A band changes only on hearing a packet that's addressed to it.
  claim every lane in 0..lanes {
    if not (has_lane(heard, lane) and is_addressed(message, (old @group)[lane])) {
      same_band(self, old self, lane)
    }
  }

  // A repeat never restarts an effect: a band that hears a cue notes it, no packet ever makes it
  // forget, and it then ignores that cue and all earlier ones.
  claim every lane in 0..lanes {
    if message is :command(command) {
      noted = (old @slots)[command.slot].cue[lane]
      if noted >= command.cue {
        same_band(self, old self, lane)
      } else if has_lane(heard, lane) and is_addressed(message, @group[lane]) {
        @slots[command.slot].cue[lane] == command.cue
      } else {
        true
      }
    }
  }

  claim every slot in 0..slot_count {
    every lane in 0..lanes { @slots[slot].cue[lane] >= (old @slots)[slot].cue[lane] }
  }

  match message {
    :lesson(lesson) => learn(edit @group, lesson, heard)
    :command(command) => @slots[command.slot].load(command, @group, @rate, heard, now)
  }
}

simd fn learn(edit group: [u16; lanes], lesson: Lesson, heard: u64) {
  for lane in 0..lanes {
    is_pupil = has_lane(heard, lane) & (group[lane] == lesson.from)
    group[lane] = if is_pupil { lesson.to } else { group[lane] }
  }
}

fn Effects.load(
  edit self,
  command: Command,
  group: [u16; lanes],
  rate: [Rate; lanes],
  heard: u64,
  now: Time,
) {
  for lane in 0..lanes {
    if has_lane(heard, lane)
        and command.address.includes(group[lane])
        and command.cue > @cue[lane] {
      @cue[lane] = command.cue
      @color[lane] = command.color
      @start[lane] =
        i32(Int(local_time(rate[lane], now)) + command.wait + command.wave.delay(group[lane]))
      @rise[lane] = packet.span_ms(command.envelope.rise)
      @hold[lane] = packet.span_ms(command.envelope.hold)
      @fall[lane] = packet.span_ms(command.envelope.fall)
    }
  }
}

// Returns the bands that a packet would change if they heard it. Most packets change few, and it
// doesn't matter whether the others hear.
pub simd fn Block.listeners(self, message: Packet) -> u64 {
  var found = u64(0)
  match message {
    :lesson(lesson) => for lane in 0..lanes {
      found |= if @group[lane] == lesson.from { u64(1) << lane } else { 0 }
    }
    :command(command) => for lane in 0..lanes {
      is_new = command.cue > @slots[command.slot].cue[lane]
      found |= if command.address.includes(@group[lane]) & is_new { u64(1) << lane } else { 0 }
    }
  }

  found
}

pub fn Block.holds(self, lane: Int, cue: Int) -> Bool {
  @slots.any(effects => effects.cue[lane] == cue)
}

// Writes the color that each band shows at `now`, as 0xRRGGBB.
pub simd fn Block.shine(self, now: Time, edit colors: [u32]) {
  require colors.size == lanes

  var clock = [i32(0); lanes]
  for lane in 0..lanes { clock[lane] = local_time(@rate[lane], now) }

  var red = [u16(0); lanes], green = [u16(0); lanes], blue = [u16(0); lanes]
  for effects in @slots {
    var level = [u16(0); lanes]
    for lane in 0..lanes {
      elapsed = clock[lane] -% effects.start[lane]
      level[lane] = brightness(elapsed, effects.rise[lane], effects.hold[lane], effects.fall[lane])
    }

    for lane in 0..lanes {
      color = effects.color[lane]
      red[lane] = max(red[lane], (color >> 8 & 15) * level[lane])
      green[lane] = max(green[lane], (color >> 4 & 15) * level[lane])
      blue[lane] = max(blue[lane], (color & 15) * level[lane])
    }
  }

  for lane in 0..lanes {
    colors[lane] = u32(red[lane] / 15) << 16 | u32(green[lane] / 15) << 8 | u32(blue[lane] / 15)
  }
}

// Vectors can't divide integers. These numbers are small enough that an F32 quotient rounds down to
// the same answer.
inline fn brightness(elapsed: i32, rise: u16, hold: u16, fall: u16) -> u8 {
  left = (i32(rise) + i32(hold) + i32(fall)) -% elapsed
  is_rising = elapsed < i32(rise)
  part = if is_rising { elapsed } else { left }
  whole = if is_rising { i32(rise) } else { i32(fall) }
  level = (F32(part) * 255.0 / F32(whole)).to_int_clamped(0, 255)
  if (elapsed >= 0) & (left > 0) { u8(level) } else { 0 }
}
