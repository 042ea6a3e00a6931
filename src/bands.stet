// The wristbands themselves, 64 to a block. Each register is an array with a lane for each band, so
// that a block works out its colors in vector instructions.
part band

import cpu/simd512
import ./beat { Offset }
import ./packet { Address, Command, Lesson, Mark, Packet, Slot, slot_count }

pub const lanes = 64

// A band's clock has 32 bits, which leaves room for this time on a fast clock, and for any wait.
pub const max_time = 1 << 30

// Milliseconds since the first packet began.
pub type Time = Int where 0 <= it <= max_time

// How fast a band's clock runs, which may be up to a tenth off.
pub const exact_rate = 1 << 20
pub type Rate = u32 where exact_rate - exact_rate / 10 <= it <= exact_rate + exact_rate / 10

// The effect that each band holds in one of its slots. Times are by the band's own clock.
type Effects {
  cue: [u16; lanes] = [0; lanes],  // It's kept after the effect ends, so that a repeat is known.
  color: [u16; lanes] = [0; lanes],
  start: [i32; lanes] = [0; lanes],
  rise: [u16; lanes] = [0; lanes],
  hold: [u16; lanes] = [0; lanes],
  fall: [u16; lanes] = [0; lanes],
  has_beats: Bool = false,  // Until a beat comes, the registers below needn't be looked at.
  tempo: [u16; lanes] = [0; lanes],  // It's 0 for a cue without a beat.
  last: [Offset; lanes] = [0; lanes],  // when the last pulse starts, after the first
  delay: [Delay; lanes] = [0; lanes],  // the wave's, which a mark doesn't have in it
  // The position at which it last waited for the show. It never goes back before that.
  reached: [i32; lanes] = [not_started; lanes],
}
  claim @has_beats or every lane in 0..lanes {
    @tempo[lane] == 0 and @last[lane] == 0 and @delay[lane] == 0 and @reached[lane] == not_started
  }

const not_started = -1
type Delay = i32 where -(1 << 19) <= it <= 1 << 26

// A stretch of true time, from `start` until just before `end`.
data Spell { start: Int = 0, end: Int = 0 }

inline fn Spell.has(self, now: Int) -> Bool { (@start <= now) & (now < @end) }

// Returns a spell that has the other, and what's left of this one after `now`.
inline fn Spell.joined(self, other: Spell, now: Time) -> Spell {
  if @end <= now { return other }
  Spell { start: min(@start, other.start), end: max(@end, other.end) }
}

pub type Block {
  // When each slot may light a band. The rest of the time, the slot needn't be looked at.
  spells: [Spell; slot_count] = [Spell {}; slot_count],
  around: Address = packet.everyone,  // A command that doesn't meet this is for other blocks.
  pub readonly latest: Time = 0,      // when the latest packet ended
  slowest: Rate,
  fastest: Rate,
  rate: [Rate; lanes],
  pub readonly group: [u16; lanes] = [packet.untaught; lanes],
  slots: [Effects; slot_count] = [Effects {}; slot_count],
}
  claim every lane in 0..lanes {
    @group[lane] == packet.untaught or @around.includes(@group[lane])
  }
  claim every lane in 0..lanes { @slowest <= @rate[lane] <= @fastest }
  // One band's packet never hides another's light.
  claim every slot in 0..slot_count { @spells[slot].covers(@slots[slot], @rate, @latest) }
  // So the time since an effect's start fits in 32 bits.
  claim every slot in 0..slot_count {
    every lane in 0..lanes { @slots[slot].start[lane] >= -max_pause }
  }

pub fn Block.new(rate: [Rate; lanes]) -> Block {
  claim every lane in 0..lanes { result.band(lane) == Band.new(rate[lane]) }

  Block { rate, slowest: rate.min() else exact_rate, fastest: rate.max() else exact_rate }
}

// A set of a block's bands is a word with a bit for each lane.
pub fn has_lane(set: u64, lane: Int) -> Bool {
  require 0 <= lane < lanes
  claim result == has_bit(set, lane)

  (set >> lane) & 1 == 1
}

fn local_time(rate: Rate, now: Time) -> i32 {
  claim result == clock_at(rate, now)

  i32((u64(now) * u64(rate)) >> 20)
}

// Gives a whole packet, which ended at `now`, to the bands in `heard`.
pub fn Block.receive(edit self, message: Packet, heard: u64, now: Time) {
  claim every lane in 0..lanes {
    before = (old self).band(lane)
    @band(lane) == if has_bit(heard, lane) { before.after(message, now) } else { before }
  }

  // A band changes only on hearing a packet that's addressed to it.
  claim every lane in 0..lanes {
    if not (has_bit(heard, lane) and (old self).band(lane).is_addressed(message)) {
      @band(lane) == (old self).band(lane)
    }
  }

  // A repeat never restarts an effect: a band that hears a cue notes it, no packet ever makes it
  // forget, and it then ignores that cue and all earlier ones.
  claim every lane in 0..lanes {
    if message is :command(_) and has_bit(heard, lane) and @band(lane).is_addressed(message) {
      @band(lane).is_repeat(message)
    }
  }

  claim every slot in 0..slot_count {
    every lane in 0..lanes { @slots[slot].cue[lane] >= (old @slots)[slot].cue[lane] }
  }

  claim every lane in 0..lanes {
    if (old self).band(lane).is_repeat(message) { @band(lane) == (old self).band(lane) }
  }

  match message {
    :lesson(lesson) => {
      learn(edit @group, lesson, heard)
      @around = Address.around(@group)
      prove @has_heard(old self, message, heard, now)
    }
    :command(command) => {
      waits = waits_for(command, @group)
      spell = @spell_for(command, waits, heard, now)
      @slots[command.slot].load(command, @group, @rate, waits, heard, now)
      @spells[command.slot] = @spells[command.slot].joined(spell, now)
      prove @has_heard(old self, message, heard, now)
    }
    :mark(mark) => {
      ticks_left = @slots[mark.slot].set_time(mark, @rate, heard, now)
      spell = spell_of(ticks_left, now, @slowest)
      @spells[mark.slot] = @spells[mark.slot].joined(spell, now)
      prove @has_heard(old self, message, heard, now)
    }
  }

  @latest = max(@latest, now)
}

simd fn learn(edit group: [u16; lanes], lesson: Lesson, heard: u64) {
  claim every lane in 0..lanes {
    group[lane]
      == if has_bit(heard, lane) and (old group)[lane] == lesson.from {
        lesson.to
      } else {
        (old group)[lane]
      }
  }

  simd512.enable()
  for lane in 0..lanes {
    is_pupil = has_lane(heard, lane) & (group[lane] == lesson.from)
    group[lane] = if is_pupil { lesson.to } else { group[lane] }
  }
}

const max_pause = 1 << 27  // room for any wait and any delay
type Pause = i32 where -max_pause <= it <= max_pause

// Returns how long each band would wait after a command. That's `packet.Wave.delay`, in lanes.
simd fn waits_for(command: Command, group: [u16; lanes]) -> [Pause; lanes] {
  claim every lane in 0..lanes {
    result[lane] == command.wait + command.wave.delay(group[lane])
  }

  simd512.enable()
  wait = i32(command.wait)
  var waits = [Pause(wait); lanes]
  match command.wave {
    :flat => {}
    :sweep(sweep) => for lane in 0..lanes {
      (column, row) = (i32(group[lane] & 255), i32(group[lane] >> 8))
      waits[lane] =
        wait + ((column * i32(sweep.per_column) + row * i32(sweep.per_row)) >> pace_bits)
    }
    :ripple(ripple) => for lane in 0..lanes {
      invariant every at in 0..lane { waits[at] == command.wait + command.wave.delay(group[at]) }

      across = i32(group[lane] & 255) - i32(ripple.column)
      up = i32(group[lane] >> 8) - i32(ripple.row)
      prove across.abs() * across.abs() == across * across <= 33_023 * 33_023
      prove up.abs() * up.abs() == up * up <= 33_023 * 33_023
      cells = whole_root(u32(across.abs()) * u32(across.abs()) + u32(up.abs()) * u32(up.abs()))
      prove cells == (Int(across) * across + Int(up) * up).isqrt()
      waits[lane] = wait + i32((u32(cells) * u32(ripple.per_cell)) >> pace_bits)
    }
  }

  waits
}

const pace_bits = packet.pace_per_ms.trailing_zeros()

// An F32's root is at most 1 off.
inline fn whole_root(square: u32) -> u16 {
  proved require square < 3 << 30
  claim result == Int(square).isqrt()

  half = i32(square >> 1)
  root = (F32(half) * 2.0).sqrt()
  near = u32(root.to_int_clamped(1, 65_534))
  prove (F64(root) * F64(root) - 2.0 * F64(half)).abs() <= F64(half) * 1e-6 + 1e-6
  prove 0.0 <= root <= 60_000.0
  prove F64(near) - 1.01 <= F64(root) <= F64(near) + 1.01
  prove (near - 1) * (near - 1) <= square < (near + 2) * (near + 2)
  u16(near + u32((near + 1) * (near + 1) <= square) - u32(near * near > square))
}

simd fn Effects.load(
  edit self,
  command: Command,
  group: [u16; lanes],
  rate: [Rate; lanes],
  waits: [Pause; lanes],
  heard: u64,
  now: Time,
) {
  claim every lane in 0..lanes {
    before = (old self).of(lane)
    takes =
      has_bit(heard, lane) and command.address.includes(group[lane]) and command.cue > before.cue
    @of(lane)
      == if takes { Effect.of(command, clock_at(rate[lane], now), waits[lane]) } else { before }
  }

  simd512.enable()
  rise = packet.span_ms(command.envelope.rise)
  hold = packet.span_ms(command.envelope.hold)
  fall = packet.span_ms(command.envelope.fall)
  @has_beats = @has_beats or command.beat is not none
  if @has_beats {
    (tempo, last) = (u16(command.beat?.tempo else 0), beat.last_offset(command.beat))
    for lane in 0..lanes {
      is_new = command.cue > @cue[lane]
      takes = has_lane(heard, lane) & command.address.includes(group[lane]) & is_new
      delay = if tempo == 0 { 0 } else { waits[lane] - i32(command.wait) }
      @tempo[lane] = if takes { tempo } else { @tempo[lane] }
      @last[lane] = if takes { last } else { @last[lane] }
      @delay[lane] = if takes { delay } else { @delay[lane] }
      @reached[lane] = if takes { not_started } else { @reached[lane] }
    }
  }

  for lane in 0..lanes {
    is_new = command.cue > @cue[lane]
    takes = has_lane(heard, lane) & command.address.includes(group[lane]) & is_new
    start = local_time(rate[lane], now) + waits[lane]
    @cue[lane] = if takes { command.cue } else { @cue[lane] }
    @color[lane] = if takes { command.color } else { @color[lane] }
    @start[lane] = if takes { start } else { @start[lane] }
    @rise[lane] = if takes { rise } else { @rise[lane] }
    @hold[lane] = if takes { hold } else { @hold[lane] }
    @fall[lane] = if takes { fall } else { @fall[lane] }
  }
}

inline fn Effects.is_named_by(self, mark: Mark, lane: Int) -> Bool {
  require 0 <= lane < lanes

  (@cue[lane] == mark.cue) & (@tempo[lane] != 0)
}

// Puts the bands that hear a mark for their beat on the show's time. Returns the most ticks that
// any of them then has left to play.
simd fn Effects.set_time(edit self, mark: Mark, rate: [Rate; lanes], heard: u64, now: Time) -> Int {
  proved require every lane in 0..lanes { @start[lane] >= -max_pause }
  claim every lane in 0..lanes { @start[lane] >= -max_pause }
  claim result >= 0
  claim every lane in 0..lanes {
    (before, clock) = ((old self).of(lane), clock_at(rate[lane], now))
    if has_bit(heard, lane) and before.is_named_by(mark) {
      @of(lane) == before.after(mark, clock) and @start[lane] + before.length() <= clock + result
    } else {
      @of(lane) == before
    }
  }

  simd512.enable()
  var most_left = i32(0)
  for lane in 0..lanes {
    takes = has_lane(heard, lane) & @is_named_by(mark, lane)
    (clock, position) = (local_time(rate[lane], now), i32(mark.elapsed) - @delay[lane])
    own = clock -% @start[lane]
    @reached[lane] = if takes & (own > position) {
      max(own, @reached[lane])
    } else {
      @reached[lane]
    }

    @start[lane] = if takes { clock - position } else { @start[lane] }
    length = @last[lane] + i32(@rise[lane]) + i32(@hold[lane]) + i32(@fall[lane])
    most_left = max(most_left, if takes { length - position } else { 0 })
  }

  most_left
}

// Returns a spell from `now` until every clock that's at least this fast has counted the ticks.
fn spell_of(ticks: Size, now: Time, slowest: Rate) -> Spell {
  claim every rate: Rate {
    every time: Time {
      if rate >= slowest and time >= now and clock_at(rate, time) < clock_at(rate, now) + ticks {
        result.has(time)
      }
    }
  }

  Spell { start: now, end: now + ((ticks + 1) * exact_rate).ceil_div(slowest) }
}

// Returns how long ago each band's latest pulse started.
inline fn Effects.elapsed(self, clock: [i32; lanes]) -> [i32; lanes] {
  var elapsed = [i32(0); lanes]
  for lane in 0..lanes { elapsed[lane] = clock[lane] -% @start[lane] }
  if not @has_beats { return elapsed }
  for lane in 0..lanes {
    position = if @tempo[lane] == 0 { elapsed[lane] } else { max(elapsed[lane], @reached[lane]) }
    elapsed[lane] = beat.since_pulse(position, @tempo[lane], @last[lane])
  }

  elapsed
}

// Returns a spell with room for a command in the bands in `heard`. A clock's rounding may add a
// tick.
simd fn Block.spell_for(
  self,
  command: Command,
  waits: [Pause; lanes],
  heard: u64,
  now: Time,
) -> Spell {
  claim every lane in 0..lanes {
    every time: Time {
      elapsed = clock_at(@rate[lane], time) - clock_at(@rate[lane], now) - waits[lane]
      if has_bit(heard, lane) and time >= now and 0 <= elapsed < command.length() {
        result.has(time)
      }
    }
  }

  simd512.enable()
  var least = i32.max_value(), most = i32.min_value()
  for lane in 0..lanes {
    invariant every at in 0..lane {
      if has_bit(heard, at) { least <= waits[at] <= most }
    }

    least = min(least, if has_lane(heard, lane) { waits[lane] } else { i32.max_value() })
    most = max(most, if has_lane(heard, lane) { waits[lane] } else { i32.min_value() })
  }

  (fewest_ticks, most_ticks) = (max(Int(least) - 1, 0), max(Int(most) + command.length() + 1, 0))
  start = now + fewest_ticks * exact_rate / @fastest
  end = now + (most_ticks * exact_rate).ceil_div(@slowest)
  prove every lane in 0..lanes {
    every time in now..=max_time {
      ticks = clock_at(@rate[lane], time) - clock_at(@rate[lane], now)
      (if ticks > fewest_ticks { time >= start }) and (if ticks < most_ticks { time < end })
    }
  }

  Spell { start, end }
}

// Returns the bands that a packet would change if they heard it. Most packets change few, and it
// doesn't matter whether the others hear.
pub inline fn Block.listeners(self, message: Packet) -> u64 {
  claim every lane in 0..lanes { has_bit(result, lane) == @band(lane).wants(message) }

  var found = u64(0)
  match message {
    :lesson(lesson) => for lane in 0..lanes {
      invariant every at in 0..lanes {
        has_bit(found, at) == (at < lane and @band(at).wants(message))
      }

      found |= if @group[lane] == lesson.from { u64(1) << lane } else { 0 }
    }
    :command(command) => if command.address.meets(@around) {
      for lane in 0..lanes {
        invariant every at in 0..lanes {
          has_bit(found, at) == (at < lane and @band(at).wants(message))
        }

        is_new = command.cue > @slots[command.slot].cue[lane]
        found |= if command.address.includes(@group[lane]) & is_new { u64(1) << lane } else { 0 }
      }
    }
    :mark(mark) => for lane in 0..lanes {
      invariant every at in 0..lanes {
        has_bit(found, at) == (at < lane and @band(at).wants(message))
      }

      found |= if @slots[mark.slot].is_named_by(mark, lane) { u64(1) << lane } else { 0 }
    }
  }

  found
}

// Returns the bands that have a cue in some slot.
pub inline fn Block.holders(self, cue: u16) -> u64 {
  var found = u64(0)
  for effects in @slots {
    for lane in 0..lanes {
      found |= if effects.cue[lane] == cue { u64(1) << lane } else { 0 }
    }
  }

  found
}

// The colors of a block's bands.
pub data Light { red: [Level; lanes], green: [Level; lanes], blue: [Level; lanes] }
pub type Level = u16 where it <= 255
pub type Strength = u16 where it <= 15 * 255  // a channel's four bits, times a level

pub inline fn levels_of(strengths: [Strength; lanes]) -> [Level; lanes] {
  var levels = [Level(0); lanes]
  for lane in 0..lanes { levels[lane] = strengths[lane] / 15 }
  levels
}

// If this is false, every band is dark.
pub inline fn Block.may_shine(self, now: Time) -> Bool {
  require now >= @latest
  claim result or every lane in 0..lanes { @band(lane).light(now) == (0, 0, 0) }

  var may = false
  for spell in @spells { may = may | spell.has(now) }
  may
}

// Returns the color that each band shows at `now`, from 0 to 255 in each channel.
pub inline fn Block.shine(self, now: Time) -> Light {
  require now >= @latest

  // A band's light depends on that band alone, whatever the others in its block have heard.
  claim every lane in 0..lanes { result.of(lane) == @band(lane).light(now) }

  var clock = [i32(0); lanes]
  for lane in 0..lanes { clock[lane] = local_time(@rate[lane], now) }

  var red = [Strength(0); lanes], green = [Strength(0); lanes], blue = [Strength(0); lanes]
  for slot, effects in @slots {
    invariant every lane in 0..lanes {
      red[lane] == @band(lane).strength(slot, 8, now)
        and green[lane] == @band(lane).strength(slot, 4, now)
        and blue[lane] == @band(lane).strength(slot, 0, now)
    }

    if not @spells[slot].has(now) { continue }
    elapsed = effects.elapsed(clock)
    var level = [Level(0); lanes]
    for lane in 0..lanes {
      level[lane] =
        brightness(elapsed[lane], effects.rise[lane], effects.hold[lane], effects.fall[lane])
    }

    for lane in 0..lanes {
      color = effects.color[lane]
      red[lane] = max(red[lane], (color >> 8 & 15) * level[lane])
      green[lane] = max(green[lane], (color >> 4 & 15) * level[lane])
      blue[lane] = max(blue[lane], (color & 15) * level[lane])
    }
  }

  Light { red: levels_of(red), green: levels_of(green), blue: levels_of(blue) }
}

// Vectors can't divide integers. These numbers are small enough that an F32 quotient rounds down to
// the same answer.
inline fn brightness(elapsed: i32, rise: u16, hold: u16, fall: u16) -> u8 {
  claim if not 0 <= elapsed < Int(rise) + hold + fall { result == 0 }

  left = (i32(rise) + i32(hold) + i32(fall)) -% elapsed
  is_rising = elapsed < i32(rise)
  part = if is_rising { elapsed } else { left }
  whole = if is_rising { i32(rise) } else { i32(fall) }
  level = (F32(part) * 255.0 / F32(whole)).to_int_clamped(0, 255)
  if (elapsed >= 0) & (left > 0) { u8(level) } else { 0 }
}
