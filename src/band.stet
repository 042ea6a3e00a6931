// One band by itself, as the claims see it. None of this is built.
part of bands

// Times are by the band's own clock. Without a beat, `tempo` and `last` are 0.
pub spec data Effect {
  cue: u16 = 0,
  color: u16 = 0,
  start: Int = 0,
  rise: u16 = 0,
  hold: u16 = 0,
  fall: u16 = 0,
  tempo: u16 = 0,
  last: Offset = 0,
}

// All that a band has. Its light depends on nothing else, though a block keeps more.
pub spec data Band { rate: Rate, group: u16, slots: [Effect; slot_count] }

// A band as it's handed out.
pub spec fn Band.new(rate: Rate) -> Band { Band { rate, group: 0, slots: [Effect {}; slot_count] } }

pub spec fn Effect.of(command: Command, start: Int) -> Effect {
  Effect {
    cue: command.cue,
    color: command.color,
    start,
    rise: packet.span_ms(command.envelope.rise),
    hold: packet.span_ms(command.envelope.hold),
    fall: packet.span_ms(command.envelope.fall),
    tempo: command.beat?.tempo else 0,
    last: beat.last_offset(command.beat),
  }
}

spec fn Effects.of(self, lane: Int) -> Effect {
  Effect {
    cue: @cue[lane],
    color: @color[lane],
    start: @start[lane],
    rise: @rise[lane],
    hold: @hold[lane],
    fall: @fall[lane],
    tempo: @tempo[lane],
    last: @last[lane],
  }
}

pub spec fn Block.band(self, lane: Int) -> Band {
  Band {
    rate: @rate[lane],
    group: @group[lane],
    slots: [@slots[0].of(lane), @slots[1].of(lane), @slots[2].of(lane), @slots[3].of(lane)],
  }
}

spec fn clock_at(rate: Int, now: Int) -> Int { now * rate / exact_rate }

// How far the band has got, from the start of its first pulse.
spec fn Effect.position(self, clock: Int) -> Int { clock - @start }

// The gaps between pulses count too.
spec fn Effect.is_playing(self, clock: Int) -> Bool {
  0 <= @position(clock) < Int(@last) + @rise + @hold + @fall
}

// `shift` picks red, green or blue from the color.
spec fn Effect.strength(self, shift: Shift, clock: Int) -> Int {
  if not @is_playing(clock) { return 0 }
  elapsed = beat.since_pulse(i32(@position(clock)), @tempo, @last)
  Int((@color >> shift) & 15) * brightness(elapsed, @rise, @hold, @fall)
}

type Shift = Int where 0 <= it <= 8

// The greatest strength in the first `count` slots.
spec fn Band.strength(self, count: Int, shift: Shift, now: Time) -> Int {
  require 0 <= count <= slot_count

  if count == 0 { return 0 }
  max(@strength(count - 1, shift, now), @slots[count - 1].strength(shift, clock_at(@rate, now)))
}

// The brightest red, green and blue among its effects.
pub spec fn Band.light(self, now: Time) -> (Int, Int, Int) {
  (
    @strength(slot_count, 8, now) / 15,
    @strength(slot_count, 4, now) / 15,
    @strength(slot_count, 0, now) / 15,
  )
}

pub spec fn Light.of(self, lane: Int) -> (Int, Int, Int) { (@red[lane], @green[lane], @blue[lane]) }

// From `since` on, the spell has all the time that any of the bands is playing its effect.
spec fn Spell.covers(self, effects: Effects, rate: [Rate; lanes], since: Int) -> Bool {
  every lane in 0..lanes {
    every time: Time {
      if time >= since and effects.of(lane).is_playing(clock_at(rate[lane], time)) { @has(time) }
    }
  }
}

pub spec fn is_addressed(message: Packet, group: u16) -> Bool {
  match message {
    :lesson(lesson) => group == lesson.from
    :command(command) =>
      group != 0 and group & command.address.mask == command.address.group & command.address.mask
  }
}

// The band has had this cue, or a later one for its slot.
pub spec fn Band.is_repeat(self, message: Packet) -> Bool {
  message is :command(command) and @slots[command.slot].cue >= command.cue
}

pub spec fn Band.wants(self, message: Packet) -> Bool {
  is_addressed(message, @group) and not @is_repeat(message)
}

// The band once it has heard a whole packet, which ended at `now`.
pub spec fn Band.after(self, message: Packet, now: Time) -> Band {
  if not @wants(message) { return self }
  var band = copy self
  match message {
    :lesson(lesson) => band.group = lesson.to
    :command(command) => {
      start = clock_at(@rate, now) + command.wait + command.wave.delay(@group)
      band.slots[command.slot] = Effect.of(command, start)
    }
  }

  band
}
