// One band by itself, as the claims see it. None of this is built.
part of bands

// Times are by the band's own clock. Without a beat, the fields from `tempo` on stay as they are
// here.
pub spec data Effect {
  cue: u16 = 0,
  color: u16 = 0,
  start: Int = 0,
  rise: u16 = 0,
  hold: u16 = 0,
  fall: u16 = 0,
  tempo: u16 = 0,
  last: Offset = 0,
  delay: Int = 0,
  reached: Int = not_started,
}

// All that a band has. Its light depends on nothing else, though a block keeps more.
pub spec data Band { rate: Rate, group: u16, slots: [Effect; slot_count] }

// A band as it's handed out.
pub spec fn Band.new(rate: Rate) -> Band { Band { rate, group: 0, slots: [Effect {}; slot_count] } }

// `clock` is the band's own as the packet ends, and `wait` has the wave's delay in it.
pub spec fn Effect.of(command: Command, clock: Int, wait: Int) -> Effect {
  Effect {
    cue: command.cue,
    color: command.color,
    start: clock + wait,
    rise: packet.span_ms(command.envelope.rise),
    hold: packet.span_ms(command.envelope.hold),
    fall: packet.span_ms(command.envelope.fall),
    tempo: command.beat?.tempo else 0,
    last: beat.last_offset(command.beat),
    delay: if command.beat is none { 0 } else { wait - command.wait },
  }
}

spec fn Effects.of(self, lane: Int) -> Effect {
  Effect {
    cue: @cue[lane],
    color: @color[lane],
    start: @start[lane],
    rise: @rise[lane],
    hold: @hold[lane],
    fall: @fall[lane],
    tempo: @tempo[lane],
    last: @last[lane],
    delay: @delay[lane],
    reached: @reached[lane],
  }
}

pub spec fn Block.band(self, lane: Int) -> Band {
  Band {
    rate: @rate[lane],
    group: @group[lane],
    slots: [@slots[0].of(lane), @slots[1].of(lane), @slots[2].of(lane), @slots[3].of(lane)],
  }
}

spec fn clock_at(rate: Int, now: Int) -> Int { now * rate / exact_rate }

// How far the band has got, from the start of its first pulse.
pub spec fn Effect.position(self, clock: Int) -> Int {
  if @tempo == 0 { clock - @start } else { max(clock - @start, @reached) }
}

// A mark is addressed to the bands that hold its cue, if that has a beat.
pub spec fn Effect.is_named_by(self, mark: Mark) -> Bool { @cue == mark.cue and @tempo != 0 }

// A band that's ahead of the show stays where it is until the show gets there.
spec fn Effect.after(self, mark: Mark, clock: Int) -> Effect {
  start = clock - mark.elapsed + @delay
  Effect { ..self, start, reached: if start > @start { @position(clock) } else { @reached } }
}

// The gaps between pulses count too.
spec fn Effect.length(self) -> Int { Int(@last) + @rise + @hold + @fall }
spec fn Effect.is_playing(self, clock: Int) -> Bool { 0 <= @position(clock) < @length() }

// `shift` picks red, green or blue from the color.
spec fn Effect.strength(self, shift: Shift, clock: Int) -> Int {
  if not @is_playing(clock) { return 0 }
  elapsed = beat.since_pulse(i32(@position(clock)), @tempo, @last)
  Int((@color >> shift) & 15) * brightness(elapsed, @rise, @hold, @fall)
}

type Shift = Int where 0 <= it <= 8

// The greatest strength in the first `count` slots.
spec fn Band.strength(self, count: Int, shift: Shift, now: Time) -> Int {
  require 0 <= count <= slot_count

  if count == 0 { return 0 }
  max(@strength(count - 1, shift, now), @slots[count - 1].strength(shift, clock_at(@rate, now)))
}

// The brightest red, green and blue among its effects.
pub spec fn Band.light(self, now: Time) -> (Int, Int, Int) {
  (
    @strength(slot_count, 8, now) / 15,
    @strength(slot_count, 4, now) / 15,
    @strength(slot_count, 0, now) / 15,
  )
}

pub spec fn Light.of(self, lane: Int) -> (Int, Int, Int) { (@red[lane], @green[lane], @blue[lane]) }

// From `since` on, the spell has all the time that any of the bands is playing its effect.
spec fn Spell.covers(self, effects: Effects, rate: [Rate; lanes], since: Int) -> Bool {
  every lane in 0..lanes {
    every time: Time {
      if time >= since and effects.of(lane).is_playing(clock_at(rate[lane], time)) { @has(time) }
    }
  }
}

pub spec fn Band.is_addressed(self, message: Packet) -> Bool {
  match message {
    :lesson(lesson) => @group == lesson.from
    :command(command) =>
      @group != 0 and @group & command.address.mask == command.address.group & command.address.mask
    :mark(mark) => @slots[mark.slot].is_named_by(mark)
  }
}

// The band has had this cue, or a later one for its slot.
pub spec fn Band.is_repeat(self, message: Packet) -> Bool {
  message is :command(command) and @slots[command.slot].cue >= command.cue
}

pub spec fn Band.wants(self, message: Packet) -> Bool {
  @is_addressed(message) and not @is_repeat(message)
}

// The band once it has heard a whole packet, which ended at `now`.
pub spec fn Band.after(self, message: Packet, now: Time) -> Band {
  if not @wants(message) { return self }
  var band = copy self
  match message {
    :lesson(lesson) => band.group = lesson.to
    :command(command) => {
      wait = command.wait + command.wave.delay(@group)
      band.slots[command.slot] = Effect.of(command, clock_at(@rate, now), wait)
    }
    :mark(mark) => band.slots[mark.slot] = @slots[mark.slot].after(mark, clock_at(@rate, now))
  }

  band
}

spec fn Block.has_heard(self, before: Block, message: Packet, heard: u64, now: Time) -> Bool {
  every lane in 0..lanes {
    @band(lane)
      == if has_bit(heard, lane) {
        before.band(lane).after(message, now)
      } else {
        before.band(lane)
      }
  }
}

// No packet takes a band back in an effect, so it never plays a part twice, and stays dark once it
// has finished. It can only leave the effect for a later cue.
pub proof fn never_goes_back(band: Band, message: Packet, slot: Slot, now: Time, later: Time) {
  require later >= now
  claim {
    (before, after) = (band.slots[slot], band.after(message, now).slots[slot])
    after.cue > before.cue
      or (after == Effect { ..before, start: after.start, reached: after.reached }
        and after.position(clock_at(band.rate, later)) >= before.position(clock_at(band.rate, now)))
  }
}

// A band that's behind skips to the mark's time, and one that's ahead waits for it.
pub proof fn mark_sets_the_time(band: Band, mark: Mark, now: Time, ticks: Size) {
  require band.slots[mark.slot].is_named_by(mark)
  claim {
    (before, clock) = (band.slots[mark.slot], clock_at(band.rate, now))
    band.after(:mark(mark), now).slots[mark.slot].position(clock + ticks)
      == max(before.position(clock), mark.elapsed - before.delay + ticks)
  }
}

// A mark leaves alone a band's group, its plain cues and its other beats.
pub proof fn mark_changes_only_its_beat(band: Band, mark: Mark, now: Time) {
  claim band.after(:mark(mark), now).group == band.group
  claim every slot, effect in band.slots {
    if effect.cue != mark.cue or effect.tempo == 0 {
      band.after(:mark(mark), now).slots[slot] == effect
    }
  }
}

// The compiler's marks agree with its commands in this way.
pub proof fn mark_leaves_an_exact_clock(
  band: Band,
  command: Command,
  sent: Time,
  mark: Mark,
  now: Time,
) {
  require band.rate == exact_rate, band.wants(:command(command))
  require mark.slot == command.slot, now - mark.elapsed == sent + command.wait
  claim band.after(:command(command), sent).after(:mark(mark), now)
    == band.after(:command(command), sent)
}
