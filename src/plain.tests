// The simulation at its plainest, a band and a frame at a time, for the packed one to be tried
// against.
import splitmix
import ./beat { Beat }
import ./compiler { Production }
import ./crowd { Faults }
import ./packet
import ./rehearsal { Bookmark, Reel, Rehearsal }
import ./section { Outcome }
import ./timeline { Part }

fn roll(faults: Faults, draw: Int, band: Int) -> F64 {
  stream = splitmix.mix(splitmix.mix(faults.seed) +% u64.wrap(draw))
  F64(splitmix.mix(stream +% u64(band) *% splitmix.increment) >> 11) / F64(1 << 53)
}

pub fn rate_of(faults: Faults, band: Int) -> Int {
  most = (faults.drift * 1_048_576.0).to_int() else panic("a drift is at most a tenth")
  offset = (roll(faults, 0, band) * F64(2 * most + 1)).to_int() else panic("a roll is less than 1")
  1_048_576 - most + offset
}

pub fn is_missed(faults: Faults, draw: Int, band: Int) -> Bool {
  roll(faults, draw, band) < faults.miss
}

// Time marks have dice of their own.
pub data Dice { marks: Int = 0, others: Int = 0 }

pub fn Dice.draw_for(edit self, bytes: [u8]) -> Int {
  if packet.decode(bytes) is some(:mark(_)) {
    @marks += 1
    return -@marks
  }

  @others += 1
  @others
}

// A plain band, which takes one packet at a time and has no tricks.
pub data PlainEffect {
  cue: Int,
  color: Int,
  start: Int,
  rise: Int,
  hold: Int,
  fall: Int,
  beat: Beat? = none,
  delay: Int = 0,
  furthest: Int = Int.min_value(),  // where it was when it last heard a mark
}

pub data PlainBand { rate: Int, group: Int = 0, slots: Map<Int, PlainEffect> = Map() }

fn PlainBand.clock(self, now: Int) -> Int { now * @rate / 1_048_576 }

pub fn PlainBand.hear(edit self, bytes: [u8], now: Int) {
  match packet.decode(bytes) else return {
    :lesson(lesson) => if @group == lesson.from { @group = lesson.to }
    :command(command) => {
      mask = Int(command.address.mask)
      if @group == 0 or @group & mask != Int(command.address.group) & mask { return }
      if @slots.get(command.slot) is some(held) and held.cue >= command.cue { return }
      @slots[command.slot] = PlainEffect {
        cue: command.cue,
        color: command.color,
        start: @clock(now) + command.wait + command.wave.delay(u16(@group)),
        rise: packet.span_ms(command.envelope.rise),
        hold: packet.span_ms(command.envelope.hold),
        fall: packet.span_ms(command.envelope.fall),
        beat: command.beat,
        delay: command.wave.delay(u16(@group)),
      }
    }
    :mark(mark) => {
      clock = @clock(now)
      edit held = @slots.get(mark.slot) else return
      if held.cue != mark.cue or held.beat is none { return }
      held.furthest = held.position(clock)
      held.start = clock - (mark.elapsed - held.delay)
    }
  }
}

// Returns when each pulse starts, after the first.
pub fn offsets_of(pulses: Beat?) -> List<Int> {
  Beat { tempo, count } = pulses else return [0]
  List.filled_by(count, pulse => {
    pulse.mul_div(60_000 * 100, tempo, :half_up) else panic("a beat takes less than a day")
  })
}

fn PlainEffect.position(self, clock: Int) -> Int { max(clock - @start, @furthest) }

fn PlainEffect.level(self, clock: Int) -> Int {
  position = @position(clock)
  elapsed = position - (offsets_of(@beat).last_where(offset => offset <= position) else 0)
  if elapsed < 0 or elapsed >= @rise + @hold + @fall { return 0 }
  if elapsed < @rise { return 255 * elapsed / @rise }
  if elapsed < @rise + @hold { return 255 }
  255 * (@rise + @hold + @fall - elapsed) / @fall
}

pub fn PlainBand.color(self, now: Int) -> Int { mix(@slots.values(), @clock(now)) }

fn mix(effects: [PlainEffect], clock: Int) -> Int {
  var color = 0
  for shift in [8, 4, 0] {
    var brightest = 0
    for effect in effects {
      brightest = max(brightest, (effect.color >> shift) % 16 * effect.level(clock) / 15)
    }

    color = color * 256 + brightest
  }

  color
}

// Returns what each cue asks of a group, if anything.
fn asked_of(production: Production, group: Int?) -> List<PlainEffect> {
  var effects = List<PlainEffect>()
  for index, cue in production.cues {
    target = cue.layout(production.found).targets.first_where(target => target.group == group)
      else continue
    effects.push(PlainEffect {
      cue: index + 1,
      color: target.color,
      start: target.start,
      rise: packet.span_ms(cue.envelope.rise),
      hold: packet.span_ms(cue.envelope.hold),
      fall: packet.span_ms(cue.envelope.fall),
      beat: cue.beat,
    })
  }

  effects
}

// Returns a seat's color in each frame that's played, and how its band did.
pub fn play_seat(
  production: Production,
  faults: Faults,
  seat: Size,
  part: Part? = none,
) -> (List<u32>, Outcome) {
  Production { found, cues, broadcast, .. } = production
  index = found.groups.find_where(group => group.seats.has(seat))
  beams = if index is some(at) { copy found.groups[at].beams } else { [] }
  asked = asked_of(production, index)
  sent = broadcast.timetable.sent.sorted_by(each => each.end)
  var band = PlainBand { rate: rate_of(faults, seat) }, colors = List<u32>(), next = 0
  var dice = Dice {}, missed_cues = 0, wrong_light = 0, all_light = 0
  frames = List.filled_by(broadcast.length.ceil_div(40) + 1, frame => (frame * 40, 0))
  for (now, cue) in (asked.map(effect => (cues[effect.cue - 1].at, effect.cue)) + frames).sorted() {
    while sent.get(next) is some(each) and each.end <= broadcast.show_start + now {
      next += 1
      is_lit = if each.sender is :only(one) { beams.has(one) } else { not beams.is_empty() }
      draw = dice.draw_for(each.bytes)
      if is_lit and not is_missed(faults, draw, seat) { band.hear(each.bytes, each.end) }
    }

    if cue != 0 {
      missed_cues += Int(not band.slots.any((_, effect) => effect.cue == cue))
      continue
    }

    if part is some(it) and not it.first * 40 <= now < it.end * 40 { continue }
    (shown, planned) = (band.color(broadcast.show_start + now), mix(asked, now))
    colors.push(u32(shown))
    for shift in [0, 8, 16] {
      wrong_light += ((shown >> shift) % 256 - (planned >> shift) % 256).abs()
      all_light += max((shown >> shift) % 256, (planned >> shift) % 256)
    }
  }

  group = if index is some(at) { found.groups[at].number } else { packet.untaught }
  error = if all_light == 0 { 0.0 } else { F64(wrong_light) / F64(all_light) }
  (colors, Outcome { group, learned: u16(band.group), missed_cues, error })
}

// Plays each script to each section, all on one core.
pub fn reels_of(edit run_through: Rehearsal, is_exact: Bool) -> List<Reel> {
  var bookmark = Bookmark {}, reels = List<Reel>()
  while run_through.caller.next_script(edit bookmark, is_exact) is some(script) {
    var reel = Reel.blank(script)
    for edit section in run_through.sections { reel.add(script.play(edit section)) }
    reels.push(reel)
  }

  reels
}
