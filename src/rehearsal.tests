import random
import ./beat { Beat }
import ./bits
import ./hall { Hall }
import ./halls { any_hall, row_hall }
import ./plain
import ./section { shade_count }
import ./show
import ./shows { produce, whole_show }

fn played(
  production: Production,
  faults: Faults,
  part: Part? = none,
) -> (List<List<u32>>, List<Outcome>) {
  var rehearsal = Rehearsal(production, faults, part else whole_show(production))
  var frames = List<List<u32>>()
  var shades = List.filled(production.venue.seats.size, shade_count)
  for reel in plain.reels_of(edit rehearsal, is_exact: true) {
    expect reel.first == frames.size
    for strips in reel.frames {
      (bytes, patches) =
        (strips.flat_map(strip => copy strip.exact), strips.flat_map(strip => copy strip.patches))
      frames.push(bytes.chunks(3).map(rgb => (u32(rgb[0]) * 256 + u32(rgb[1])) * 256 + u32(rgb[2])))

      // The patches have just the seats whose shades have changed.
      rows = strips.flat_map(strip => copy strip.shades)
      for at, patch in patches {
        for lane in bits.of(patch.changed) {
          expect replace(edit shades[patch.block * lanes + lane], rows[at][lane]) != rows[at][lane]
        }
      }

      expect shades
        == bytes.chunks(3).map(rgb => Int(rgb[0] / 8) * 1024 + Int(rgb[1] / 8) * 32 + rgb[2] / 8)
    }
  }

  (frames, rehearsal.outcomes())
}

// Its cues come in no order, and are close enough to tie, overlap and reuse slots. Some have a
// beat, whose pulses may be written out as cues of their own.
fn any_show(seed: u64, is_written_out: Bool = false) -> Text {
  var rng = random.stream(seed, 1), beat_rng = random.stream(seed, 2), cues = List<Text>()
  for _ in 0..1 + rng.below(9) {
    look = [`"color": "#f83"`, `"color": "#09f"`, `"picture": "p"`][rng.below(3)]
    wave = [
      "",
      ", \"sweep\": \{\"toward\": {rng.below(360)}, \"speed\": {30 + rng.below(99)}}",
      ", \"ripple\": \{\"x\": {rng.below(60) - 30}, \"y\": {rng.below(12)}, \"speed\": 50}",
    ][rng.below(3)]
    (rise, hold, fall) = (100 * rng.below(2), 10 + 10 * rng.below(9), 100 * rng.below(3))
    fields = "{look}, \"rise\": {rise}e-3, \"hold\": {hold}e-3, \"fall\": {fall}e-3{wave}"
    at = 1000 * rng.below(2) + 100 * rng.below(10)
    pulses = any_beat(rise + hold + fall, edit beat_rng)
    if pulses is some(it) and not is_written_out {
      written = "\"beat\": \{\"bpm\": {it.tempo}e-2, \"count\": {it.count}}"
      cues.push("\{\"at\": {at}e-3, {fields}, {written}}")
    } else {
      for offset in plain.offsets_of(pulses) { cues.push("\{\"at\": {at + offset}e-3, {fields}}") }
    }
  }

  `{"pictures": {"p": {"colors": {"r": "#f00", "g": "#2e2"}, "rows": ["rgr", "g.g", "rrg"]}}, `
    + "\"cues\": [{cues.join(",")}]}"
}

// Half of these leave no gap between their pulses, or as little as a tempo can.
fn any_beat(length: Int, edit rng: random.Rng) -> Beat? {
  if not rng.chance(0.25) { return none }
  fastest = min(6_000_000 / length, 60_000)
  tempo = if rng.chance(0.5) { fastest } else { rng.between(12_000, fastest) }
  Beat { tempo: u16(tempo), count: u16(rng.between(1, 6)) }
}

test "with no faults, a beat gives the same frames as its pulses written out" (seed: u64) {
  long = produce(any_hall(seed), any_show(seed, is_written_out: true), 1) catch show.BadShow(_) {
    return
  }

  short = produce(any_hall(seed), any_show(seed), 1) catch show.BadShow(e) {
    expect e.reason.starts_with("none of the 4 slots")
    return
  }

  expect played(short, Faults {}).0 == played(long, Faults {}).0
}

test "with no faults, every band learns its group and shows just what was written" (seed: u64) {
  production = produce(any_hall(seed), any_show(seed), 1 + Int(seed % 3)) catch show.BadShow(e) {
    expect e.reason == "it lights no group" or e.reason.starts_with("none of the 4 slots")
    return
  }

  (frames, outcomes) = played(production, Faults {})
  expect frames[frames.size - 1].all(color => color == 0)
  for seat, outcome in outcomes {
    expect outcome
      == Outcome { group: outcome.group, learned: outcome.group, missed_cues: 0, error: 0.0 }
    expect (outcome.verdict() is :out_of_reach) == production.found.unreached.has(seat)
  }
}

test "with faults, every band does as a plain one would" (seed: u64, rough: Bool) {
  production = produce(any_hall(seed), any_show(seed), 1 + Int(seed % 3)) catch show.BadShow(_) {
    return
  }

  faults = if rough {
    Faults { miss: 0.4, drift: 0.1, seed }
  } else {
    Faults { miss: 0.1, drift: 0.005, seed }
  }

  (frames, outcomes) = played(production, faults)
  for seat, outcome in outcomes {
    expect (frames.map(frame => frame[seat]), outcome) == plain.play_seat(production, faults, seat)
  }
}

// With many copies, the packets outside the part take several scripts.
test "a part has the whole show's frames and missed cues, and its own wrong light" (
  seed: u64,
  rough: Bool,
) {
  copies = if seed % 2 == 0 { 1 } else { 12 }
  production = produce(any_hall(seed), any_show(seed), copies) catch show.BadShow(_) { return }
  faults = Faults { miss: if rough { 0.8 } else { 0.1 }, drift: 0.1, seed }
  (all_frames, all_outcomes) = played(production, faults)
  var rng = random.stream(seed, 3)
  first = rng.below(all_frames.size)
  part = Part { first, end: rng.between(first + 1, all_frames.size) }

  (frames, outcomes) = played(production, faults, part)
  expect frames == all_frames[part.first..part.end]
  for seat, outcome in outcomes {
    expect outcome == Outcome { ..all_outcomes[seat], error: outcome.error }
    expect (frames.map(frame => frame[seat]), outcome)
      == plain.play_seat(production, faults, seat, part)
  }
}

// The bands that are ahead are waiting for a mark in some of these frames.
test "each frame of a drifting beat is the same when it's played by itself" {
  source = `{"cues": [{"at": 0, "color": "#f00", "rise": 0.2, "fall": 0.3, `
    + `"sweep": {"toward": 0, "speed": 10}, "beat": {"bpm": 120, "count": 8}}]}`
  production = produce(row_hall(9), source, 1)
  faults = Faults { miss: 0.2, drift: 0.1, seed: 5 }
  for first, frame in played(production, faults).0 {
    expect played(production, faults, Part { first, end: first + 1 }).0 == [frame]
  }
}

test "the frames outside a part are skipped in a few short scripts, and their cues still count" {
  cues = List.filled_by(100, at => "\{\"at\": {800 * at}, \"color\": \"#fff\", \"hold\": 1}")
  production = produce(row_hall(2), "\{\"cues\": [{cues.join(",")}]}", 1)
  var rehearsal =
    Rehearsal(production, Faults { miss: 1.0 }, Part { first: 1_000_000, end: 1_000_020 })
  var bookmark = Bookmark {}, sizes = List<Int>()
  while rehearsal.caller.next_script(edit bookmark, false) is some(script) {
    sizes.push(script.events.size)
  }

  // Each cue has one packet.
  expect sizes.sum() == 2 * 100 + 20 and sizes.size <= 7
  expect sizes.all(size => size <= events_per_skip)
  expect plain.reels_of(edit rehearsal, is_exact: false).sum(reel => reel.frames.size) == 20
  expect rehearsal.outcomes().map(outcome => outcome.missed_cues) == [100, 100]
}

test "after a part, the bands get the commands and none of the marks" {
  pulsing = `{"at": 0, "color": "#fff", "hold": 0.1, "beat": {"bpm": 60, "count": 100}}`
  source = `{"cues": [` + pulsing + `, {"at": 90, "color": "#f00", "hold": 1}]}`
  rehearsal = Rehearsal(produce(row_hall(2), source, 1), Faults {}, Part { first: 30, end: 40 })
  var bookmark = Bookmark {}, are_marks = List<Bool>()
  while rehearsal.caller.next_script(edit bookmark, false) is some(script) {
    for event in script.events {
      if event is :packet(arrival) { are_marks.push(arrival.is_mark()) }
    }
  }

  expect are_marks == [false, true, true, false]
}

// Each cue's packet comes as the one before it ends. A slow band is then up to a fifth of a second
// behind, which is less than three cues take.
test "a slow band plays all of each effect, if its cues come one at a time" (seed: u64) {
  var rng = random.new(seed), cues = List<Text>(), at = 0
  for _ in 0..rng.between(2, 9) {
    (crossing, hold) = (rng.between(1, 15), rng.between(1, 3))
    wave = "\"sweep\": \{\"toward\": {rng.below(2) * 180}, \"speed\": {50.0 / F64(crossing)}}"
    cues.push(
      "\{\"at\": {at}e-2, \"color\": \"#{rng.below(4096).hex(3)}\", \"hold\": 0.{hold}, {wave}}"
    )
    at += 10 * (crossing + hold) + 1
  }

  production = produce(row_hall(6), "\{\"cues\": [{cues.join(",")}]}", 1)
  faults = Faults { drift: 0.1, seed }
  (frames, _) = played(production, faults)
  for seat, group in production.found.groups {
    // This band has a slot for every cue.
    var band = plain.PlainBand { rate: plain.rate_of(faults, seat), group: group.number }
    var effects = List<plain.PlainEffect>()
    for each in production.broadcast.timetable.sent.filter(each => each.sender is :all) {
      band.hear(each.bytes, each.end)
      effects.append(replace(edit band.slots, Map()).values())
    }

    for index, effect in effects { band.slots[index] = effect }
    for index, frame in frames {
      expect frame[seat] == band.color(production.broadcast.show_start + index * frame_ms)
    }
  }
}

// A level here is a millisecond's worth of the fade, or a little more. The last seat's wait for the
// wave would put it 25 ms off by itself.
test "with the default drift, marks keep every band within 10 ms of the show" (seed: u64) {
  source = `{"cues": [{"at": 0, "color": "#f00", "rise": 0.25, "fall": 0.25, `
    + `"sweep": {"toward": 0, "speed": 1}, "beat": {"bpm": 120, "count": 12}}]}`
  production = produce(row_hall(6), source, 3)
  (exact, drifting) =
    (played(production, Faults {}), played(production, Faults { drift: 0.005, seed }))
  for index, frame in drifting.0 {
    for seat, color in frame {
      expect (Int(color >> 16) - Int(exact.0[index][seat] >> 16)).abs() <= 10
    }
  }
}

// The beats have the same commands, but for their counts, and the longer has more marks.
test "marks change nothing for a plain cue, not even who misses it" (seed: u64) {
  blues = [1, 6].map(count => {
    source = `{"cues": [{"at": 0, "color": "#f00", "hold": 0.1, "beat": {"bpm": 120, "count": `
      + "{count}"
      + `}}, {"at": 1.5, "color": "#00f", "fall": 1.5}]}`
    (frames, _) = played(produce(row_hall(8), source, 1), Faults { miss: 0.3, drift: 0.1, seed })
    frames.map(frame => frame.map(color => color & 255))
  })

  expect blues[0] == blues[1]
}

test "bands on each side of a section's end do as plain ones would" {
  seats = List.filled_by(section_size + 2, x => hall.Seat { name: "s", x: F64(x % 3), y: 0.0 })
  production = produce(Hall { ..row_hall(3), seats }, red_wave, 2)
  faults = Faults { miss: 0.3, drift: 0.1, seed: 4 }
  (frames, outcomes) = played(production, faults)
  for seat in section_size - 2..seats.size {
    expect (frames.map(frame => frame[seat]), outcomes[seat])
      == plain.play_seat(production, faults, seat)
  }
}

const red_wave =
  `{"cues": [{"at": 0.04, "color": "#f00", "fall": 0.08, "sweep": {"toward": 0, "speed": 20}}]}`

// The seats start at 40, 90 and 140 ms.
test "a wave passes from seat to seat" {
  (frames, _) = played(produce(row_hall(3), red_wave, 3), Faults {})
  expect frames.map(frame => frame.map(color => color / 0x10000))
    == [[0, 0, 0], [255, 0, 0], [127, 0, 0], [0, 159, 0], [0, 31, 191], [0, 0, 63], [0, 0, 0]]
}

test "a band that misses every copy is wholly wrong, and one that hears any is wholly right" {
  production = produce(row_hall(100), red_wave.replace("20", "500"), 2)
  (_, outcomes) = played(production, Faults { miss: 0.5 })
  for outcome in outcomes {
    expect outcome.error == F64(outcome.missed_cues)
    if outcome.verdict() is :untaught { expect outcome.missed_cues == 1 }
  }

  // A band hears one of two lessons and one of two commands with a chance of 9 in 16.
  expect 42 <= outcomes.count(outcome => outcome.error == 0.0) <= 70
}

test "the seed decides the faults" {
  production = produce(row_hall(20), red_wave, 1)
  faults = Faults { miss: 0.3, drift: 0.1, seed: 7 }
  expect played(production, faults) == played(production, faults)
  expect played(production, faults).0 != played(production, Faults { ..faults, seed: 8 }).0
}

// Otherwise a compiler that refused every show would pass the test of generated ones.
test "most generated shows are accepted" {
  var accepted = 0
  for seed in 0..50 {
    _ = produce(any_hall(u64(seed)), any_show(u64(seed)), 2) catch show.BadShow(_) { continue }
    accepted += 1
  }

  expect accepted >= 35
}

test "many generated shows have a beat, and are accepted both with it and written out" {
  var accepted = 0
  for seed in u64(0)..50 {
    (short, long) = (any_show(seed), any_show(seed, is_written_out: true))
    _ = produce(any_hall(seed), short, 1) catch show.BadShow(_) { continue }
    _ = produce(any_hall(seed), long, 1) catch show.BadShow(_) { continue }
    accepted += Int(short != long)
  }

  expect accepted >= 15
}

test "a frame has the seats that changed, and the first has them all" {
  production = produce(row_hall(3), red_wave.replace("#f00", "#100"), 3)
  var rehearsal = Rehearsal(production, Faults {}, whole_show(production))
  reel = plain.reels_of(edit rehearsal, is_exact: false)[0]

  // The reds are 0 0 0, 17 0 0, 8 0 0, 0 10 0, 0 2 12, 0 0 4 and 0 0 0, and a shade has eighths.
  expect reel.frames.map(strips => strips[0].patches.map(patch => patch.changed))
    == [[0b111], [0b001], [0b001], [0b011], [0b110], [0b100], []]
}
