import random
import ./air { Copies }
import ./compiler { Broadcast }
import ./halls { row_hall }
import ./shows { commands_of, compiled, cue, one_seat, stretch, with_beat }

fn complaint(cues: [Text]) -> Text {
  _ = compiled(cues) catch e { return "{e}" }
  "none"
}

// A cue as the bands get it: when its first packet ends, and when it's over in each group.
data Heard { slot: Int, arrival: Int, ends: Map<u16, Int> = Map() }

fn Broadcast.heard(self) -> List<Heard> {
  var cues = Map<u16, Heard>()
  numbers = Survey(row_hall(4)).groups.map(group => group.number)
  for (end, command) in commands_of(self) {
    edit heard = cues.get_or_insert(command.cue, Heard { slot: command.slot, arrival: end })
    for number in numbers.filter(each => command.address.includes(each)) {
      heard.ends[number] = end + command.wait + command.wave.delay(number) + command.length()
    }
  }

  cues.values()
}

// Tries each cue's free slots, from the one that's been idle longest, until every cue has one.
fn can_finish(edit slots: List<Int>, cues: [Heard]) -> Bool {
  next = cues.get(slots.size) else return true
  var last_ends = List.filled_by(slot_count, slot => (Int.min_value(), slot))
  for earlier, slot in slots {
    for number, end in cues[earlier].ends {
      if next.ends.has(number) { last_ends[slot].0 = max(last_ends[slot].0, end) }
    }
  }

  for (end, slot) in last_ends.sorted() {
    if end > next.arrival { break }
    slots.push(slot)
    if can_finish(edit slots, cues) { return true }
    _ = slots.pop()
  }

  false
}

test "a fifth effect at once is refused, unless one of the four ends before its packet does" {
  four: List<Text> = [cue("1"), cue("1.1"), cue("1.2"), cue("1.3")]
  expect compiled(four + [cue("1.999")]) fails BadShow { path: "cues[4]", .. }
  expect compiled(four + [cue("2")], 2) fails BadShow { path: "cues[4]", .. }
  expect commands_of(compiled(four + [cue("2")])).map(each => each.1.slot) == [0, 1, 2, 3, 0]
}

// Seats 1 and 3 have no slot free. Seat 0 has one, and the last cue is over in time.
test "a refusal names the cues that hold the first full group's slots, in the file's order" {
  cues = [
    stretch(1, 90, 3, 3),
    stretch(50, 10, 0, 3),
    stretch(9, 90, 1, 1),
    stretch(8, 90, 0, 3),
    stretch(6, 90, 0, 3),
    stretch(7, 90, 0, 3),
    stretch(0, 5, 0, 3),
  ]

  expect complaint(cues)
    == "cues[1]: none of the 4 slots is free in some of its bands when its packets start, "
      + "13ms ahead of it: they're held by cues[2], cues[3], cues[4], cues[5]"
}

// The sweep needs two masks. At the lower speed, their first copy ends 5 ms before the others do.
test "a cue is refused if its slot is free at its start, but not for its first packet" {
  sweep = stretch(17, 3, 1, 2).replace(`"color"`, `"sweep": {"toward": 0, "speed": 10}, "color"`)
  cues = List.filled(4, stretch(6, 10, 2, 2)) + [sweep]
  expect compiled(cues, 3) fails BadShow { path: "cues[4]", .. }
  expect compiled(cues, 3, baud: 15_000) succeeds
}

// No band has over four. But the first three leave one slot for the other two, which meet in the
// last seat.
test "a show is refused if its cues have no way to share the slots" {
  first_three = List.filled(3, stretch(0, 10, 0, 1))
  cues = first_three + [cue("0.5", `"picture": "ends"`), stretch(6, 10, 1, 3)]
  expect compiled(cues) fails BadShow { path: "cues[4]", .. }
}

test "cues for different groups share a slot" {
  cues = List.filled_by(4, x => cue("1", one_seat(x))) + [cue("1.5")]
  expect commands_of(compiled(cues)).map(each => each.1.slot) == [0, 0, 0, 0, 1]
}

// The picture's packets go out first, though it starts last. Were it in the flash's slot, the bands
// would take that for a repeat.
test "a later cue that's sent first keeps a slot to itself" {
  commands = commands_of(compiled([cue("0.02", `"picture": "p"`), cue("0")], 2))
  expect commands.map(((_, command)) => (command.cue, command.slot))
    == [(2, 0), (2, 0), (2, 0), (2, 0), (1, 1), (1, 1), (2, 0), (2, 0)]
}

test "a cue takes a slot that's never been used, and then the one that ended longest ago" {
  cues = [stretch(0, 30, 0, 3), stretch(1, 9, 0, 3), stretch(20, 1, 0, 3), stretch(22, 8, 0, 3)]
  later = List.filled_by(4, turn => stretch(40 + 10 * turn, 1, 0, 3))
  expect compiled(later + cues).heard().map(each => each.slot) == [0, 1, 2, 3, 1, 2, 0, 3]
}

// The long cues on the left would take slots 2 and 3, and those on the right 0 and 1.
test "a cue passes over the longest idle slot only where a later cue needs it" {
  cues = [
    stretch(0, 2, 0, 0),
    stretch(5, 2, 0, 0),
    stretch(10, 100, 0, 0),
    stretch(15, 100, 0, 0),
    stretch(20, 100, 3, 3),
    stretch(25, 100, 3, 3),
    stretch(50, 10, 0, 3),
  ]

  expect compiled(cues).heard().map(each => each.slot) == [0, 1, 2, 3, 0, 2, 1]
}

// These shows are crowded enough that a cue often has to leave its first choice to a later one.
// They leave 0.1 s for a cue's packets, and at this speed the most that one needs is 90 ms.
test "a cue takes the longest idle slot that leaves a way to play the rest" (seed: u64) {
  var rng = random.new(seed), cues = List<Text>(), busy_until = [[-1; 4]; slot_count]
  for at in 0..24 {
    (left, hold, is_wave) = (rng.below(4), rng.between(1, 12), rng.chance(0.3))
    right = rng.between(left, 3)
    edit ends = busy_until[rng.below(slot_count)][left..right + 1]
    if ends.any(end => end >= at) { continue }
    ends.fill(at + hold + 3 * Int(is_wave))
    wave = if is_wave {
      "\"sweep\": \{\"toward\": {rng.below(2) * 180}, \"speed\": 10}, "
    } else {
      ""
    }

    cues.push(stretch(at, hold, left, right).replace(`"color"`, wave + `"color"`))
  }

  heard = compiled(cues, Copies(rng.between(1, 3)), baud: 15_000).heard()
  var slots = List<Int>()
  expect can_finish(edit slots, heard)
  expect heard.map(each => each.slot) == slots
}

// No band has more than three of these at once. The first free slots would be 0 and 1 for the long
// cues on the left, and 2 and 3 for those on the right, which leaves none for the whole row.
test "cues on two sides of the hall leave a slot for one across it" {
  (left, brief, right) = (stretch(0, 100, 0, 1), stretch(0, 10, 2, 3), stretch(5, 100, 2, 3))
  expect compiled([left, left, brief, brief, right, right, stretch(50, 10, 0, 3)]) succeeds
}

// Each cue is made to fit a slot that's drawn for it. Its packets take under a tenth of a second.
test "a show is accepted if its cues have a way to share the slots" (seed: u64) {
  var rng = random.new(seed), cues = List<Text>(), busy_until = [[-1; 4]; slot_count]
  for at in 0..60 {
    (left, hold) = (rng.below(4), rng.between(1, 30))
    right = rng.between(left, 3)
    edit ends = busy_until[rng.below(slot_count)][left..right + 1]
    if ends.any(end => end >= at) { continue }
    ends.fill(at + hold)
    cues.push(stretch(at, hold, left, right))
  }

  expect compiled(cues) succeeds
}

// Each picture's packets take 510 ms. Sent one picture after another, they hold two slots at most.
test "pictures that come a little faster than their packets are accepted" {
  beats = List.filled_by(8, beat => `{"picture": "p", "hold": 0.1, "at": ` + "{beat * 5}e-1}")
  expect commands_of(compiled(beats, 10)).size == 8 * 3 * 10
}

// The show is made from a timetable that works. The air is kept busy, with a packet of 17 ms for
// one slot or another, and each cue starts as its last packet ends.
test "a show is accepted if its packets have a way to share the air" (seed: u64) {
  var rng = random.new(seed), cues = List<Text>(), copies = Copies(rng.between(1, 9)), slot = 0
  var looks: List<Text> = List.filled(slot_count, "")
  var left = [0; slot_count]
  var busy_until = [0; slot_count]
  for now in 0..5000 by 17 {
    if rng.chance(0.1) { slot = rng.below(slot_count) }
    if busy_until[slot] > now { slot = (slot + 1) % slot_count }
    if busy_until[slot] > now { continue }
    if left[slot] == 0 {
      (looks[slot], left[slot]) = if rng.chance(0.7) {
        (`"picture": "p"`, 3 * copies)
      } else {
        (one_seat(0), Int(copies))
      }
    }

    left[slot] -= 1
    if left[slot] > 0 { continue }
    (at, hold) = (now + 17, 10 * rng.between(1, 20))
    busy_until[slot] = at + hold
    cues.push("\{\"at\": {at}e-3, \"hold\": {hold}e-3, {looks[slot]}}")
  }

  expect compiled(cues, copies) succeeds
}

// Each cue is made to fit the slot that's been idle longest. Its packets take under 0.1 s.
test "a crowded show that's too much for the search is accepted, if the idlest slots suit it" {
  var rng = random.new(1), cues = List<Text>(), slots = List<Int>()
  var busy_until = [[-1; 30]; slot_count]
  for at in 0..15_000 {
    (left, hold) = (rng.below(25), rng.between(1, 99))
    right = left + rng.below(6)
    last_ends = List.filled_by(slot_count, slot => busy_until[slot][left..right + 1].max() else -1)
    slot = last_ends.find_min_by(end => end) else panic("there are slots")
    if last_ends[slot] >= at { continue }
    busy_until[slot][left..right + 1].fill(at + hold)
    cues.push(stretch(at, hold, left, right))
    slots.push(slot)
  }

  expect compiled(cues, seats: 30).heard().map(each => each.slot) == slots
}

// The first beat's last pulse ends at 6.1 s in the first seat, and at 9.1 s in the last.
test "a beat holds its slot in each band until its last pulse ends there" {
  sweep = `"sweep": {"toward": 0, "speed": 1}, "color"`
  first = with_beat(stretch(0, 1, 0, 3), 30, 4).replace(`"color"`, sweep)
  cues = [first] + List.filled(3, stretch(5, 100, 0, 3))
  expect compiled(cues + [stretch(61, 1, 0, 0)]) succeeds
  expect compiled(cues + [stretch(each(6, 60), 1, 0, 0)]) fails BadShow { path: "cues[4]", .. }
  expect compiled(cues + [stretch(90, 1, 3, 3)]) fails BadShow { path: "cues[4]", .. }
}

test "a beat's slot is idle only from the end of its last pulse" {
  plain = List.filled_by(3, turn => stretch(10 + 10 * turn, 1, 0, 3))
  later = List.filled_by(4, turn => stretch(70 + 10 * turn, 1, 0, 3))
  heard = compiled([with_beat(stretch(0, 1, 0, 3), 30, 4)] + plain + later).heard()
  expect heard.map(each => each.slot) == [0, 1, 2, 3, 1, 2, 3, 0]
}
