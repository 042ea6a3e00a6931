import random
import ./air { Baud, Copies }
import ./halls { row_hall }
import ./packet { Address, slot_count }
import ./reports
import ./show { BadShow }
import ./shows { produce }

// At the usual speed here, a byte takes a millisecond, and so does the gap after a packet.
fn compiled(cues: [Text], copies: Copies = 1, seats: Int = 4, baud: Baud = 10_000) -> Broadcast {
  picture = `"p": {"colors": {"r": "#f00", "g": "#0f0", "b": "#00f"}, "rows": ["rgb."]}`
  ends = `"ends": {"colors": {"r": "#f00"}, "rows": ["r..r"]}`
  source = `{"pictures": {` + picture + "," + ends + `}, "cues": [` + cues.join(",") + `]}`
  produce(row_hall(seats), source, copies, baud).broadcast
}

fn cue(at: Str, fields: Str = `"color": "#fff"`) -> Text {
  "\{\"at\": {at}, \"hold\": 1, {fields}}"
}

fn one_seat(x: Int) -> Text {
  "\"color\": \"#fff\", \"area\": \{\"left\": {x}, \"right\": {x}, \"bottom\": 0, \"top\": 0}"
}

// Lights the seats from `left` to `right`. Its times are in tenths of a second.
fn stretch(at: Int, hold: Int, left: Int, right: Int) -> Text {
  area = "\{\"left\": {left}, \"right\": {right}, \"bottom\": 0, \"top\": 0}"
  "\{\"at\": {at}e-1, \"hold\": {hold}e-1, \"color\": \"#fff\", \"area\": {area}}"
}

// Returns each command, and when it ends in the show's time.
fn Broadcast.commands(self) -> List<(Int, Command)> {
  @timetable.sent.filter_map(each => {
    some(:command(command)) = packet.decode(each.bytes) else return none
    (each.end - @show_start, command)
  })
}

test "a wave across the hall is one command, whose repeats count down to its start" {
  broadcast = compiled([cue("2", `"color": "#fff", "ripple": {"x": 0, "y": 0, "speed": 3}`)], 3)
  expect broadcast.command_count == 1
  expect broadcast.commands().map(((end, command)) => (end, command.cue, command.wait))
    == [(1962, 1, 38), (1981, 1, 19), (2000, 1, 0)]
  expect broadcast.length == 4000
}

test "a picture's packets flow around an earlier cue's, and start after the teaching" {
  broadcast = compiled([cue("0.02", `"picture": "p"`), cue("0")], 2)
  expect broadcast.commands().map(((end, command)) => (end, command.cue))
    == [(-91, 2), (-74, 2), (-57, 2), (-40, 2), (-27, 1), (-14, 1), (3, 2), (20, 2)]
  expect broadcast.show_start == broadcast.teaching_end + 108
}

test "a fifth effect at once is refused, unless one of the four ends before its packet does" {
  four: List<Text> = [cue("1"), cue("1.1"), cue("1.2"), cue("1.3")]
  expect compiled(four + [cue("1.999")]) fails BadShow { path: "cues[4]", .. }
  expect compiled(four + [cue("2")], 2) fails BadShow { path: "cues[4]", .. }
  expect compiled(four + [cue("2")]).commands().map(each => each.1.slot) == [0, 1, 2, 3, 0]
}

fn complaint(cues: [Text]) -> Text {
  _ = compiled(cues) catch e { return "{e}" }
  "none"
}

// Seats 1 and 3 have no slot free. Seat 0 has one, and the last cue is over in time.
test "a refusal names the cues that hold the first full group's slots, in the file's order" {
  cues = [
    stretch(1, 90, 3, 3),
    stretch(50, 10, 0, 3),
    stretch(9, 90, 1, 1),
    stretch(8, 90, 0, 3),
    stretch(6, 90, 0, 3),
    stretch(7, 90, 0, 3),
    stretch(0, 5, 0, 3),
  ]

  expect complaint(cues)
    == "cues[1]: none of the 4 slots is free in some of its bands when its packets start, "
      + "13ms ahead of it: they're held by cues[2], cues[3], cues[4], cues[5]"
}

test "cues for different groups share a slot" {
  cues = List.filled_by(4, x => cue("1", one_seat(x))) + [cue("1.5")]
  expect compiled(cues).commands().map(each => each.1.slot) == [0, 0, 0, 0, 1]
}

// No band has more than three of these at once. The first free slots would be 0 and 1 for the long
// cues on the left, and 2 and 3 for those on the right, which leaves none for the whole row.
test "cues on two sides of the hall leave a slot for one across it" {
  (left, brief, right) = (stretch(0, 100, 0, 1), stretch(0, 10, 2, 3), stretch(5, 100, 2, 3))
  expect compiled([left, left, brief, brief, right, right, stretch(50, 10, 0, 3)]) succeeds
}

// Each cue is made to fit a slot that's drawn for it. Its packets take under a tenth of a second.
test "a show is accepted if its cues have a way to share the slots" (seed: u64) {
  var rng = random.new(seed), cues = List<Text>(), busy_until = [[-1; 4]; slot_count]
  for at in 0..60 {
    (left, hold) = (rng.below(4), rng.between(1, 30))
    right = rng.between(left, 3)
    edit ends = busy_until[rng.below(slot_count)][left..right + 1]
    if ends.any(end => end >= at) { continue }
    ends.fill(at + hold)
    cues.push(stretch(at, hold, left, right))
  }

  expect compiled(cues) succeeds
}

// A cue as the bands get it: when its first packet ends, and when it's over in each group.
data Heard { slot: Int, arrival: Int, ends: Map<u16, Int> = Map() }

fn Broadcast.heard(self) -> List<Heard> {
  var cues = Map<u16, Heard>()
  numbers = Survey(row_hall(4)).groups.map(group => group.number)
  for (end, command) in @commands() {
    edit heard = cues.get_or_insert(command.cue, Heard { slot: command.slot, arrival: end })
    for number in numbers.filter(each => command.address.includes(each)) {
      heard.ends[number] = end + command.wait + command.wave.delay(number) + command.length()
    }
  }

  cues.values()
}

// Tries each cue's free slots, from the one that's been idle longest, until every cue has one.
fn can_finish(edit slots: List<Int>, cues: [Heard]) -> Bool {
  next = cues.get(slots.size) else return true
  var last_ends = List.filled_by(slot_count, slot => (Int.min_value(), slot))
  for earlier, slot in slots {
    for number, end in cues[earlier].ends {
      if next.ends.has(number) { last_ends[slot].0 = max(last_ends[slot].0, end) }
    }
  }

  for (end, slot) in last_ends.sorted() {
    if end > next.arrival { break }
    slots.push(slot)
    if can_finish(edit slots, cues) { return true }
    _ = slots.pop()
  }

  false
}

test "a cue takes a slot that's never been used, and then the one that ended longest ago" {
  cues = [stretch(0, 30, 0, 3), stretch(1, 9, 0, 3), stretch(20, 1, 0, 3), stretch(22, 8, 0, 3)]
  later = List.filled_by(4, turn => stretch(40 + 10 * turn, 1, 0, 3))
  expect compiled(later + cues).heard().map(each => each.slot) == [0, 1, 2, 3, 1, 2, 0, 3]
}

// The long cues on the left would take slots 2 and 3, and those on the right 0 and 1.
test "a cue passes over the longest idle slot only where a later cue needs it" {
  cues = [
    stretch(0, 2, 0, 0),
    stretch(5, 2, 0, 0),
    stretch(10, 100, 0, 0),
    stretch(15, 100, 0, 0),
    stretch(20, 100, 3, 3),
    stretch(25, 100, 3, 3),
    stretch(50, 10, 0, 3),
  ]

  expect compiled(cues).heard().map(each => each.slot) == [0, 1, 2, 3, 0, 2, 1]
}

// Each cue is made to fit the slot that's been idle longest. Its packets take under 0.1 s.
test "a crowded show that's too much for the search is accepted, if the idlest slots suit it" {
  var rng = random.new(1), cues = List<Text>(), slots = List<Int>()
  var busy_until = [[-1; 30]; slot_count]
  for at in 0..15_000 {
    (left, hold) = (rng.below(25), rng.between(1, 99))
    right = left + rng.below(6)
    last_ends = List.filled_by(slot_count, slot => busy_until[slot][left..right + 1].max() else -1)
    slot = last_ends.find_min_by(end => end) else panic("there are slots")
    if last_ends[slot] >= at { continue }
    busy_until[slot][left..right + 1].fill(at + hold)
    cues.push(stretch(at, hold, left, right))
    slots.push(slot)
  }

  expect compiled(cues, seats: 30).heard().map(each => each.slot) == slots
}

// These shows are crowded enough that a cue often has to leave its first choice to a later one.
// They leave 0.1 s for a cue's packets, and at this speed the most that one needs is 90 ms.
test "a cue takes the longest idle slot that leaves a way to play the rest" (seed: u64) {
  var rng = random.new(seed), cues = List<Text>(), busy_until = [[-1; 4]; slot_count]
  for at in 0..24 {
    (left, hold, is_wave) = (rng.below(4), rng.between(1, 12), rng.chance(0.3))
    right = rng.between(left, 3)
    edit ends = busy_until[rng.below(slot_count)][left..right + 1]
    if ends.any(end => end >= at) { continue }
    ends.fill(at + hold + 3 * Int(is_wave))
    wave = if is_wave {
      "\"sweep\": \{\"toward\": {rng.below(2) * 180}, \"speed\": 10}, "
    } else {
      ""
    }

    cues.push(stretch(at, hold, left, right).replace(`"color"`, wave + `"color"`))
  }

  heard = compiled(cues, Copies(rng.between(1, 3)), baud: 15_000).heard()
  var slots = List<Int>()
  expect can_finish(edit slots, heard)
  expect heard.map(each => each.slot) == slots
}

// The sweep needs two masks. At the lower speed, their first copy ends 5 ms before the others do.
test "a cue is refused if its slot is free at its start, but not for its first packet" {
  sweep = stretch(17, 3, 1, 2).replace(`"color"`, `"sweep": {"toward": 0, "speed": 10}, "color"`)
  cues = List.filled(4, stretch(6, 10, 2, 2)) + [sweep]
  expect compiled(cues, 3) fails BadShow { path: "cues[4]", .. }
  expect compiled(cues, 3, baud: 15_000) succeeds
}

// No band has over four. But the first three leave one slot for the other two, which meet in the
// last seat.
test "a show is refused if its cues have no way to share the slots" {
  first_three = List.filled(3, stretch(0, 10, 0, 1))
  cues = first_three + [cue("0.5", `"picture": "ends"`), stretch(6, 10, 1, 3)]
  expect compiled(cues) fails BadShow { path: "cues[4]", .. }
}

test "a cue that lights nobody, or whose wave is hours away, is refused" {
  expect compiled([cue("1", one_seat(9))]) fails BadShow { reason: "it lights no group", .. }
  far = `"color": "#fff", "ripple": {"x": 300, "y": 0, "speed": 0.02}`
  expect compiled([cue("1", far)]) fails BadShow { path: "cues[0]", .. }
}

// The picture's packets go out first, though it starts last. Were it in the flash's slot, the bands
// would take that for a repeat.
test "a later cue that's sent first keeps a slot to itself" {
  commands = compiled([cue("0.02", `"picture": "p"`), cue("0")], 2).commands()
  expect commands.map(((_, command)) => (command.cue, command.slot))
    == [(2, 0), (2, 0), (2, 0), (2, 0), (1, 1), (1, 1), (2, 0), (2, 0)]
}

// Each picture's packets take 510 ms. Sent one picture after another, they hold two slots at most.
test "pictures that come a little faster than their packets are accepted" {
  beats = List.filled_by(8, beat => `{"picture": "p", "hold": 0.1, "at": ` + "{beat * 5}e-1}")
  expect compiled(beats, 10).commands().size == 8 * 3 * 10
}

// The show is made from a timetable that works. The air is kept busy, with a packet of 17 ms for
// one slot or another, and each cue starts as its last packet ends.
test "a show is accepted if its packets have a way to share the air" (seed: u64) {
  var rng = random.new(seed), cues = List<Text>(), copies = Copies(rng.between(1, 9)), slot = 0
  var looks: List<Text> = List.filled(slot_count, "")
  var left = [0; slot_count]
  var busy_until = [0; slot_count]
  for now in 0..5000 by 17 {
    if rng.chance(0.1) { slot = rng.below(slot_count) }
    if busy_until[slot] > now { slot = (slot + 1) % slot_count }
    if busy_until[slot] > now { continue }
    if left[slot] == 0 {
      (looks[slot], left[slot]) = if rng.chance(0.7) {
        (`"picture": "p"`, 3 * copies)
      } else {
        (one_seat(0), Int(copies))
      }
    }

    left[slot] -= 1
    if left[slot] > 0 { continue }
    (at, hold) = (now + 17, 10 * rng.between(1, 20))
    busy_until[slot] = at + hold
    cues.push("\{\"at\": {at}e-3, \"hold\": {hold}e-3, {looks[slot]}}")
  }

  expect compiled(cues, copies) succeeds
}

test "each command is sent as often as was asked, even when cues tie or start a day in" {
  (copies, at) = (each(1, 2, 50), each("0", "86400"))
  broadcast = compiled([cue(at, `"picture": "p"`), cue(at), cue(at)], copies)
  var counts = Map<(u16, packet.Address), Int>()
  for (_, command) in broadcast.commands() { counts.increment((command.cue, command.address)) }
  expect counts.values() == List.filled(5, copies)
}

fn with_beat(plain: Str, bpm: Int, count: Int) -> Text {
  plain.replace(`"hold"`, "\"beat\": \{\"bpm\": {bpm}, \"count\": {count}}, \"hold\"")
}

test "a beat sends its cue's commands, each five bytes longer, whatever its count" {
  plain = cue("1", `"picture": "p", "sweep": {"toward": 0, "speed": 3}`)
  (once, often) = (compiled([plain]), compiled([with_beat(plain, 60, each(1, 10_000))]))
  expect often.commands().map(each => Command { ..each.1, wait: 0, beat: none })
    == once.commands().map(each => Command { ..each.1, wait: 0 })
  expect often.commands().map(each => packet.encode(:command(each.1)).size)
    == once.commands().map(each => packet.encode(:command(each.1)).size + 5)
}

// The first beat's last pulse ends at 6.1 s in the first seat, and at 9.1 s in the last.
test "a beat holds its slot in each band until its last pulse ends there" {
  sweep = `"sweep": {"toward": 0, "speed": 1}, "color"`
  first = with_beat(stretch(0, 1, 0, 3), 30, 4).replace(`"color"`, sweep)
  cues = [first] + List.filled(3, stretch(5, 100, 0, 3))
  expect compiled(cues + [stretch(61, 1, 0, 0)]) succeeds
  expect compiled(cues + [stretch(each(6, 60), 1, 0, 0)]) fails BadShow { path: "cues[4]", .. }
  expect compiled(cues + [stretch(90, 1, 3, 3)]) fails BadShow { path: "cues[4]", .. }
}

test "a beat's slot is idle only from the end of its last pulse" {
  plain = List.filled_by(3, turn => stretch(10 + 10 * turn, 1, 0, 3))
  later = List.filled_by(4, turn => stretch(70 + 10 * turn, 1, 0, 3))
  heard = compiled([with_beat(stretch(0, 1, 0, 3), 30, 4)] + plain + later).heard()
  expect heard.map(each => each.slot) == [0, 1, 2, 3, 1, 2, 3, 0]
}

// The second cue's packet is on the air from 987 ms, and a mark takes 10.
test "marks keep out of the commands' way, and go on until the last band is dark" {
  pulsing = with_beat(stretch(0, 1, 0, 3), 120, 2)
    .replace(`"color"`, `"sweep": {"toward": 180, "speed": 1}, "color"`)
  broadcast = compiled([cue("1"), pulsing])
  expect broadcast.commands().map(each => each.0) == [0, 1000] and broadcast.length == 3601
  ends = broadcast.timetable.sent.filter_map(each => {
    some(:mark(mark)) = packet.decode(each.bytes) else return none
    expect mark.cue == 1 and mark.slot == 0
    each.end - broadcast.show_start
  })

  expect ends == [10, 987, 1977, 2967]
}

// The far center gives the marks their largest time, and the sweep their smallest.
test "the longest beat with the furthest wave has marks to its end" {
  wave =
    each(`"ripple": {"x": 95, "y": 0, "speed": 0.012}`, `"sweep": {"toward": 180, "speed": 0.024}`)
  broadcast = compiled([with_beat(cue("0", `"color": "#fff", ` + wave), 20, 10_000)])
  expect broadcast.show_start + broadcast.length - broadcast.timetable.end < 1000
}

// Returns the summary's lines after the one on the show.
fn Broadcast.warnings(self) -> List<Text> {
  reports.broadcast_summary(self, 0).lines()[2..].map(line => Text(line))
}

// Returns the start of a beat, the ends of its marks, and when its last band is dark.
fn Broadcast.checkpoints(self, number: Int, at: Int) -> List<Int> {
  var times: List<Int> = [at], dark = at
  for each in @timetable.sent {
    end = each.end - @show_start
    match packet.decode(each.bytes) {
      some(:mark(mark)) if mark.cue == number => times.push(end)
      some(:command(command)) if command.cue == number => for group in Survey(row_hall(4)).groups {
        if not command.address.includes(group.number) { continue }
        dark = max(dark, end + command.wait + command.wave.delay(group.number) + command.length())
      }
      else => {}
    }
  }

  times + [dark]
}

// The cues are in no order and often tie. A beat may get no mark at all, or none at one end.
test "the summary has the longest stretch without a mark, if it's over two seconds" (seed: u64) {
  var rng = random.new(seed), cues = List<Text>(), starts = List<(Int, Int)>()
  for place in 0..rng.between(1, 5) {
    (at, seat) = (rng.below(4) * [1, 30][rng.below(2)], rng.below(4))
    wave = ["", `"sweep": {"toward": 0, "speed": 0.7}, `][rng.below(2)]
    plain = stretch(at, rng.between(1, 5), seat, rng.between(seat, 3))
      .replace(`"color"`, wave + `"color"`)
    cues.push(if rng.chance(0.7) { with_beat(plain, 120, rng.between(1, 20)) } else { plain })
    starts.push((100 * at, place))
  }

  broadcast = compiled(cues, rng.between(1, 8), baud: 300) catch BadShow(e) {
    expect e.reason.starts_with("none of the 4 slots")
    return
  }

  var longest = 2000, expected = List<Text>()
  for place, written in cues {
    if not written.contains("beat") { continue }
    times = broadcast.checkpoints(1 + starts.count(other => other < starts[place]), starts[place].0)
    for next in 1..times.size {
      if times[next] - times[next - 1] <= longest { continue }
      longest = times[next] - times[next - 1]
      seconds = "{longest / 1000}.{(longest % 1000).zero_pad(3)}"
      expected = ["Time marks: cues[{place}] goes {seconds} s without one"]
    }
  }

  expect broadcast.warnings() == expected
}

// The plain cue's 50 copies take the air for over 20 s before its start, so the beats get no marks.
test "two seconds without a mark pass unsaid, and the first beat in the file wins a tie" {
  (early, late) = (with_beat(stretch(0, 10, 0, 3), 60, 2), with_beat(stretch(1, 10, 0, 3), 60, 2))
  warnings = compiled([cue("20"), late, early], 50, baud: 300).warnings()
  expect warnings.is_empty()

  longer = [cue("20"), late, early].map(each => each.replace(`"bpm": 60`, `"bpm": 59.94`))
  expect compiled(longer, 50, baud: 300).warnings()
    == ["Time marks: cues[1] goes 2.001 s without one"]
}

test "an empty show only teaches" {
  broadcast = compiled([])
  expect broadcast.timetable.sent.size == 4 and broadcast.length == 0
}
