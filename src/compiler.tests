import ./packet { Address }
import ./show { BadShow }
import ./shows { commands_of, compiled, cue, one_seat, stretch, with_beat }

test "a wave across the hall is one command, whose repeats count down to its start" {
  broadcast = compiled([cue("2", `"color": "#fff", "ripple": {"x": 0, "y": 0, "speed": 3}`)], 3)
  expect broadcast.command_count == 1
  expect commands_of(broadcast).map(((end, command)) => (end, command.cue, command.wait))
    == [(1962, 1, 38), (1981, 1, 19), (2000, 1, 0)]
  expect broadcast.length == 4000
}

test "a picture's packets flow around an earlier cue's, and start after the teaching" {
  broadcast = compiled([cue("0.02", `"picture": "p"`), cue("0")], 2)
  expect commands_of(broadcast).map(((end, command)) => (end, command.cue))
    == [(-91, 2), (-74, 2), (-57, 2), (-40, 2), (-27, 1), (-14, 1), (3, 2), (20, 2)]
  expect broadcast.show_start == broadcast.teaching_end + 108
}

test "a cue that lights nobody, or whose wave is hours away, is refused" {
  expect compiled([cue("1", one_seat(9))]) fails BadShow { reason: "it lights no group", .. }
  far = `"color": "#fff", "ripple": {"x": 300, "y": 0, "speed": 0.02}`
  expect compiled([cue("1", far)]) fails BadShow { path: "cues[0]", .. }
}

test "each command is sent as often as was asked, even when cues tie or start a day in" {
  (copies, at) = (each(1, 2, 50), each("0", "86400"))
  broadcast = compiled([cue(at, `"picture": "p"`), cue(at), cue(at)], copies)
  var counts = Map<(u16, packet.Address), Int>()
  for (_, command) in commands_of(broadcast) { counts.increment((command.cue, command.address)) }
  expect counts.values() == List.filled(5, copies)
}

test "a beat sends its cue's commands, each five bytes longer, whatever its count" {
  plain = cue("1", `"picture": "p", "sweep": {"toward": 0, "speed": 3}`)
  (once, often) = (compiled([plain]), compiled([with_beat(plain, 60, each(1, 10_000))]))
  expect commands_of(often).map(each => Command { ..each.1, wait: 0, beat: none })
    == commands_of(once).map(each => Command { ..each.1, wait: 0 })
  expect commands_of(often).map(each => packet.encode(:command(each.1)).size)
    == commands_of(once).map(each => packet.encode(:command(each.1)).size + 5)
}

// The second cue's packet is on the air from 987 ms, and a mark takes 10.
test "marks keep out of the commands' way, and go on until the last band is dark" {
  pulsing = with_beat(stretch(0, 1, 0, 3), 120, 2)
    .replace(`"color"`, `"sweep": {"toward": 180, "speed": 1}, "color"`)
  broadcast = compiled([cue("1"), pulsing])
  expect commands_of(broadcast).map(each => each.0) == [0, 1000] and broadcast.length == 3601
  ends = broadcast.timetable.sent.filter_map(each => {
    some(:mark(mark)) = packet.decode(each.bytes) else return none
    expect mark.cue == 1 and mark.slot == 0
    each.end - broadcast.show_start
  })

  expect ends == [10, 987, 1977, 2967]
}

// The far center gives the marks their largest time, and the sweep their smallest.
test "the longest beat with the furthest wave has marks to its end" {
  wave =
    each(`"ripple": {"x": 95, "y": 0, "speed": 0.012}`, `"sweep": {"toward": 180, "speed": 0.024}`)
  broadcast = compiled([with_beat(cue("0", `"color": "#fff", ` + wave), 20, 10_000)])
  expect broadcast.show_start + broadcast.length - broadcast.timetable.end < 1000
}

test "an empty show only teaches" {
  broadcast = compiled([])
  expect broadcast.timetable.sent.size == 4 and broadcast.length == 0
}
