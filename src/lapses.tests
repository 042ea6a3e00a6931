import random
import ./compiler { Broadcast }
import ./halls { row_hall }
import ./packet
import ./reports
import ./show { BadShow }
import ./shows { compiled, cue, stretch, with_beat }
import ./survey { Survey }

// Returns the summary's lines after the one on the show.
fn Broadcast.warnings(self) -> List<Text> {
  reports.broadcast_summary(self, 0).lines()[2..].map(line => Text(line))
}

// Returns the start of a beat, the ends of its marks, and when its last band is dark.
fn Broadcast.checkpoints(self, number: Int, at: Int) -> List<Int> {
  var times: List<Int> = [at], dark = at
  for each in @timetable.sent {
    end = each.end - @show_start
    match packet.decode(each.bytes) {
      some(:mark(mark)) if mark.cue == number => times.push(end)
      some(:command(command)) if command.cue == number => for group in Survey(row_hall(4)).groups {
        if not command.address.includes(group.number) { continue }
        dark = max(dark, end + command.wait + command.wave.delay(group.number) + command.length())
      }
      else => {}
    }
  }

  times + [dark]
}

// The cues are in no order and often tie. A beat may get no mark at all, or none at one end.
test "the summary has the longest stretch without a mark, if it's over two seconds" (seed: u64) {
  var rng = random.new(seed), cues = List<Text>(), starts = List<(Int, Int)>()
  for place in 0..rng.between(1, 5) {
    (at, seat) = (rng.below(4) * [1, 30][rng.below(2)], rng.below(4))
    wave = ["", `"sweep": {"toward": 0, "speed": 0.7}, `][rng.below(2)]
    plain = stretch(at, rng.between(1, 5), seat, rng.between(seat, 3))
      .replace(`"color"`, wave + `"color"`)
    cues.push(if rng.chance(0.7) { with_beat(plain, 120, rng.between(1, 20)) } else { plain })
    starts.push((100 * at, place))
  }

  broadcast = compiled(cues, rng.between(1, 8), baud: 300) catch BadShow(e) {
    expect e.reason.starts_with("none of the 4 slots")
    return
  }

  var longest = 2000, expected = List<Text>()
  for place, written in cues {
    if not written.contains("beat") { continue }
    times = broadcast.checkpoints(1 + starts.count(other => other < starts[place]), starts[place].0)
    for next in 1..times.size {
      if times[next] - times[next - 1] <= longest { continue }
      longest = times[next] - times[next - 1]
      seconds = "{longest / 1000}.{(longest % 1000).zero_pad(3)}"
      expected = ["Time marks: cues[{place}] goes {seconds} s without one"]
    }
  }

  expect broadcast.warnings() == expected
}

// The plain cue's 50 copies take the air for over 20 s before its start, so the beats get no marks.
test "two seconds without a mark pass unsaid, and the first beat in the file wins a tie" {
  (early, late) = (with_beat(stretch(0, 10, 0, 3), 60, 2), with_beat(stretch(1, 10, 0, 3), 60, 2))
  warnings = compiled([cue("20"), late, early], 50, baud: 300).warnings()
  expect warnings.is_empty()

  longer = [cue("20"), late, early].map(each => each.replace(`"bpm": 60`, `"bpm": 59.94`))
  expect compiled(longer, 50, baud: 300).warnings()
    == ["Time marks: cues[1] goes 2.001 s without one"]
}
