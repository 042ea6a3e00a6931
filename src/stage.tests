import sockets
import ./crowd { Faults }
import ./halls { row_hall }
import ./plain
import ./shows { produce, whole_show }
import ./timeline { Part }

const fade = `{"at": 0, "color": "#f80", "rise": 0.3, "fall": 0.6}`
const one_fade = `{"cues": [` + fade + "]}"
const two_fades = `{"cues": [` + fade + ", " + fade + "]}"

test "reels that are played at the same time, and started in any order, take their turns" {
  // The frames before the part have so many packets that they take two scripts.
  (short, busy) = (produce(row_hall(3), one_fade, 2), produce(row_hall(3), two_fades, 50))
  (production, part, count) =
    each((short, whole_show(short), 3), (busy, Part { first: 5, end: 17 }, 4))
  var in_turn = Rehearsal(production, Faults { drift: 0.1 }, part)
  in_turn.sections.push(copy in_turn.sections[0])
  var at_once = copy in_turn, bookmark = Bookmark {}, scripts = List<Script>()
  expected = plain.reels_of(edit in_turn, is_exact: true)
  while at_once.caller.next_script(edit bookmark, true) is some(script) { scripts.push(script) }
  expect scripts.size == count

  forward = List.filled_by(count, at => at)
  order = each(forward, forward.reversed(), forward.map(at => (at + 1) % count))
  simulate(() => {
    returned = Notify.new()
    with Shelves = Shelf(copy at_once.sections, returned) {
      reels = tasks.map(order, at => play(scripts[at], 2, returned))
      expect reels == order.map(at => copy expected[at])
    }
  })
}

test "a signal stops a rehearsal at its next cue or section"
    with Signals = sockets.FakeSignals.new() {
  production = produce(row_hall(3), one_fade, 2)
  run_through = Rehearsal(production, Faults {}, whole_show(production))
  var bookmark = Bookmark {}, unread = Bookmark {}
  script = run_through.caller.next_script(edit bookmark, false) else panic("the show has frames")
  returned = Notify.new()
  Signals.after(1s, :int)
  _ = sockets.until_signal([:int], 5s, () => {
    _ = tasks.sleep(2s)
    expect run_through.caller.next_script(edit unread, false) fails Canceled {}
    with Shelves = Shelf(copy run_through.sections, returned) {
      expect play(script, 1, returned) fails Canceled {}
    }
  })
}
