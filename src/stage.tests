import sockets
import ./crowd { Faults }
import ./halls { row_hall }
import ./plain
import ./shows { produce, whole_show }
import ./timeline { Part }

const fade = `{"at": 0, "color": "#f80", "rise": 0.3, "fall": 0.6}`
const one_fade = `{"cues": [` + fade + "]}"
const two_fades = `{"cues": [` + fade + ", " + fade + "]}"

test "reels that are played at the same time, and started in any order, take their turns" {
  // The part's first script has so many packets that it ends before any frame is played.
  var in_turn = if each(false, true) {
    Rehearsal(
      produce(row_hall(3), two_fades, 50),
      Faults { drift: 0.1 },
      Part { first: 5, end: 17 },
    )
  } else {
    production = produce(row_hall(3), one_fade, 2)
    Rehearsal(production, Faults { drift: 0.1 }, whole_show(production))
  }

  in_turn.sections.push(copy in_turn.sections[0])
  var at_once = copy in_turn, bookmark = Bookmark {}, scripts = List<Script>()
  expected = plain.reels_of(edit in_turn, is_exact: true)
  while at_once.caller.next_script(edit bookmark, true) is some(script) { scripts.push(script) }
  expect scripts.size == 3

  order: List<Int> = each([0, 1, 2], [2, 1, 0], [1, 2, 0])
  simulate(() => {
    returned = Notify.new()
    with Shelves = Shelf(copy at_once.sections, returned) {
      reels = tasks.map(order, at => play(scripts[at], 2, returned))
      expect reels == order.map(at => copy expected[at])
    }
  })
}

test "a signal stops a rehearsal at its next cue or section"
    with Signals = sockets.FakeSignals.new() {
  production = produce(row_hall(3), one_fade, 2)
  run_through = Rehearsal(production, Faults {}, whole_show(production))
  var bookmark = Bookmark {}, unread = Bookmark {}
  script = run_through.caller.next_script(edit bookmark, false) else panic("the show has frames")
  returned = Notify.new()
  Signals.after(1s, :int)
  _ = sockets.until_signal([:int], 5s, () => {
    _ = tasks.sleep(2s)
    expect run_through.caller.next_script(edit unread, false) fails Canceled {}
    with Shelves = Shelf(copy run_through.sections, returned) {
      expect play(script, 1, returned) fails Canceled {}
    }
  })
}
