// What makes two cues rivals, and what holds while they're being found.
part of slot_rivals

pub spec fn are_in_order(bookings: [Booking], cues: [Cue]) -> Bool {
  every later, booking in bookings {
    booking.cue < cues.size
      and booking.end <= cues[booking.cue].at
      and every earlier in 0..later { bookings[earlier].end <= booking.end }
  }
}

// By that time, a cue is over in all the groups that it shares with the next.
pub spec fn is_over_by(time: Int, cue: Cue, next: Cue, found: Survey) -> Bool {
  every group in found.groups {
    cue.color_for(group) is none
      or next.color_for(group) is none
      or cue.end_for(group, found) <= time
  }
}

pub spec fn are_rivals(
  rivals: [List<Size>],
  firsts: [Booking],
  cues: [Cue],
  found: Survey,
) -> Bool {
  require rivals.size <= firsts.size, every first in firsts { first.cue < cues.size }

  every later, others in rivals {
    every earlier in 0..later {
      others.has(earlier)
        or is_over_by(firsts[later].end, cues[firsts[earlier].cue], cues[firsts[later].cue], found)
    }
  }
}

// Each group that the cue lights has a hold for it, unless it's over there by `now`.
spec fn is_held(holds: [List<Hold>], turn: Int, cue: Cue, now: Int, found: Survey) -> Bool {
  every at, group in found.groups {
    cue.color_for(group) is none
      or cue.end_for(group, found) <= now
      or (at < holds.size
        and any hold in holds[at] { hold.turn == turn and hold.end == cue.end_for(group, found) })
  }
}

// Only the holds that are over by `now` have gone.
spec fn keeps_holds(holds: [List<Hold>], before: [List<Hold>], now: Int) -> Bool {
  holds.size == before.size and every at, held in before {
    every hold in held { hold.end <= now or holds[at].has(hold) }
  }
}

// The target has a hold in its group, and `met` has the turns of those that were still there.
spec fn is_occupied(
  target: Target,
  holds: [List<Hold>],
  before: [List<Hold>],
  met: BitSet,
  turn: Int,
  length: Int,
  now: Int,
) -> Bool {
  target.group < min(holds.size, before.size)
    and (every hold in before[target.group] { hold.end <= now or met.has(hold.turn) })
    and (target.start + length <= now or any hold in holds[target.group] {
      hold.turn == turn and hold.end == target.start + length
    })
}
