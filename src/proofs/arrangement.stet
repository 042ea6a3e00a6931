// What an arrangement has to be, whichever attempt made it.
part of arrangement

pub spec fn is_arrangement(
  bookings: [Booking],
  slots: [Slot],
  cues: [Cue],
  drafts: [Draft],
  baud: Baud,
  found: Survey,
) -> Bool {
  are_bookings_of(bookings, drafts, cues)
    and are_in_turn(bookings, baud)
    and slots.size == cues.size
    and take_turns(bookings, slots, cues, found)
}

// A cue is over in a slot before any packet of another cue comes for it.
pub spec fn take_turns(bookings: [Booking], slots: [Slot], cues: [Cue], found: Survey) -> Bool {
  require slots.size == cues.size, every booking in bookings { booking.cue < cues.size }

  every later, next in bookings {
    every earlier in 0..later {
      cue = bookings[earlier].cue
      if cue != next.cue and slots[cue] == slots[next.cue] {
        is_over_by(next.end, cues[cue], cues[next.cue], found)
      }
    }
  }
}

spec fn are_firsts_of(firsts: [Booking], bookings: [Booking]) -> Bool {
  firsts.all_distinct(first => first.cue)
    and (every first in firsts { bookings.has(first) })
    and every booking in bookings {
      any first in firsts { first.cue == booking.cue and first.end <= booking.end }
    }
}

spec fn are_idle_in_time(chosen: [Slot], firsts: [Booking], cues: [Cue], found: Survey) -> Bool {
  require chosen.size <= firsts.size, every first in firsts { first.cue < cues.size }

  every later, slot in chosen {
    every earlier in 0..later {
      if chosen[earlier] == slot {
        is_over_by(firsts[later].end, cues[firsts[earlier].cue], cues[firsts[later].cue], found)
      }
    }
  }
}

// If a slot is idle for a cue's first packet, it's idle for the others too.
proof fn first_packets_decide(
  bookings: [Booking],
  firsts: [Booking],
  chosen: [Slot],
  slots: [Slot],
  cues: [Cue],
  found: Survey,
) {
  require are_in_order(bookings, cues), are_in_order(firsts, cues), are_firsts_of(firsts, bookings)
  require chosen.size == firsts.size, slots.size == cues.size
  require are_idle_in_time(chosen, firsts, cues, found)
  require every turn, first in firsts { slots[first.cue] == chosen[turn] }
  claim take_turns(bookings, slots, cues, found)
}
