// What each of the compiler's stages hands to the next.
part of compiler

import ../drafting

proof fn bookings_carry_out(bookings: [Booking], drafts: [Draft], cues: [Cue], found: Survey) {
  require are_drafts_of(drafts, cues, found), are_bookings_of(bookings, drafts, cues)
  claim every booking in bookings {
    booking.cue < cues.size
      and booking.command.cue == booking.cue + 1
      and carries_out(booking.command, booking.end, cues[booking.cue], found)
  }

  claim every index, cue in cues {
    every group in found.groups {
      if cue.color_for(group) is not none {
        any booking in bookings {
          booking.cue == index and booking.command.address.includes(group.number)
        }
      }
    }
  }
}

spec fn is_sent_as(each: Transmission, booking: Booking, slots: [Slot], show_start: Int) -> Bool {
  each.sender is :all
    and each.end == show_start + booking.end
    and slots.get(booking.cue) is some(slot)
    and command_in(each) == Command { ..booking.command, slot }
}

// The commands among the packets are just the bookings.
spec fn has_commands(
  sent: [Transmission],
  bookings: [Booking],
  slots: [Slot],
  show_start: Int,
) -> Bool {
  (every each in sent {
    command_in(each) is none
      or any booking in bookings { is_sent_as(each, booking, slots, show_start) }
  })
    and every booking in bookings {
      any each in sent { is_sent_as(each, booking, slots, show_start) }
    }
}

spec fn has_only_marks(sent: [Transmission], time_marks: [MarkBooking], show_start: Int) -> Bool {
  every each in sent {
    if mark_in(each) is some(mark) {
      each.sender is :all
        and any booked in time_marks { booked.mark == mark and each.end == show_start + booked.end }
    }
  }
}

spec fn are_firsts_of(firsts: [Booking], bookings: [Booking]) -> Bool {
  firsts.all_distinct(first => first.cue)
    and (every first in firsts { bookings.has(first) })
    and every booking in bookings {
      any first in firsts { first.cue == booking.cue and first.end <= booking.end }
    }
}

spec fn are_idle_in_time(chosen: [Slot], firsts: [Booking], cues: [Cue], found: Survey) -> Bool {
  require chosen.size <= firsts.size, every first in firsts { first.cue < cues.size }

  every later, slot in chosen {
    every earlier in 0..later {
      if chosen[earlier] == slot {
        is_over_by(firsts[later].end, cues[firsts[earlier].cue], cues[firsts[later].cue], found)
      }
    }
  }
}

// A cue is over in a slot before any packet of another cue comes for it.
spec fn take_turns(bookings: [Booking], slots: [Slot], cues: [Cue], found: Survey) -> Bool {
  require slots.size == cues.size, every booking in bookings { booking.cue < cues.size }

  every later, next in bookings {
    every earlier in 0..later {
      cue = bookings[earlier].cue
      if cue != next.cue and slots[cue] == slots[next.cue] {
        is_over_by(next.end, cues[cue], cues[next.cue], found)
      }
    }
  }
}

proof fn slots_are_safe(
  timetable: Air,
  bookings: [Booking],
  slots: [Slot],
  show_start: Int,
  cues: [Cue],
  found: Survey,
) {
  spec sent = timetable.sent

  require has_commands(timetable.sent, bookings, slots, show_start), slots.size == cues.size
  require every booking in bookings {
    booking.cue < cues.size
      and booking.command.cue == booking.cue + 1
      and carries_out(booking.command, booking.end, cues[booking.cue], found)
  }

  require take_turns(bookings, slots, cues, found), start_in_order(cues)
  require are_in_turn(bookings, timetable.baud)

  claim every later, next in sent {
    every earlier in 0..later {
      every group in found.groups { leaves_room(sent[earlier], next, group.number) }
    }
  } by {
    if command_in(sent[earlier]) is some(a) and command_in(next) is some(b) {
      spec first =
        bookings.find_where(each => is_sent_as(sent[earlier], each, slots, show_start)) else 0
      spec second = bookings.find_where(each => is_sent_as(next, each, slots, show_start)) else 0
      spec one = bookings[first]
      spec other = bookings[second]
      prove is_sent_as(sent[earlier], one, slots, show_start)
        and is_sent_as(next, other, slots, show_start)
      prove sent[earlier].end < next.end
      prove first < second
      if a.slot == b.slot
          and a.cue != b.cue
          and a.address.includes(group.number)
          and b.address.includes(group.number) {
        prove is_over_by(other.end, cues[one.cue], cues[other.cue], found)
        prove cues[one.cue].at < cues[one.cue].end_for(group, found) <= other.end
      }
    }
  }
}
