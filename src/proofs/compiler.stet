// The steps from what the stages claim to what's in the timetable.
part of compiler

import ../drafting

proof fn bookings_carry_out(bookings: [Booking], drafts: [Draft], cues: [Cue], found: Survey) {
  require are_drafts_of(drafts, cues, found), are_bookings_of(bookings, drafts, cues)
  claim every booking in bookings {
    booking.cue < cues.size
      and booking.command.cue == booking.cue + 1
      and carries_out(booking.command, booking.end, cues[booking.cue], found)
  }

  claim every index, cue in cues {
    every group in found.groups {
      if cue.color_for(group) is not none {
        any booking in bookings {
          booking.cue == index and booking.command.address.includes(group.number)
        }
      }
    }
  }
}

spec fn is_sent_as(each: Transmission, booking: Booking, slots: [Slot], show_start: Int) -> Bool {
  each.sender is :all
    and each.end == show_start + booking.end
    and slots.get(booking.cue) is some(slot)
    and command_in(each) == Command { ..booking.command, slot }
}

// The commands among the packets are just the bookings.
spec fn has_commands(
  sent: [Transmission],
  bookings: [Booking],
  slots: [Slot],
  show_start: Int,
) -> Bool {
  (every each in sent {
    command_in(each) is none
      or any booking in bookings { is_sent_as(each, booking, slots, show_start) }
  })
    and every booking in bookings {
      any each in sent { is_sent_as(each, booking, slots, show_start) }
    }
}

spec fn has_only_marks(sent: [Transmission], time_marks: [MarkBooking], show_start: Int) -> Bool {
  every each in sent {
    if mark_in(each) is some(mark) {
      each.sender is :all
        and any booked in time_marks { booked.mark == mark and each.end == show_start + booked.end }
    }
  }
}

proof fn slots_are_safe(
  timetable: Air,
  bookings: [Booking],
  slots: [Slot],
  show_start: Int,
  cues: [Cue],
  found: Survey,
) {
  spec sent = timetable.sent

  require has_commands(timetable.sent, bookings, slots, show_start), slots.size == cues.size
  require every booking in bookings {
    booking.cue < cues.size
      and booking.command.cue == booking.cue + 1
      and carries_out(booking.command, booking.end, cues[booking.cue], found)
  }

  require take_turns(bookings, slots, cues, found), start_in_order(cues)
  require are_in_turn(bookings, timetable.baud)

  claim every later, next in sent {
    every earlier in 0..later {
      every group in found.groups { leaves_room(sent[earlier], next, group.number) }
    }
  } by {
    if command_in(sent[earlier]) is some(a) and command_in(next) is some(b) {
      spec first =
        bookings.find_where(each => is_sent_as(sent[earlier], each, slots, show_start)) else 0
      spec second = bookings.find_where(each => is_sent_as(next, each, slots, show_start)) else 0
      spec one = bookings[first]
      spec other = bookings[second]
      prove is_sent_as(sent[earlier], one, slots, show_start)
        and is_sent_as(next, other, slots, show_start)
      prove sent[earlier].end < next.end
      prove first < second
      if a.slot == b.slot
          and a.cue != b.cue
          and a.address.includes(group.number)
          and b.address.includes(group.number) {
        prove is_over_by(other.end, cues[one.cue], cues[other.cue], found)
        prove cues[one.cue].at < cues[one.cue].end_for(group, found) <= other.end
      }
    }
  }
}
