// What the bookings have to be, and what holds while they're being made.
part of air_booking

spec fn Booking.is_copy_of(self, command: Command, cue: Int) -> Bool {
  @cue == cue and @command == Command { ..command, wait: @command.wait }
}

spec fn Booking.is_from(self, drafts: [Draft], cues: [Cue]) -> Bool {
  @cue < min(cues.size, drafts.size)
    and @end <= cues[@cue].at
    and @end + @command.wait == drafts[@cue].origin
    and any command in drafts[@cue].commands { @is_copy_of(command, @cue) }
}

spec fn is_booked(command: Command, cue: Int, bookings: [Booking]) -> Bool {
  any booking in bookings { booking.is_copy_of(command, cue) }
}

pub spec fn are_bookings_of(bookings: [Booking], drafts: [Draft], cues: [Cue]) -> Bool {
  (every booking in bookings { booking.is_from(drafts, cues) }) and every cue, each in drafts {
    every command in each.commands { is_booked(command, cue, bookings) }
  }
}

spec fn is_booked_or_open(
  unopened: Int,
  drafts: [Draft],
  bookings: [Booking],
  open: [(Size, Int)],
) -> Bool {
  every cue, each in drafts {
    every at, command in each.commands {
      cue < unopened
        or is_booked(command, cue, bookings)
        or any entry in open { entry.0 == cue and entry.1 > at }
    }
  }
}

// Each booking is just long enough for its packet, and they're one after another.
pub spec fn are_in_turn(bookings: [Booking], baud: Baud) -> Bool {
  every later, booking in bookings {
    booking.end == booking.start + air.time_for(booking.command.size(), baud)
      and every earlier in 0..later { bookings[earlier].end <= booking.start }
  }
}

spec fn is_booked_back_to(end: Int, bookings: [Booking], baud: Baud) -> Bool {
  every at, booking in bookings {
    end <= booking.start
      and booking.end == booking.start + air.time_for(booking.command.size(), baud)
      and every later in 0..at { booking.end <= bookings[later].start }
  }
}
