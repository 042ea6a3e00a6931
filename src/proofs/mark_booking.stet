// Where a booked mark has to be, and what it has to say.
part of mark_booking

// The marks are one after another, and each has air of its own from the show's start on.
pub spec fn fit_between(time_marks: [MarkBooking], bookings: [Booking], baud: Baud) -> Bool {
  every later, each in time_marks {
    each.start >= 0
      and each.end == each.start + air.time_for(packet.mark_size, baud)
      and (every earlier in 0..later { time_marks[earlier].end <= each.start })
      and every booking in bookings { booking.end <= each.start or each.end <= booking.start }
  }
}

pub spec fn MarkBooking.is_from(self, drafts: [Draft], slots: [Slot], cues: [Cue]) -> Bool {
  cue = Int(@mark.cue) - 1
  cue < min(cues.size, min(drafts.size, slots.size))
    and cues[cue].beat is not none
    and cues[cue].at < @end
    and @end - @mark.elapsed == drafts[cue].origin
    and @mark.slot == slots[cue]
}
