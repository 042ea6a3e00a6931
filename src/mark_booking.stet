// Makes the beats' time marks, for the places that `marks` finds between the commands.
part proofs/mark_booking

import ./air { Baud }
import ./air_booking { Booking, are_in_turn }
import ./drafting { Draft }
import ./marks { Stretch }
import ./packet { Elapsed, Mark, Slot }
import ./show { Cue }

// A time mark, with its place on the air.
pub data MarkBooking { mark: Mark, start: Int, end: Int }

// The commands have their places by now, so a mark can't move one, and there's no way to fail.
pub fn book(
  cues: [Cue],
  drafts: [Draft],
  bookings: [Booking],
  slots: [Slot],
  baud: Baud,
) -> List<MarkBooking> {
  proved require are_in_turn(bookings, baud)
  claim fit_between(result, bookings, baud)
  claim every each in result { each.is_from(drafts, slots, cues) }

  var beat_cues = List<Size>()
  for index, cue in cues {
    if cue.beat is not none { beat_cues.push(index) }
  }

  beats = beat_cues.map(cue => Stretch { start: cues[cue].at, end: drafts[cue].end })
  busy = bookings.map(each => Stretch { start: each.start, end: each.end })
  marks.places_for(beats, busy, air.time_for(packet.mark_size, baud)).map(place => {
    cue = beat_cues[place.beat]
    elapsed = Elapsed(place.end - drafts[cue].origin)
    mark = Mark { slot: slots[cue], cue: drafting.cue_number(cue), elapsed }
    MarkBooking { mark, start: place.start, end: place.end }
  })
}
