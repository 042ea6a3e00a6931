// Gives each copy of each command its place on the air. Times are the show's.
part proofs/air_booking

import ./air { Baud, Link }
import ./drafting { Draft }
import ./packet { Command, Wait }
import ./show { Cue }

// One copy of a command, with its place on the air.
pub data Booking { cue: Size, command: Command, start: Int, end: Int }

// Which cue goes next to its start, when several want the air.
pub type Priority =
  // A large picture's packets flow around the cues before it, which then wait very little.
  | earliest
  // The one with the fewest packets left, so that the fewest cues hold a slot while they wait.
  | shortest

// Fills the air from the end of the show back, so that every copy ends by the time that its cue
// starts, and as late as it can: a band's clock drifts while it waits. Each copy has its own wait,
// so it makes no difference which one a band hears.
pub fn book(cues: [Cue], drafts: [Draft], link: Link, priority: Priority) -> List<Booking> {
  require drafts.size == cues.size
  claim if succeeds { are_bookings_of(result, drafts, cues) }
  claim if succeeds { are_in_turn(result, link.baud) }

  var bookings = List<Booking>(), end = Int.max_value()
  var unopened = cues.size
  var open = List<(Size, Int)>()  // a cue and how many of its packets are left, with the next last
  while unopened > 0 or not open.is_empty() {
    invariant is_booked_back_to(end, bookings, link.baud)

    // No command is dropped: one that isn't booked yet is among its cue's packets that are left.
    invariant is_booked_or_open(unopened, drafts, bookings, open)

    if open.is_empty() { end = min(end, cues[unopened - 1].at) }
    while unopened > 0 and cues[unopened - 1].at >= end {
      invariant every (cue, _) in open { cue < cues.size and end <= cues[cue].at }
      invariant is_booked_or_open(unopened, drafts, bookings, open)

      unopened -= 1
      packets = drafts[unopened].commands.size * link.copies
      place = match priority {
        :earliest => open.size
        :shortest => open.partition_point(((_, left)) => left >= packets)
      }

      open.insert(place, (unopened, packets))
    }

    (cue, left) = open.pop() else panic("a cue was just opened")
    if left > 1 { open.push((cue, left - 1)) }
    Draft { commands, origin, .. } = drafts[cue]
    wait = Wait.of(origin - end) else fail cues[cue].refusal(
      "its packets or its wave would have to set off more than two hours ahead"
    )

    command = Command { ..commands[(left - 1) % commands.size], wait }
    start = end - air.time_for(packet.encode(:command(command)).size, link.baud)
    bookings.push(Booking { cue, command, start, end })
    end = start
  }

  bookings.reverse()
  bookings
}
