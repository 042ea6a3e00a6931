// Gives a show's commands their places on the air, and its cues their slots. That may take several
// attempts, which are all listed here, along with whose refusal the user gets.
part proofs/arrangement

import ./air { Baud, Link }
import ./air_booking { Booking, Priority, are_bookings_of, are_in_turn }
import ./drafting { Draft }
import ./idle_slots
import ./packet { Slot, slot_count }
import ./show { BadShow, Cue }
import ./slot_rivals { are_in_order, is_over_by }
import ./slot_search { Stuck, Way }
import ./survey { Survey }

// How an attempt chooses the slots. Either way, a cue takes its longest idle slot where it can.
type Choice =
  // A search has to find some way to share the slots first. If the longest idle ones then leave a
  // cue with none, they're chosen again, looking ahead along that way.
  | searched
  // The longest idle slots have to do by themselves.
  | unsearched

// The attempts, in the order that they're made. The first that works is kept.
//
// The search may give up on a crowded show that the longest idle slots happen to suit. Those are
// tried alone only at the end, so that they never move the packets of a show that it accepts.
table Attempt | priority: Priority | choice: Choice {
  first       | :earliest          | :searched
  second      | :shortest          | :searched
  third       | :earliest          | :unsearched
  fourth      | :shortest          | :unsearched
}

// If they all fail, the user gets this one's refusal.
const reported = Attempt.second

// Returns the bookings, and a slot for each cue.
pub fn arrange(
  cues: [Cue],
  drafts: [Draft],
  link: Link,
  found: Survey,
) -> (List<Booking>, List<Slot>) {
  require drafts.size == cues.size
  claim if succeeds {
    is_arrangement(result.0, result.1, cues, drafts, link.baud, found)
  }

  var refusals = List<BadShow>()
  for attempt in Attempt.all {
    return attempt.make(cues, drafts, link, found) catch BadShow(why) {
      refusals.push(why)
      continue
    }
  }

  fail refusals[Int(reported)]
}

fn Attempt.make(
  self,
  cues: [Cue],
  drafts: [Draft],
  link: Link,
  found: Survey,
) -> (List<Booking>, List<Slot>) {
  require drafts.size == cues.size
  claim if succeeds {
    is_arrangement(result.0, result.1, cues, drafts, link.baud, found)
  }

  bookings = air_booking.book(cues, drafts, link, @priority)

  // The cues take their slots in the order of their first packets.
  firsts = first_of_each(bookings, cues.size)
  turns = firsts.map(first => first.cue)
  rivals = slot_rivals.rivals_of(firsts, cues, found)
  chosen = @choice.slots_in_turn(turns, rivals, cues, found) catch Stuck(stuck) {
    fail cues[turns[stuck.at]].refusal(
      "none of the {slot_count} slots could be kept free in all its bands, though each band has one"
    )
  }

  slots = by_cue(chosen, firsts, cues.size)
  proof first_packets_decide(bookings, firsts, chosen, slots, cues, found)
  (bookings, slots)
}

// Returns a slot for each turn, which none of its rivals has.
fn Choice.slots_in_turn(
  self,
  turns: [Size],
  rivals: [List<Size>],
  cues: [Cue],
  found: Survey,
) -> List<Slot> {
  require turns.size == rivals.size
  claim if succeeds {
    result.size == rivals.size and slot_search.keeps_apart(result, rivals)
  }

  match self {
    :searched => {
      possible = slot_search.choose(rivals)

      // Looking ahead may give up on a slot that would do, so it's only for a show that needs it.
      idle_slots.choose(turns, cues, found, rivals, none) catch Stuck(_) {
        idle_slots.choose(turns, cues, found, rivals, Way(possible, rivals))
      }
    }
    :unsearched => idle_slots.choose(turns, cues, found, rivals, none)
  }
}

// Returns each cue's first booking.
fn first_of_each(bookings: [Booking], cue_count: Size) -> List<Booking> {
  proved require every later, booking in bookings {
    every earlier in 0..later { bookings[earlier].end <= booking.end }
  }

  claim are_firsts_of(result, bookings)

  var firsts = List<Booking>(), is_booked = List.filled(cue_count, false)
  for booking in bookings {
    invariant every cue, has_first in is_booked {
      has_first == any first in firsts { first.cue == cue }
    }

    if not replace(edit is_booked[booking.cue], true) { firsts.push(booking) }
  }

  firsts
}

// Takes a slot for each of the first bookings, and returns them in the order of the cues.
fn by_cue(chosen: [Slot], firsts: [Booking], cue_count: Size) -> List<Slot> {
  proved require chosen.size == firsts.size and firsts.all_distinct(first => first.cue)
  claim result.size == cue_count
  claim every turn, first in firsts { first.cue < cue_count and result[first.cue] == chosen[turn] }

  var slots: List<Slot?> = List.filled(cue_count, none)
  for turn, first in firsts { slots[first.cue] = chosen[turn] }

  slots.map(slot => slot else panic("every cue has a packet"))
}
