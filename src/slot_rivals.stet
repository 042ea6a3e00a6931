// Finds which cues can't share a slot, because one is still playing in some band when the other's
// first packet arrives. It refuses a show in which a band needs a fifth slot.
part proofs/slot_rivals

import bitset { BitSet }
import ./air_booking { Booking }
import ./packet { slot_count }
import ./show { Cue, Target }
import ./survey { Survey }
import ./target_queue { TargetQueue }

// A cue has a slot in some group until this time. `turn` is an index into the first bookings.
data Hold { turn: Size, end: Int }

// All of a group's slots are taken.
data Full { held: List<Hold> }

// Returns, for each of these bookings, the earlier ones whose cues aren't over in all its groups.
pub fn rivals_of(firsts: [Booking], cues: [Cue], found: Survey) -> List<List<Size>> {
  proved require are_in_order(firsts, cues)
  claim if succeeds {
    result.size == firsts.size and are_rivals(result, firsts, cues, found)
  }

  turns = firsts.map(each => each.cue)
  var rivals = List<List<Size>>(), queue = TargetQueue()
  var holds = List.filled(found.groups.size, List<Hold>())
  for turn, booking in firsts {
    invariant rivals.size == turn and are_rivals(rivals, firsts, cues, found)
    invariant every earlier in 0..turn {
      is_held(holds, earlier, cues[firsts[earlier].cue], firsts[turn - 1].end, found)
    }

    invariant queue.turn == turn and queue.is_of(turns, cues, found)

    (cue, targets) = (cues[booking.cue], queue.pop(turns, cues, found))
    others = occupy(edit holds, turn, targets, cue.length(), booking.end) catch full {
      holders = full.held.map(hold => firsts[hold.turn].cue).sorted_by(each => cues[each].place)
      fail cue.refusal(
        "none of the {slot_count} slots is free in some of its bands when its packets start, "
          + "{Duration.from_ms(cue.at - booking.start)} ahead of it: "
          + "they're held by {holders.map(each => cues[each].path()).join(", ")}"
      )
    }

    rivals.push(others.list())
  }

  rivals
}

// Holds a slot in each target's group, and lets go of the holds there that are over by `now`.
// Returns the turns of the others, or fails at the first group that has no slot to spare.
fn occupy(
  edit holds: [List<Hold>],
  turn: Size,
  targets: [Target],
  length: Int,
  now: Int,
) -> BitSet {
  claim keeps_holds(holds, old holds, now)
  claim if succeeds {
    every target in targets {
      is_occupied(target, holds, old holds, result, turn, length, now)
    }
  }

  var others = BitSet()
  for target in targets {
    edit held = holds[target.group]
    held.retain(hold => hold.end > now)
    if held.size >= slot_count { fail Full { held } }
    for hold in held { others.add(hold.turn) }
    held.push(Hold { turn, end: target.start + length })
  }

  others
}
