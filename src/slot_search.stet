// Shares the slots among cues. Each takes the first that none of its rivals has, and when there's
// none, the search goes back to the latest cue whose choice is to blame.
import bitset { BitSet }
import ./packet { Slot, slot_count }

// The search never got past this cue.
pub data Stuck { at: Size }

// This is coloring a graph, which has no quick way, so it gives up after this much repeated work.
const max_retries = 20_000_000

// A cue's rivals are the earlier cues that it can't share a slot with.
pub fn choose(rivals: [List<Size>], retries: Int = max_retries) -> List<Slot> {
  claim if succeeds { result.size == rivals.size and keeps_apart(result, rivals) }

  var chosen = List<Slot>(), first_untried = 0, furthest: Size = 0, retried = 0

  // For each cue, the earlier ones whose choices have ruled out the slots that it has tried.
  var blamed = List.filled(rivals.size, BitSet())
  while chosen.size < rivals.size {
    at = chosen.size
    if at < furthest { retried += 1 + rivals[at].size } else { furthest = at }
    holders = holders_among(rivals[at], chosen)
    if free_slot(holders, first_untried) is some(slot) {
      chosen.push(slot)
      first_untried = 0
      continue
    }

    for holder in holders {
      if holder is some(rival) { blamed[at].add(rival) }
    }

    culprit = blamed[at].last() else fail Stuck { at: furthest }
    if retried > retries { fail Stuck { at: furthest } }
    blamed[at].remove(culprit)
    blamed[culprit].add_all(blamed[at])
    for edit forgotten in blamed[culprit + 1..at + 1] { forgotten.clear() }
    first_untried = chosen[culprit] + 1
    chosen.truncate(culprit)
  }

  chosen
}

pub spec fn keeps_apart(chosen: [Slot], rivals: [List<Size>]) -> Bool {
  chosen.size <= rivals.size and every later, slot in chosen {
    every earlier in 0..later { not (rivals[later].has(earlier) and chosen[earlier] == slot) }
  }
}

// Returns the first of the rivals that has each slot.
fn holders_among(rivals: [Size], chosen: [Slot]) -> [Size?; slot_count] {
  claim every rival in rivals { rival < chosen.size and result[chosen[rival]] is not none }

  var holders: [Size?; slot_count] = [none; slot_count]
  for rival in rivals {
    if holders[chosen[rival]] is none { holders[chosen[rival]] = rival }
  }

  holders
}

fn free_slot(holders: [Size?; slot_count], from: Int) -> Slot? {
  claim if result is some(slot) { holders[slot] is none }

  for slot in from..slot_count {
    if holders[slot] is none { return Slot(slot) }
  }

  none
}
