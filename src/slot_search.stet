// Finds a way to share the slots among cues. Each takes one that none of its rivals has, and when
// there's none, the search goes back to the latest cue whose choice is to blame.
import bitset { BitSet }
import ./packet { Slot, slot_count }

// The search never got past this cue.
pub data Stuck { at: Size }

// This is coloring a graph, which has no quick way, so it gives up after this much repeated work.
const max_retries = 20_000_000

// A cue's rivals are the earlier cues that it can't share a slot with.
pub fn choose(rivals: [List<Size>], retries: Int = max_retries) -> List<Slot> {
  claim if succeeds { result.size == rivals.size and keeps_apart(result, rivals) }

  var chosen = List<Slot>()
  Way(List.filled(rivals.size, 0), rivals).search(edit chosen, rivals, rivals.size, retries)
  chosen
}

// A slot for each cue, which a search keeps to where it can.
pub type Way {
  slots: List<Slot>,
  reaches: List<Size>,  // For each cue, the last that has it for a rival is just before this.
}

pub fn Way.new(take slots: List<Slot>, rivals: [List<Size>]) -> Way {
  var reaches = List.filled(rivals.size, Size(0))
  for at, others in rivals {
    for rival in others { reaches[rival] = at + 1 }
  }

  Way { slots, reaches }
}

// Changes the way so that a cue has this slot, which none of its rivals has. Only later cues make
// room. Returns false, and changes nothing, if it finds no way for them to.
pub fn Way.give(edit self, cue: Size, slot: Slot, rivals: [List<Size>]) -> Bool {
  if @slots[cue] == slot { return true }
  var chosen = copy @slots[..cue]
  chosen.push(slot)
  @search(edit chosen, rivals, @reaches[cue], max_retries / rivals.size) catch Stuck(_) {
    return false
  }

  @slots[cue..chosen.size].copy_from(chosen[cue..])
  true
}

// Adds to the chosen slots until there are `least`, and the way's own will do for the rest.
fn Way.search(self, edit chosen: List<Slot>, rivals: [List<Size>], least: Size, retries: Int) {
  claim if succeeds and keeps_apart(old chosen, rivals) {
    chosen.size >= least and keeps_apart(chosen, rivals)
  }

  given = chosen.size
  var needed = least, tried = 0, furthest = given, retried = 0

  // For each added cue, the earlier ones whose choices have ruled out the slots that it has tried.
  var blamed: List<BitSet> = [BitSet()]
  while chosen.size < needed {
    at = chosen.size
    if at < furthest { retried += 1 + rivals[at].size } else { furthest = at }
    holders = holders_among(rivals[at], chosen)
    if free_slot(holders, @slots[at], tried) is some(slot) {
      if slot != @slots[at] { needed = max(needed, @reaches[at]) }
      chosen.push(slot)
      blamed.push(BitSet())
      tried = 0
      continue
    }

    var causes = blamed.pop() else panic("each cue has a set")
    for holder in holders {
      if holder is some(rival) and rival >= given { causes.add(rival - given) }
    }

    culprit = causes.last() else fail Stuck { at: furthest }
    if retried > retries { fail Stuck { at: furthest } }
    causes.remove(culprit)
    blamed.truncate(culprit + 1)
    blamed[culprit].add_all(causes)
    tried = (chosen[given + culprit] - @slots[given + culprit]).floor_mod(slot_count) + 1
    chosen.truncate(given + culprit)
  }
}

pub spec fn keeps_apart(chosen: [Slot], rivals: [List<Size>]) -> Bool {
  chosen.size <= rivals.size and every later, slot in chosen {
    every earlier in 0..later { not (rivals[later].has(earlier) and chosen[earlier] == slot) }
  }
}

// Returns the first of the rivals that has each slot.
pub fn holders_among(rivals: [Size], chosen: [Slot]) -> [Size?; slot_count] {
  claim every rival in rivals { rival < chosen.size and result[chosen[rival]] is not none }

  var holders: [Size?; slot_count] = [none; slot_count]
  for rival in rivals {
    if holders[chosen[rival]] is none { holders[chosen[rival]] = rival }
  }

  holders
}

// Goes around the slots from `first`, and passes over those that have been tried.
fn free_slot(holders: [Size?; slot_count], first: Slot, tried: Int) -> Slot? {
  claim if result is some(slot) { holders[slot] is none }

  for step in tried..slot_count {
    slot = Slot((first + step) % slot_count)
    if holders[slot] is none { return slot }
  }

  none
}
