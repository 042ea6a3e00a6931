// Gives each cue the slot that has been idle longest in its bands, since a band with a slow clock
// may still be playing what's in the others.
import ./packet { Slot, slot_count }
import ./show { Cue, Target }
import ./slot_search { Stuck, Way, holders_among, keeps_apart }
import ./survey { Survey }
import ./target_queue { TargetQueue }

// When each slot's last effect ends in one group.
type Ends = [Int; slot_count]
const never_used = Int.min_value()

// `turns` has the cues in the order of their first packets, as do `rivals` and the result. Given a
// way, a cue passes over a slot that would leave a later cue with none. Without one, that fails.
pub fn choose(
  turns: [Size],
  cues: [Cue],
  found: Survey,
  rivals: [List<Size>],
  take way: Way?,
) -> List<Slot> {
  require turns.size == rivals.size
  claim if succeeds { result.size == rivals.size and keeps_apart(result, rivals) }

  var chosen = List<Slot>(), queue = TargetQueue()
  var ends: List<Ends> = List.filled(found.groups.size, [never_used; slot_count])
  for turn, cue in turns {
    targets = queue.pop(turns, cues, found)
    holders = holders_among(rivals[turn], chosen)
    var taken: Slot? = none
    for slot in idlest_first(targets, ends) {
      if holders[slot] is not none { continue }
      if edit way is some(ahead) and not ahead.give(turn, slot, rivals) { continue }
      taken = slot
      break
    }

    slot = taken else fail Stuck { at: turn }
    length = cues[cue].length()
    for target in targets { ends[target.group][slot] = target.start + length }
    chosen.push(slot)
  }

  chosen
}

// Orders the slots by when their last effects end in these targets' groups. The lowest wins a tie.
fn idlest_first(targets: [Target], ends: [Ends]) -> List<Slot> {
  var last: Ends = [never_used; slot_count]
  for target in targets {
    for slot in 0..slot_count { last[slot] = max(last[slot], ends[target.group][slot]) }
  }

  List.filled_by(slot_count, slot => Slot(slot)).sorted_by(slot => last[slot])
}
