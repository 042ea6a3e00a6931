// Hands out cues' targets to code that goes through the cues in turn. The cores work out a batch of
// them at a time, since a whole show's could fill the memory.
import parallel
import ./show { Cue, Target }
import ./survey { Survey }

const cues_per_batch = 16

// `ready` has the targets for the next few turns, from `turn` on.
pub type TargetQueue { pub readonly turn: Size, ready: List<List<Target>> }

// `turns` has an index into the cues for each turn.
pub spec fn TargetQueue.is_of(self, turns: [Size], cues: [Cue], found: Survey) -> Bool {
  every at, targets in @ready {
    turns.get(@turn + at) is some(index)
      and cues.get(index) is some(cue)
      and cue.has_targets(targets, found)
  }
}

pub fn TargetQueue.new() -> TargetQueue { TargetQueue { turn: 0, ready: [] } }

// Returns the targets of the cue whose turn it is.
pub fn TargetQueue.pop(edit self, turns: [Size], cues: [Cue], found: Survey) -> List<Target> {
  require @turn < turns.size
  proved require @is_of(turns, cues, found)
  claim @is_of(turns, cues, found) and @turn == old @turn + 1
  claim cues.get(turns[old @turn]) is some(cue) and cue.has_targets(result, found)

  if @ready.is_empty() {
    batch = turns[@turn..].first_items(cues_per_batch)
    @ready = parallel.map(batch, index => cues[index].layout(found).targets)
  }

  @turn += 1
  @ready.remove(0)
}
