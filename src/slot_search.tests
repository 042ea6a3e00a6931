import random

// Tries every slot for every cue.
fn can_finish(edit chosen: List<Int>, rivals: [List<Size>]) -> Bool {
  others = rivals.get(chosen.size) else return true
  for slot in 0..slot_count {
    if others.any(rival => chosen[rival] == slot) { continue }
    chosen.push(slot)
    if can_finish(edit chosen, rivals) { return true }
    _ = chosen.pop()
  }

  false
}

test "slots are found just when there's a way to share them" (seed: u64) {
  var rng = random.new(seed), rivals = List<List<Size>>(), tried = List<Int>()
  for later in 0..rng.below(13) {
    rivals.push(List.filled_by(later, earlier => Size(earlier)).filter(_ => rng.chance(0.6)))
  }

  if can_finish(edit tried, rivals) {
    expect choose(rivals).map(slot => Int(slot)) == tried
  } else {
    expect choose(rivals) fails Stuck { .. }
  }
}

test "a search that runs out of retries names the cue that it couldn't get past" {
  rivals: List<List<Size>> = [[], [0], [], [2], [2, 3], [2, 3, 4], [0, 1, 4, 5], []]
  expect choose(rivals) == [0, 1, 0, 2, 1, 3, 2, 0]
  expect choose(rivals, retries: 1) fails Stuck { at: 6 }
}
