import random

fn stretches(pairs: [(Int, Int)]) -> List<Stretch> {
  pairs.map(((start, end)) => Stretch { start, end })
}

fn marked(beats: [(Int, Int)], busy: [(Int, Int)], length: Int = 4) -> List<(Int, Int)> {
  places_for(stretches(beats), stretches(busy), length).map(place => (Int(place.beat), place.start))
}

test "a beat gets a mark as it starts, and then one in each second until it's over" {
  expect marked([(500, 3000)], []) == [(0, 500), (0, 1496), (0, 2492)]
  expect marked([(0, 3), (86_400_000, 86_400_010)], []) == [(1, 86_400_000)]
  expect marked([], [(0, 10)]).is_empty()
}

test "a mark comes early if commands would make it late, and again as soon as they end" {
  expect marked([(0, 4000)], [(600, 2000), (2003, 3100)]) == [(0, 0), (0, 596), (0, 3100)]
}

// Three marks take 903 ms, so they only fit if no air is wasted between them.
test "beats take turns in slow air" {
  beats = [(0, 3100), (500, 3100), (1000, 3100)]
  expect marked(beats, [], 301).map(each => each.0) == [0, 0, 1, 0, 1, 2, 0, 1, 2]
}

// Any second of a beat that has no whole mark for it has no room for one either. Nor do the others
// crowd it out, since none of them gets two marks in that time.
test "a beat gets a mark in every second that has room for one" (seed: u64) {
  var rng = random.new(seed), beats = List<Stretch>(), busy = List<Stretch>(), now = -500
  length = [2, 4, 76, 301][rng.below(4)]
  for _ in 0..rng.between(1, 6) {
    start = rng.below(30) * 100
    beats.push(Stretch { start, end: start + rng.between(10, 4000) })
  }

  beats.sort_by_int(beat => beat.start)
  while now < 7000 {
    start = now + rng.below([1, 2 * length, 2000][rng.below(3)])
    now = start + rng.between(1, [20, 1200][rng.below(2)])
    busy.push(Stretch { start, end: now })
  }

  places = places_for(beats, busy, length)
  taken = (busy + places.map(each => Stretch { start: each.start, end: each.end })).sorted_by(
    each => each.start
  )
  gaps = List.filled_by(taken.size + 1, at => Stretch {
    start: taken.get(at - 1)?.end else -500,
    end: taken.get(at)?.start else max(now, 8000),
  })

  expect gaps.all(gap => gap.start <= gap.end)
  for index, beat in beats {
    own = places.filter(place => place.beat == index)
    expect own.all(place => beat.start <= place.start and place.end <= beat.end)

    // A second that's missed starts with the beat, or just after one of its marks does.
    for from in [beat.start] + own.map(place => place.start + 1) {
      until = own.first_where(place => place.start >= from)?.end else beat.end + 1
      if until <= from + 1000 { continue }
      expect gaps.all(gap => min(gap.end, until - 1) - max(gap.start, from) < length)
      others = places.filter(place => from <= place.start and place.end < until)
      expect Set.of(others.map(place => place.beat)).size == others.size
    }
  }
}
