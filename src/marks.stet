// Finds room for the beats' time marks in the air that the commands leave free.
//
// The marks go out in rounds, with one for each beat that's playing. The air only rests between
// rounds, and only for as long as the whole next round can still be in time.

// From the start of a beat's mark to the end of its next, if the air has room.
const most_apart = 1000

// From `start` until just before `end`, in the show's milliseconds.
pub data Stretch { start: Int, end: Int }

// A mark's place on the air. `beat` is an index into the beats.
pub data Place { beat: Size, start: Int, end: Int }

pub spec fn are_in_turn(busy: [Stretch]) -> Bool {
  every later, each in busy {
    each.start <= each.end and every earlier in 0..later { busy[earlier].end <= each.start }
  }
}

// The places are one after another, and none of them is in a busy stretch.
pub spec fn are_free(places: [Place], busy: [Stretch], length: Int) -> Bool {
  every later, place in places {
    place.start >= 0
      and place.end == place.start + length
      and (every earlier in 0..later { places[earlier].end <= place.start })
      and every each in busy { each.end <= place.start or place.end <= each.start }
  }
}

pub spec fn Place.is_during(self, beats: [Stretch]) -> Bool {
  beats.get(@beat) is some(beat) and beat.start <= @start and @end <= beat.end
}

// A beat that's in line for a mark, which should be over by `due`.
data Waiting { beat: Size, due: Int }

// Returns the places for marks that each take `length`. The beats come in the order that they
// start.
pub fn places_for(beats: [Stretch], busy: [Stretch], length: Int) -> List<Place> {
  require length > 0
  proved require are_in_turn(busy)
  claim are_free(result, busy, length)
  claim every place in result { place.is_during(beats) }

  var places = List<Place>(), line = Deque<Waiting>()
  var now = 0, started: Size = 0, passed: Size = 0
  var left_in_round = 0
  while started < beats.size or not line.is_empty() {
    invariant now >= 0 and passed <= busy.size and started <= beats.size
    invariant every at in 0..passed { busy[at].end <= now }
    invariant every each in line { each.beat < beats.size and beats[each.beat].start <= now }
    invariant every place in places { place.end <= now and place.is_during(beats) }

    if left_in_round == 0 {
      var next_round = beats.get(started)?.start else Int.max_value()
      if line.first() is some(first) {
        next_round = min(next_round, latest_start(line.size, length, first.due, busy[passed..]))
      }

      (now, left_in_round) = (max(now, next_round), line.size)
    }

    while busy.get(passed) is some(next) and next.start < now + length {
      now = max(now, next.end)
      passed += 1
    }

    // A band may have waited long for its beat to start, so its first mark isn't put off.
    while beats.get(started) is some(beat) and beat.start <= now {
      line.push_back(Waiting { beat: started, due: beat.start + most_apart })
      left_in_round = line.size
      started += 1
    }

    Waiting { beat, .. } = line.pop_front() else panic("a round has a beat")
    left_in_round -= 1
    if now + length > beats[beat].end { continue }
    places.push(Place { beat, start: now, end: now + length })
    line.push_back(Waiting { beat, due: now + most_apart })
    now += length
  }

  places
}

// Returns the latest that this many marks can set off, and all be over by `due`.
fn latest_start(count: Size, length: Int, due: Int, busy: [Stretch]) -> Int {
  var end = due, ahead = busy.partition_point(each => each.start < due)
  for _ in 0..count {
    while ahead > 0 and busy[ahead - 1].end > end - length {
      ahead -= 1
      end = min(end, busy[ahead].start)
    }

    end -= length
  }

  end
}
