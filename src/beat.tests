test "each pulse is rounded by itself, and half a millisecond goes up" {
  beat = Beat { tempo: 12_800, count: 7 }
  expect List.filled_by(7, pulse => beat.offset(pulse)) == [0, 469, 938, 1406, 1875, 2344, 2813]
  expect last_offset(Beat { tempo: 2000, count: 10_000 }) == 29_997_000 and last_offset(none) == 0
}

test "the time since a pulse starts again at each one, and not after the last" (beat: Beat) {
  last = last_offset(beat)
  expect since_pulse(-1, beat.tempo, last) == -1
  expect since_pulse(last + 5000, beat.tempo, last) == 5000
  for pulse in 1..Int(beat.count) {
    (before, start) = (beat.offset(pulse - 1), beat.offset(pulse))
    expect since_pulse(start - 1, beat.tempo, last) == start - 1 - before
    expect since_pulse(start, beat.tempo, last) == 0
  }
}
