// A show's frames, and which of them are played.

pub const frame_ms = 40

// The first frame is at the show's start, and the last is the first that's at or after its end.
pub fn frame_count_for(length: Int) -> Size { length.ceil_div(frame_ms) + 1 }

// The frames that are played, from `first` until just before `end`. A part may be the whole show.
pub data Part { first: Size, end: Size }

// Returns the show's frames that are at or after `from` and before `to`, unless there are none.
// Those times are in milliseconds.
pub fn Part.between(from: Size, to: Size?, frame_count: Size) -> Part? {
  claim every frame: Int {
    is_asked_for = 0 <= frame < frame_count
      and from <= 40 * frame
      and (if to is some(time) { 40 * frame < time })
    is_asked_for == (result is some(it) and it.has(frame))
  }

  claim if result is some(it) { it.first < it.end }

  first = from.ceil_div(frame_ms)
  end = if to is some(time) { min(time.ceil_div(frame_ms), frame_count) } else { frame_count }
  if first < end { Part { first, end } } else { none }
}

pub fn Part.has(self, frame: Int) -> Bool { @first <= frame < @end }
