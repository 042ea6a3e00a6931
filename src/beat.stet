// When a beat's pulses start. The show and the bands both count them this way.
must not panic

const min_tempo = 2000

// Hundredths of a beat in each minute.
pub type Tempo = u16 where min_tempo <= it <= 60_000
pub type Count = u16 where 1 <= it <= 10_000

pub data Beat { tempo: Tempo, count: Count }

// A tempo is the number of pulses in this many milliseconds.
const cycle = 100 * 60_000

// How many milliseconds after a beat's first pulse another starts.
pub const max_offset = 30_000_000
pub type Offset = i32 where 0 <= it <= max_offset

// Pulse k starts k * 60,000 / bpm ms after the first, to the nearest, and a half goes up.
pub spec fn is_offset_of(pulse: Int, tempo: Int, offset: Int) -> Bool {
  (2 * offset - 1) * tempo <= 2 * pulse * 6_000_000 < (2 * offset + 1) * tempo
}

// Pulses count from 0. Each is rounded by itself, so that the errors don't add up.
pub fn Beat.offset(self, pulse: Int) -> Offset {
  require 0 <= pulse < @count
  claim is_offset_of(pulse, @tempo, result)

  Offset((2 * pulse * cycle + @tempo) / (2 * Int(@tempo)))
}

// Returns how many pulses start before `position` ms after the first.
pub fn Beat.pulses_before(self, position: Int) -> Size {
  claim result <= @count
  claim every pulse in 0..Int(@count) { (pulse < result) == (@offset(pulse) < position) }

  if position <= 0 { return 0 }
  if position > max_offset { return @count }
  min(((2 * position - 1) * @tempo).ceil_div(2 * cycle), Int(@count))
}

// Whether each pulse can be this long, and be over by the time that the next starts.
pub fn Beat.has_room_for(self, ms: Int) -> Bool { ms <= cycle / Int(@tempo) }

// A cue without a beat has one pulse.
pub fn last_offset(beat: Beat?) -> Offset {
  if beat is some(it) { it.offset(it.count - 1) } else { 0 }
}

// Returns how long ago the latest pulse started, `position` ms after the first did. That's negative
// before the first, and keeps growing after the one at `last`. A cue without a beat has a tempo
// of 0.
pub inline fn since_pulse(position: i32, tempo: u16, last: Offset) -> i32 {
  if position < 0 or tempo < min_tempo { return position }
  if position >= last { return position - last }

  // Each millisecond adds the tempo to `progress`, which wraps around just as a pulse starts. Whole
  // seconds are taken apart so that it's worked out in 32 bits.
  (seconds, ms, step) = (u32(position) / 1000, u32(position) % 1000, u32(tempo))
  progress = (seconds * step % (cycle / 1000) * 1000 + ms * step + (step - 1) / 2) % cycle
  quotient(i32(progress), tempo)
}

// Vectors can't divide integers. An F32's quotient is at most 1 off.
inline fn quotient(progress: i32, tempo: u16) -> i32 {
  proved require 0 <= progress < cycle and tempo >= min_tempo
  claim result == progress / Int(tempo)

  ratio = F32(progress) / F32(tempo)
  near = i32(ratio.to_int_clamped(0, cycle / min_tempo))
  prove (Int(near) - 1) * tempo <= progress < (Int(near) + 2) * tempo
  left = progress - near * i32(tempo)
  near + i32(left >= i32(tempo)) - i32(left < 0)
}

// From a pulse's start until the next one's, the time counts from that pulse. After the last, it
// never starts again.
pub proof fn counts_each_pulse_once(beat: Beat, pulse: Size, position: i32) {
  require pulse < beat.count, beat.offset(pulse) <= position
  require pulse == beat.count - 1 or position < beat.offset(pulse + 1)
  claim since_pulse(position, beat.tempo, last_offset(beat)) == position - beat.offset(pulse)
}
