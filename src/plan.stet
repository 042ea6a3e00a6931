// The light that a show asks of each seat. It's worked out from the cues alone, and has its own
// way to find a fade's level, since it's there to judge the bands.
import ./bands { Level, Light, Strength, lanes, levels_of }
import ./beat { Offset }
import ./packet { CueNumber }
import ./show { Cue }
import ./survey { Survey }

// What a cue asks of a seat: how long after the cue it starts, above 12 bits of color. The slowest
// wave crosses the grid in 370 seconds, so that fits, and leaves this value spare.
const color_bits = 12
const unlit = u32.max_value()

// The longest beat takes 30,000 seconds, so these have room for it and its wave.
pub type Millis = i32 where -(1 << 25) <= it <= 1 << 25
type Since = Millis where it >= 0

// A level rises with the time since the start, and falls with the time that's left. These slopes
// are in levels for each millisecond.
pub type Fade { pub readonly length: Millis, rise: F32, lift: F32, fall: F32 }

// A cue's beat, as `beat.since_pulse` takes it.
data Rhythm { tempo: u16, last: Offset }

// A cue that's starting.
pub type Scene {
  pub readonly number: CueNumber,
  at: Int,
  fade: Fade,
  rhythm: Rhythm,
  asks: List<u32>,  // for each group, and then for the seats that no beam reaches
}

pub fn Scene.new(cue: Cue, number: CueNumber, found: Survey) -> Scene {
  var asks = List.filled(found.groups.size + 1, unlit)
  for target in cue.layout(found).targets {
    asks[target.group] = u32(((target.start - cue.at) << color_bits) + target.color)
  }

  rhythm = Rhythm { tempo: cue.beat?.tempo else 0, last: beat.last_offset(cue.beat) }
  Scene { number, at: cue.at, fade: Fade.of(cue.envelope), rhythm, asks }
}

// A level that isn't whole is at least 1/12,000 short of the next, and F32s are off by less than
// half of that. So with this added, each rounds down to what whole numbers would give.
const nudge: F32 = 1.0 / 24_000.0

pub fn Fade.of(envelope: packet.Envelope) -> Fade {
  (rise, fall) = (packet.span_ms(envelope.rise), packet.span_ms(envelope.fall))
  Fade {
    length: i32(envelope.ms()),
    rise: 255.0 / F32(max(rise, 1)),
    lift: if rise == 0 { 255.0 } else { nudge },
    fall: 255.0 / F32(max(fall, 1)),
  }
}

pub inline fn Fade.level(self, elapsed: Millis) -> u8 {
  up = F32(elapsed) * @rise + @lift
  down = F32(@length - elapsed) * @fall + nudge
  u8((if up < down { up } else { down }).to_int_clamped(0, 255))
}

// What a cue asks of one block's seats. They're all dark before `start`, and from `end` on.
pub type Layer {
  start: Int,
  pub readonly end: Int,
  at: Int,
  fade: Fade,
  rhythm: Rhythm,
  asks: [u32; lanes],
}

// Returns the layer for seats in these groups, and which of them it lights, unless it lights none.
pub inline fn Scene.layer_for(self, groups: [u16; lanes]) -> (Layer, u64)? {
  var asks = [u32(0); lanes], lit = u64(0), first = unlit, last = u32(0)
  for lane in 0..lanes { asks[lane] = @asks[groups[lane]] }
  for lane in 0..lanes {
    lit |= if asks[lane] != unlit { u64(1) << lane } else { 0 }
  }

  if lit == 0 { return none }
  for lane in 0..lanes { first = min(first, asks[lane]) }
  for lane in 0..lanes {
    asks[lane] = if asks[lane] == unlit { 0 } else { asks[lane] }
  }

  for lane in 0..lanes { last = max(last, asks[lane]) }
  (start, end) =
    (@at + (first >> color_bits), @at + (last >> color_bits) + @rhythm.last + @fade.length)
  (Layer { start, end, at: @at, fade: @fade, rhythm: @rhythm, asks }, lit)
}

pub inline fn Layer.has(self, now: Int) -> Bool { (@start <= now) & (now < @end) }

// Section.play only gets the widest vectors if beats and plain cues share the last loop here.
inline fn Layer.levels(self, now: Int) -> [Level; lanes] {
  since = Since(now - @at)
  var elapsed = [Millis(0); lanes], levels = [Level(0); lanes]
  for lane in 0..lanes { elapsed[lane] = since - i32(@asks[lane] >> color_bits) }
  if @rhythm.last > 0 {
    for lane in 0..lanes {
      elapsed[lane] = beat.since_pulse(elapsed[lane], @rhythm.tempo, @rhythm.last)
    }
  }

  for lane in 0..lanes { levels[lane] = @fade.level(elapsed[lane]) }
  levels
}

// Where cues overlap, a seat has the brightest red, green and blue among them.
pub inline fn light_of(layers: [Layer], now: Int) -> Light {
  var red = [Strength(0); lanes], green = [Strength(0); lanes], blue = [Strength(0); lanes]
  for layer in layers {
    if not layer.has(now) { continue }
    levels = layer.levels(now)
    var colors = [u16(0); lanes]
    for lane in 0..lanes { colors[lane] = u16.wrap(layer.asks[lane]) }
    for lane in 0..lanes {
      red[lane] = max(red[lane], ((colors[lane] >> 8) & 15) * levels[lane])
      green[lane] = max(green[lane], ((colors[lane] >> 4) & 15) * levels[lane])
      blue[lane] = max(blue[lane], (colors[lane] & 15) * levels[lane])
    }
  }

  Light { red: levels_of(red), green: levels_of(green), blue: levels_of(blue) }
}
