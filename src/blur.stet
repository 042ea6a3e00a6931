// How far a faultless band of each seat's group is from what the show asks of the seat's own
// position, over the frames that are played. It's given neither the broadcast nor the faults, so no
// option can change it but those that choose the frames.
//
// A wave may take far longer over the seats than over their groups, so that any number of cues are
// on their way to a seat. It therefore works a seat at a time, and only on the frames that are lit.
import parallel
import ./beat { Beat }
import ./hall { Hall, Point }
import ./packet { Color }
import ./plan { Fade, Millis }
import ./show { Cue, Layout }
import ./survey { Group, Survey }
import ./timeline { Part, frame_ms }

const seats_per_piece = 1024

// A seat in reach. `group` is an index into the survey's.
data Place { seat: Size, group: Size, point: Point }

// Returns each seat's blur, as a share of its light, or none if it's out of reach.
pub fn of_seats(venue: Hall, found: Survey, cues: [Cue], played: Part) -> List<F64?> {
  var places = List<Place>()
  for index, group in found.groups {
    for seat in group.seats {
      places.push(Place { seat, group: index, point: venue.seats[seat].point() })
    }
  }

  timings = parallel
    .filled_by(cues.size, index => {
      if cues[index].at >= played.end * frame_ms { return none }
      timing = Timing(index, cues, found, places)
      if timing.latest_end < F64(played.first * frame_ms) { none } else { timing }
    })
    .filter_map(timing => timing)

  pieces = parallel.filled_by(places.size.ceil_div(seats_per_piece), piece => {
    measure(places.chunk_up_to(piece, seats_per_piece), found, cues, timings, played)
  })

  var blurs: List<F64?> = List.filled(venue.seats.size, none)
  for at, place in places {
    blurs[place.seat] = pieces[at / seats_per_piece][at % seats_per_piece]
  }

  blurs
}

// When a cue's wave sets off, so that the first group that it lights starts on time, and likewise
// the first seat.
data Timing {
  cue: Size,          // an index into the show's
  origin: Int,        // when a band would start if its wave had no delay
  least_travel: F64,  // among the seats that are lit
  latest_end: F64,    // It's over by now in every group and at every seat, to the nearest ms.
  fade: Fade,
}

fn Timing.new(index: Size, cues: [Cue], found: Survey, places: [Place]) -> Timing {
  require index < cues.size
  claim result.cue == index and result.origin == cues[index].origin(found)

  cue = cues[index]
  Layout { origin, targets } = cue.layout(found)
  var least_travel = F64.infinity(), most_travel = -F64.infinity()
  for place in places {
    travel = cue.travel_ms(place.point)
    if travel > most_travel { most_travel = travel }
    if travel < least_travel and cue.color_at(place.point) is not none { least_travel = travel }
  }

  last_group =
    targets.map(target => target.start).max() else panic("a cue that lights no group is refused")
  last_seat = F64(cue.at) + most_travel - least_travel
  latest_end = max(F64(last_group), last_seat) + F64(cue.length())
  Timing { cue: index, origin, least_travel, latest_end, fade: Fade.of(cue.envelope) }
}

// Half a millisecond goes up, even if the floats leave it a hair short.
const hair = 1e-6

fn Timing.start_at(self, point: Point, cue: Cue) -> Int {
  wait = (cue.travel_ms(point) - @least_travel + hair).round()
  cue.at + (wait.to_int() else panic("a wave too slow for a band is refused"))
}

// Returns each place's blur. A group's places are together.
fn measure(
  places: [Place],
  found: Survey,
  cues: [Cue],
  timings: [Timing],
  played: Part,
) -> List<F64> {
  var band = Track(played), asked = Track(played), blurs = List<F64>()
  for at, place in places {
    if at == 0 or places[at - 1].group != place.group {
      band.clear()
      Group { center, number, .. } = found.groups[place.group]
      for timing in timings {
        cue = cues[timing.cue]
        color = cue.color_at(center) else continue
        band.add(color, timing.origin + cue.wave.delay(number), timing.fade, cue.beat)
      }
    }

    for timing in timings {
      cue = cues[timing.cue]
      color = cue.color_at(place.point) else continue
      asked.add(color, timing.start_at(place.point, cue), timing.fade, cue.beat)
    }

    // The larger of two is their sum less the smaller, and the smaller is 0 wherever one is dark.
    total = band.total + asked.total
    smaller = asked.clear_against(band)
    larger = total - smaller
    blurs.push(if larger == 0 { 0.0 } else { F64(larger - smaller) / F64(larger) })
  }

  blurs
}

// One seat's light in each frame that's played.
data Track {
  from: Int,  // the show's time at its first frame
  red: List<u8>,
  green: List<u8>,
  blue: List<u8>,
  lit: List<(Size, Size)> = [],  // It's dark outside these runs of frames, which may overlap.
  total: Int = 0,                // of red, green and blue over all the frames
}

fn Track.new(played: Part) -> Track {
  dark = List.filled(played.end - played.first, u8(0))
  Track { from: played.first * frame_ms, red: dark, green: dark, blue: dark }
}

// Of a beat's pulses, it only goes through those that overlap its frames.
inline fn Track.add(edit self, color: Color, show_time: Int, fade: Fade, beat: Beat?) {
  start = show_time - @from
  pulses = beat else return @add_pulse(color, start, fade)
  first = pulses.pulses_before(1 - fade.length - start)
  end = pulses.pulses_before(@red.size * frame_ms - start)
  for pulse in first..end { @add_pulse(color, start + pulses.offset(pulse), fade) }
}

// `start` counts from its first frame. Where effects overlap, it keeps the brightest red, green and
// blue.
simd fn Track.add_pulse(edit self, color: Color, start: Int, fade: Fade) {
  first = max(start.ceil_div(frame_ms), 0)
  end = min((start + fade.length).ceil_div(frame_ms), @red.size)
  if first >= end { return }
  @lit.push((first, end))
  for frame in first..end {
    level = u16(fade.level(Millis(frame * frame_ms - start)))
    @total += brighten(edit @red[frame], color >> 8, level)
    @total += brighten(edit @green[frame], color >> 4, level)
    @total += brighten(edit @blue[frame], color, level)
  }
}

// Returns the light that was added. The color is in the low four bits.
inline fn brighten(edit channel: u8, color: u16, level: u16) -> u8 {
  before = channel
  channel = max(before, u8((color & 15) * level / 15))
  channel - before
}

fn Track.clear(edit self) {
  for (first, end) in @lit {
    @red[first..end].fill(0)
    @green[first..end].fill(0)
    @blue[first..end].fill(0)
  }

  @lit.clear()
  @total = 0
}

// Returns the sum of the smaller of each pair in the two tracks. A frame is cleared as it's
// counted, so it adds nothing if it's in a second run.
simd fn Track.clear_against(edit self, other: Track) -> Int {
  var smaller = 0
  for (first, end) in @lit {
    for frame in first..end {
      smaller += min(replace(edit @red[frame], 0), other.red[frame])
      smaller += min(replace(edit @green[frame], 0), other.green[frame])
      smaller += min(replace(edit @blue[frame], 0), other.blue[frame])
    }
  }

  @lit.clear()
  @total = 0
  smaller
}
