// Plays a broadcast to a crowd a frame at a time, and compares each band with what the show asked
// of its seat. The crowd gets nothing but the broadcast's bytes, and the plan never sees those.
import ./bands { Time, lanes }
import ./compiler { Production }
import ./crowd { Crowd, Faults, Reach }
import ./packet { Envelope }
import ./show { Part }

pub const frame_ms = 40

// How a seat's band did. `error` is the share of the light that was wrong: the differences from the
// plan in red, green and blue, over the larger of each pair, with both summed over all the frames.
pub data Outcome { group: u16, learned: u16, missed_cues: Int, error: F64 }

pub table Verdict | label: Str {
  in_place        | "in place"
  wrong_group     | "wrong group"
  untaught        | "untaught"
  out_of_reach    | "out of reach"
}

pub fn Outcome.verdict(self) -> Verdict {
  if @group == packet.untaught { return :out_of_reach }
  if @learned == packet.untaught { return :untaught }
  if @learned == @group { :in_place } else { :wrong_group }
}

// A color as the film has it, with five bits each for red, green and blue.
pub const shade_count = 1 << 15
pub type Shade = u16 where it < shade_count

pub inline fn shade_of(red: u16, green: u16, blue: u16) -> Shade {
  (((red & 0xf8) <<% 7) | ((green & 0xf8) <<% 2) | (blue >> 3)) % shade_count
}

// A block of bands in one frame, and those of them whose shades differ from the frame before's.
pub data Patch { block: Size, changed: u64, shades: [Shade; lanes] }

// Some frames in a row. Each has a patch for each block that has changed.
pub data Reel {
  first: Size,  // how many frames came before
  frames: List<List<Patch>>,
  exact: List<u8>,  // if they were asked for, each seat's red, green and blue, frame after frame
}

const frames_per_reel = 8

// A cue that has started, and is over at `end`.
data Playing { envelope: Envelope, parts: List<Part>, end: Int }

pub type Rehearsal {
  audience: Crowd,
  reaches: List<Reach>,  // for each transmitter
  whole_reach: Reach,
  arrivals: Deque<Size>,  // the transmissions still to come, in the order that they end
  cues_started: Size = 0,
  playing: List<Playing> = [],
  pub readonly frames_played: Size = 0,

  // These have an item for each seat.
  group_of: List<u16>,
  shades: List<u16>,
  missed_cues: List<Int>,
  wrong_light: List<u64>,
  all_light: List<u64>,
}

pub fn Rehearsal.new(production: Production, faults: Faults) -> Rehearsal {
  Production { venue, found, broadcast, .. } = production
  size = venue.seats.size
  var group_at: List<Size?> = List.filled(size, none)
  for index, group in found.groups {
    for seat in group.seats { group_at[seat] = index }
  }

  var reaches = List.filled(venue.transmitters.size, Reach()), whole_reach = Reach()
  var group_of = List.filled(size, packet.untaught)
  for seat, index in group_at {
    group = found.groups[index else continue]
    group_of[seat] = group.number
    whole_reach.add(seat)
    for beam in group.beams { reaches[beam].add(seat) }
  }

  sent = broadcast.timetable.sent
  var arrivals = Deque<Size>()
  for index in List.filled_by(sent.size, index => Size(index)).sorted_by(index => sent[index].end) {
    arrivals.push_back(index)
  }

  Rehearsal {
    audience: Crowd(size, faults),
    reaches,
    whole_reach,
    arrivals,
    group_of,
    shades: List.filled(size, shade_count),
    missed_cues: List.filled(size, 0),
    wrong_light: List.filled(size, 0),
    all_light: List.filled(size, 0),
  }
}

pub fn Rehearsal.next_reel(edit self, production: Production, is_exact: Bool) -> Reel? {
  var reel = Reel { first: @frames_played, frames: [], exact: [] }
  while reel.frames.size < frames_per_reel and @next_frame(production) is some(colors) {
    var patches = List<Patch>()
    for block in 0..colors.size.ceil_div(lanes) {
      var patch = Patch { block, changed: 0, shades: [0; lanes] }
      for lane, color in colors.chunk_up_to(block, lanes) {
        shade = shade_of(u16(color >> 16), u16((color >> 8) & 255), u16(color & 255))
        patch.shades[lane] = shade
        patch.changed |= u64(replace(edit @shades[block * lanes + lane], shade) != shade) << lane
        if is_exact { reel.exact.extend(color.be_bytes()[1..]) }
      }

      if patch.changed != 0 { patches.push(patch) }
    }

    reel.frames.push(patches)
  }

  if reel.frames.is_empty() { none } else { reel }
}

// Returns each seat's color as 0xRRGGBB. The first frame is at the show's start, and the last is
// the first that's at or after its end.
pub fn Rehearsal.next_frame(edit self, production: Production) -> List<u32>? {
  if @frames_played > production.broadcast.length.ceil_div(frame_ms) { return none }
  now = @frames_played * frame_ms
  @frames_played += 1
  while production.cues.get(@cues_started) is some(cue) and cue.at <= now { @start_cue(production) }
  @playing.retain(each => each.end > now)
  @deliver_until(production, now)

  shown = @audience.shine(Time(production.broadcast.show_start + now))
  by_group = @planned_colors(production, now)
  planned = @group_of.map(group => by_group[group])
  compare(shown, planned, edit @wrong_light, edit @all_light)
  shown
}

fn Rehearsal.deliver_until(edit self, production: Production, now: Int) {
  broadcast = production.broadcast
  while @arrivals.first() is some(index) {
    each = broadcast.timetable.sent[index]
    if each.end > broadcast.show_start + now { break }
    reach = if each.sender is :only(one) { @reaches[one] } else { @whole_reach }
    @audience.send(each.bytes, reach, Time(each.end))
    _ = @arrivals.pop_front()
  }
}

// All of a cue's packets have arrived by its start, so a band that lacks it then has missed it.
fn Rehearsal.start_cue(edit self, production: Production) {
  (cue, number) = (production.cues[@cues_started], compiler.cue_number(@cues_started))
  @cues_started += 1
  @deliver_until(production, cue.at)
  parts = cue.parts(production.found)
  var end = cue.at
  for part in parts {
    end = max(end, part.start + cue.envelope.ms())
    for seat in production.found.groups[part.group].seats {
      if not @audience.holds(seat, number) { @missed_cues[seat] += 1 }
    }
  }

  @playing.push(Playing { envelope: cue.envelope, parts, end })
}

// Returns the color that the show asks for, by group number.
fn Rehearsal.planned_colors(self, production: Production, now: Int) -> List<u32> {
  var colors = List.filled(1 << 16, u32(0))
  for each in @playing {
    Envelope { rise, fall, .. } = each.envelope
    (rise_ms, fall_ms, length) = (packet.span_ms(rise), packet.span_ms(fall), each.envelope.ms())
    for part in each.parts {
      elapsed = now - part.start
      if not 0 <= elapsed < length { continue }
      level = if elapsed < rise_ms {
        255 * elapsed / rise_ms
      } else if length - elapsed < fall_ms {
        255 * (length - elapsed) / fall_ms
      } else {
        255
      }

      edit color = colors[production.found.groups[part.group].number]
      color = brighter(color, part.color, level)
    }
  }

  colors
}

fn brighter(shown: u32, color: packet.Color, level: Int) -> u32 {
  var mixed = u32(0)
  for channel in 0..3 {
    value = u32(Int((color >> (4 * channel)) & 15) * level / 15)
    mixed |= max(value, (shown >> (8 * channel)) & 255) << (8 * channel)
  }

  mixed
}

simd fn compare(shown: [u32], planned: [u32], edit wrong_light: [u64], edit all_light: [u64]) {
  require planned.size == shown.size, wrong_light.size == shown.size, all_light.size == shown.size

  for seat in 0..shown.size {
    var more = u32(0), less = u32(0)
    for channel in 0..3 {
      (a, b) = ((shown[seat] >> (8 * channel)) & 255, (planned[seat] >> (8 * channel)) & 255)
      more += max(a, b)
      less += min(a, b)
    }

    wrong_light[seat] += more - less
    all_light[seat] += more
  }
}

// Returns an outcome for each seat, over the frames so far.
pub fn Rehearsal.outcomes(self) -> List<Outcome> {
  List.filled_by(@group_of.size, seat => Outcome {
    group: @group_of[seat],
    learned: @audience.group(seat),
    missed_cues: @missed_cues[seat],
    error: if @all_light[seat] == 0 {
      0.0
    } else {
      F64(@wrong_light[seat]) / F64(@all_light[seat])
    },
  })
}
