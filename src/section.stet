// A stretch of the hall's seats, which one core plays by itself: their bands, what the show asks of
// them, and how they've done. Each block goes through all of a reel's events before the next block
// does, so that it's fetched from memory only once.
import cpu/simd512
import ./bands { Band, Block, Level, Light, Time, has_lane, lanes }
import ./crowd { Arrival, Crowd, Faults, Turn, after_turns, is_lit_by }
import ./packet
import ./plan { Layer, Scene }
import ./survey { Survey }

// How a seat's band did. `error` is the share of the light that was wrong: the differences from the
// plan in red, green and blue, over the larger of each pair, with both summed over all the frames.
pub data Outcome { group: u16, learned: u16, missed_cues: Int, error: F64 }

pub table Verdict | label: Str {
  in_place        | "in place"
  wrong_group     | "wrong group"
  untaught        | "untaught"
  out_of_reach    | "out of reach"
}

pub fn Outcome.verdict(self) -> Verdict {
  if @group == packet.untaught { return :out_of_reach }
  if @learned == packet.untaught { return :untaught }
  if @learned == @group { :in_place } else { :wrong_group }
}

// A color as the film has it, with five bits each for red, green and blue.
pub const shade_count = 1 << 15
pub type Shade = u16 where it < shade_count

pub inline fn shade_of(red: Level, green: Level, blue: Level) -> Shade {
  (red >> 3) * 1024 + (green >> 3) * 32 + (blue >> 3)
}

// A block of bands in one frame, and those of them whose shades differ from the frame before's.
pub data Patch { block: Size, changed: u64 }

// What a section showed in one frame.
pub data Strip {
  patches: List<Patch> = [],          // for the blocks that changed
  shades: List<[Shade; lanes]> = [],  // for each of those
  exact: List<u8> = [],               // if they were asked for, each seat's red, green and blue
}

inline fn Strip.add(edit self, patch: Patch, shades: [Shade; lanes], most: Size) {
  if @patches.is_empty() {
    @patches.reserve(most)
    @shades.reserve(most)
  }

  @patches.push(patch)
  @shades.push(shades)
}

// What the show asks of one block's seats, and how their bands have done.
type Sheet {
  layers: List<Layer> = [],
  in_reach: u64,
  is_known_dark: Bool = false,  // as the last frame left it
  groups: [u16; lanes],
  shades: [Shade; lanes] = [0; lanes],
  unfilmed: u64 = u64.max_value(),  // Every band is in the first frame.
  missed_cues: [u16; lanes] = [0; lanes],
  // A frame adds at most 765, and a show has at most about 2.2 million frames.
  wrong_light: [u32; lanes] = [0; lanes],
  all_light: [u32; lanes] = [0; lanes],
}

// What happens to every block, in order. Times are the show's.
pub type Event = packet(Arrival) | cue(Scene) | frame(Int)

pub type Section { pub readonly size: Size, pub readonly audience: Crowd, sheets: List<Sheet> }
  claim @sheets.size == @audience.blocks.size

// The beams that reach a seat, where `groups` is as for `Section.new`.
pub spec fn beams_at(groups: [u16], seat: Int, found: Survey) -> [Size] {
  if groups.get(seat) is some(at) and found.groups.get(at) is some(group) {
    group.beams
  } else {
    []
  }
}

pub spec fn Section.is_in_reach(self, index: Int, lane: Int) -> Bool {
  @sheets.get(index) is some(sheet) and has_bit(sheet.in_reach, lane)
}

// Returns a section whose bands have had their lessons. For each of its seats, `groups` has an
// index into the survey's, or one past those if it's out of reach.
pub fn Section.new(
  first_block: Size,
  groups: [u16],
  found: Survey,
  beam_count: Size,
  lessons: [Turn],
  faults: Faults,
) -> Section {
  claim result.audience.blocks.size == groups.size.ceil_div(lanes)

  // Each band has had the lessons of its own seat's beams, and no others.
  claim every index, block in result.audience.blocks {
    every lane in 0..lanes {
      (band, beams) = (block.band(lane), beams_at(groups, index * lanes + lane, found))
      band == after_turns(lessons, Band.new(band.rate), (first_block + index) * lanes + lane, beams)
    }
  }

  // The commands will reach just the seats that are in a group.
  claim every index in 0..result.audience.blocks.size {
    every lane in 0..lanes {
      result.is_in_reach(index, lane)
        == (groups.get(index * lanes + lane) is some(at) and at < found.groups.size)
    }
  }

  count = groups.size.ceil_div(lanes)
  var audience = Crowd(first_block, count, faults), lit_by = List.filled(beam_count, u64(0))
  var sheets = List<Sheet>()
  sheets.reserve(count)
  for index in 0..count {
    invariant sheets.size == index and audience.blocks.size == count
    invariant audience.first_block == first_block
    invariant every at, block in audience.blocks {
      every lane in 0..lanes {
        (band, beams) = (block.band(lane), beams_at(groups, at * lanes + lane, found))
        band
          == if at < index {
            after_turns(lessons, Band.new(band.rate), (first_block + at) * lanes + lane, beams)
          } else {
            Band.new(band.rate)
          }
      }
    }

    invariant every at, sheet in sheets {
      every lane in 0..lanes {
        has_bit(sheet.in_reach, lane)
          == (groups.get(at * lanes + lane) is some(group) and group < found.groups.size)
      }
    }

    seated = groups.chunk_up_to(index, lanes)
    prove every lane in 0..lanes { seated.get(lane) == groups.get(index * lanes + lane) }
    sheets.push(Sheet(seated, found, edit lit_by))
    audience.deliver_turns(index, lessons, lit_by)
  }

  Section { size: groups.size, audience, sheets }
}

// Returns the sheet for one block's seats, and fills `lit_by` with those that each beam lights.
fn Sheet.new(groups: [u16], found: Survey, edit lit_by: [u64]) -> Sheet {
  require groups.size <= lanes
  claim every lane in 0..lanes { is_lit_by(lit_by, lane, beams_at(groups, lane, found)) }
  claim every lane in 0..lanes {
    has_bit(result.in_reach, lane) == (groups.get(lane) is some(at) and at < found.groups.size)
  }

  var sheet = Sheet { in_reach: 0, groups: [u16(found.groups.size); lanes] }
  lit_by.fill(0)
  for lane, at in groups {
    invariant every beam in 0..lit_by.size {
      every each in 0..lanes {
        has_bit(lit_by[beam], each) == (each < lane and beams_at(groups, each, found).has(beam))
      }
    }

    group = found.groups.get(at) else continue
    sheet.groups[lane] = at
    sheet.in_reach |= u64(1) << lane
    add_lane(edit lit_by, lane, group.beams)
  }

  sheet
}

inline fn add_lane(edit lit_by: [u64], lane: Int, beams: [Size]) {
  require 0 <= lane < lanes
  claim every beam in 0..lit_by.size {
    every each in 0..lanes {
      has_bit(lit_by[beam], each)
        == (has_bit((old lit_by)[beam], each) or (each == lane and beams.has(beam)))
    }
  }

  for beam in beams { lit_by[beam] |= u64(1) << lane }
}

// What the events make of a seat's band. Only their packets count.
pub spec fn after_events(events: [Event], band: Band, seat: Int, is_in_reach: Bool) -> Band {
  claim is_in_reach or result == band

  last = events.last() else return band
  before = after_events(events[..events.size - 1], band, seat, is_in_reach)
  if last is :packet(arrival) { arrival.effect_on(before, seat, is_in_reach) } else { before }
}

// Returns a strip for each of the events that's a frame. None of them is before `start`.
pub simd fn Section.play(
  edit self,
  events: [Event],
  start: Int,
  show_start: Int,
  is_exact: Bool,
) -> List<Strip> {
  // Each band is given each packet once and in order, and nothing else changes it.
  claim @audience.blocks.size == old @audience.blocks.size
  claim every index, block in old @audience.blocks {
    every lane in 0..lanes {
      @audience.blocks[index].band(lane) == after_events(
        events,
        block.band(lane),
        @audience.seat(index, lane),
        @is_in_reach(index, lane),
      )
    }
  }

  claim @audience.first_block == old @audience.first_block
  claim every index, sheet in old @sheets { @sheets[index].in_reach == sheet.in_reach }

  simd512.enable()
  var strips = List.filled(events.count(event => event is :frame(_)), Strip {})
  for edit strip in strips {
    if is_exact { strip.exact = List.filled(@size * 3, 0) }
  }

  for index, edit sheet in @sheets {
    invariant @audience.blocks.size == @sheets.size == old @sheets.size
    invariant every at, block in old @audience.blocks {
      every lane in 0..lanes {
        @audience.blocks[at].band(lane)
          == if at < index {
            after_events(
              events,
              block.band(lane),
              @audience.seat(at, lane),
              (old self).is_in_reach(at, lane),
            )
          } else {
            block.band(lane)
          }
      }
    }

    spec before = @audience
    sheet.layers.retain(layer => layer.end > start)
    seated = u64.max_value() >> max((index + 1) * lanes - @size, 0)
    var frame = 0, tally = Tally {}
    for done, event in events {
      invariant @audience.differs_only_at(before, index)
      invariant sheet.in_reach == (old @sheets)[index].in_reach
      invariant every lane in 0..lanes {
        @audience.blocks[index].band(lane) == after_events(
          events[..done],
          before.blocks[index].band(lane),
          before.seat(index, lane),
          has_bit(sheet.in_reach, lane),
        )
      }

      match event {
        :packet(arrival) => @audience.deliver(index, arrival, sheet.in_reach)
        :cue(scene) => sheet.start(scene, @audience.blocks[index])
        :frame(now) => {
          edit strip = strips[frame]
          frame += 1
          (block, time) = (@audience.blocks[index], Time(show_start + now))
          is_dark = not block.may_shine(time)
          if is_dark and sheet.is_known_dark and not sheet.layers.any(layer => layer.has(now)) {
            continue
          }

          sheet.is_known_dark = is_dark
          shown = block.shine(time)
          tally.compare(shown, plan.light_of(sheet.layers, now))
          changed = sheet.note_shades(shown) & seated
          if changed != 0 {
            strip.add(
              Patch { block: @audience.first_block + index, changed },
              sheet.shades,
              @sheets.size,
            )
          }

          if is_exact {
            note_exactly(shown, edit strip.exact.chunk_up_to(index, lanes * 3))
          }
        }
      }
    }

    if tally.is_used { sheet.add(tally) }
  }

  strips
}

simd fn Sheet.start(edit self, scene: Scene, block: Block) {
  simd512.enable()
  (layer, lit) = scene.layer_for(@groups) else return
  @layers.push(layer)
  missed = lit & ~block.holders(scene.number)
  for lane in 0..lanes { @missed_cues[lane] += u16(has_lane(missed, lane)) }
}

// A block's light in one reel, which is short enough for narrower lanes than a whole show's.
data Tally {
  wrong_light: [u16; lanes] = [0; lanes],
  all_light: [u16; lanes] = [0; lanes],
  is_used: Bool = false,
}

inline fn Tally.compare(edit self, shown: Light, planned: Light) {
  for lane in 0..lanes {
    (red, green, blue) = (planned.red[lane], planned.green[lane], planned.blue[lane])
    more = max(shown.red[lane], red) + max(shown.green[lane], green) + max(shown.blue[lane], blue)
    less = min(shown.red[lane], red) + min(shown.green[lane], green) + min(shown.blue[lane], blue)
    @wrong_light[lane] += more - less
    @all_light[lane] += more
  }

  @is_used = true
}

inline fn Sheet.add(edit self, tally: Tally) {
  for lane in 0..lanes {
    @wrong_light[lane] += u32(tally.wrong_light[lane])
    @all_light[lane] += u32(tally.all_light[lane])
  }
}

// Returns the bands whose shades have changed.
inline fn Sheet.note_shades(edit self, shown: Light) -> u64 {
  var shades = [Shade(0); lanes], changed = @unfilmed
  for lane in 0..lanes {
    shades[lane] = shade_of(shown.red[lane], shown.green[lane], shown.blue[lane])
  }

  for lane in 0..lanes {
    changed |= if shades[lane] != @shades[lane] { u64(1) << lane } else { 0 }
  }

  (@shades, @unfilmed) = (shades, 0)
  changed
}

fn note_exactly(shown: Light, edit bytes: [u8]) {
  for lane in 0..bytes.size / 3 {
    bytes[3 * lane] = u8(shown.red[lane])
    bytes[3 * lane + 1] = u8(shown.green[lane])
    bytes[3 * lane + 2] = u8(shown.blue[lane])
  }
}

// Returns how the section's seat did, over the frames so far.
pub fn Section.outcome(self, seat: Size, found: Survey) -> Outcome {
  (sheet, lane) = (@sheets[seat / lanes], seat % lanes)
  (wrong, all) = (sheet.wrong_light[lane], sheet.all_light[lane])
  Outcome {
    group: found.groups.get(sheet.groups[lane])?.number else packet.untaught,
    learned: @audience.blocks[seat / lanes].group[lane],
    missed_cues: sheet.missed_cues[lane],
    error: if all == 0 { 0.0 } else { F64(wrong) / F64(all) },
  }
}
