// Plays a broadcast to a crowd, and compares each band with what the show asked of its seat. The
// crowd gets nothing but the broadcast's bytes, and the plan never sees those. Each block goes
// through several frames before the next block does, so that it's fetched from memory only once.
import cpu/simd512
import ./air { Transmission }
import ./bands { Block, Level, Light, Time, has_lane, lanes }
import ./bits
import ./compiler { Production }
import ./crowd { Arrival, Crowd, Faults, Turn }
import ./packet
import ./plan { Layer, Scene }

pub const frame_ms = 40

// How a seat's band did. `error` is the share of the light that was wrong: the differences from the
// plan in red, green and blue, over the larger of each pair, with both summed over all the frames.
pub data Outcome { group: u16, learned: u16, missed_cues: Int, error: F64 }

pub table Verdict | label: Str {
  in_place        | "in place"
  wrong_group     | "wrong group"
  untaught        | "untaught"
  out_of_reach    | "out of reach"
}

pub fn Outcome.verdict(self) -> Verdict {
  if @group == packet.untaught { return :out_of_reach }
  if @learned == packet.untaught { return :untaught }
  if @learned == @group { :in_place } else { :wrong_group }
}

// A color as the film has it, with five bits each for red, green and blue.
pub const shade_count = 1 << 15
pub type Shade = u16 where it < shade_count

pub inline fn shade_of(red: Level, green: Level, blue: Level) -> Shade {
  (red >> 3) * 1024 + (green >> 3) * 32 + (blue >> 3)
}

// A block of bands in one frame, and those of them whose shades differ from the frame before's.
pub data Patch { block: Size, changed: u64, shades: [Shade; lanes] }

// Some frames in a row. Each has a patch for each block that has changed.
pub data Reel {
  first: Size,  // how many frames came before
  frames: List<List<Patch>>,
  exact: List<u8>,  // if they were asked for, each seat's red, green and blue, frame after frame
}

const frames_per_reel = 8

// What the show asks of one block's seats, and how their bands have done.
type Sheet {
  layers: List<Layer> = [],
  seated: u64,  // The last block may have spare lanes.
  in_reach: u64,
  is_known_dark: Bool = false,  // as the last frame left it
  groups: [u16; lanes],  // indexes into the survey's, and one past those if out of reach
  shades: [u16; lanes] = [shade_count; lanes],  // At first they differ from every shade.
  missed_cues: [u16; lanes] = [0; lanes],
  // A frame adds at most 765, and a show has at most about 2.2 million frames.
  wrong_light: [u32; lanes] = [0; lanes],
  all_light: [u32; lanes] = [0; lanes],
}

// What happens to every block, in order. Times are the show's.
type Event = packet(Arrival) | cue(Scene) | frame(Int)

pub type Rehearsal {
  audience: Crowd,
  sheets: List<Sheet>,
  next_packet: Size,  // in the timetable
  cues_started: Size = 0,
  pub readonly frames_played: Size = 0,
}

// Returns a rehearsal whose bands have had their lessons, which all end before the first command.
pub fn Rehearsal.new(production: Production, faults: Faults) -> Rehearsal {
  Production { venue, found, broadcast, .. } = production
  size = venue.seats.size
  var sheets = List.filled_by(size.ceil_div(lanes), block => Sheet {
    seated: u64.max_value() >> max((block + 1) * lanes - size, 0),
    in_reach: 0,
    groups: [u16(found.groups.size); lanes],
  })

  for index, group in found.groups {
    for seat in group.seats {
      edit sheet = sheets[seat / lanes]
      sheet.groups[seat % lanes] = u16(index)
      sheet.in_reach |= u64(1) << (seat % lanes)
    }
  }

  sent = broadcast.timetable.sent
  lesson_count = sent.count(each => each.sender is :only(_))
  var audience = Crowd(size, faults)
  turns = send_lessons(sent[..lesson_count], edit audience)
  audience.deliver_all(turns, block => {
    var lit = List.filled(venue.transmitters.size, u64(0))
    for lane in bits.of(sheets[block].in_reach) {
      for beam in found.groups[sheets[block].groups[lane]].beams { lit[beam] |= u64(1) << lane }
    }

    lit
  })

  Rehearsal { audience, sheets, next_packet: lesson_count }
}

// The beams that reach a band all overlap, so it hears their lessons in the timetable's order. Its
// faults go by the order in which the whole hall's lessons end.
fn send_lessons(lessons: [Transmission], edit audience: Crowd) -> List<Turn> {
  var order = List.filled_by(lessons.size, index => u32(index))
  order.sort_by_int(index => lessons[index].end)
  var turns = List<Turn>(), turn_of = List<u32>()
  for each in lessons {
    :only(beam) = each.sender else panic("the lessons come first")
    if turns.last()?.beam != beam { turns.push(Turn { beam, arrivals: [] }) }
    turn_of.push(u32(turns.size - 1))
  }

  for index in order {
    arrival = audience.send(lessons[index].bytes, Time(lessons[index].end)) else continue
    turns[turn_of[index]].arrivals.push(arrival)
  }

  turns
}

// The first frame is at the show's start, and the last is the first that's at or after its end.
pub fn Rehearsal.next_reel(edit self, production: Production, is_exact: Bool) -> Reel? {
  count = min(production.broadcast.length.ceil_div(frame_ms) + 1 - @frames_played, frames_per_reel)
  if count == 0 { return none }
  var reel = Reel {
    first: @frames_played,
    frames: List.filled_by(count, _ => {
      var patches = List<Patch>()
      patches.reserve(@sheets.size)
      patches
    }),
    exact: List.filled(if is_exact { count * production.venue.seats.size * 3 } else { 0 }, 0),
  }

  var events = List<Event>()
  for _ in 0..count {
    now = @frames_played * frame_ms
    @frames_played += 1

    // All of a cue's packets have arrived by its start, so a band that lacks it then has missed it.
    while production.cues.get(@cues_started) is some(cue) and cue.at <= now {
      @send_until(production, cue.at, edit events)
      events.push(:cue(Scene(cue, compiler.cue_number(@cues_started), production.found)))
      @cues_started += 1
    }

    @send_until(production, now, edit events)
    events.push(:frame(now))
  }

  @play(events, production.broadcast.show_start, edit reel)
  reel
}

// Commands come from every transmitter, one after another.
fn Rehearsal.send_until(edit self, production: Production, now: Int, edit events: List<Event>) {
  broadcast = production.broadcast
  while broadcast.timetable.sent.get(@next_packet) is some(each) {
    if each.end > broadcast.show_start + now { break }
    if @audience.send(each.bytes, Time(each.end)) is some(arrival) { events.push(:packet(arrival)) }
    @next_packet += 1
  }
}

simd fn Rehearsal.play(edit self, events: [Event], show_start: Int, edit reel: Reel) {
  simd512.enable()
  frame_bytes = reel.exact.size / reel.frames.size
  for index, edit sheet in @sheets {
    sheet.layers.retain(layer => layer.end > reel.first * frame_ms)
    var frame = 0
    for event in events {
      match event {
        :packet(arrival) => @audience.deliver(index, arrival, sheet.in_reach)
        :cue(scene) => sheet.start(scene, @audience.blocks[index])
        :frame(now) => {
          block = @audience.blocks[index]
          is_dark = not block.may_shine(Time(show_start + now))
          if not (is_dark
              and sheet.is_known_dark
              and not sheet.layers.any(layer => layer.has(now))) {
            shown = block.shine(Time(show_start + now))
            sheet.compare(shown, plan.light_of(sheet.layers, now))
            sheet.film(index, shown, edit reel.frames[frame])
            sheet.is_known_dark = is_dark
            if frame_bytes > 0 {
              note_exactly(
                shown,
                edit reel.exact.chunk(frame, frame_bytes).chunk_up_to(index, lanes * 3),
              )
            }
          }

          frame += 1
        }
      }
    }
  }
}

simd fn Sheet.start(edit self, scene: Scene, block: Block) {
  simd512.enable()
  (layer, lit) = scene.layer_for(@groups) else return
  @layers.push(layer)
  missed = lit & ~block.holders(scene.number)
  for lane in 0..lanes { @missed_cues[lane] += u16(has_lane(missed, lane)) }
}

inline fn Sheet.compare(edit self, shown: Light, planned: Light) {
  var wrong = [u16(0); lanes], all = [u16(0); lanes]
  for lane in 0..lanes {
    (red, green, blue) = (planned.red[lane], planned.green[lane], planned.blue[lane])
    more = max(shown.red[lane], red) + max(shown.green[lane], green) + max(shown.blue[lane], blue)
    less = min(shown.red[lane], red) + min(shown.green[lane], green) + min(shown.blue[lane], blue)
    (wrong[lane], all[lane]) = (more - less, more)
  }

  for lane in 0..lanes {
    @wrong_light[lane] += u32(wrong[lane])
    @all_light[lane] += u32(all[lane])
  }
}

inline fn Sheet.film(edit self, block: Size, shown: Light, edit patches: List<Patch>) {
  var shades = [Shade(0); lanes], changed = u64(0)
  for lane in 0..lanes {
    shades[lane] = shade_of(shown.red[lane], shown.green[lane], shown.blue[lane])
  }

  for lane in 0..lanes {
    changed |= if shades[lane] != @shades[lane] { u64(1) << lane } else { 0 }
  }

  for lane in 0..lanes { @shades[lane] = shades[lane] }
  if changed & @seated != 0 {
    patches.push(Patch { block, changed: changed & @seated, shades })
  }
}

fn note_exactly(shown: Light, edit bytes: [u8]) {
  for lane in 0..bytes.size / 3 {
    bytes[3 * lane] = u8(shown.red[lane])
    bytes[3 * lane + 1] = u8(shown.green[lane])
    bytes[3 * lane + 2] = u8(shown.blue[lane])
  }
}

// Returns an outcome for each seat, over the frames so far.
pub fn Rehearsal.outcomes(self, production: Production) -> List<Outcome> {
  List.filled_by(production.venue.seats.size, seat => {
    (sheet, lane) = (@sheets[seat / lanes], seat % lanes)
    (wrong, all) = (sheet.wrong_light[lane], sheet.all_light[lane])
    Outcome {
      group: production.found.groups.get(sheet.groups[lane])?.number else packet.untaught,
      learned: @audience.group(seat),
      missed_cues: sheet.missed_cues[lane],
      error: if all == 0 { 0.0 } else { F64(wrong) / F64(all) },
    }
  })
}
