// Plays a broadcast to a crowd, a reel of frames at a time, and compares each band with what the
// show asked of its seat. The crowd gets nothing but the broadcast's bytes, and the plan never sees
// those.
import parallel
import ./air { Transmission }
import ./bands { Time, lanes }
import ./compiler { Production }
import ./crowd { Arrival, Ether, Faults, Turn }
import ./plan { Scene }
import ./section { Event, Outcome, Section, Strip }
import ./show { Cue }
import ./survey { Survey }

pub const frame_ms = 40
const frames_per_reel = 8
const blocks_per_section = 128
const section_size = blocks_per_section * lanes

// What happens to every section in some frames in a row.
pub type Script {
  pub readonly first: Size,  // how many frames came before
  pub readonly frame_count: Size,
  events: List<Event>,
  show_start: Int,
  is_exact: Bool,
}

// The section has to have played all the scripts before this one.
pub fn Script.play(self, edit section: Section) -> List<Strip> {
  section.play(@events, @first * frame_ms, @show_start, @is_exact)
}

// A script's frames, each of which has a strip for each section.
pub data Reel { first: Size, frames: List<List<Strip>> }

pub fn Reel.blank(script: Script) -> Reel {
  Reel { first: script.first, frames: List.filled(script.frame_count, []) }
}

// Adds what the next section showed.
pub fn Reel.add(edit self, take strips: List<Strip>) {
  for frame, strip in take strips { @frames[frame].push(strip) }
}

// Goes through the show's cues and commands, and makes the scripts.
pub type Caller {
  found: Survey,
  cues: List<Cue>,
  commands: List<Arrival>,  // They come from every transmitter, one after another.
  show_start: Int,
  pub readonly frame_count: Int,
}

// How much of the show is in the scripts so far.
pub data Bookmark { frames: Size = 0, cues: Size = 0, commands: Size = 0 }

pub data Rehearsal { caller: Caller, sections: List<Section> }

// Returns a rehearsal whose bands have had their lessons, which all end before the first command.
// It keeps only what it needs of the production, to leave more memory for the film.
pub fn Rehearsal.new(take production: Production, faults: Faults) -> Rehearsal {
  Production { venue, found, cues, broadcast } = take production
  var groups = List.filled(venue.seats.size, u16(found.groups.size))
  for index, group in found.groups {
    for seat in group.seats { groups[seat] = u16(index) }
  }

  sent = broadcast.timetable.sent
  lesson_count = sent.count(each => each.sender is :only(_))
  var ether = Ether(faults)
  lessons = send_lessons(sent[..lesson_count], edit ether)
  sections = parallel.filled_by(groups.size.ceil_div(section_size), index => {
    seated = groups.chunk_up_to(index, section_size)
    Section(index * blocks_per_section, seated, found, venue.transmitters.size, lessons, faults)
  })

  var commands = List<Arrival>()
  commands.reserve(sent.size - lesson_count)
  for each in sent[lesson_count..] { commands.push(ether.carry(each.bytes, Time(each.end))) }

  // The first frame is at the show's start, and the last is the first that's at or after its end.
  frame_count = broadcast.length.ceil_div(frame_ms) + 1
  caller = Caller { found, cues, commands, show_start: broadcast.show_start, frame_count }
  Rehearsal { caller, sections }
}

// The beams that reach a band all overlap, so it hears their lessons in the timetable's order. Its
// faults go by the order in which the whole hall's lessons end.
fn send_lessons(lessons: [Transmission], edit ether: Ether) -> List<Turn> {
  var order = List.filled_by(lessons.size, index => u32(index))
  order.sort_by_int(index => lessons[index].end)
  var turns = List<Turn>(), turn_of = List<u32>()
  for each in lessons {
    :only(beam) = each.sender else panic("the lessons come first")
    if turns.last()?.beam != beam { turns.push(Turn { beam, arrivals: [] }) }
    turn_of.push(u32(turns.size - 1))
  }

  for index in order {
    arrival = ether.carry(lessons[index].bytes, Time(lessons[index].end))
    turns[turn_of[index]].arrivals.push(arrival)
  }

  turns
}

pub fn Caller.next_script(self, edit mark: Bookmark, is_exact: Bool) -> Script? {
  (first, count) = (mark.frames, min(@frame_count - mark.frames, frames_per_reel))
  if count == 0 { return none }
  var events = List<Event>()
  for frame in first..first + count {
    now = frame * frame_ms

    // All of a cue's packets have arrived by its start, so a band that lacks it then has missed it.
    while @cues.get(mark.cues)?.at is some(at) and at <= now {
      @send_until(at, edit mark, edit events)
      events.push(:cue(Scene(@cues[mark.cues], compiler.cue_number(mark.cues), @found)))
      mark.cues += 1
    }

    @send_until(now, edit mark, edit events)
    events.push(:frame(now))
  }

  mark.frames += count
  Script { first, frame_count: count, events, show_start: @show_start, is_exact }
}

fn Caller.send_until(self, now: Int, edit mark: Bookmark, edit events: List<Event>) {
  while @commands.get(mark.commands) is some(arrival) and arrival.now <= @show_start + now {
    events.push(:packet(arrival))
    mark.commands += 1
  }
}

// Returns an outcome for each seat, over the frames so far.
pub fn Rehearsal.outcomes(self) -> List<Outcome> {
  List.filled_by(@sections.sum(section => section.size), seat => {
    @sections[seat / section_size].outcome(seat % section_size, @caller.found)
  })
}
