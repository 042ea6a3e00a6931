// Plays a broadcast to a crowd, a reel of frames at a time, and compares each band with what the
// show asked of its seat. The crowd gets nothing but the broadcast's bytes, and the plan never sees
// those.
import parallel
import tasks
import ./air { Transmission }
import ./bands { Time, lanes }
import ./compiler { Production }
import ./crowd { Arrival, Ether, Faults, Turn }
import ./hall { Hall }
import ./packet
import ./plan { Scene }
import ./section { Event, Outcome, Section, Strip }
import ./show { Cue }
import ./survey { Survey }
import ./timeline { Part, frame_ms }
import ./drafting

const frames_per_reel = 8
const blocks_per_section = 128
const section_size = blocks_per_section * lanes

// A script that's skipping frames ends once it has this many events, since each cue's is large.
const events_per_skip = 64

spec fn has_only_frames_of(events: [Event], part: Part) -> Bool {
  every event in events {
    if event is :frame(now) { part.has(now / frame_ms) }
  }
}

// What happens to every section from the show's frame `first` until just before `end`. Only the
// part's frames are among the events.
pub type Script {
  pub readonly first: Size,
  pub readonly end: Size,
  shot: Size,  // how many of the part's frames came before
  events: List<Event>,
  show_start: Int,
  is_exact: Bool,
}

// The section has to have played all the scripts before this one.
pub fn Script.play(self, edit section: Section) -> List<Strip> {
  section.play(@events, @first * frame_ms, @show_start, @is_exact)
}

// A script's frames, each of which has a strip for each section. `first` counts from the part's
// start.
pub data Reel { first: Size, frames: List<List<Strip>> }

pub fn Reel.blank(script: Script) -> Reel {
  frame_count = script.events.count(event => event is :frame(_))
  Reel { first: script.shot, frames: List.filled(frame_count, []) }
}

// Adds what the next section showed.
pub fn Reel.add(edit self, take strips: List<Strip>) {
  for frame, strip in take strips { @frames[frame].push(strip) }
}

// Goes through the show's cues and packets, and makes the scripts.
pub type Caller {
  found: Survey,
  cues: List<Cue>,
  packets: List<Arrival>,  // the commands and time marks, which all the transmitters send
  show_start: Int,
  part: Part,
}

// How much of the show is in the scripts so far. `shot` counts just the frames that are played.
pub data Bookmark { frames: Size = 0, shot: Size = 0, cues: Size = 0, packets: Size = 0 }

pub data Rehearsal { caller: Caller, sections: List<Section> }

// A lesson with this number went out on a beam that reaches the seat.
spec fn was_sent_to(seat: Int, number: u16, venue: Hall, sent: [Transmission]) -> Bool {
  any each in sent {
    each.sender is :only(beam) and venue.reaches(beam, seat) and crowd.teaches(each.bytes, number)
  }
}

// Returns a rehearsal whose bands have had their lessons, which all end before the first command.
// It keeps only what it needs of the production, to leave more memory for the film.
pub fn Rehearsal.new(take production: Production, faults: Faults, part: Part) -> Rehearsal {
  spec whole_hall = (old production).venue
  spec timetable = (old production).broadcast.timetable
  proved require production.found.is_of(production.venue)

  // A band gets a number only from a beam that reaches its seat, and the commands will get to just
  // the seats that some beam reaches.
  claim every at, each in result.sections {
    every index, block in each.audience.blocks {
      every lane in 0..lanes {
        (seat, number) = (at * section_size + index * lanes + lane, block.band(lane).group)
        (number == packet.untaught or was_sent_to(seat, number, whole_hall, timetable.sent))
          and each.is_in_reach(index, lane) == survey.is_reached(whole_hall, seat)
      }
    }
  }

  // The commands and time marks are the last of the timetable's bytes, at their times.
  claim every at, arrival in result.caller.packets {
    timetable.sent.get(timetable.sent.size - result.caller.packets.size + at) is some(each)
      and arrival.bytes == each.bytes
      and arrival.now == each.end
  }

  Production { venue, found, cues, broadcast } = take production
  sent = broadcast.timetable.sent
  lesson_count = sent.count(each => each.sender is :only(_))
  var ether = Ether(faults)
  lessons = send_lessons(sent[..lesson_count], edit ether)
  groups = groups_by_seat(venue, found)
  sections = parallel.filled_by(groups.size.ceil_div(section_size), index => {
    section_at(index, groups, venue, found, lessons, faults)
  })

  var packets = List<Arrival>()
  packets.reserve(sent.size - lesson_count)
  for done, each in sent[lesson_count..] {
    invariant packets.size == done and every at, arrival in packets {
      arrival.bytes == sent[lesson_count + at].bytes and arrival.now == sent[lesson_count + at].end
    }

    packets.push(ether.carry(each.bytes, Time(each.end)))
  }

  caller = Caller { found, cues, packets, show_start: broadcast.show_start, part }
  Rehearsal { caller, sections }
}

spec fn is_map_of(groups: [u16], venue: Hall, found: Survey) -> Bool {
  groups.size == venue.seats.size and every seat, at in groups {
    if found.groups.get(at) is some(group) {
      group.seats.has(seat)
    } else {
      not survey.is_reached(venue, seat)
    }
  }
}

// Returns an index into the survey's groups for each seat, or one past them if it's out of reach.
fn groups_by_seat(venue: Hall, found: Survey) -> List<u16> {
  proved require found.is_of(venue)
  claim is_map_of(result, venue, found)

  var groups = List.filled(venue.seats.size, u16(found.groups.size))
  for index, group in found.groups {
    invariant groups.size == venue.seats.size and every seat, at in groups {
      if found.groups.get(at) is some(own) {
        own.seats.has(seat)
      } else {
        every other in 0..index { not found.groups[other].seats.has(seat) }
      }
    }

    spec before = groups
    for done, seat in group.seats {
      invariant groups.size == before.size and every each, at in groups {
        at == if group.seats[..done].has(each) { index } else { before[each] }
      }

      groups[seat] = u16(index)
    }
  }

  groups
}

fn section_at(
  at: Size,
  groups: [u16],
  venue: Hall,
  found: Survey,
  lessons: [Turn],
  faults: Faults,
) -> Section {
  proved require found.is_of(venue), is_map_of(groups, venue, found)
  claim every index, block in result.audience.blocks {
    every lane in 0..lanes {
      (seat, number) = (at * section_size + index * lanes + lane, block.band(lane).group)
      (number == packet.untaught
          or any turn in lessons { venue.reaches(turn.beam, seat) and turn.teaches(number) })
        and result.is_in_reach(index, lane) == survey.is_reached(venue, seat)
    }
  }

  seated = groups.chunk_up_to(at, section_size)
  prove every seat in 0..section_size {
    every beam in section.beams_at(seated, seat, found) {
      venue.reaches(beam, at * section_size + seat)
    }
  }

  Section(at * blocks_per_section, seated, found, venue.transmitters.size, lessons, faults)
}

spec fn are_from(turns: [Turn], lessons: [Transmission]) -> Bool {
  every turn in turns {
    every arrival in turn.arrivals {
      any each in lessons {
        each.sender == :only(turn.beam) and each.bytes == arrival.bytes and each.end == arrival.now
      }
    }
  }
}

// The beams that reach a band all overlap, so it hears their lessons in the timetable's order. Its
// faults go by the order in which the whole hall's lessons end.
fn send_lessons(lessons: [Transmission], edit ether: Ether) -> List<Turn> {
  claim are_from(result, lessons)

  var order = List.filled_by(lessons.size, index => u32(index))
  order.sort_by_int(index => lessons[index].end)
  var turns = List<Turn>(), turn_of = List<u32>()
  for done, each in lessons {
    invariant turn_of.size == done and every at, turn in turn_of {
      turn < turns.size and lessons[at].sender == :only(turns[turn].beam)
    }

    :only(beam) = each.sender else panic("the lessons come first")
    if turns.last()?.beam != beam { turns.push(Turn { beam, arrivals: [] }) }
    turn_of.push(u32(turns.size - 1))
  }

  for index in order {
    invariant are_from(turns, lessons)

    arrival = ether.carry(lessons[index].bytes, Time(lessons[index].end))
    turns[turn_of[index]].arrivals.push(arrival)
  }

  turns
}

// The run was stopped, or an earlier reel couldn't be saved.
pub data Canceled {}

// Each script lies wholly before the part, in it or after it.
pub fn Caller.next_script(self, edit bookmark: Bookmark, is_exact: Bool) -> Script? {
  // No frame outside the part is worked out or drawn.
  claim if succeeds and result is some(script) { has_only_frames_of(script.events, @part) }

  // Unless it's canceled, it doesn't stop until the part is over and every cue has started.
  claim if succeeds {
    (result is none) == (old bookmark.frames >= @part.end and old bookmark.cues >= @cues.size)
  }

  claim if succeeds and result is not none { bookmark.frames > old bookmark.frames }

  (first, shot) = (bookmark.frames, bookmark.shot)
  if first >= @part.end and bookmark.cues >= @cues.size { return none }
  events = if first < @part.first {
    @before_part(edit bookmark)
  } else if first < @part.end {
    @in_part(edit bookmark)
  } else {
    @after_part(edit bookmark)
  }

  Script { first, end: bookmark.frames, shot, events, show_start: @show_start, is_exact }
}

// The bands get every packet, as they would in the whole show.
fn Caller.before_part(self, edit bookmark: Bookmark) -> List<Event> {
  require bookmark.frames < @part.first
  claim if succeeds {
    has_only_frames_of(result, @part) and bookmark.frames > old bookmark.frames
  }

  var events = List<Event>()
  while bookmark.frames < @part.first and events.size < events_per_skip {
    @step(edit bookmark, edit events, :all)
  }

  events
}

fn Caller.in_part(self, edit bookmark: Bookmark) -> List<Event> {
  require @part.has(bookmark.frames)
  claim if succeeds {
    has_only_frames_of(result, @part) and bookmark.frames > old bookmark.frames
  }

  var events = List<Event>()
  for frame in bookmark.frames..min(bookmark.frames + frames_per_reel, @part.end) {
    @step(edit bookmark, edit events, :all)
    events.push(:frame(frame * frame_ms))
    bookmark.shot += 1
  }

  events
}

// The bands get the commands until the last cue has started, to find who missed it. They get no
// time marks, which only move light that's no longer measured.
fn Caller.after_part(self, edit bookmark: Bookmark) -> List<Event> {
  require bookmark.cues < @cues.size
  claim if succeeds {
    has_only_frames_of(result, @part) and bookmark.frames > old bookmark.frames
  }

  var events = List<Event>()
  while bookmark.cues < @cues.size and events.size < events_per_skip {
    @step(edit bookmark, edit events, :commands_only)
  }

  events
}

// Which packets the bands get.
type Sending = all | commands_only

// Adds the packets and cues that come by the time of the bookmark's frame, and moves on a frame.
inline fn Caller.step(self, edit bookmark: Bookmark, edit events: List<Event>, sending: Sending) {
  claim if has_only_frames_of(old events, @part) { has_only_frames_of(events, @part) }
  claim if succeeds { bookmark.frames == old bookmark.frames + 1 }

  now = bookmark.frames * frame_ms

  // All of a cue's packets have arrived by its start, so a band that lacks it then has missed it.
  while @cues.get(bookmark.cues)?.at is some(at) and at <= now {
    // Thousands of cues that start together can take many seconds.
    if not tasks.yield_now() { fail Canceled {} }
    @send_until(at, edit bookmark, edit events, sending)
    events.push(:cue(Scene(@cues[bookmark.cues], drafting.cue_number(bookmark.cues), @found)))
    bookmark.cues += 1
  }

  @send_until(now, edit bookmark, edit events, sending)
  bookmark.frames += 1
}

inline fn Caller.send_until(
  self,
  now: Int,
  edit bookmark: Bookmark,
  edit events: List<Event>,
  sending: Sending,
) {
  while @packets.get(bookmark.packets) is some(arrival) and arrival.now <= @show_start + now {
    if sending is :all or not arrival.is_mark() { events.push(:packet(arrival)) }
    bookmark.packets += 1
  }
}

// Returns an outcome for each seat, over the frames so far.
pub fn Rehearsal.outcomes(self) -> List<Outcome> {
  List.filled_by(@sections.sum(section => section.size), seat => {
    @sections[seat / section_size].outcome(seat % section_size, @caller.found)
  })
}
