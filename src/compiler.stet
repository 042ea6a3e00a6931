// Turns a show into everything that the transmitters send: the lessons, and then the commands,
// with the beats' time marks between them. The stages have a module each, and this one calls them
// in turn, sends what they've booked, and says what's proved of the whole.
part proofs/compiler

import ./air { Air, Link, Transmission }
import ./air_booking { Booking, are_bookings_of, are_in_turn }
import ./arrangement { take_turns }
import ./drafting { Draft, are_drafts_of, is_part_of }
import ./hall { Hall }
import ./lapses { Lapse }
import ./mark_booking { MarkBooking, fit_between }
import ./packet { Command, Mark, Slot, max_cue }
import ./show { BadShow, Cue, start_in_order }
import ./slot_rivals { is_over_by }
import ./survey { Survey }
import ./teaching

pub data Broadcast {
  timetable: Air,
  teaching_end: Int,      // in the timetable's milliseconds
  show_start: Int,        // likewise
  length: Int,            // from the show's start until its last band is dark
  command_count: Size,    // without repeats
  longest_lapse: Lapse?,  // It's none if there's no beat.
}

// A show that's ready to send, and what it was made from.
pub data Production { venue: Hall, found: Survey, cues: List<Cue>, broadcast: Broadcast }

// A command that ends at `end` gives each group that it includes the cue's color, fade and beat, at
// the time that the cue has for that group. It also comes before the cue starts.
spec fn carries_out(command: Command, end: Int, cue: Cue, found: Survey) -> Bool {
  is_part_of(command, cue, found) and end + command.wait == cue.origin(found) and end <= cue.at
}

spec fn command_in(each: Transmission) -> Command? {
  if packet.decode(each.bytes) is some(:command(command)) { command } else { none }
}

spec fn mark_in(each: Transmission) -> Mark? {
  if packet.decode(each.bytes) is some(:mark(mark)) { mark } else { none }
}

// A mark that ends at `end` is for a beat that has started, and gives the show's true time in it.
spec fn tells_the_time(mark: Mark, end: Int, cues: [Cue], found: Survey) -> Bool {
  cues.get(mark.cue - 1) is some(cue)
    and cue.beat is not none
    and cue.at < end
    and end - mark.elapsed == cue.origin(found)
}

// If both are commands for one slot of this group's bands, the first is over when the next cue's
// arrives. That cue has a higher number too, or the bands would take it for a repeat.
spec fn leaves_room(first: Transmission, next: Transmission, group: u16) -> Bool {
  (some(a), some(b)) = (command_in(first), command_in(next)) else return true
  if a.slot == b.slot
      and a.cue != b.cue
      and a.address.includes(group)
      and b.address.includes(group) {
    first.end + a.wait + a.wave.delay(group) + a.length() <= next.end and a.cue < b.cue
  } else {
    true
  }
}

pub fn compile(venue: Hall, found: Survey, cues: [Cue], link: Link) -> Broadcast {
  proved require found.is_of(venue), start_in_order(cues)

  // So the timetable's claim against collisions is about this hall's seats.
  claim if succeeds { identical(result.timetable.venue, venue) }

  // Every command carries out the cue whose number it has, so it makes no difference which of its
  // repeats a band hears.
  claim if succeeds {
    every each in result.timetable.sent {
      if command_in(each) is some(command) {
        each.sender is :all
          and cues.get(command.cue - 1) is some(cue)
          and carries_out(command, each.end - result.show_start, cue, found)
      }
    }
  }

  // Nothing is trimmed: each group that a cue lights is sent a command for it, and the cue is over
  // there by the end of the show.
  claim if succeeds {
    every index, cue in cues {
      every group in found.groups {
        if cue.color_for(group) is not none {
          cue.end_for(group, found) <= result.length and any each in result.timetable.sent {
            command_in(each) is some(command)
              and command.cue == index + 1
              and command.address.includes(group.number)
          }
        }
      }
    }
  }

  // All of a cue's commands, and all their repeats, are for one slot.
  claim if succeeds {
    every one in result.timetable.sent {
      every other in result.timetable.sent {
        if command_in(one) is some(a) and command_in(other) is some(b) and a.cue == b.cue {
          a.slot == b.slot
        }
      }
    }
  }

  // A slot is never reused while it's playing.
  claim if succeeds {
    every later, next in result.timetable.sent {
      every earlier in 0..later {
        every group in found.groups {
          leaves_room(result.timetable.sent[earlier], next, group.number)
        }
      }
    }
  }

  // Every mark is right, and is for the slot that its cue's commands are.
  claim if succeeds {
    every each in result.timetable.sent {
      if mark_in(each) is some(mark) {
        each.sender is :all
          and tells_the_time(mark, each.end - result.show_start, cues, found)
          and every other in result.timetable.sent {
            if command_in(other) is some(command) and command.cue == mark.cue {
              command.slot == mark.slot
            }
          }
      }
    }
  }

  if cues.size > max_cue {
    fail BadShow { path: "cues", reason: "a band can only count to {max_cue}" }
  }

  var timetable = Air(venue, found, link.baud)
  drafts = drafting.draft_all(cues, found)
  (bookings, slots) = arrangement.arrange(cues, drafts, link, found)
  proof bookings_carry_out(bookings, drafts, cues, found)

  time_marks = mark_booking.book(cues, drafts, bookings, slots, link.baud)
  teaching.teach(found, link.copies, edit timetable)
  teaching_end = timetable.end
  show_start = teaching_end + max(0, -(bookings.first()?.start else 0))
  send_all(bookings, slots, time_marks, show_start, edit timetable)
  proof slots_are_safe(timetable, bookings, slots, show_start, cues, found)

  Broadcast {
    timetable,
    teaching_end,
    show_start,
    length: drafts.map(each => each.end).max() else 0,
    command_count: Size(drafts.sum(each => each.commands.size)),
    longest_lapse: lapses.longest(cues, drafts, time_marks),
  }
}

fn send_all(
  bookings: [Booking],
  slots: [Slot],
  time_marks: [MarkBooking],
  show_start: Int,
  edit timetable: Air,
) {
  proved require are_in_turn(bookings, timetable.baud)
  proved require bookings.is_empty() or timetable.end <= show_start + bookings[0].start
  proved require fit_between(time_marks, bookings, timetable.baud)
  proved require every each in time_marks { timetable.end <= show_start + each.start }
  proved require every each in timetable.sent { command_in(each) is none and mark_in(each) is none }
  claim identical(timetable.venue, old timetable.venue) and timetable.baud == old timetable.baud

  // Each command goes out just when it was booked to, whatever marks there are.
  claim has_commands(timetable.sent, bookings, slots, show_start)
  claim has_only_marks(timetable.sent, time_marks, show_start)

  var done: Size = 0, marked: Size = 0
  while done < bookings.size or marked < time_marks.size {
    invariant done == bookings.size or timetable.end <= show_start + bookings[done].start
    invariant marked >= time_marks.size or timetable.end <= show_start + time_marks[marked].start
    invariant has_commands(timetable.sent, bookings[..done], slots, show_start)

    if time_marks.get(marked) is some(next)
        and (done == bookings.size or next.start < bookings[done].start) {
      _ = timetable.send(:all, packet.encode(:mark(next.mark)), not_before: show_start + next.start)
      marked += 1
    } else {
      booking = bookings[done]
      bytes = packet.encode(:command(Command { ..booking.command, slot: slots[booking.cue] }))
      _ = timetable.send(:all, bytes, not_before: show_start + booking.start)
      done += 1
    }
  }
}
