// Turns a show into everything that the transmitters send: the lessons, and then the commands.
import parallel
import ./air { Air, Baud }
import ./hall { Hall }
import ./masks
import ./packet { Address, Color, Command, CueNumber, Slot, Wait, max_cue, slot_count }
import ./show { BadShow, Cue, Part }
import ./survey { Survey }
import ./teaching

// With this limit, the longest teaching and the longest show fit in a band's clock.
pub type Copies = Int where 1 <= it <= 50

pub data Link { baud: Baud, copies: Copies }

pub data Broadcast {
  timetable: Air,
  teaching_end: Int,    // in the timetable's milliseconds
  show_start: Int,      // likewise
  length: Int,          // from the show's start until its last band is dark
  command_count: Size,  // without repeats
}

// A show that's ready to send, and what it was made from.
pub data Production { venue: Hall, found: Survey, cues: List<Cue>, broadcast: Broadcast }

// A cue's commands, which still need their slot and their wait. Times from here on are the show's.
data Draft {
  commands: List<Command>,
  origin: Int,  // when a band would start if its wave had no delay
  end: Int,
}

// One copy of a command, with its place on the air.
data Booking { cue: Size, command: Command, start: Int, end: Int }

// The cues have to be in the order that they start.
pub fn compile(venue: Hall, found: Survey, cues: [Cue], link: Link) -> Broadcast {
  proved require found.is_of(venue)

  // So the timetable's claim against collisions is about this hall's seats.
  claim if succeeds { identical(result.timetable.venue, venue) }

  if cues.size > max_cue {
    fail BadShow { path: "cues", reason: "a band can only count to {max_cue}" }
  }

  var timetable = Air(venue, found, link.baud)
  drafts = parallel.filled_by(cues.size, index => draft(cues[index], cue_number(index), found))
  bookings = book(cues, drafts, link.copies, timetable)
  slots = choose_slots(cues, bookings, found)

  teaching.teach(found, link.copies, edit timetable)
  teaching_end = timetable.end
  show_start = teaching_end + max(0, -(bookings.first()?.start else 0))
  for booking in bookings {
    bytes = packet.encode(:command(Command { ..booking.command, slot: slots[booking.cue] }))
    start = timetable.send(:all, bytes, not_before: show_start + booking.start)
    if start != show_start + booking.start { panic("bookings don't overlap") }
  }

  Broadcast {
    timetable,
    teaching_end,
    show_start,
    length: drafts.map(each => each.end).max() else 0,
    command_count: Size(drafts.sum(each => each.commands.size)),
  }
}

// Later cues have higher numbers, since a band ignores a number below the one in its slot.
pub fn cue_number(index: Size) -> CueNumber { CueNumber(index + 1) }

fn refusal(cue: Cue, reason: Str) -> BadShow { BadShow { path: "cues[{cue.place}]", reason } }

// The command has the cue's fade and wave, and takes in only groups that the cue gives its color.
spec fn is_part_of(command: Command, cue: Cue, found: Survey) -> Bool {
  command.envelope == cue.envelope and command.wave == cue.wave and every group in found.groups {
    if command.address.includes(group.number) { cue.color_for(group) == command.color }
  }
}

spec fn Draft.is_of(self, cue: Cue, number: Int, found: Survey) -> Bool {
  @origin == cue.origin(found)
    and (every command in @commands { command.cue == number and is_part_of(command, cue, found) })
    and every group in found.groups {
      if cue.color_for(group) is not none {
        cue.start_for(group, found) + cue.envelope.ms() <= @end
          and any command in @commands { command.address.includes(group.number) }
      }
    }
}

fn draft(cue: Cue, number: CueNumber, found: Survey) -> Draft {
  // A cue's masks take in just the groups that it lights, each with its own color.
  claim if succeeds { result.is_of(cue, number, found) }
  claim fails == every group in found.groups { cue.color_for(group) is none }

  parts = cue.parts(found)
  first = parts.first() else fail refusal(cue, "it lights no group")
  var colors: List<Color?> = List.filled(found.groups.size, none)
  var end = cue.at
  for done, part in parts {
    invariant colors.size == found.groups.size
    invariant every index, color in colors {
      color is none or color == cue.color_for(found.groups[index])
    }

    invariant every each in parts[..done] {
      colors[each.group] == each.color and each.start + cue.envelope.ms() <= end
    }

    colors[part.group] = part.color
    end = max(end, part.start + cue.envelope.ms())
  }

  prove every index, group in found.groups { colors[index] == cue.color_for(group) }
  palette = Set.of(parts.map(part => part.color)).keys()
  prove every group in found.groups {
    if cue.color_for(group) is some(color) { palette.has(color) }
  }

  var commands = List<Command>()
  for done, color in palette {
    invariant every command in commands {
      command.cue == number and is_part_of(command, cue, found)
    }

    invariant every group in found.groups {
      if cue.color_for(group) is some(own) and palette[..done].has(own) {
        any command in commands { command.address.includes(group.number) }
      }
    }

    commands.append(addresses_for(color, colors, found).map(address => Command {
      address,
      slot: 0,
      cue: number,
      color,
      wait: 0,
      envelope: cue.envelope,
      wave: cue.wave,
    }))
  }

  Draft { commands, origin: first.start - cue.wave.delay(found.groups[first.group].number), end }
}

// `colors` has each group's.
fn addresses_for(color: Color, colors: [Color?], found: Survey) -> List<Address> {
  require colors.size == found.groups.size
  claim every index, group in found.groups {
    (colors[index] == color) == any address in result { address.includes(group.number) }
  }

  var wanted = List<u16>(), others = List<u16>()
  for index, group in found.groups {
    invariant every number in wanted {
      any at in 0..index { found.groups[at].number == number and colors[at] == color }
    }

    invariant every number in others {
      any at in 0..index { found.groups[at].number == number and colors[at] != color }
    }

    invariant every at in 0..index {
      if colors[at] == color {
        wanted.has(found.groups[at].number)
      } else {
        others.has(found.groups[at].number)
      }
    }

    if colors[index] == color { wanted.push(group.number) } else { others.push(group.number) }
  }

  masks.cover(wanted, others)
}

// Fills the air from the end of the show back, so that every copy ends by the time that its cue
// starts, and as late as it can: a band's clock drifts while it waits. Where cues compete, the
// earlier one goes next to its start, so a large picture's packets flow around the cues before it.
// Each copy has its own wait, so it makes no difference which one a band hears.
fn book(cues: [Cue], drafts: [Draft], copies: Copies, timetable: Air) -> List<Booking> {
  var bookings = List<Booking>(), end = Int.max_value()
  var unopened = cues.size
  var open = List<(Size, Int)>()  // a cue, and how many of its packets are left
  while unopened > 0 or not open.is_empty() {
    if open.is_empty() { end = min(end, cues[unopened - 1].at) }
    while unopened > 0 and cues[unopened - 1].at >= end {
      unopened -= 1
      open.push((unopened, drafts[unopened].commands.size * copies))
    }

    (cue, left) = open.pop() else panic("a cue was just opened")
    if left > 1 { open.push((cue, left - 1)) }
    Draft { commands, origin, .. } = drafts[cue]
    wait = Wait.of(origin - end) else fail refusal(
      cues[cue],
      "its packets or its wave would have to set off more than two hours ahead",
    )

    command = Command { ..commands[(left - 1) % commands.size], wait }
    start = end - timetable.time_for(packet.encode(:command(command)).size)
    bookings.push(Booking { cue, command, start, end })
    end = start
  }

  bookings.reverse()
  bookings
}

// The cores work out the parts of this many cues at a time.
const cues_per_batch = 16

// Gives each cue the first slot that's idle in all its groups when its first packet arrives.
fn choose_slots(cues: [Cue], bookings: [Booking], found: Survey) -> List<Slot> {
  var firsts = List<Booking>(), is_booked = List.filled(cues.size, false)
  for booking in bookings {
    if not replace(edit is_booked[booking.cue], true) { firsts.push(booking) }
  }

  var slots: List<Slot?> = List.filled(cues.size, none), batch = List<List<Part>>()
  var busy_until = List.filled(slot_count, List.filled(found.groups.size, Int.min_value()))
  for index, booking in firsts {
    if index % cues_per_batch == 0 {
      batch = parallel.map(
        firsts[index..].first_items(cues_per_batch),
        each => cues[each.cue].parts(found),
      )
    }

    (cue, parts) = (cues[booking.cue], batch[index % cues_per_batch])
    slot = busy_until.find_where(ends => parts.all(part => ends[part.group] <= booking.end))
      else fail refusal(
        cue,
        "none of the {slot_count} slots is free in all its bands when its packets start, "
          + "{Duration.from_ms(cue.at - booking.start)} ahead of it",
      )

    length = cue.envelope.ms()
    for part in parts { busy_until[slot][part.group] = part.start + length }

    slots[booking.cue] = Slot(slot)
  }

  slots.map(slot => slot else panic("every cue has a packet"))
}
