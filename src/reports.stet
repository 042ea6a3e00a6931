// The summaries and tables that the commands give to a show's designers.
import codec
import csv
import math
import parallel
import ./air { Transmission }
import ./compiler { Broadcast }
import ./hall { Hall, Names }
import ./packet
import ./rehearsal { Reel }
import ./section { Outcome, Verdict }
import ./survey { Grid, Group, Survey }
import ./timeline { Part, frame_ms }

// Returns a CSV file in pieces, which are made on all the cores. `write` adds an item's rows.
fn table_of(
  header: [Text],
  count: Size,
  per_piece: Size,
  write: pure fn(edit csv.Writer, Size),
) -> List<Text> {
  parallel.filled_by(max(count.ceil_div(per_piece), 1), piece => {
    var table = csv.Writer.for_programs(',', line_ending: :lf)
    table.write_row(header)
    if piece > 0 { _ = table.take_text() }
    for item in piece * per_piece..min((piece + 1) * per_piece, count) { write(edit table, item) }
    var text = table.take_text()
    text.shrink_to_fit()
    text
  })
}

const rows_per_piece = 1024
const groups_per_piece = 64

// A group's number is written as its row and then its column, in hex.
fn group_name(number: u16) -> Text { "0x{Int(number).hex(4)}" }

fn counted(count: Int, noun: Str) -> Text { count.with_noun(noun, "{noun}s") }

pub fn survey_summary(venue: Hall, found: Survey) -> Text {
  var alike = 0, largest = 0, total_off = 0.0, most_off = 0.0
  for group in found.groups {
    if group.seats.size > 1 { alike += group.seats.size }
    largest = max(largest, group.seats.size)
    for seat in group.seats {
      off = venue.seats[seat].point().distance(found.grid.position(group.number))
      total_off += off
      most_off = max(most_off, off)
    }
  }

  var text = "Hall: {counted(venue.seats.size, "seat")}, "
  text += "{counted(venue.transmitters.size, "transmitter")}, {counted(found.groups.size, "group")}\n"
  text += "Can't be told from another seat: {counted(alike, "seat")}\n"
  text += "Reached by no beam: {counted(found.unreached.size, "seat")}\n"
  if not found.groups.is_empty() {
    mean_off = total_off / F64(venue.seats.size - found.unreached.size)
    text += "Largest group: {counted(largest, "seat")}\n"
    text += "Positions are off by {mean_off.to_fixed(2)} m on average, "
    text += "and {most_off.to_fixed(2)} m at most\n"
  }

  text
}

// Has a row for each seat, with those that can't be told apart together.
pub fn groups_table(venue: Hall, found: Survey) -> List<Text> {
  header: List<Text> = ["group", "seats_in_group", "seat", "meters_off", "beams"]
  table_of(header, 1 + found.groups.size, groups_per_piece, (edit table, item) => {
    if item > 0 {
      return write_group(edit table, venue, found.groups[item - 1], found.grid)
    }

    for seat in found.unreached {
      table.write_row(["none", "{found.unreached.size}", venue.seats[seat].name, "", ""])
    }
  })
}

// Spaces separate a group's beams, so a name that could be misread stands in quotes.
fn listed_name(name: Str) -> Text {
  if name.has(' ') or name.has('"') { `"` + name.replace(`"`, `""`) + `"` } else { name }
}

fn write_group(edit table: csv.Writer, venue: Hall, group: Group, grid: Grid) {
  (name, size, position) =
    (group_name(group.number), "{group.seats.size}", grid.position(group.number))
  beams = group.beams.map(beam => listed_name(venue.transmitters[beam].name)).join(" ")
  for index in group.seats {
    seat = venue.seats[index]
    table.write_cell(name)
    table.write_cell(size)
    table.write_cell(seat.name)
    table.write_cell(seat.point().distance(position).to_fixed(2))
    table.write_cell(beams)
    table.end_row()
  }
}

fn seconds(ms: Int) -> Text { "{(F64(ms) / 1000.0).to_fixed(2)} s" }

fn is_command(each: Transmission) -> Bool {
  each.sender is :all and packet.decode(each.bytes) is some(:command(_))
}

// A beat may go this many milliseconds without a time mark, before the summary says so.
const longest_unreported = 2000

pub fn broadcast_summary(broadcast: Broadcast, cue_count: Size) -> Text {
  sent = broadcast.timetable.sent
  lessons = sent.count(each => each.sender is :only(_))
  show_bytes = sent.sum(each => if is_command(each) { each.bytes.size } else { 0 })
  var text = "Teaching: {counted(lessons, "packet")} in {seconds(broadcast.teaching_end)}\n"
  text += "Show: {counted(cue_count, "cue")} over {seconds(broadcast.length)}, "
  text += "as {counted(broadcast.command_count, "command")}, "
  text += "or {counted(show_bytes, "byte")} with repeats\n"
  if broadcast.longest_lapse is some(lapse) and lapse.ms > longest_unreported {
    length = (F64(lapse.ms) / 1000.0).to_fixed(3)
    text += "Time marks: cues[{lapse.place}] goes {length} s without one\n"
  }

  text
}

// Has a row for each packet, in order. Times count from the show's start, so lessons' are negative.
pub fn broadcast_table(venue: Hall, broadcast: Broadcast) -> List<Text> {
  sent = broadcast.timetable.sent
  var order = List.filled_by(sent.size, index => u32(index))
  order.sort_by_int(index => sent[index].start)
  header: List<Text> = ["start_ms", "end_ms", "only_from", "bytes", "meaning"]
  table_of(header, order.size, rows_per_piece, (edit table, item) => {
    each = sent[order[item]]
    table.write_cell("{each.start - broadcast.show_start}")
    table.write_cell("{each.end - broadcast.show_start}")
    table.write_cell(if each.sender is :only(one) { venue.transmitters[one].name } else { "" })
    table.write_cell(codec.hex(each.bytes))
    table.write_cell(meaning(packet.decode(each.bytes) else panic("only whole packets are sent")))
    table.end_row()
  })
}

fn meaning(message: packet.Packet) -> Text {
  match message {
    :lesson(lesson) => "{group_name(lesson.from)} becomes {group_name(lesson.to)}"
    :command(command) => {
      packet.Address { group, mask } = command.address
      audience = if mask == 0 { "everyone" } else { "{group_name(group)}/{group_name(mask)}" }
      "cue {command.cue} #{Int(command.color).hex(3)} for {audience} in slot {command.slot}"
    }
    :mark(mark) => "time mark for cue {mark.cue} in slot {mark.slot}"
  }
}

fn percent(share: F64) -> Text { (share * 100.0).to_fixed(1) }

pub fn played_summary(played: Part, with_times: Bool) -> Text {
  (from, to) = (seconds(played.first * frame_ms), seconds((played.end - 1) * frame_ms))
  times = if with_times { ", from {from} to {to}" } else { "" }
  "Played: {counted(played.end - played.first, "frame")}{times}\n"
}

pub fn errors_summary(outcomes: [Outcome], blurs: [F64?]) -> Text {
  verdicts = Verdict.all.map(verdict => {
    "{outcomes.count(outcome => outcome.verdict() == verdict).with_commas()} {verdict.label}"
  })

  var text = "Bands: {verdicts.join(", ")}\n"
  text += "Missed a cue: {counted(outcomes.count(outcome => outcome.missed_cues > 0), "band")}\n"
  errors =
    outcomes.filter_map(each => if each.verdict() is :out_of_reach { none } else { each.error })
  text + shares_line("Wrong light", errors) + shares_line("Blur", blurs.filter_map(blur => blur))
}

// There's a share for each band in reach, and no line if there are none.
fn shares_line(title: Str, shares: [F64]) -> Text {
  worst = shares.max() else return ""
  mean = math.sum(shares) / F64(shares.size)
  "{title}: {percent(mean)}% for the average band in reach, {percent(worst)}% at most\n"
}

pub fn errors_table(names: Names, outcomes: [Outcome], blurs: [F64?]) -> List<Text> {
  header: List<Text> = [
    "seat", "band", "group", "learned", "missed_cues", "wrong_light_percent", "blur_percent",
  ]
  table_of(header, outcomes.size, rows_per_piece, (edit table, index) => {
    outcome = outcomes[index]
    table.write_cell(names.at(index))
    table.write_cell(outcome.verdict().label)
    is_judged = outcome.verdict() is not :out_of_reach
    for cell in [
      group_name(outcome.group),
      group_name(outcome.learned),
      "{outcome.missed_cues}",
      percent(outcome.error),
    ] {
      table.write_cell(if is_judged { cell } else { "" })
    }

    table.write_cell(if blurs[index] is some(blur) { percent(blur) } else { "" })
    table.end_row()
  })
}

// Has a byte each for red, green and blue, for each seat in turn, frame after frame.
pub fn raw_frames(reel: Reel) -> List<u8> {
  var bytes = List<u8>()
  bytes.reserve(reel.frames.sum(strips => strips.sum(strip => strip.exact.size)))
  for strips in reel.frames {
    for strip in strips { bytes.extend(strip.exact) }
  }

  bytes
}
