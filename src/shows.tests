// Compiled shows for other modules' tests.
import ./air { Baud, Copies, Link }
import ./compiler { Broadcast, Production }
import ./hall { Hall }
import ./halls { row_hall }
import ./packet { Command }
import ./show
import ./survey { Survey }
import ./timeline { Part }

pub fn produce(
  take venue: Hall,
  source: [u8],
  copies: Copies = 1,
  baud: Baud = 38_400,
) -> Production {
  found = Survey(venue)
  cues = show.read_cues(source, venue.area(), found.grid)
  broadcast = compiler.compile(venue, found, cues, Link { baud, copies })
  Production { venue, found, cues, broadcast }
}

pub fn whole_show(production: Production) -> Part {
  Part { first: 0, end: timeline.frame_count_for(production.broadcast.length) }
}

// Compiles cues for a row of seats. At the usual speed here, a byte takes a millisecond, and so
// does the gap after a packet.
pub fn compiled(
  cues: [Text],
  copies: Copies = 1,
  seats: Int = 4,
  baud: Baud = 10_000,
) -> Broadcast {
  picture = `"p": {"colors": {"r": "#f00", "g": "#0f0", "b": "#00f"}, "rows": ["rgb."]}`
  ends = `"ends": {"colors": {"r": "#f00"}, "rows": ["r..r"]}`
  source = `{"pictures": {` + picture + "," + ends + `}, "cues": [` + cues.join(",") + `]}`
  produce(row_hall(seats), source, copies, baud).broadcast
}

pub fn cue(at: Str, fields: Str = `"color": "#fff"`) -> Text {
  "\{\"at\": {at}, \"hold\": 1, {fields}}"
}

pub fn one_seat(x: Int) -> Text {
  "\"color\": \"#fff\", \"area\": \{\"left\": {x}, \"right\": {x}, \"bottom\": 0, \"top\": 0}"
}

// Lights the seats from `left` to `right`. Its times are in tenths of a second.
pub fn stretch(at: Int, hold: Int, left: Int, right: Int) -> Text {
  area = "\{\"left\": {left}, \"right\": {right}, \"bottom\": 0, \"top\": 0}"
  "\{\"at\": {at}e-1, \"hold\": {hold}e-1, \"color\": \"#fff\", \"area\": {area}}"
}

pub fn with_beat(plain: Str, bpm: Int, count: Int) -> Text {
  plain.replace(`"hold"`, "\"beat\": \{\"bpm\": {bpm}, \"count\": {count}}, \"hold\"")
}

// Returns each command, and when it ends in the show's time.
pub fn commands_of(broadcast: Broadcast) -> List<(Int, Command)> {
  broadcast.timetable.sent.filter_map(each => {
    some(:command(command)) = packet.decode(each.bytes) else return none
    (each.end - broadcast.show_start, command)
  })
}
