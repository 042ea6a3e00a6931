// Reads a light show, and works out what it asks of each group. README.md describes the file.
import json { Json }
import ./beat { Beat, Count, Tempo }
import ./hall { Area, Degrees, Meters, Point }
import ./packet { Color, Envelope, Span, Wave }
import ./survey { Grid, Group, Survey }

type Millis = Decimal(3)
type Seconds = Millis where 0 <= it <= 86_400, "must be 0 to 86400 seconds"
type Hundredths = Decimal(2)
type Bpm = Hundredths where 20 <= it <= 600, "must be 20 to 600"

type Pulses = F64
  where 1.0 <= it <= 10_000.0 and it == it.floor(), "must be a whole number from 1 to 10000"

type Speed = F64 where 0.0 < it <= 1e9, "must be above 0 and at most a billion"

data WrittenShow { pictures: Map<Text, WrittenPicture> = Map(), cues: List<WrittenCue> }
data WrittenPicture { colors: Map<Text, Text>, rows: List<Text> }
data WrittenSweep { toward: Degrees, speed: Speed }
data WrittenRipple { x: Meters, y: Meters, speed: Speed }
data WrittenBeat { bpm: Bpm, count: Pulses }

data WrittenArea { left: Meters, bottom: Meters, right: Meters, top: Meters }
  where left <= right and bottom <= top, "must have left <= right and bottom <= top"

data WrittenCue {
  at: Seconds,
  color: Text?,
  picture: Text?,
  area: WrittenArea?,
  rise: Seconds = 0,
  hold: Seconds = 0,
  fall: Seconds = 0,
  sweep: WrittenSweep?,
  ripple: WrittenRipple?,
  beat: WrittenBeat?,
}

WrittenShow is Json

// The first row is at the top. A plain color is a picture of one pixel.
type Picture { rows: List<List<Color?>> }
  claim @rows.size > 0 and every row in @rows { row.size > 0 }

// A wave as it was written, in meters and seconds. `way` is a meter long.
type Course = flat | sweep(way: Point, speed: Speed) | ripple(center: Point, speed: Speed)

pub type Cue {
  pub readonly place: Size,  // in the file's list
  pub readonly at: Int,      // when its first group starts, in milliseconds
  pub readonly envelope: Envelope,
  pub readonly wave: Wave,
  pub readonly beat: Beat?,
  course: Course,
  area: Area,
  picture: Frozen<Picture>,
}
  claim @envelope.ms() > 0

// From a band's start until its last pulse ends.
pub fn Cue.length(self) -> Int { beat.last_offset(@beat) + @envelope.ms() }

// What a cue asks of one group, which is an index into the survey's.
pub data Target { group: Size, color: Color, start: Int }

// What a cue asks of the whole hall.
pub data Layout {
  origin: Int,            // when a band would start if its wave had no delay
  targets: List<Target>,  // one for each group that it lights
}

// `path` says where in the file, as in cues[3].
pub data BadShow { path: Text, reason: Text }

BadShow is Shown {
  fn text(self) -> Text { "{@path}: {@reason}" }
}

pub fn Cue.path(self) -> Text { "cues[{@place}]" }
pub fn Cue.refusal(self, reason: Str) -> BadShow { BadShow { path: @path(), reason } }

data Mistake { reason: Text }

pub spec fn start_in_order(cues: [Cue]) -> Bool {
  every later, cue in cues {
    every earlier in 0..later { cues[earlier].at <= cue.at }
  }
}

pub fn read_cues(source: [u8], whole_hall: Area, grid: Grid) -> List<Cue> {
  claim if succeeds { start_in_order(result) }

  written = json.decode_strict<WrittenShow>(source)
  var pictures = Map<Text, Frozen<Picture>>()
  for name, picture in written.pictures {
    pictures[name] = Frozen.of(picture.parse()) catch e {
      fail BadShow { path: "pictures.{name}", reason: e.reason }
    }
  }

  var cues = List<Cue>()
  for place, cue in written.cues {
    cues.push(cue.resolve(place, pictures, whole_hall, grid)) catch e {
      fail BadShow { path: "cues[{place}]", reason: e.reason }
    }
  }

  cues.sort_by_int(cue => cue.at)
  cues
}

fn parse_color(text: Str) -> Color {
  if text.size == 4 and text.strip_prefix("#")?.parse_digits(16) is some(rgb) { return Color(rgb) }
  fail Mistake { reason: "a color is # and three hex digits, not {text}" }
}

fn WrittenPicture.parse(self) -> Picture {
  var legend = Map<Char, Color?>()
  legend['.'] = none
  for key, color in @colors {
    if key.char_count() != 1 or key == "." {
      fail Mistake { reason: "a color's key is one character other than a dot, not {key}" }
    }

    legend[key.char_list()[0]] = parse_color(color)
  }

  rows = @rows.map(row => row.char_list().map(key => {
    legend.get(key) else fail Mistake { reason: "{key} isn't among its colors" }
  }))

  if rows.is_empty() or rows.any(row => row.is_empty() or row.size != rows[0].size) {
    fail Mistake { reason: "it needs rows that are all of one length, and not empty" }
  }

  Picture { rows }
}

fn WrittenCue.resolve(
  self,
  place: Size,
  pictures: Map<Text, Frozen<Picture>>,
  whole_hall: Area,
  grid: Grid,
) -> Cue {
  picture: Frozen<Picture> = match (@color, @picture) {
    (some(color), none) => Frozen.of(Picture { rows: [[parse_color(color)]] })
    (none, some(name)) => pictures.get(name)
      else fail Mistake { reason: "no picture is called {name}" }
    else => fail Mistake { reason: "it needs a color or a picture, and not both" }
  }

  (wave, course) = match (@sweep, @ripple) {
    (none, none) => (Wave.flat, Course.flat)
    (some(sweep), none) => (:sweep(sweep.on(grid)), :sweep(hall.toward(sweep.toward), sweep.speed))
    (none, some(ripple)) =>
      (:ripple(ripple.on(grid)), :ripple(Point { x: ripple.x, y: ripple.y }, ripple.speed))
    else => fail Mistake { reason: "it can't be both a sweep and a ripple" }
  }

  envelope = Envelope { rise: span(@rise), hold: span(@hold), fall: span(@fall) }
  if envelope.ms() == 0 { fail Mistake { reason: "it needs a rise, a hold or a fall" } }
  area = @area.map(it => Area { left: it.left, bottom: it.bottom, right: it.right, top: it.top })
  Cue {
    place,
    at: @at.units,
    envelope,
    wave,
    beat: @beat.map(it => it.resolve(@at, envelope)),
    course,
    area: area else whole_hall,
    picture,
  }
}

fn WrittenBeat.resolve(self, at: Seconds, envelope: Envelope) -> Beat {
  count = @count.to_int() else panic("a count is at most 10,000")
  pulses = Beat { tempo: Tempo(@bpm.units), count: Count(count) }
  if not pulses.has_room_for(envelope.ms()) {
    fail Mistake {
      reason: "its rise, hold and fall take longer than a beat, which is 60 / {@bpm} s",
    }
  }

  if Seconds.of(at + Millis.units(beat.last_offset(pulses))) is none {
    fail Mistake { reason: "its beat's last pulse would start after 86400 seconds" }
  }

  pulses
}

fn span(length: Seconds) -> Span {
  packet.span_of(length.units) else fail Mistake {
    reason: "a band can't time {length} s, only steps of 0.01 up to 1, 0.1 up to 10 and 1 up to 60",
  }
}

fn pace(speed: Speed, grid: Grid) -> F64 { grid.cell / speed * 1000.0 * F64(packet.pace_per_ms) }

fn whole(number: F64, low: Int, high: Int, or_else: Str) -> Int {
  number.round().to_int(low, high) else fail Mistake { reason: or_else }
}

fn signed(number: F64, or_else: Str) -> i16 { i16(whole(number, -32_768, 32_767, or_else)) }

const too_slow = "its wave is too slow for a band to time"
const too_far = "its ripple starts too far from the seats"

fn WrittenSweep.on(self, grid: Grid) -> packet.Sweep {
  way = hall.toward(@toward)
  packet.Sweep {
    per_column: signed(way.x * pace(@speed, grid), too_slow),
    per_row: signed(way.y * pace(@speed, grid), too_slow),
  }
}

fn WrittenRipple.on(self, grid: Grid) -> packet.Ripple {
  center = grid.in_cells(Point { x: @x, y: @y })
  packet.Ripple {
    column: signed(center.x, too_far),
    row: signed(center.y, too_far),
    per_cell: u16(whole(pace(@speed, grid), 0, 65_535, too_slow)),
  }
}

// A point that's just the margin short of a line is on it, even if the floats leave it a hair
// further. They're off by less than this, anywhere within a million meters.
const near_line = hall.margin + 1e-9

// Returns which of `count` equal pixels has a point that's `offset` along a side. Both ends count,
// and a point on the line between two pixels is in the later one.
fn pixel_at(offset: F64, side: F64, count: Size) -> Size? {
  if not -hall.margin <= offset <= side + hall.margin { return none }
  if count == 1 or side == 0.0 { return 0 }
  ((offset + near_line) / side * F64(count)).to_int_clamped(0, count - 1)
}

pub fn Cue.color_at(self, point: Point) -> Color? {
  row = @picture.rows[try pixel_at(@area.top - point.y, @area.height(), @picture.rows.size)]
  row[try pixel_at(point.x - @area.left, @area.width(), row.size)]
}

// Returns how many milliseconds the wave takes to reach a point, as it was written and with no
// rounding. A sweep's may be negative.
pub fn Cue.travel_ms(self, point: Point) -> F64 {
  match @course {
    :flat => 0.0
    :sweep(way, speed) => (point.x * way.x + point.y * way.y) * 1000.0 / speed
    :ripple(center, speed) => point.distance(center) * 1000.0 / speed
  }
}

// A group takes the color at the middle of its seats, and is dark if there's none.
pub spec fn Cue.color_for(self, group: Group) -> Color? {
  opaque
  @color_at(group.center)
}

// The wave's least delay among the groups that the cue lights.
spec fn Cue.least_delay(self, groups: [Group]) -> Int {
  claim every group in groups {
    @color_for(group) is none or result <= @wave.delay(group.number)
  }

  last = groups.last() else return Int.max_value()
  before = @least_delay(groups[..groups.size - 1])
  if @color_for(last) is none { before } else { min(before, @wave.delay(last.number)) }
}

// When a band would start if the wave had no delay. The first group that's lit starts at `at`.
pub spec fn Cue.origin(self, found: Survey) -> Int { @at - @least_delay(found.groups) }

pub spec fn Cue.start_for(self, group: Group, found: Survey) -> Int {
  @origin(found) + @wave.delay(group.number)
}

pub spec fn Cue.end_for(self, group: Group, found: Survey) -> Int {
  @start_for(group, found) + @length()
}

pub spec fn Cue.has_targets(self, targets: [Target], found: Survey) -> Bool {
  (every target in targets {
    found.groups.get(target.group) is some(group)
      and @color_for(group) == target.color
      and target.start == @start_for(group, found)
  })
    and every index, group in found.groups {
      @color_for(group) is none or any target in targets { target.group == index }
    }
}

pub fn Cue.layout(self, found: Survey) -> Layout {
  claim @has_targets(result.targets, found) and result.origin == @origin(found)

  // The cue starts on time.
  claim every target in result.targets { target.start >= @at }
  claim result.targets.is_empty() or any target in result.targets { target.start == @at }

  var targets = List<Target>(), least_delay = Int.max_value()
  targets.reserve(found.groups.size)
  for index, group in found.groups {
    invariant least_delay == @least_delay(found.groups[..index])
    invariant every target in targets {
      target.group < index
        and @color_for(found.groups[target.group]) == target.color
        and target.start == @at + @wave.delay(found.groups[target.group].number)
    }

    invariant every at in 0..index {
      @color_for(found.groups[at]) is none or any target in targets { target.group == at }
    }

    invariant if targets.is_empty() {
      least_delay == Int.max_value()
    } else {
      any target in targets { target.start == @at + least_delay }
    }

    color = @color_at(group.center) else continue
    delay = @wave.delay(group.number)
    least_delay = min(least_delay, delay)
    targets.push(Target { group: index, color, start: @at + delay })
  }

  for edit target in targets { target.start -= least_delay }
  Layout { origin: @at - least_delay, targets }
}
