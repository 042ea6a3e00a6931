// A hall's seats and transmitters, as seen from above. x runs to the right, and y up the plan.
import csv
import parallel

// The limit only keeps the arithmetic finite and precise.
pub type Meters = F64 where -1e6 <= it <= 1e6, "must be within a million meters"
pub type Degrees = F64 where -360.0 <= it <= 360.0, "must be -360 to 360"  // 0 is right, 90 is up
type Spread = F64 where 0.0 < it <= 360.0, "must be above 0 and at most 360"
type Range = F64 where 0.0 < it <= 1e6, "must be above 0 and at most a million"
type Name = Text where not it.is_empty(), "can't be blank"

pub data Point { x: F64, y: F64 }
pub data Area { left: F64, bottom: F64, right: F64, top: F64 }
pub data Seat { name: Name, x: Meters, y: Meters }

// A transmitter's beam is a fan, which is `spread` degrees wide and `range` meters long.
pub data Transmitter {
  name: Name,
  x: Meters,
  y: Meters,
  aim: Degrees,
  spread: Spread,
  range: Range,
}

pub Seat is csv.Csv
pub Transmitter is csv.Csv

pub data Hall { seats: List<Seat>, transmitters: List<Transmitter> }

pub type BadList = empty | repeated(Text)

BadList is Shown {
  fn text(self) -> Text {
    match self {
      :empty => "there are no rows"
      :repeated(name) => "two rows have the name {name}"
    }
  }
}

fn rows_of<T: csv.Csv + Owned>(text: Str) -> List<T> {
  csv.decode<T>(text, ',', csv.RecordOptions { trim_cells: true })
}

const piece_bytes = 1 << 16

// Reads a piece of the file on each core, under a copy of its first line. Returns none if that
// isn't the header, if a cut fell inside a quoted cell, or if there's a mistake, whose line only a
// reading of the whole file can give.
fn seats_by_pieces(text: Str, piece_size: Size) -> List<Seat>? {
  var cuts: List<Int> = [1 + try text.find('\n')]
  while cuts[cuts.size - 1] < text.size {
    from = min(cuts[cuts.size - 1] + piece_size, text.size)
    cuts.push(min(from + text.bytes[from..].find_or_end('\n') + 1, text.size))
  }

  header = text[..cuts[0]]
  pieces = {
    if not rows_of<Seat>(header).is_empty() { return none }
    parallel.filled_by(cuts.size - 1, at => rows_of<Seat>("{header}{text[cuts[at]..cuts[at + 1]]}"))
  } catch _ {
    return none
  }

  var seats = List<Seat>()
  seats.reserve(pieces.sum(piece => piece.size))
  for piece in take pieces { seats.append(piece) }
  seats
}

pub fn read_seats(text: Str) -> List<Seat> {
  seats = seats_by_pieces(text, piece_bytes) else rows_of<Seat>(text)
  check_names(seats.map(seat => seat.name[..]))
  seats
}

pub fn read_transmitters(text: Str) -> List<Transmitter> {
  transmitters = rows_of<Transmitter>(text)
  check_names(transmitters.map(transmitter => transmitter.name[..]))
  transmitters
}

fn check_names(names: [Str]) {
  if names.is_empty() { fail BadList.empty }
  var seen = Set<Str>()
  seen.reserve(names.size)
  for name in names {
    if not seen.add(name) { fail BadList.repeated(name) }
  }
}

// The seats' names end to end, which takes far less memory than the seats.
pub type Names { text: Text, bounds: List<Size> }

pub fn Names.of(seats: [Seat]) -> Names {
  var names = Names { text: "", bounds: List.filled(seats.size + 1, 0) }
  names.text.reserve(seats.sum(seat => seat.name.size))
  for index, seat in seats {
    names.text.add(seat.name)
    names.bounds[index + 1] = names.text.size
  }

  names
}

pub fn Names.at(self, seat: Size) -> Str { @text[@bounds[seat]..@bounds[seat + 1]] }

pub fn Seat.point(self) -> Point { Point { x: @x, y: @y } }

pub fn Point.distance(self, other: Point) -> F64 {
  ((@x - other.x).powi(2) + (@y - other.y).powi(2)).sqrt()
}

// Returns the point that's one meter from the origin in a direction.
pub fn toward(degrees: F64) -> Point {
  Point { x: degrees.to_radians().cos(), y: degrees.to_radians().sin() }
}

// Returns the smallest area that has all the items' points.
pub fn Area.around<T>(items: [T], point_of: fn(T) -> Point) -> Area {
  require not items.is_empty()

  first = point_of(items[0])
  var area = Area { left: first.x, bottom: first.y, right: first.x, top: first.y }
  for item in items {
    point = point_of(item)
    (area.left, area.right) = (min(area.left, point.x), max(area.right, point.x))
    (area.bottom, area.top) = (min(area.bottom, point.y), max(area.top, point.y))
  }

  area
}

pub fn Area.width(self) -> F64 { @right - @left }
pub fn Area.height(self) -> F64 { @top - @bottom }

pub fn Hall.area(self) -> Area { Area.around(@seats, seat => seat.point()) }

// A transmitter's fan, with its sines and cosines worked out.
pub type Beam {
  source: Point,
  axis: Point,
  edge: Point,
  range_squared: F64,
  least_ahead: F64,  // Without this, the margin would let a narrow fan reach far behind its source.
}

pub fn Transmitter.beam(self) -> Beam {
  Beam {
    source: Point { x: @x, y: @y },
    axis: toward(@aim),
    edge: toward(@spread / 2.0),
    range_squared: (@range + margin).powi(2),
    least_ahead: if @spread <= 180.0 { -margin } else { -F64.infinity() },
  }
}

// A point on a beam's edge is in it. The margin keeps rounding from deciding otherwise.
pub const margin = 1e-6

// Both are indexes into the hall's lists.
pub spec fn Hall.reaches(self, transmitter: Int, seat: Int) -> Bool {
  @transmitters.get(transmitter) is some(from)
    and @seats.get(seat) is some(to)
    and from.beam().reaches(to.point())
}

pub inline fn Beam.reaches(self, point: Point) -> Bool {
  (x, y) = (point.x - @source.x, point.y - @source.y)
  ahead = x * @axis.x + y * @axis.y
  aside = (x * @axis.y - y * @axis.x).abs()
  past_edge = aside * @edge.x - ahead * @edge.y
  (past_edge <= margin) & (ahead >= @least_ahead) & (x * x + y * y <= @range_squared)
}
