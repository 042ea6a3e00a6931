// Finds which seats can be told apart, and gives each group of the others its number.
import parallel
import ./hall { Area, Hall, Point }
import ./packet

const grid_size = 256
const max_groups = grid_size * grid_size - 1  // One number means "untaught".
const least_cell = 0.01                       // meters

// All the seats that exactly these beams reach. Both lists are rising indexes into the hall's.
pub data Group { number: u16, beams: List<Size>, seats: List<Size>, center: Point }

// A square grid over the hall, whose cells are the group numbers.
pub data Grid {
  origin: Point,  // the middle of the cell in column 0 and row 0
  cell: F64,      // meters
}

pub data Survey {
  groups: List<Group>,  // in order of their numbers
  unreached: List<Size>,
  grid: Grid,
}

pub data TooManyGroups { count: Size }

TooManyGroups is Shown {
  fn text(self) -> Text {
    "the beams make {@count} groups, and a band's number can only tell {max_groups} apart"
  }
}

pub fn Survey.new(venue: Hall) -> Survey {
  beams = venue.transmitters.map(transmitter => transmitter.beam())
  signatures = parallel.map(venue.seats, seat => beams_at(beams, seat.point()))
  var alike = Map<List<Size>, List<Size>>()
  for seat, signature in signatures { alike.get_or_insert(signature, []).push(seat) }
  unreached = alike.swap_remove(List<Size>()) else []
  if alike.size > max_groups { fail TooManyGroups { count: alike.size } }

  var groups = alike.map((signature, seats) => {
    Group { number: packet.untaught, beams: signature, seats, center: center_of(venue, seats) }
  })

  // Where groups want the same cell, the one with the most people gets it.
  groups.sort_by_int(group => -group.seats.size)
  grid = Grid.over(groups.map(group => group.center))
  var is_taken = List.filled(grid_size * grid_size, false)
  is_taken[packet.untaught] = true
  for edit group in groups {
    group.number = free_number_near(grid.in_cells(group.center), is_taken)
    is_taken[group.number] = true
  }

  groups.sort_by_int(group => group.number)
  Survey { groups, unreached, grid }
}

fn beams_at(beams: [hall.Beam], point: Point) -> List<Size> {
  var found = List<Size>()
  for index, beam in beams {
    if beam.reaches(point) { found.push(index) }
  }

  found
}

fn center_of(venue: Hall, seats: [Size]) -> Point {
  var x = 0.0, y = 0.0
  for seat in seats {
    x += venue.seats[seat].x
    y += venue.seats[seat].y
  }

  Point { x: x / F64(seats.size), y: y / F64(seats.size) }
}

// The points fall in rows and columns from 1 up, so that none is in the untaught bands' cell.
fn Grid.over(points: [Point]) -> Grid {
  area = Area.around(if points.is_empty() { [Point { x: 0.0, y: 0.0 }] } else { points })
  cell = max(max(area.width(), area.height()) / F64(grid_size - 2), least_cell)
  Grid { origin: Point { x: area.left - cell, y: area.bottom - cell }, cell }
}

// Returns a point's column and row, with their fractions.
pub fn Grid.in_cells(self, point: Point) -> Point {
  Point { x: (point.x - @origin.x) / @cell, y: (point.y - @origin.y) / @cell }
}

// Returns where the bands with this number take themselves to be.
pub fn Grid.position(self, number: u16) -> Point {
  Point { x: @origin.x + F64(number & 255) * @cell, y: @origin.y + F64(number >> 8) * @cell }
}

// Searches ever larger squares around the wanted cell, and takes the nearest free cell on the first
// square that has one.
fn free_number_near(wanted: Point, is_taken: [Bool]) -> u16 {
  home_column = wanted.x.round().to_int(0, grid_size - 1) else panic("the grid covers each group")
  home_row = wanted.y.round().to_int(0, grid_size - 1) else panic("the grid covers each group")
  for radius in 0..grid_size {
    var nearest: Int? = none, least = F64.infinity()
    for row in max(home_row - radius, 0)..=min(home_row + radius, grid_size - 1) {
      step = if (row - home_row).abs() == radius { 1 } else { 2 * radius }
      for column in home_column - radius..=home_column + radius by step {
        if not 0 <= column < grid_size or is_taken[row * grid_size + column] { continue }
        distance = wanted.distance(Point { x: F64(column), y: F64(row) })
        if distance < least { (nearest, least) = (row * grid_size + column, distance) }
      }
    }

    if nearest is some(number) { return u16(number) }
  }

  panic("there are no more groups than numbers")
}
