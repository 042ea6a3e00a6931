// Finds which seats can be told apart, and gives each group of the others its number.
import parallel
import cpu/simd512
import ./bits
import ./hall { Area, Beam, Hall, Point, Seat }
import ./packet

const grid_size = 256
const max_groups = grid_size * grid_size - 1  // One number means "untaught".
const least_cell = 0.01                       // meters

// All the seats that exactly these beams reach. Both lists are rising indexes into the hall's.
pub data Group { number: u16, beams: List<Size>, seats: List<Size>, center: Point }

// A square grid over the hall, whose cells are the group numbers.
pub data Grid {
  origin: Point,  // the middle of the cell in column 0 and row 0
  cell: F64,      // meters
}

pub data Survey {
  groups: List<Group>,  // in order of their numbers
  unreached: List<Size>,
  grid: Grid,
}

pub data TooManyGroups { count: Size }

TooManyGroups is Shown {
  fn text(self) -> Text {
    "the beams make {@count} groups, and a band's number can only tell {max_groups} apart"
  }
}

pub fn Survey.new(venue: Hall) -> Survey {
  beams = venue.transmitters.map(transmitter => transmitter.beam())
  var alike = Map<List<Size>, List<Size>>()
  for piece in take parallel.filled_by(venue.seats.size.ceil_div(piece_size), piece => {
    sort_out(venue.seats.chunk_up_to(piece, piece_size), piece * piece_size, beams)
  }) {
    for signature, seats in piece { alike.get_or_insert(signature, []).extend(seats) }
  }

  unreached = alike.swap_remove(List<Size>()) else []
  if alike.size > max_groups { fail TooManyGroups { count: alike.size } }

  var groups = alike.map((signature, seats) => {
    Group { number: packet.untaught, beams: signature, seats, center: center_of(venue, seats) }
  })

  // Where groups want the same cell, the one with the most people gets it.
  groups.sort_by_int(group => -group.seats.size)
  grid = Grid.over(groups.map(group => group.center))
  var is_taken = List.filled(grid_size * grid_size, false)
  is_taken[packet.untaught] = true
  for edit group in groups {
    group.number = free_number_near(grid.in_cells(group.center), is_taken)
    is_taken[group.number] = true
  }

  groups.sort_by_int(group => group.number)
  Survey { groups, unreached, grid }
}

// A core sorts out this many seats at a time, and tries a beam on a word's worth of them at once.
const piece_size = 2048
const side_by_side = 64

// Returns the seats that each set of beams reaches, in the order of their first seats. These are
// the hall's seats from `first` on.
simd fn sort_out(seats: [Seat], first: Size, beams: [Beam]) -> Map<List<Size>, List<Size>> {
  simd512.enable()
  var alike = Map<List<Size>, List<Size>>(), signature = List<Size>(), lit = List<(Size, u64)>()
  for start in 0..seats.size by side_by_side {
    count = min(seats.size - start, side_by_side)
    var xs = [0.0; side_by_side], ys = [0.0; side_by_side]
    for lane, seat in seats[start..start + count] { (xs[lane], ys[lane]) = (seat.x, seat.y) }

    // Neighbors mostly have the same beams. This has a bit for the last seat of each such run.
    var run_ends = u64(1) << (count - 1)
    lit.clear()
    for index, beam in beams {
      var reached = u64(0)
      for lane in 0..side_by_side {
        reached |= if beam.reaches(Point { x: xs[lane], y: ys[lane] }) { u64(1) << lane } else { 0 }
      }

      if reached != 0 { lit.push((index, reached)) }
      run_ends |= reached ^ (reached >> 1)
    }

    var next = 0
    for last in bits.of(run_ends) {
      if last >= count { break }
      signature.clear()
      for (index, reached) in lit {
        if (reached >> last) & 1 == 1 { signature.push(index) }
      }

      edit members = alike.get_or_insert(signature[..], [])
      for lane in next..=last { members.push(first + start + lane) }
      next = last + 1
    }
  }

  alike
}

fn center_of(venue: Hall, seats: [Size]) -> Point {
  var x = 0.0, y = 0.0
  for seat in seats {
    x += venue.seats[seat].x
    y += venue.seats[seat].y
  }

  Point { x: x / F64(seats.size), y: y / F64(seats.size) }
}

// The points fall in rows and columns from 1 up, so that none is in the untaught bands' cell.
fn Grid.over(points: [Point]) -> Grid {
  area =
    Area.around(if points.is_empty() { [Point { x: 0.0, y: 0.0 }] } else { points }, point => point)
  cell = max(max(area.width(), area.height()) / F64(grid_size - 2), least_cell)
  Grid { origin: Point { x: area.left - cell, y: area.bottom - cell }, cell }
}

// Returns a point's column and row, with their fractions.
pub fn Grid.in_cells(self, point: Point) -> Point {
  Point { x: (point.x - @origin.x) / @cell, y: (point.y - @origin.y) / @cell }
}

// Returns where the bands with this number take themselves to be.
pub fn Grid.position(self, number: u16) -> Point {
  Point { x: @origin.x + F64(number & 255) * @cell, y: @origin.y + F64(number >> 8) * @cell }
}

// Searches ever larger squares around the wanted cell, and takes the nearest free cell on the first
// square that has one.
fn free_number_near(wanted: Point, is_taken: [Bool]) -> u16 {
  home_column = wanted.x.round().to_int(0, grid_size - 1) else panic("the grid covers each group")
  home_row = wanted.y.round().to_int(0, grid_size - 1) else panic("the grid covers each group")
  for radius in 0..grid_size {
    var nearest: Int? = none, least = F64.infinity()
    for row in max(home_row - radius, 0)..=min(home_row + radius, grid_size - 1) {
      step = if (row - home_row).abs() == radius { 1 } else { 2 * radius }
      for column in home_column - radius..=home_column + radius by step {
        if not 0 <= column < grid_size or is_taken[row * grid_size + column] { continue }
        distance = wanted.distance(Point { x: F64(column), y: F64(row) })
        if distance < least { (nearest, least) = (row * grid_size + column, distance) }
      }
    }

    if nearest is some(number) { return u16(number) }
  }

  panic("there are no more groups than numbers")
}
