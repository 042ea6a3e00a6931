// Finds which seats can be told apart, and gives each group of the others its number.
part proofs/survey

import math
import parallel
import cpu/simd512
import ./bits
import ./hall { Area, Beam, Hall, Point, Seat }
import ./packet
import ./spread

const grid_size = 256
const max_groups = grid_size * grid_size - 1  // One number means "untaught".
const least_cell = 0.01                       // meters

// All the seats that exactly these beams reach. Both lists are rising indexes into the hall's.
pub data Group {
  number: u16,
  beams: List<Size>,
  seats: List<Size>,
  center: Point,  // the middle of its seats, which decides its pixel in a picture
}

// A square grid over the hall, whose cells are the group numbers.
pub data Grid {
  origin: Point,  // the middle of the cell in column 0 and row 0
  cell: F64,      // meters
}

pub type Survey {
  pub readonly groups: List<Group>,
  pub readonly unreached: List<Size>,
  pub readonly grid: Grid,
}
  // Each group has a number of its own, and they're in that order.
  claim every later, group in @groups {
    group.number != packet.untaught
      and every earlier in 0..later { @groups[earlier].number < group.number }
  }

pub data TooManyGroups { count: Size }

TooManyGroups is Shown {
  fn text(self) -> Text {
    "the beams make {@count} groups, and a band's number can only tell {max_groups} apart"
  }
}

spec fn have_same_beams(venue: Hall, seat: Int, other: Int) -> Bool {
  every beam in 0..venue.transmitters.size {
    venue.reaches(beam, seat) == venue.reaches(beam, other)
  }
}

pub spec fn is_reached(venue: Hall, seat: Int) -> Bool {
  any beam in 0..venue.transmitters.size { venue.reaches(beam, seat) }
}

// Every seat that a beam reaches is in a group, which lists just the beams that reach it.
pub spec fn Survey.is_of(self, venue: Hall) -> Bool {
  (every seat in 0..venue.seats.size {
    is_reached(venue, seat) == any group in @groups { group.seats.has(seat) }
  })
    and every group in @groups {
      group.seats.size > 0 and every seat in group.seats {
        every beam: Size { group.beams.has(beam) == venue.reaches(beam, seat) }
      }
    }
}

pub fn Survey.new(venue: Hall) -> Survey {
  claim if succeeds { result.is_of(venue) }

  // Two seats share a group exactly when the same beams reach them.
  claim if succeeds {
    every group in result.groups {
      every seat in group.seats {
        every other in 0..venue.seats.size {
          group.seats.has(other) == have_same_beams(venue, seat, other)
        }
      }
    }
  }

  // The seats that no beam reaches are listed apart.
  claim if succeeds {
    every seat: Size {
      result.unreached.has(seat) == (seat < venue.seats.size and not is_reached(venue, seat))
    }
  }

  // No seat is listed twice, and no group is empty.
  claim if succeeds {
    result.unreached.all_distinct(seat => seat) and every later, group in result.groups {
      group.seats.size > 0
        and group.seats.all_distinct(seat => seat)
        and every earlier in 0..later {
          every seat in group.seats { not result.groups[earlier].seats.has(seat) }
        }
    }
  }

  beams = venue.transmitters.map(transmitter => transmitter.beam())
  var alike = sort_all_out(venue.seats, beams)
  proof every_seat_is_sorted_out(alike, venue.seats, beams)
  unreached = alike.swap_remove(List<Size>()) else []
  if alike.size > max_groups { fail TooManyGroups { count: alike.size } }

  var groups = alike.map((signature, seats) => {
    center = center_of(venue, seats)
    Group { number: packet.untaught, beams: signature, seats, center }
  })

  prove unreached == seats_with([], venue.seats, beams, 0, venue.seats.size)
  prove are_groups(groups, venue.seats, beams)
  grid = place(edit groups, venue)
  proof unreached_tell(unreached, venue, beams)
  proof groups_tell(groups, venue, beams)
  Survey { groups, unreached, grid }
}

// Numbers the groups by a grid over them, and puts them in that order.
fn place(edit groups: [Group], venue: Hall) -> Grid {
  claim every later, group in groups {
    group.number != packet.untaught
      and every earlier in 0..later { groups[earlier].number < group.number }
  }

  claim every seats: List<Seat> {
    every beams: List<Beam> {
      if are_groups(old groups, seats, beams) { are_groups(groups, seats, beams) }
    }
  }

  // Where groups want the same cell, the one with the most people gets it.
  groups.sort_by_int(group => -group.seats.size)
  positions = groups.map(group => rough_center_of(venue, group.seats))
  grid = Grid.over(positions)
  give_numbers(edit groups, positions, grid)
  groups.sort_by_int(group => group.number)
  grid
}

// Returns the middle that a group is numbered by, which has no other use. Its running sums can
// leave it millionths of a meter from the group's `center`, in a large group that's far from 0, and
// that's enough to put it in the wrong pixel. But their rounding settles ties between cells, so
// numbering by `center`, or adding in any other way, would renumber some halls.
fn rough_center_of(venue: Hall, seats: [Size]) -> Point {
  var x = 0.0, y = 0.0
  for seat in seats {
    x += venue.seats[seat].x
    y += venue.seats[seat].y
  }

  Point { x: x / F64(seats.size), y: y / F64(seats.size) }
}

// Gives each group a number that's near its position.
fn give_numbers(edit groups: [Group], positions: [Point], grid: Grid) {
  proved require positions.size == groups.size
  claim every at, group in groups {
    group.beams == (old groups)[at].beams and group.seats == (old groups)[at].seats
  }

  claim every group in groups { group.number != packet.untaught }
  claim groups.all_distinct(group => group.number)

  numbers = numbers_for(positions.map(position => grid.in_cells(position)))
  for at, edit group in groups { group.number = numbers[at] }
}

// Up to this many cells from its position, a group isn't worth moving others for.
const near_enough = 4.0

// Returns a number for each point, which is in columns and rows.
fn numbers_for(wanted: [Point]) -> List<u16> {
  claim are_numbers(result, wanted.size)

  in_turn = numbers_in_turn(wanted)
  if furthest_off(in_turn, wanted) <= near_enough { return in_turn }
  spread_out = numbers_in_turn(spread.over_grid(wanted, grid_size))
  if furthest_off(spread_out, wanted) < furthest_off(in_turn, wanted) {
    spread_out
  } else {
    in_turn
  }
}

spec fn are_numbers(numbers: [u16], count: Int) -> Bool {
  numbers.size == count and every later, number in numbers {
    number != packet.untaught and every earlier in 0..later { numbers[earlier] != number }
  }
}

fn furthest_off(numbers: [u16], wanted: [Point]) -> F64 {
  var furthest = 0.0
  for at, number in numbers {
    furthest = max(furthest, wanted[at].distance(cell_of(number)))
  }

  furthest
}

// Each point takes the nearest cell that the ones before it have left.
fn numbers_in_turn(wanted: [Point]) -> List<u16> {
  claim are_numbers(result, wanted.size)

  var numbers = List<u16>(), is_taken = List.filled(grid_size * grid_size, false)
  is_taken[packet.untaught] = true
  for point in wanted {
    invariant is_taken.size == grid_size * grid_size and is_taken[packet.untaught]

    number = free_number_near(point, is_taken)
    is_taken[number] = true
    numbers.push(number)
  }

  numbers
}

// A core sorts out this many seats at a time, and tries a beam on a word's worth of them at once.
const piece_size = 2048
const side_by_side = 64

// The seats that each set of beams reaches.
type Alike = Map<List<Size>, List<Size>>

// The sets of beams come in the order of their first seats.
fn sort_all_out(seats: [Seat], beams: [Beam]) -> Alike {
  claim is_sorted_out(result, seats, beams, 0, seats.size)

  pieces = parallel.filled_by(seats.size.ceil_div(piece_size), piece => {
    sort_out(seats, beams, piece * piece_size, min((piece + 1) * piece_size, seats.size))
  })

  var alike = Alike()
  for done, piece in pieces {
    spec from = min(done * piece_size, seats.size)

    invariant is_sorted_out(alike, seats, beams, 0, from)

    spec to = min((done + 1) * piece_size, seats.size)
    merge(edit alike, piece)
    prove every signature: List<Size> {
      seats_with(signature, seats, beams, 0, to)
        == seats_with(signature, seats, beams, 0, from)
          + seats_with(signature, seats, beams, from, to)
    } by {
      seats_join(signature, seats, beams, from, to)
    }
  }

  alike
}

fn merge(edit alike: Alike, piece: Alike) {
  claim every signature: List<Size> {
    alike.has(signature) == ((old alike).has(signature) or piece.has(signature))
      and (alike.get(signature) else [])
        == ((old alike).get(signature) else []) + (piece.get(signature) else [])
  }

  for signature, seats in piece { alike.get_or_insert(signature, []).extend(seats) }
}

// Sorts out the seats in `from..to`, on one core.
simd fn sort_out(seats: [Seat], beams: [Beam], from: Size, to: Size) -> Alike {
  require from <= to <= seats.size
  claim is_sorted_out(result, seats, beams, from, to)

  simd512.enable()
  var alike = Alike(), signature = List<Size>(), lit = List<(Size, u64)>()
  for start in from..to by side_by_side {
    // The map is right for all the rows so far.
    invariant is_sorted_out(alike, seats, beams, from, min(start, to))

    row = seats[start..min(start + side_by_side, to)]
    run_ends = try_beams(row, beams, edit lit)
    var next = 0
    for last in bits.of(run_ends) {
      invariant 0 <= next <= row.size
      invariant every lane in 0..64 {
        has_bit(_rest.left, lane) == (lane >= next and has_bit(run_ends, lane))
      }

      invariant is_sorted_out(alike, seats, beams, from, start + next)

      if last >= row.size { break }
      signature.clear()
      for done, (index, reached) in lit {
        invariant signature == signature_in(lit[..done], last)

        if (reached >> last) & 1 == 1 { signature.push(index) }
      }

      proof one_run(lit, run_ends, next, last)
      prove every seat in start + next..start + last + 1 {
        signature_of(seats[seat], beams) == signature
      }

      add_run(edit alike, signature, start + next, start + last + 1)
      prove every other: List<Size> {
        seats_with(other, seats, beams, from, start + last + 1)
          == seats_with(other, seats, beams, from, start + next)
            + if other == signature { range_list(start + next, start + last + 1) } else { [] }
      } by {
        run_joins(other, signature, seats, beams, from, start + next, start + last + 1)
      }

      next = last + 1
    }
  }

  alike
}

inline fn add_run(edit alike: Alike, signature: [Size], from: Size, to: Size) {
  claim alike.get(signature) == ((old alike).get(signature) else []) + range_list(from, to)
  claim every other: List<Size> {
    other == signature or alike.get(other) == (old alike).get(other)
  }

  edit members = alike.get_or_insert(signature, [])
  spec before = members
  for seat in from..to {
    invariant members == before + range_list(from, seat)

    members.push(seat)
  }
}

// Fills `lit` with beams and the seats that they reach, leaving out those that reach none.
// Neighbors mostly have the same beams, and the result has a bit for the last seat of each such
// run.
inline fn try_beams(row: [Seat], beams: [Beam], edit lit: List<(Size, u64)>) -> u64 {
  require 1 <= row.size <= side_by_side
  claim every lane, seat in row { signature_in(lit, lane) == signature_of(seat, beams) }
  claim has_run_ends(lit, result) and has_bit(result, row.size - 1)

  var xs = [0.0; side_by_side], ys = [0.0; side_by_side]
  for lane, seat in row { (xs[lane], ys[lane]) = (seat.x, seat.y) }

  var run_ends = u64(1) << (row.size - 1)
  lit.clear()
  for index, beam in beams {
    invariant every lane, seat in row {
      signature_in(lit, lane) == signature_of(seat, beams[..index])
    }

    reached = lanes_reached(beam, xs, ys)
    if reached != 0 { lit.push((index, reached)) }
    run_ends |= reached ^ (reached >> 1)
  }

  run_ends
}

inline fn lanes_reached(beam: Beam, xs: [F64; side_by_side], ys: [F64; side_by_side]) -> u64 {
  claim every lane in 0..side_by_side {
    has_bit(result, lane) == beam.reaches(Point { x: xs[lane], y: ys[lane] })
  }

  var reached = u64(0)
  for lane in 0..side_by_side {
    invariant every at in 0..side_by_side {
      has_bit(reached, at) == (at < lane and beam.reaches(Point { x: xs[at], y: ys[at] }))
    }

    reached |= if beam.reaches(Point { x: xs[lane], y: ys[lane] }) { u64(1) << lane } else { 0 }
  }

  reached
}

// The sums are exact, so that a middle that's on the line between two pixels is found to be on it.
fn center_of(venue: Hall, seats: [Size]) -> Point {
  x = math.exact_sum(seats.map(seat => F64(venue.seats[seat].x)))
  y = math.exact_sum(seats.map(seat => F64(venue.seats[seat].y)))
  Point { x: x / F64(seats.size), y: y / F64(seats.size) }
}

// The points fall in rows and columns from 1 up, so that none is in the untaught bands' cell.
fn Grid.over(points: [Point]) -> Grid {
  area =
    Area.around(if points.is_empty() { [Point { x: 0.0, y: 0.0 }] } else { points }, point => point)
  cell = max(max(area.width(), area.height()) / F64(grid_size - 2), least_cell)
  Grid { origin: Point { x: area.left - cell, y: area.bottom - cell }, cell }
}

// Returns a point's column and row, with their fractions.
pub fn Grid.in_cells(self, point: Point) -> Point {
  Point { x: (point.x - @origin.x) / @cell, y: (point.y - @origin.y) / @cell }
}

fn cell_of(number: u16) -> Point { Point { x: F64(number & 255), y: F64(number >> 8) } }

// Returns where the bands with this number take themselves to be.
pub fn Grid.position(self, number: u16) -> Point {
  place = cell_of(number)
  Point { x: @origin.x + place.x * @cell, y: @origin.y + place.y * @cell }
}

// Searches ever larger squares around the wanted cell, and takes the nearest free cell on the first
// square that has one.
fn free_number_near(wanted: Point, is_taken: [Bool]) -> u16 {
  claim result < is_taken.size and not is_taken[result]

  home_column = wanted.x.round().to_int(0, grid_size - 1) else panic("the grid covers each group")
  home_row = wanted.y.round().to_int(0, grid_size - 1) else panic("the grid covers each group")
  for radius in 0..grid_size {
    var nearest: Int? = none, least = F64.infinity()
    for row in max(home_row - radius, 0)..=min(home_row + radius, grid_size - 1) {
      step = if (row - home_row).abs() == radius { 1 } else { 2 * radius }
      for column in home_column - radius..=home_column + radius by step {
        if not 0 <= column < grid_size or is_taken[row * grid_size + column] { continue }
        distance = wanted.distance(Point { x: F64(column), y: F64(row) })
        if distance < least { (nearest, least) = (row * grid_size + column, distance) }
      }
    }

    if nearest is some(number) { return u16(number) }
  }

  panic("there are no more groups than numbers")
}
