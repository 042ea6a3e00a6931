import random
import ./halls { any_hall, block_hall, row_hall }

test "seats share a number exactly when the same beams reach them" (seed: u64) {
  venue = any_hall(seed)
  found = Survey(venue)
  var numbers = Map<Int, u16>()
  for seat in found.unreached { expect numbers.put(seat, packet.untaught) is none }
  for group in found.groups {
    for seat in group.seats { expect numbers.put(seat, group.number) is none }
  }

  hears = venue.seats.map(seat => venue.transmitters.map(each => each.beam().reaches(seat.point())))
  for a in 0..venue.seats.size {
    expect (numbers.get(a) == packet.untaught) == not hears[a].has(true)
    for b in 0..a {
      expect (numbers.get(a) == numbers.get(b)) == (hears[a] == hears[b])
    }
  }
}

test "a group's number is its position" {
  found = Survey(row_hall(3))

  // A hall this small gets the smallest cells, of a centimeter.
  expect found.groups.map(group => group.number) == [256 + 1, 256 + 101, 256 + 201]
  for x, group in found.groups {
    expect found.grid.position(group.number).distance(Point { x: F64(x), y: 0.0 }) < 1e-9
  }
}

test "rings around one center get cells side by side, and the fullest gets the center" {
  seats = [-3.0, 3.0, -2.0, 2.0, -1.0, 0.0, 1.0].map(x => hall.Seat { name: "{x}", x, y: 0.0 })
  transmitters = [1.0, 2.0, 3.0].map(range => {
    hall.Transmitter { name: "{range}", x: 0.0, y: 0.0, aim: 0.0, spread: 360.0, range }
  })

  groups = Survey(Hall { seats, transmitters }).groups
  expect groups.map(group => (group.number, group.seats.size)) == [(1, 2), (0x100, 2), (0x101, 3)]
}

test "the last free number is found from the far corner" {
  var is_taken = List.filled(1 << 16, true)
  is_taken[0xff00] = false
  expect free_number_near(Point { x: 255.0, y: 0.0 }, is_taken) == 0xff00
}

test "seats are sorted out as if one at a time, across words and pieces" {
  venue = any_hall(each(1, 2, 3))
  seats = List.filled_by(piece_size + 70, index => {
    Seat { name: "s", x: F64(index % 97) / 5.0 - 10.0, y: F64(index / 97) / 2.0 }
  })

  var alike = Map<List<Size>, List<Size>>()
  for index, seat in seats {
    beams = List
      .filled_by(venue.transmitters.size, beam => Size(beam))
      .filter(beam => venue.transmitters[beam].beam().reaches(seat.point()))
    alike.get_or_insert(beams, []).push(index)
  }

  found = Survey(Hall { seats, transmitters: venue.transmitters })
  expect found.unreached == (alike.swap_remove(List<Size>()) else [])
  expect Map.of(found.groups, group => (copy group.beams, copy group.seats)) == alike
}

// Its seats are closer than a cell is wide, so its 200 columns need 157 of the grid's, and
// want 142. The last of them has to be about 11 meters off.
test "a crowded hall's groups all stay near their seats" {
  found = Survey(block_hall(200, 200, Point { x: 0.5, y: 0.9 }))
  expect found.groups.size == 40_000
  offs = found.groups.map(group => found.grid.position(group.number).distance(group.center))
  expect offs.max() is some(furthest) and furthest < 12.0
}

// Returns groups that could each have a cell of their own, and how far the furthest is from it.
// They fill most or all of a block or an oval, which is then squeezed and shaken.
fn any_crowd(seed: u64) -> (List<Group>, F64) {
  var rng = random.new(seed), groups = List<Group>(), furthest = 0.0
  (width, height) = (rng.between(1, 120), rng.between(1, 120))
  (left, bottom) = (rng.between(1, grid_size - width), rng.between(1, grid_size - height))
  middle = Point { x: F64(2 * left + width - 1) / 2.0, y: F64(2 * bottom + height - 1) / 2.0 }
  squeeze = Point { x: rng.float().powi(4), y: rng.float().powi(4) }
  (shake, fill, is_oval) = (rng.float(), min(0.8 + rng.float(), 1.0), rng.chance(0.5))
  for at in 0..width * height {
    cell = Point { x: F64(left + at % width), y: F64(bottom + at / width) }
    (across, up) = (cell.x - middle.x, cell.y - middle.y)
    is_corner = (across / F64(width)).powi(2) + (up / F64(height)).powi(2) > 0.25
    if (is_oval and is_corner) or not rng.chance(fill) { continue }
    center = Point {
      x: cell.x - across * squeeze.x + shake * (rng.float() - 0.5),
      y: cell.y - up * squeeze.y + shake * (rng.float() - 0.5),
    }

    furthest = max(furthest, center.distance(cell))
    groups.push(Group { number: packet.untaught, beams: [], seats: [], center })
  }

  if rng.chance(0.5) { rng.shuffle(edit groups) }
  (groups, furthest)
}

test "no group is much further from its number than it has to be" (seed: u64) {
  (crowd, needed) = any_crowd(seed)
  var groups = crowd
  grid = Grid { origin: Point { x: 0.0, y: 0.0 }, cell: 1.0 }
  positions = groups.map(group => group.center)
  give_numbers(edit groups, positions, grid)
  for group in groups {
    expect grid.position(group.number).distance(group.center) <= 4.0 * needed + 8.0
  }
}
