fn at(x: Int, y: Int) -> Point { Point { x: F64(x), y: F64(y) } }

test "points that have room go to their nearest cells" {
  points = [Point { x: 4.4, y: 0.6 }, Point { x: 1.0, y: 3.5 }, Point { x: 0.6, y: 1.4 }]
  expect over_grid(points, 5) == [at(4, 1), at(1, 4), at(1, 1)]
  expect over_grid([], 5).is_empty()
}

test "points in one place can fill the grid, all but the untaught bands' cell" {
  (size, corner) = (each(2, 5, 8), each(0, 1))
  cells = over_grid(List.filled(size * size - 1, at(corner, corner)), size)
  expect cells.sorted_by(cell => (cell.y, cell.x))
    == List.filled_by(size * size - 1, index => at((index + 1) % size, (index + 1) / size))
}
