fn fan(aim: Degrees, spread: Spread) -> Beam {
  Transmitter { name: "a", x: 1.0, y: 2.0, aim, spread, range: 5.0 }.beam()
}

test "a beam reaches the points within its angle and range, edges included" {
  for aim in [-90, 0, 45, 200] {
    for spread in [2, 90, 180, 270, 360] {
      beam = fan(F64(aim), F64(spread))
      expect beam.reaches(Point { x: 1.0, y: 2.0 })
      for turn in -180..=180 {
        for distance in [0.1, 5.0, 5.01] {
          way = toward(F64(aim + turn))
          point = Point { x: 1.0 + way.x * distance, y: 2.0 + way.y * distance }
          expect beam.reaches(point) == (2 * turn.abs() <= spread and distance <= 5.0)
        }
      }
    }
  }
}

// Behind a narrow beam, a point on its axis is very near the lines through its edges.
test "a beam doesn't reach behind its transmitter, however narrow it is" {
  beam = fan(0.0, each(1e-9, 1e-4, 0.01, 90.0, 180.0))
  expect beam.reaches(Point { x: 1.0, y: 2.0 }) and beam.reaches(Point { x: 6.0, y: 2.0 })
  for behind in [0.001, 1.0, 5.0] { expect not beam.reaches(Point { x: 1.0 - behind, y: 2.0 }) }
}

test "seats are read by their columns' names" {
  expect read_seats("y,name,x\n2, A1 ,-1.5\n") == [Seat { name: "A1", x: -1.5, y: 2.0 }]
}

test "a list that's empty, repeats a name or has a bad number is refused" {
  expect read_seats("name,x,y\n") fails BadList.empty
  expect read_seats("name,x,y\na,0,0\na,1,1\n") fails BadList.repeated("a")
  expect read_seats("name,x,y\na,{each("NaN", "inf", "1e7", "")},0\n") fails csv.RecordError { .. }
  expect read_transmitters("name,x,y,aim,spread,range\na,0,0,0,0,1\n") fails csv.RecordError { .. }
}

test "seats that are read in pieces are those of the whole file, or else are left to it" {
  header = each("name,x,y\n", "\u{feff}y, name,x\r\n", "\nname,x,y\n", "name,x,y\rq,1,1\n")
  odd = each(
    "",
    "\n",
    ",,\n",
    "\"5\n6,7,8\n9\",1,2\n",
    "name,x,y\n",
    "\u{feff}4,4,4\n",
    "\"1,1,1\n",
  )
  text = "{header}1,1,1\n{odd}2,2,2\n3,3,3"
  pieces = seats_by_pieces(text, each(0, 7))
  if pieces is some(seats) { expect seats == rows_of<Seat>(text) }
  if header == "name,x,y\n" and odd.size <= 3 { expect pieces?.size == 3 }
}
