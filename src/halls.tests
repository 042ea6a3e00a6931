// Halls for other modules' tests.
import random
import ./hall { Hall, Point, Seat, Transmitter }

// Has a few seats on whole meters, some in the same place, and beams that cross at random.
pub fn any_hall(seed: u64) -> Hall {
  var rng = random.new(seed)
  seats = List.filled_by(1 + rng.below(90), index => {
    Seat { name: "s{index}", x: F64(rng.below(20) - 10), y: F64(rng.below(12)) }
  })

  transmitters = List.filled_by(1 + rng.below(10), index => Transmitter {
    name: "t{index}",
    x: F64(rng.below(20) - 10),
    y: F64(rng.below(12)),
    aim: F64(rng.below(360)),
    spread: F64(30 + rng.below(331)),
    range: F64(2 + rng.below(14)),
  })

  Hall { seats, transmitters }
}

// Has a row of seats a meter apart from x = 0, each with a beam to itself.
pub fn row_hall(size: Int) -> Hall {
  Hall {
    seats: List.filled_by(size, x => Seat { name: "s{x}", x: F64(x), y: 0.0 }),
    transmitters: List.filled_by(size, x => {
      Transmitter { name: "t{x}", x: F64(x), y: 0.0, aim: 0.0, spread: 360.0, range: 0.4 }
    }),
  }
}

// Has a block of seats this far apart, and a far-off beam for each column and each row.
pub fn block_hall(columns: Int, rows: Int, pitch: Point) -> Hall {
  seats = List.filled_by(columns * rows, at => {
    Seat { name: "s{at}", x: F64(at % columns) * pitch.x, y: F64(at / columns) * pitch.y }
  })

  transmitters = List.filled_by(columns, at => narrow("c{at}", F64(at) * pitch.x, -1000.0, 90.0))
    + List.filled_by(rows, at => narrow("r{at}", -1000.0, F64(at) * pitch.y, 0.0))
  Hall { seats, transmitters }
}

fn narrow(name: Str, x: F64, y: F64, aim: F64) -> Transmitter {
  Transmitter { name, x, y, aim, spread: 0.01, range: 2000.0 }
}
