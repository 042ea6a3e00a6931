import random
import ./hall { Seat }
import ./halls { any_hall, row_hall }

// Returns the color in the middle of a seat's dot.
fn Canvas.seen(self, image: Image, seat: Int) -> u32 {
  image.palette[image.pixels[@corners[seat] + @dot[@dot.size / 2]]]
}

fn dots_of(colors: [u32]) -> List<Dot> {
  List.filled_by(colors.size, seat => Dot { seat: u32(seat), color: colors[seat] })
}

test "every seat's dot is inside the picture, even if there's only one" (seed: u64, alone: Bool) {
  view = Canvas(if alone { row_hall(1) } else { any_hall(seed) })
  (width, height) = (Int(view.extent.width), Int(view.extent.height))
  for corner in view.corners {
    for offset in view.dot {
      expect Int(corner) % width + Int(offset) % width < width and corner + offset < width * height
    }
  }
}

test "y runs up the picture, and x to the right" {
  seats: List<Seat> = [Seat { name: "a", x: 0.0, y: 0.0 }, Seat { name: "b", x: 4.0, y: 1.0 }]
  view = Canvas(Hall { seats, transmitters: [] })
  expect view.extent == Extent { width: 520, height: 160 }
  expect view.corners[..2] == [128 * 520 + 8, 8 * 520 + 488]
}

test "a few colors are kept, and too many for a palette are all kept roughly" {
  view = Canvas(row_hall(400))
  few = view.draw(dots_of([0xff0000, unlit_seat, 0x0084ff]))
  expect [0, 1, 2, 3].map(seat => view.seen(few, seat))
    == [0xff0000, unlit_seat, 0x0084ff, background]

  colors = List.filled_by(400, seat => u32(seat % 20 * 13 * 256 + seat / 20 * 13))
  many = view.draw(dots_of(colors))
  for seat, color in colors {
    for shift in [0, 8] {
      expect (Int((view.seen(many, seat) >> shift) & 255) - Int((color >> shift) & 255)).abs() < 20
    }
  }
}

test "the map of errors shows why a band is wrong, or else by how much" {
  good = Outcome { group: 1, learned: 1, missed_cues: 0, error: 0.0 }
  expect error_color(Outcome { ..good, learned: 2 }) == wrong_group
  expect error_color(Outcome { ..good, learned: 0 }) == untaught
  expect error_color(Outcome { ..good, group: 0, learned: 0 }) == out_of_reach
  expect Set.of([0.0, 0.02, 0.05, 0.1, 0.25].map(error => error_color(Outcome {
    ..good,
    error,
  }))).size == 5
}

// Some of these halls' seats are in one place, where one dot covers another.
test "blur is mapped just as that much wrong light would be" (seed: u64) {
  var rng = random.stream(seed, 1), venue = any_hall(seed)
  shares: List<F64?> = [none, 0.0, 0.019, 0.02, 0.049, 0.05, 0.099, 0.1, 0.249, 0.25, 1.0]
  blurs = venue.seats.map(_ => shares[rng.below(shares.size)])
  outcomes = blurs.map(blur => {
    group = u16(blur is not none)
    Outcome { group, learned: group, missed_cues: 0, error: blur else 0.0 }
  })

  view = Canvas(venue)
  expect view.blur_map(blurs) == view.errors_map(outcomes)
}

test "any colors fit in a palette, and none of them is taken for the background" {
  swatches = List.filled_by(4096, rgb => Swatch {
    color: u32(rgb / 256 * 0x110000 + rgb / 16 % 16 * 0x1100 + rgb % 16 * 0x11),
    count: 1,
  })

  palette = Palette.of(swatches, 6) else panic("they fit")
  expect Palette.of(swatches, 7) is none and swatches.all(each => palette.index_of(each.color) >= 2)
}
