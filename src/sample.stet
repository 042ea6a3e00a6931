// A made-up arena and a show for it, to try the tool on and to copy from.
import math { pi }
import ./hall { Point }

pub type SeatCount = Int where 100 <= it <= 10_000_000

pub const show_json: [u8] = embed "sample_show.json"

// The rows run around a line down the middle, so each is two straights and two half circles.
const half_straight = 30.0
const outer_radius = 50.0
const seating_area = 11_900.0  // square meters, without the stage and the aisles
const aisles = 20

const beams_per_tower = 30

// Returns a table of about `count` seats, which are packed closer if there are more.
pub fn seats_csv(count: SeatCount) -> Text {
  spacing = (seating_area / F64(count)).sqrt()
  var text = "name,x,y\n"
  for row in 1..=whole(outer_radius / spacing) {
    radius = (F64(row) - 0.5) * spacing
    places = whole((4.0 * half_straight + 2.0 * pi * radius) / spacing)
    for place in 1..=places {
      share = (F64(place) - 0.5) / F64(places)
      point = along_row(radius, share)
      is_stage = point.x < -52.0 and point.y.abs() < 14.0
      is_aisle = 24.0 < radius < 26.0 or (radius >= 26.0 and (share * F64(aisles)) % 1.0 < 0.07)
      if is_stage or is_aisle { continue }
      text.add("R{row}-{place},{point.x.to_fixed(2)},{point.y.to_fixed(2)}\n")
    }
  }

  // This box is off in a corner, where no beam goes.
  for place in 0..12 {
    text.add("Box-{place + 1},{89 + place % 4},{47 + place / 4}\n")
  }

  text
}

fn whole(number: F64) -> Int { number.round().to_int() else panic("the arena is finite") }

// Returns the point that's a share of the way around a row. The second half mirrors the first.
fn along_row(radius: F64, share: F64) -> Point {
  side = if share < 0.5 { 1.0 } else { -1.0 }
  walked = (2.0 * share) % 1.0 * (2.0 * half_straight + pi * radius)
  angle = max(walked - 2.0 * half_straight, 0.0) / radius
  x = min(walked - half_straight, half_straight) + radius * angle.sin()
  Point { x: side * x, y: side * radius * angle.cos() }
}

// A tower in each corner fans beams across the arena. Each beam overlaps its neighbors by a third,
// which makes twice as many strips as beams.
pub fn transmitters_csv() -> Text {
  var text = "name,x,y,aim,spread,range\n"
  for (tower, x, y, middle) in [
    ("NE", 74, 44, 217),
    ("NW", -74, 44, 323),
    ("SW", -74, -44, 37),
    ("SE", 74, -44, 143),
  ] {
    for beam in 0..beams_per_tower {
      aim = middle + 2 * (2 * beam + 1 - beams_per_tower)
      text.add("{tower}-{beam + 1},{x},{y},{aim % 360},6,160\n")
    }
  }

  text
}
