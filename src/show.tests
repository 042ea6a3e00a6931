import random
import ./hall { Hall, Seat, Transmitter }

// Returns the targets of a show's first cue, in a hall of four groups on the corners of a 40 by 30
// meter rectangle. They're in the order bottom left, bottom right, top left, top right.
fn corner_targets(source: Str) -> List<Target> {
  corners = [(0.0, 0.0), (40.0, 0.0), (0.0, 30.0), (40.0, 30.0)]
  venue = Hall {
    seats: corners.map(((x, y)) => Seat { name: "{x} {y}", x, y }),
    transmitters: corners.map(((x, y)) => {
      Transmitter { name: "{x} {y}", x, y, aim: 0.0, spread: 360.0, range: 1.0 }
    }),
  }

  found = Survey(venue)
  read_cues(source, venue.area(), found.grid)[0].layout(found).targets
}

fn one_cue(fields: Str) -> Text { `{"cues": [{"at": 2, ` + fields + `}]}` }
fn red_cue(fields: Str) -> Text { one_cue(`"color": "#f00", "hold": 1, ` + fields) }

fn picture_cue(picture: Str) -> Text {
  `{"pictures": {"p": ` + picture + `}, "cues": [{"at": 0, "picture": "p", "hold": 1}]}`
}

// A cell here is 16 cm, which a wave at 10 m/s crosses in 16 ms.
fn starts_near(fields: Str, expected: [Int]) -> Bool {
  starts = corner_targets(red_cue(fields)).map(target => target.start)
  starts.min() == 2000
    and starts.size == expected.size
    and List.filled_by(starts.size, i => (starts[i] - expected[i]).abs()).max() is some(worst)
    and worst <= 16
}

test "waves cross the hall in their direction and at their speed" {
  expect starts_near(`"sweep": {"toward": 0, "speed": 10}`, [2000, 6000, 2000, 6000])
  expect starts_near(`"sweep": {"toward": 270, "speed": 10}`, [5000, 5000, 2000, 2000])
  expect starts_near(`"sweep": {"toward": 135, "speed": 10}`, [4828, 2000, 6950, 4121])
  expect starts_near(`"ripple": {"x": 40, "y": 0, "speed": 10}`, [6000, 2000, 7000, 5000])
  expect starts_near(`"ripple": {"x": 0, "y": -30, "speed": 10}`, [2000, 4000, 5000, 6211])
}

test "a picture's first row is at the top, and a dot is dark" {
  targets =
    corner_targets(picture_cue(`{"colors": {"r": "#F00", "é": "#00f"}, "rows": ["ré", ".r"]}`))
  expect targets.map(target => (target.group, target.color)) == [(1, 0xf00), (2, 0xf00), (3, 0x00f)]
}

// One side of a picture, as it's written. Lengths are in tenths of a millionth of a meter.
data Side { start: Int, length: Int, pixels: Int }

const meter = 10_000_000
const millionth = 10

fn any_side(edit rng: random.Rng) -> Side {
  (far, step) =
    ([0, 100, 990_000][rng.below(3)], [meter, meter / 10, meter / 1000, 1][rng.below(4)])
  pixels = rng.between(1, 40)
  Side {
    start: rng.between(-far, far) * meter + rng.below(1000) * step,
    length: rng.between(1, 99) * step * (if rng.chance(0.8) { pixels } else { 1 }),
    pixels,
  }
}

// Returns a place that's on a line or an edge, or near one.
fn Side.any_place(self, edit rng: random.Rng) -> Int {
  off = [0, 0, -1, 1, -millionth, -millionth - 1, millionth, rng.between(-meter, meter)][rng.below(
    8
  )]
  @start + (rng.between(0, @pixels) * @length / @pixels + off).clamp(0, @length)
}

// Counts the lines between pixels that a place is past, on or within a millionth of.
fn Side.pixel_of(self, place: Int) -> Int {
  lines = List.filled_by(@pixels - 1, before => (before + 1) * @length)
  lines.count(line => line <= (place + millionth - @start) * @pixels)
}

fn meters(place: Int) -> F64 { F64(place) / F64(meter) }

// Each pixel's color is its row and its column. `down` runs against y.
fn numbered_picture(across: Side, down: Side) -> Text {
  var colors = List<Text>(), rows = List<Text>()
  for row in 0..down.pixels {
    var keys = ""
    for color in 64 * row..64 * row + across.pixels {
      key = Char.of(u32(0x4e00 + color)) else panic("these are all letters")
      colors.push("\"{key}\": \"#{color.hex(3)}\"")
      keys.push_char(key)
    }

    rows.push("\"{keys}\"")
  }

  area = "\"left\": {across.start}e-7, \"right\": {across.start + across.length}e-7, "
    + "\"top\": {-down.start}e-7, \"bottom\": {-down.start - down.length}e-7"
  picture_cue("\{\"colors\": \{{colors.join(",")}}, \"rows\": [{rows.join(",")}]}")
    .replace(`"hold"`, "\"area\": \{{area}}, \"hold\"")
}

test "a seat or a group's middle takes the pixel that its written position gives it" (seed: u64) {
  var rng = random.new(seed), seats = List<Seat>()
  (across, down) = (any_side(edit rng), any_side(edit rng))
  (x, y) = (across.any_place(edit rng), down.any_place(edit rng))

  // The group's seats stand at its middle, or as many on one side of it as on the other.
  (count, apart) =
    ([1, 2, 3, 7, 100, 5000][rng.below(6)], rng.below(3) * rng.below(10) * meter / 10)
  for side in [-1, 0, 1] {
    seat = Seat { name: "s", x: meters(x + side * apart), y: meters(-y + side * apart) }
    seats.grow_by(count, seat)
  }

  beam = Transmitter { name: "t", x: meters(x), y: meters(-y), aim: 0.0, spread: 360.0, range: 9.0 }
  venue = Hall { seats, transmitters: [beam] }
  found = Survey(venue)
  cue = read_cues(numbered_picture(across, down), venue.area(), found.grid)[0]
  color = Color(64 * down.pixel_of(y) + across.pixel_of(x))
  expect cue.color_at(venue.seats[count].point()) == color
  expect cue.layout(found).targets.map(target => target.color) == [color]
}

test "an area includes its edges" {
  targets = corner_targets(red_cue(`"area": {"left": 40, "bottom": 0, "right": 40, "top": 30}`))
  expect targets.map(target => target.group) == [1, 3]
}

test "cues may be written in any order" {
  source =
    `{"cues": [{"at": 9, "color": "#f00", "hold": 1}, {"at": 0.25, "color": "#f00", "hold": 1}]}`
  expect corner_targets(source)[0].start == 250
}

fn complaint(source: Str) -> Text {
  _ = corner_targets(source) catch e { return "{e}" }
  "none"
}

test "a mistake in a cue is named" {
  for (source, reason) in [
    (one_cue(`"hold": 1`), "it needs a color or a picture, and not both"),
    (red_cue(`"picture": "p"`), "it needs a color or a picture, and not both"),
    (one_cue(`"picture": "p", "hold": 1`), "no picture is called p"),
    (one_cue(`"color": "#ff0000"`), "a color is # and three hex digits, not #ff0000"),
    (one_cue(`"color": "#f00"`), "it needs a rise, a hold or a fall"),
    (red_cue(`"sweep": {"toward": 0, "speed": 0.1}`), too_slow),
    (red_cue(`"ripple": {"x": 0, "y": 0, "speed": 1e-320}`), too_slow),
    (red_cue(`"ripple": {"x": 9000, "y": 0, "speed": 9}`), too_far),
  ] {
    expect complaint(source) == "cues[0]: {reason}"
  }

  expect complaint(red_cue(`"rise": 1.25`)).starts_with("cues[0]: a band can't time 1.250 s")
  expect corner_targets(
    red_cue(each(`"rise": -1`, `"rize": 1`, `"rise": 0.0001`))
  ) fails json.Error { .. }
}

fn beat_cue(at: Str, hold: Str, fields: Str) -> Text {
  "\{\"cues\": [\{\"at\": {at}, \"color\": \"#f00\", \"hold\": {hold}, \"beat\": \{{fields}}}]}"
}

// At 20.01, the last of 10,000 pulses is 29,982,008.996 ms after the first.
test "a beat may go right up to its limits" {
  for source in [
    beat_cue("0", "3", `"bpm": 20, "count": 1`),
    beat_cue("0", "0.1", `"bpm": 600.00, "count": 10000`),
    beat_cue("0", "0.47", `"bpm": 127.65, "count": 8.0`),
    beat_cue("86400", "1", `"bpm": 60, "count": 1`),
    beat_cue("56417.991", "1", `"bpm": 20.01, "count": 10000`),
  ] {
    expect complaint(source) == "none"
  }
}

test "a beat that's outside its limits is refused, with its place" {
  expect complaint(beat_cue("0", "0.47", `"bpm": 127.66, "count": 1`))
    == "cues[0]: its rise, hold and fall take longer than a beat, which is 60 / 127.66 s"
  expect complaint(beat_cue("56417.992", "1", `"bpm": 20.01, "count": 10000`))
    == "cues[0]: its beat's last pulse would start after 86400 seconds"
  for fields in [
    `"bpm": 19.99, "count": 1`,
    `"bpm": 600.01, "count": 1`,
    `"bpm": 60.001, "count": 1`,
    `"bpm": 1e30, "count": 1`,
    `"bpm": 60, "count": 0`,
    `"bpm": 60, "count": 10001`,
    `"bpm": 60, "count": 1.5`,
    `"bpm": 60, "count": "1"`,
    `"bpm": 60, "count": 65537`,
    `"bpm": 60, "count": 1, "swing": 1`,
    `"bpm": 60`,
    `"count": 1`,
  ] {
    expect complaint(beat_cue("0", "0.1", fields)).contains("cues[0].beat")
  }
}

test "a mistake in a picture is named" {
  uneven = "it needs rows that are all of one length, and not empty"
  for (picture, reason) in [
    (`{"colors": {}, "rows": ["x"]}`, "x isn't among its colors"),
    (`{"colors": {}, "rows": []}`, uneven),
    (`{"colors": {}, "rows": [""]}`, uneven),
    (`{"colors": {}, "rows": [".", ".."]}`, uneven),
    (
      `{"colors": {"ab": "#fff"}, "rows": []}`,
      "a color's key is one character other than a dot, not ab",
    ),
  ] {
    expect complaint(picture_cue(picture)) == "pictures.p: {reason}"
  }
}
