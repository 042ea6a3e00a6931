import ./hall { Hall, Seat, Transmitter }

// Returns the parts of a show's first cue, in a hall of four groups on the corners of a 40 by 30
// meter rectangle. They're in the order bottom left, bottom right, top left, top right.
fn corner_parts(source: Str) -> List<Part> {
  corners = [(0.0, 0.0), (40.0, 0.0), (0.0, 30.0), (40.0, 30.0)]
  venue = Hall {
    seats: corners.map(((x, y)) => Seat { name: "{x} {y}", x, y }),
    transmitters: corners.map(((x, y)) => {
      Transmitter { name: "{x} {y}", x, y, aim: 0.0, spread: 360.0, range: 1.0 }
    }),
  }

  found = Survey(venue)
  read_cues(source, venue.area(), found.grid)[0].parts(found)
}

fn one_cue(fields: Str) -> Text { `{"cues": [{"at": 2, ` + fields + `}]}` }
fn red_cue(fields: Str) -> Text { one_cue(`"color": "#f00", "hold": 1, ` + fields) }

fn picture_cue(picture: Str) -> Text {
  `{"pictures": {"p": ` + picture + `}, "cues": [{"at": 0, "picture": "p", "hold": 1}]}`
}

// A cell here is 16 cm, which a wave at 10 m/s crosses in 16 ms.
fn starts_near(fields: Str, expected: [Int]) -> Bool {
  starts = corner_parts(red_cue(fields)).map(part => part.start)
  starts.min() == 2000
    and starts.size == expected.size
    and List.filled_by(starts.size, i => (starts[i] - expected[i]).abs()).max() is some(worst)
    and worst <= 16
}

test "waves cross the hall in their direction and at their speed" {
  expect starts_near(`"sweep": {"toward": 0, "speed": 10}`, [2000, 6000, 2000, 6000])
  expect starts_near(`"sweep": {"toward": 270, "speed": 10}`, [5000, 5000, 2000, 2000])
  expect starts_near(`"sweep": {"toward": 135, "speed": 10}`, [4828, 2000, 6950, 4121])
  expect starts_near(`"ripple": {"x": 40, "y": 0, "speed": 10}`, [6000, 2000, 7000, 5000])
  expect starts_near(`"ripple": {"x": 0, "y": -30, "speed": 10}`, [2000, 4000, 5000, 6211])
}

test "a picture's first row is at the top, and a dot is dark" {
  parts = corner_parts(picture_cue(`{"colors": {"r": "#F00", "é": "#00f"}, "rows": ["ré", ".r"]}`))
  expect parts.map(part => (part.group, part.color)) == [(1, 0xf00), (2, 0xf00), (3, 0x00f)]
}

test "an area includes its edges" {
  parts = corner_parts(red_cue(`"area": {"left": 40, "bottom": 0, "right": 40, "top": 30}`))
  expect parts.map(part => part.group) == [1, 3]
}

test "cues may be written in any order" {
  source =
    `{"cues": [{"at": 9, "color": "#f00", "hold": 1}, {"at": 0.25, "color": "#f00", "hold": 1}]}`
  expect corner_parts(source)[0].start == 250
}

fn complaint(source: Str) -> Text {
  _ = corner_parts(source) catch e { return "{e}" }
  "none"
}

test "a mistake in a cue is named" {
  for (source, reason) in [
    (one_cue(`"hold": 1`), "it needs a color or a picture, and not both"),
    (red_cue(`"picture": "p"`), "it needs a color or a picture, and not both"),
    (one_cue(`"picture": "p", "hold": 1`), "no picture is called p"),
    (one_cue(`"color": "#ff0000"`), "a color is # and three hex digits, not #ff0000"),
    (one_cue(`"color": "#f00"`), "it needs a rise, a hold or a fall"),
    (red_cue(`"sweep": {"toward": 0, "speed": 0.1}`), too_slow),
    (red_cue(`"ripple": {"x": 0, "y": 0, "speed": 1e-320}`), too_slow),
    (red_cue(`"ripple": {"x": 9000, "y": 0, "speed": 9}`), too_far),
  ] {
    expect complaint(source) == "cues[0]: {reason}"
  }

  expect complaint(red_cue(`"rise": 1.25`)).starts_with("cues[0]: a band can't time 1.250 s")
  expect corner_parts(red_cue(each(`"rise": -1`, `"rize": 1`, `"rise": 0.0001`))) fails json.Error {
    ..,
  }
}

fn beat_cue(at: Str, hold: Str, fields: Str) -> Text {
  "\{\"cues\": [\{\"at\": {at}, \"color\": \"#f00\", \"hold\": {hold}, \"beat\": \{{fields}}}]}"
}

// At 20.01, the last of 10,000 pulses is 29,982,008.996 ms after the first.
test "a beat may go right up to its limits" {
  for source in [
    beat_cue("0", "3", `"bpm": 20, "count": 1`),
    beat_cue("0", "0.1", `"bpm": 600.00, "count": 10000`),
    beat_cue("0", "0.47", `"bpm": 127.65, "count": 8.0`),
    beat_cue("86400", "1", `"bpm": 60, "count": 1`),
    beat_cue("56417.991", "1", `"bpm": 20.01, "count": 10000`),
  ] {
    expect complaint(source) == "none"
  }
}

test "a beat that's outside its limits is refused, with its place" {
  expect complaint(beat_cue("0", "0.47", `"bpm": 127.66, "count": 1`))
    == "cues[0]: its rise, hold and fall take longer than a beat, which is 60 / 127.66 s"
  expect complaint(beat_cue("56417.992", "1", `"bpm": 20.01, "count": 10000`))
    == "cues[0]: its beat's last pulse would start after 86400 seconds"
  for fields in [
    `"bpm": 19.99, "count": 1`,
    `"bpm": 600.01, "count": 1`,
    `"bpm": 60.001, "count": 1`,
    `"bpm": 1e30, "count": 1`,
    `"bpm": 60, "count": 0`,
    `"bpm": 60, "count": 10001`,
    `"bpm": 60, "count": 1.5`,
    `"bpm": 60, "count": "1"`,
    `"bpm": 60, "count": 65537`,
    `"bpm": 60, "count": 1, "swing": 1`,
    `"bpm": 60`,
    `"count": 1`,
  ] {
    expect complaint(beat_cue("0", "0.1", fields)).contains("cues[0].beat")
  }
}

test "a mistake in a picture is named" {
  uneven = "it needs rows that are all of one length, and not empty"
  for (picture, reason) in [
    (`{"colors": {}, "rows": ["x"]}`, "x isn't among its colors"),
    (`{"colors": {}, "rows": []}`, uneven),
    (`{"colors": {}, "rows": [""]}`, uneven),
    (`{"colors": {}, "rows": [".", ".."]}`, uneven),
    (
      `{"colors": {"ab": "#fff"}, "rows": []}`,
      "a color's key is one character other than a dot, not ab",
    ),
  ] {
    expect complaint(picture_cue(picture)) == "pictures.p: {reason}"
  }
}
