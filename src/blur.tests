import random
import ./beat { Beat }
import ./compiler { Production }
import ./crowd { Faults }
import ./hall { Area, Seat, Transmitter }
import ./halls { any_hall, row_hall }
import ./plain { PlainBand, PlainEffect }
import ./show
import ./shows { produce, whole_show }

fn blurs_of(production: Production, part: Part? = none) -> List<F64?> {
  Production { venue, found, cues, .. } = production
  of_seats(venue, found, cues, part else whole_show(production))
}

// A cue as a designer has it in mind. Its times are in milliseconds, and its color is none for the
// picture.
data Idea {
  at: Int,
  color: Int?,
  area: Area,
  wave: Shape,
  speed: Int,
  rise: Int,
  hold: Int,
  fall: Int,
  beat: Beat?,
}

type Shape = flat | sweep(Int) | ripple(Point)

const picture = `"p": {"colors": {"r": "#f00", "g": "#2e2"}, "rows": ["rgr", "g.g"]}`
const pixels: [[Int?; 3]; 2] = [[0xf00, 0x2e2, 0xf00], [0x2e2, none, 0x2e2]]

fn any_idea(edit rng: random.Rng) -> Idea {
  (left, bottom) = (F64(rng.between(-14, -4)), F64(rng.between(-4, 3)))
  shapes: [Shape; 3] = [
    :flat,
    :sweep(rng.below(360)),
    :ripple(Point { x: F64(rng.between(-20, 20)), y: F64(rng.below(12)) }),
  ]

  Idea {
    at: rng.below(1500),
    color: if rng.chance(0.5) { rng.below(4096) } else { none },
    area: Area { left, bottom, right: left + 16.0, top: bottom + 12.0 },
    wave: shapes[rng.below(3)],
    speed: 2 * rng.between(10, 40) + 1,
    rise: 30 * rng.below(4),
    hold: 10 * rng.between(1, 20),
    fall: 70 * rng.below(4),
    beat: if rng.chance(0.3) {
      Beat { tempo: u16(rng.between(8000, 12_000)), count: u16(rng.between(1, 4)) }
    } else {
      none
    },
  }
}

fn Idea.written(self) -> Text {
  look = if @color is some(rgb) { "\"color\": \"#{rgb.hex(3)}\"" } else { `"picture": "p"` }
  wave = match @wave {
    :flat => ""
    :sweep(toward) => ", \"sweep\": \{\"toward\": {toward}, \"speed\": {@speed}}"
    :ripple(from) => ", \"ripple\": \{\"x\": {from.x}, \"y\": {from.y}, \"speed\": {@speed}}"
  }

  Area { left, bottom, right, top } = @area
  area = "\"area\": \{\"left\": {left}, \"bottom\": {bottom}, \"right\": {right}, \"top\": {top}}"
  fades = "\"rise\": {@rise}e-3, \"hold\": {@hold}e-3, \"fall\": {@fall}e-3"
  pulses = if @beat is some(it) {
    ", \"beat\": \{\"bpm\": {it.tempo}e-2, \"count\": {it.count}}"
  } else {
    ""
  }

  "\{\"at\": {@at}e-3, {look}, {area}, {fades}{wave}{pulses}}"
}

fn Idea.color_of(self, seat: Seat) -> Int? {
  if not (@area.left <= seat.x <= @area.right and @area.bottom <= seat.y <= @area.top) {
    return none
  }

  row = ((@area.top - seat.y) / 6.0).to_int_clamped(0, 1)
  @color else pixels[row][((seat.x - @area.left) * 3.0 / 16.0).to_int_clamped(0, 2)]
}

fn Idea.meters_to(self, seat: Seat) -> F64 {
  match @wave {
    :flat => 0.0
    :sweep(toward) =>
      seat.x * F64(toward).to_radians().cos() + seat.y * F64(toward).to_radians().sin()
    :ripple(from) => (seat.x - from.x).hypot(seat.y - from.y)
  }
}

// Returns a band with a true clock, and a slot for each thing that's asked of a seat's position.
fn ideal_band(seat: Seat, ideas: [Idea], in_reach: [Seat]) -> PlainBand {
  var band = PlainBand { rate: plain.rate_of(Faults {}, 0) }
  for cue, idea in ideas {
    color = idea.color_of(seat) else continue
    lit = in_reach.filter(each => idea.color_of(each) is not none)
    nearest = lit.map(each => idea.meters_to(each)).min() else panic("this seat is one")
    wait = (idea.meters_to(seat) - nearest) / F64(idea.speed) * 1000.0
    start = idea.at + (wait.round().to_int() else panic("the hall is small"))
    band.slots[cue] = PlainEffect {
      cue,
      color,
      start,
      rise: idea.rise,
      hold: idea.hold,
      fall: idea.fall,
      beat: idea.beat,
    }
  }

  band
}

// The plain band learns its group and its effects from the broadcast's bytes.
test "blur is how far a faultless band is from what's asked of its own seat" (seed: u64) {
  var rng = random.stream(seed, 1), ideas = List<Idea>(), venue = any_hall(seed)
  for _ in 0..rng.between(1, 4) { ideas.push(any_idea(edit rng)) }
  source =
    "\{\"pictures\": \{{picture}}, \"cues\": [{ideas.map(idea => idea.written()).join(",")}]}"
  production = produce(venue, source) catch show.BadShow(e) {
    expect e.reason == "it lights no group"
    return
  }

  in_reach =
    venue.seats.filter(seat => venue.transmitters.any(each => each.beam().reaches(seat.point())))
  frame_count = whole_show(production).end
  first = rng.below(frame_count)
  played = each(whole_show(production), Part { first, end: rng.between(first + 1, frame_count) })
  for index, blur in blurs_of(production, played) {
    seat = venue.seats[index]
    expect (blur is none) == not in_reach.has(seat)
    if blur is none { continue }
    ideal = ideal_band(seat, ideas, in_reach)
    var wrong_light = 0, all_light = 0
    for frame, color in plain.play_seat(production, Faults {}, index, played).0 {
      now = (played.first + frame) * 40
      for shift in [0, 8, 16] {
        (shown, asked) = ((Int(color) >> shift) % 256, (ideal.color(now) >> shift) % 256)
        wrong_light += (shown - asked).abs()
        all_light += max(shown, asked)
      }
    }

    expect blur == F64(wrong_light) / F64(max(all_light, 1))
  }
}

// Returns the blurs of a row of seats that one beam reaches.
fn blurs_along(xs: [F64], cues: Str, part: Part? = none) -> List<F64?> {
  seats = xs.map(x => Seat { name: "s", x, y: 0.0 })
  beam = Transmitter { name: "t", x: 0.0, y: 0.0, aim: 0.0, spread: 360.0, range: 1e6 }
  blurs_of(produce(Hall { seats, transmitters: [beam] }, "\{\"cues\": [{cues}]}"), part)
}

fn white(at: Str, hold: Str, more: Str) -> Text {
  "\{\"at\": {at}, \"color\": \"#fff\", \"hold\": {hold}, {more}}"
}

fn sweep(speed: Str) -> Text { "\"sweep\": \{\"toward\": 0, \"speed\": {speed}}" }

fn between(left: Int, right: Int) -> Text {
  "\"area\": \{\"left\": {left}, \"right\": {right}, \"bottom\": 0, \"top\": 0}"
}

// The waits are 0.4 and 0.5 ms, so the last seat is lit in the second frame and not the first.
test "a wait of half a millisecond goes up, and one that's less goes down" {
  expect blurs_along([0.02, 0.06, 0.07], white("0", "0.04", sweep("100"))) == [0.0, 0.0, 1.0]
}

test "a cue that lights a group's middle and none of its seats is all blur" {
  expect blurs_along([-5.0, 5.0], white("0", "1", between(-1, 1))) == [1.0, 1.0]
}

// The first wave takes 2,000 s to the second seat, just in time for the band's second flash, and
// years to the third. The second cue is for the group's middle alone.
test "a wave counts however late it comes, but only in the frames that are played" {
  cues = white("0", "1", sweep("0.02")) + "," + white("2000", "1", between(100, 900_000))
  expect blurs_along([0.0, 40.0, 1e6], cues) == [0.5, 0.5, 1.0]
  expect blurs_along([0.0, 40.0, 1e6], cues, Part { first: 50_000, end: 50_001 }) == [1.0, 0.0, 1.0]
}

// The second seat waits 0.5 ms, so its last pulse is the only light at 1.04 s.
test "a part has the last millisecond of a pulse that began before it" {
  cue = white("0", "0.04", sweep("100") + `, "beat": {"bpm": 60, "count": 2}`)
  expect blurs_along([0.02, 0.07], cue, Part { first: 26, end: 27 }) == [0.0, 1.0]
}

test "groups that run over a piece's end, or are dark throughout, are measured like the others" {
  count = seats_per_piece + 200
  seats = List.filled_by(count, at => Seat { name: "s", x: F64(at % 3), y: F64(at % 2) / 4.0 })
  venue = Hall { ..row_hall(3), seats }
  area = `"area": {"left": 1, "right": 2, "bottom": 0.1, "top": 1}`
  for at, blur in blurs_of(produce(venue, "\{\"cues\": [{white("0", "1", area)}]}")) {
    expect blur == if at % 3 > 0 and at % 2 == 0 { 1.0 } else { 0.0 }
  }
}
