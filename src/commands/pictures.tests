// Which pixel of a picture each seat takes.
import codec
import server/scenarios { CommandResult }
import ./tool { exact_summary, faultless, light_lines, play_files, with_tool }

// Plays a picture to seats that each have a beam of their own.
fn play_picture(places: [Text], picture: Str, more: Str = "") -> CommandResult {
  script = `{"pictures": {"p": ` + picture + `}, "cues": [{"at": 0, "picture": "p", "hold": 1`
  play_files(
    List.filled_by(places.size, at => "s{at},{places[at]}\n").join(""),
    List.filled_by(places.size, at => "t{at},{places[at]},0,360,0.1\n").join(""),
    script + more + "}]}",
    "{faultless} --raw",
  )
}

// Returns each seat's color in the first frame that was played, in hex.
fn first_frame(seat_count: Size) -> Text {
  frames = scenarios.read_file_bytes("out/frames.rgb") else panic("it was asked for")
  frames[..3 * seat_count].chunks(3).map(color => codec.hex(color)).join(" ")
}

test "a seat on the line between pixels takes the one to the right, or below" with scenarios {
  steps = ["0", "0.6", "1.2", "1.8", "2.4", "3"]
  stripes = `{"colors": {"r": "#f00", "g": "#0f0", "b": "#00f", "y": "#ff0", "w": "#fff"}, `
    + `"rows": ["rgbyw"]}`
  one_row = `{"colors": {"b": "#00f"}, "rows": [".", ".", "b", ".", "."]}`
  with_tool(() => {
    expect play_picture(steps.map(x => "{x},0"), stripes)
      == exact_summary(6, "1 cue over 1.00 s, as 5 commands, or 240", "26 frames")
    expect first_frame(6) == "ff0000 00ff00 0000ff ffff00 ffffff ffffff"
    expect play_picture(steps.map(y => "0,-{y}"), one_row)
      == exact_summary(6, "1 cue over 1.00 s, as 1 command, or 48", "26 frames")
    expect first_frame(6) == "000000 000000 0000ff 000000 000000 000000"
  })
}

test "a checkerboard with a pixel for each seat is exact" with scenarios {
  places = List.filled_by(400, at => "{at % 20 * 6}e-1,-{at / 20 * 6}e-1")
  rows = List.filled(10, "\"{"w.".repeat(10)}\", \"{".w".repeat(10)}\"").join(", ")
  area = `, "area": {"left": 0, "right": 12, "bottom": -12, "top": 0}`
  squares = List.filled_by(400, at => if (at + at / 20) % 2 == 0 { "ffffff" } else { "000000" })
  with_tool(() => {
    expect play_picture(places, `{"colors": {"w": "#fff"}, "rows": [` + rows + "]}", area).stdout
      .ends_with(light_lines("0.0", "0.0", "0.0"))
    expect first_frame(400) == squares.join(" ")
  })
}

test "a group on the line between pixels takes its seats' color, and has no blur" with scenarios {
  seat_rows = List.filled_by(9, at => "s{at},{["0", "0.7", "1.4"][at / 3]},{at % 3}\n").join("")
  columns = "L,0,-1,90,1,10\nM,0.7,-1,90,1,10\nR,1.4,-1,90,1,10\n"
  script = `{"pictures": {"p": {"colors": {"r": "#f00", "b": "#00f"}, "rows": ["rb"]}}, `
    + `"cues": [{"at": 0, "picture": "p", "hold": 1}]}`
  with_tool(() => {
    expect play_files(seat_rows, columns, script, "{faultless} --raw").stdout.ends_with("""
      Show: 1 cue over 1.00 s, as 3 commands, or 144 bytes with repeats
      Played: 26 frames
      Bands: 9 in place, 0 wrong group, 0 untaught, 0 out of reach
      Missed a cue: 0 bands
      {light_lines("0.0", "0.0", "0.0")}
      """)
    expect first_frame(9) == "ff0000 ".repeat(3) + "0000ff ".repeat(5) + "0000ff"
  })
}

test "an area with no height shows the top row, and one with no width the first column"
    with scenarios {
  picture = `{"colors": {"r": "#f00", "b": "#00f"}, "rows": ["rr", "b.", "rb"]}`
  with_tool(() => {
    expect play_picture(["0,0", "10,0"], picture)
      == exact_summary(2, "1 cue over 1.00 s, as 1 command, or 36", "26 frames")
    expect first_frame(2) == "ff0000 ff0000"
    expect play_picture(["0,10", "0,5", "0,0"], picture).exit_code == 0
    expect first_frame(3) == "ff0000 0000ff ff0000"
  })
}
