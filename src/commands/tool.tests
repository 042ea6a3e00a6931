// What the tests in this folder share. They run the real main on a simulated machine.
import csv
import server/scenarios { CommandResult, read_file, run_command }
import /src/main

// The left beam reaches a, b and c, the right one c and d, and neither reaches e.
pub const seats = "name,x,y\na,0,0\nb,1,0\nc,5,0\nd,10,0\ne,5,9\n"
pub const transmitters = "name,x,y,aim,spread,range\nleft,-1,0,0,40,7\nright,11,0,180,40,7\n"
const flash = `{"cues": [{"at": 0.04, "color": "#f80", "hold": 0.08}]}`

pub const hall_summary = """
  Hall: 5 seats, 2 transmitters, 3 groups
  Can't be told from another seat: 2 seats
  Reached by no beam: 1 seat
  Largest group: 2 seats
  Positions are off by 0.25 m on average, and 0.50 m at most

  """

pub const west_and_east = "west,0,0,0,360,5\neast,50,0,0,360,5\n"

pub const apart = "A,0,0\nB,10,0\n"
pub const a_beam_each = "TA,0,0,0,360,1\nTB,10,0,0,360,1\n"

pub const faultless = "--miss 0 --drift 0"

pub const steady_beat =
  `{"cues": [{"at": 0, "color": "#fff", "hold": 0.1, "beat": {"bpm": 128, "count": 64}}]}`

// Runs the scene on a machine that has the files seats, beams and show, and a copy of the first
// called groups.csv.
pub fn with_tool(scene: fn()) {
  files: [(Str, [u8]); 4] = [
    ("seats", seats),
    ("beams", transmitters),
    ("show", flash),
    ("groups.csv", seats),
  ]
  scenarios.run(main.main, autostart: false, files: files, scene)
}

// Plays a hall and a show to the folder `out`.
pub fn play_files(seat_rows: Str, beam_rows: Str, script: Str, options: Str) -> CommandResult {
  scenarios.write_file("seats", "name,x,y\n{seat_rows}")
  scenarios.write_file("beams", "name,x,y,aim,spread,range\n{beam_rows}")
  scenarios.write_file("show", script)
  run_command("play seats beams show -o out {options}")
}

// Plays a show to two seats that are 254 m apart, each with a beam of its own.
pub fn play_far_apart(script: Str, options: Str = faultless) -> CommandResult {
  play_files("L,0,0\nR,254,0\n", "west,0,0,0,360,5\neast,254,0,0,360,5\n", script, options)
}

pub fn refusal(message: Str) -> CommandResult {
  CommandResult { exit_code: 1, stderr: "wristbands: {message}\n" }
}

pub fn light_lines(wrong: Str, blur: Str, most_blur: Str) -> Text {
  "Wrong light: {wrong}% for the average band in reach, {wrong}% at most\n"
    + "Blur: {blur}% for the average band in reach, {most_blur}% at most\n"
}

// What `play` prints if each seat has a beam of its own, and every band shows just what was asked.
pub fn exact_summary(seat_count: Int, show_line: Str, played: Str) -> CommandResult {
  CommandResult {
    stdout: """
      Hall: {seat_count} seats, {seat_count} transmitters, {seat_count} groups
      Can't be told from another seat: 0 seats
      Reached by no beam: 0 seats
      Largest group: 1 seat
      Positions are off by 0.00 m on average, and 0.00 m at most
      Teaching: {3 * seat_count} packets in 0.01 s
      Show: {show_line} bytes with repeats
      Played: {played}
      Bands: {seat_count} in place, 0 wrong group, 0 untaught, 0 out of reach
      Missed a cue: 0 bands
      {light_lines("0.0", "0.0", "0.0")}
      """,
  }
}

// Returns what a run that went well printed from its line on the show onward.
pub fn from_show_line(result: CommandResult) -> Text {
  expect result.exit_code == 0 and result.stderr == ""
  result.stdout.cut_text("\nShow: ").1 else panic("there's a summary")
}

pub fn last_column(path: Str) -> List<Text> {
  rows = csv.rows(read_file(path) else panic("it was written"), ',')
  rows[1..].map(row => copy row[row.size - 1])
}
