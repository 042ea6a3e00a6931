// The blur that `play` reports, for a whole show and for a part.
import random
import server/scenarios { run_command }
import ./tool { faultless, last_column, light_lines, play_files, with_tool }

// Returns a cue that starts in the second after `from`, and is over within four more.
fn any_cue(from: Int, edit rng: random.Rng) -> Text {
  "\{\"at\": {1000 * from + rng.below(1000)}e-3, \"color\": \"#{rng.below(4096).hex(3)}\", "
    + "\"hold\": {rng.between(1, 30)}e-2, \"fall\": {rng.below(20)}e-2, "
    + "\"sweep\": \{\"toward\": {rng.below(360)}, \"speed\": {rng.between(5, 50)}}, "
    + "\"beat\": \{\"bpm\": 120, \"count\": {rng.between(1, 4)}}}"
}

fn blur_results(cues: [Text], options: Str) -> (Text?, List<Text>, List<u8>?) {
  scenarios.write_file("show", `{"cues": [` + cues.join(",") + "]}")
  summary = run_command("play seats beams show -o out {options}").stdout
  expect summary.contains("Blur")
  (
    summary.cut_text("Blur").1,
    last_column("out/errors.csv"),
    scenarios.read_file_bytes("out/blur.gif"),
  )
}

test "rings around a small area are blurred, though no light is wrong" with scenarios {
  seat_rows = "C,0,0\nW1,-10,0\nE1,10,0\nW2,-20,0\nE2,20,0\n"
  rings = "near,0,0,0,360,5\nmid,0,0,0,360,15\nfar,0,0,0,360,25\n"
  script = `{"cues": [{"at": 0, "color": "#fff", "hold": 1, `
    + `"area": {"left": -1, "right": 1, "bottom": -1, "top": 1}}]}`
  with_tool(() => {
    expect play_files(seat_rows, rings, script, faultless).stdout
      .ends_with(light_lines("0.0", "80.0", "100.0"))
  })
}

test "a sweep's blur starts from the first seat in reach, whatever the faults and the air"
    with scenarios {
  script = `{"cues": [{"at": 1, "color": "#0f0", "hold": 1, "sweep": {"toward": 0, "speed": 20}}]}`
  (options, wrong) = each(
    (faultless, "0.0"),
    ("--miss 1 --drift 0.1 --seed 7", "100.0"),
    ("{faultless} --baud 1200 --copies 50 --raw", "0.0"),
    ("--miss 1 --from 1 --to 100", "100.0"),
  )

  with_tool(() => {
    result =
      play_files("Far,-100,0\nA1,0,0\nA2,4,0\nA3,8,0\n", "all,4,0,0,360,5\n", script, options)
    expect result.stdout.ends_with(light_lines(wrong, "21.8", "42.3"))
    expect last_column("out/errors.csv") == ["", "0.0", "23.1", "42.3"]
  })
}

test "a seat is blurred where its own pixel differs from its group's" with scenarios {
  script = `{"pictures": {"p": {"colors": {"r": "#f00", "b": "#00f"}, "rows": ["rb"]}}, "cues": [`
    + `{"at": 0, "picture": "p", "hold": 1}, {"at": 0, "color": "#f00", "hold": 0.4}]}`
  with_tool(() => {
    result = play_files("A1,0,0\nA2,8,0\nA3,10,0\n", "all,5,0,0,360,6\n", script, faultless)
    expect result.stdout.ends_with(light_lines("0.0", "26.7", "80.0"))
    expect last_column("out/errors.csv") == ["80.0", "0.0", "0.0"]
  })
}

test "blur takes in every pulse" with scenarios {
  script = `{"cues": [{"at": 1, "color": "#0f0", "hold": 0.2, "sweep": {"toward": 0, "speed": 10}, `
    + `"beat": {"bpm": 150, "count": 5}}]}`
  with_tool(() => {
    result =
      play_files("Far,-100,0\nA1,0,0\nA2,4,0\nA3,8,0\n", "all,4,0,0,360,5\n", script, faultless)
    expect result.stdout.ends_with("""
      Show: 1 cue over 2.80 s, as 1 command, or 63 bytes with repeats
      Played: 71 frames
      Bands: 3 in place, 0 wrong group, 0 untaught, 1 out of reach
      Missed a cue: 0 bands
      {light_lines("0.0", "20.0", "40.0")}
      """)
  })
}

test "a part that's before a sweep has no blur, and one that's in it has its own" with scenarios {
  script = `{"cues": [{"at": 1, "color": "#0f0", "hold": 1, "sweep": {"toward": 0, "speed": 20}}]}`
  (options, lines, last_blur) = each(
    ("--miss 1 --to 1", light_lines("0.0", "0.0", "0.0"), "0.0"),
    ("--miss 1 --from 1.2 --to 1.4", light_lines("100.0", "33.3", "100.0"), "100.0"),
  )

  with_tool(() => {
    result =
      play_files("Far,-100,0\nA1,0,0\nA2,4,0\nA3,8,0\n", "all,4,0,0,360,5\n", script, options)
    expect result.stdout.ends_with(lines)
    expect last_column("out/errors.csv") == ["", "0.0", "0.0", last_blur]
  })
}

// B's band is lit from 60 s to 61 s, and its seat asks for the second after that.
test "blur is over just the part, whatever the faults" with scenarios {
  script = `{"cues": [{"at": 0, "color": "#fff", "hold": 60}, `
    + `{"at": 60, "color": "#fff", "hold": 1, "sweep": {"toward": 0, "speed": 10}}, `
    + `{"at": 63, "color": "#fff", "hold": 1}]}`
  (options, wrong, blur, most_blur) = each(
    ("{faultless} --from 60 --to 62", "0.0", "50.0", "100.0"),
    ("{faultless} --from 62 --to 63", "0.0", "0.0", "0.0"),
    ("--miss 1 --drift 0.1 --seed 7 --from 59 --to 61", "100.0", "25.0", "50.0"),
  )

  with_tool(() => {
    expect play_files("A,0,0\nB,10,0\n", "T,0,0,0,360,20\n", script, options).stdout
      .ends_with(light_lines(wrong, blur, most_blur))
    expect last_column("out/errors.csv") == ["0.0", most_blur]
  })
}

test "a part has the blur of a show with nothing but its cues" (seed: u64) with scenarios {
  var rng = random.new(seed)
  ending: Text = `{"at": 9.9, "color": "#000", "hold": 0.1}`  // so that its waves aren't cut off
  chorus = List.filled_by(rng.between(1, 3), _ => any_cue(5, edit rng)) + [ending]
  song = chorus + [any_cue(0, edit rng), any_cue(10, edit rng)]
  with_tool(() => {
    expect blur_results(song, "--from 5 --to 10 --seed {seed}") == blur_results(chorus, faultless)
  })
}
