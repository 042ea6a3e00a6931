// These tests run the real main on a simulated machine.
import codec
import random
import server/scenarios { CommandResult, read_file, run_command }
import ./commands/tool {
  a_beam_each, apart, exact_summary, faultless, from_show_line, last_column, light_lines,
  play_far_apart, play_files, refusal, steady_beat, with_tool,
}

test "rings around a small area are blurred, though no light is wrong" with scenarios {
  seat_rows = "C,0,0\nW1,-10,0\nE1,10,0\nW2,-20,0\nE2,20,0\n"
  rings = "near,0,0,0,360,5\nmid,0,0,0,360,15\nfar,0,0,0,360,25\n"
  script = `{"cues": [{"at": 0, "color": "#fff", "hold": 1, `
    + `"area": {"left": -1, "right": 1, "bottom": -1, "top": 1}}]}`
  with_tool(() => {
    expect play_files(seat_rows, rings, script, faultless).stdout
      .ends_with(light_lines("0.0", "80.0", "100.0"))
  })
}

test "a sweep's blur starts from the first seat in reach, whatever the faults and the air"
    with scenarios {
  script = `{"cues": [{"at": 1, "color": "#0f0", "hold": 1, "sweep": {"toward": 0, "speed": 20}}]}`
  (options, wrong) = each(
    (faultless, "0.0"),
    ("--miss 1 --drift 0.1 --seed 7", "100.0"),
    ("{faultless} --baud 1200 --copies 50 --raw", "0.0"),
    ("--miss 1 --from 1 --to 100", "100.0"),
  )

  with_tool(() => {
    result =
      play_files("Far,-100,0\nA1,0,0\nA2,4,0\nA3,8,0\n", "all,4,0,0,360,5\n", script, options)
    expect result.stdout.ends_with(light_lines(wrong, "21.8", "42.3"))
    expect last_column("out/errors.csv") == ["", "0.0", "23.1", "42.3"]
  })
}

test "a part that's before a sweep has no blur, and one that's in it has its own" with scenarios {
  script = `{"cues": [{"at": 1, "color": "#0f0", "hold": 1, "sweep": {"toward": 0, "speed": 20}}]}`
  (options, lines, last_blur) = each(
    ("--miss 1 --to 1", light_lines("0.0", "0.0", "0.0"), "0.0"),
    ("--miss 1 --from 1.2 --to 1.4", light_lines("100.0", "33.3", "100.0"), "100.0"),
  )

  with_tool(() => {
    result =
      play_files("Far,-100,0\nA1,0,0\nA2,4,0\nA3,8,0\n", "all,4,0,0,360,5\n", script, options)
    expect result.stdout.ends_with(lines)
    expect last_column("out/errors.csv") == ["", "0.0", "0.0", last_blur]
  })
}

test "a seat is blurred where its own pixel differs from its group's" with scenarios {
  script = `{"pictures": {"p": {"colors": {"r": "#f00", "b": "#00f"}, "rows": ["rb"]}}, "cues": [`
    + `{"at": 0, "picture": "p", "hold": 1}, {"at": 0, "color": "#f00", "hold": 0.4}]}`
  with_tool(() => {
    result = play_files("A1,0,0\nA2,8,0\nA3,10,0\n", "all,5,0,0,360,6\n", script, faultless)
    expect result.stdout.ends_with(light_lines("0.0", "26.7", "80.0"))
    expect last_column("out/errors.csv") == ["80.0", "0.0", "0.0"]
  })
}

test "a beat is one cue, and lasts until its last pulse ends" with scenarios {
  sweep = `{"cues": [{"at": 1, "color": "#0af", "rise": 0.1, "fall": 0.3, `
    + `"sweep": {"toward": 0, "speed": 25}, "beat": {"bpm": 120, "count": 16}}]}`
  picture = `{"pictures": {"p": {"colors": {"r": "#f00", "b": "#00f"}, "rows": ["rb"]}}, `
    + `"cues": [{"at": 0.003, "picture": "p", "hold": 0.02, "beat": {"bpm": 128, "count": 3}}]}`
  with_tool(() => {
    expect play_far_apart(steady_beat)
      == exact_summary(2, "1 cue over 29.63 s, as 1 command, or 51", "742 frames")
    expect play_far_apart(sweep)
      == exact_summary(2, "1 cue over 19.06 s, as 1 command, or 63", "478 frames")
    expect play_far_apart(picture)
      == exact_summary(2, "1 cue over 0.96 s, as 2 commands, or 126", "26 frames")
  })
}

test "broadcast.csv lists the time marks, and the summary leaves them out" with scenarios {
  with_tool(() => {
    expect play_far_apart(steady_beat.replace("64", "4"), "--copies 2").stdout
      .contains("Show: 1 cue over 1.51 s, as 1 command, or 34 bytes with repeats\n")
    (command, mark) = ("cue 1 #fff for everyone in slot 0", "time mark for cue 1 in slot 0")
    expect last_column("out/broadcast.csv")[4..] == [command, command, mark, mark]
  })
}

test "a beat that goes over two seconds without a mark is named, even outside the part"
    with scenarios {
  script = `{"cues": [{"at": 8, "color": "#00f", "hold": 1}, `
    + `{"at": 0, "color": "#fff", "hold": 0.1, "beat": {"bpm": 120, "count": 24}}]}`
  lines = "2 cues over 11.60 s, as 2 commands, or 145 bytes with repeats\n"
    + "Time marks: cues[1] goes 2.408 s without one\n"
  with_tool(() => {
    expect from_show_line(play_files(apart, a_beam_each, script, "--baud 300 --copies 5 --to 1"))
      .starts_with("{lines}Played: ")
    expect from_show_line(run_command("compile seats beams show -o out --baud 300 --copies 5"))
      == lines
    expect from_show_line(run_command("compile seats beams show -o out --baud 300 --copies 4"))
      == "2 cues over 11.60 s, as 2 commands, or 116 bytes with repeats\n"
  })
}

test "a beat that's missed counts as one cue" with scenarios {
  with_tool(() => {
    expect play_far_apart(steady_beat, "--miss 1").exit_code == 0
    expect read_file("out/errors.csv")?.ends_with("\nR,untaught,0x01ff,0x0000,1,100.0,0.0\n")
      == true
  })
}

test "blur takes in every pulse" with scenarios {
  script = `{"cues": [{"at": 1, "color": "#0f0", "hold": 0.2, "sweep": {"toward": 0, "speed": 10}, `
    + `"beat": {"bpm": 150, "count": 5}}]}`
  with_tool(() => {
    result =
      play_files("Far,-100,0\nA1,0,0\nA2,4,0\nA3,8,0\n", "all,4,0,0,360,5\n", script, faultless)
    expect result.stdout.ends_with("""
      Show: 1 cue over 2.80 s, as 1 command, or 63 bytes with repeats
      Played: 71 frames
      Bands: 3 in place, 0 wrong group, 0 untaught, 1 out of reach
      Missed a cue: 0 bands
      {light_lines("0.0", "20.0", "40.0")}
      """)
  })
}

fn four_beats_and(first_hold: Str, fifth: Str) -> Text {
  cues: List<Text> = [
    `"at": 0.0, "color": "#f00", "hold": ` + first_hold,
    `"at": 0.5, "color": "#0f0", "hold": 0.1`,
    `"at": 1.0, "color": "#00f", "hold": 0.1`,
    `"at": 1.5, "color": "#fff", "hold": 0.1`,
  ]

  beats = cues.map(cue => `{` + cue + `, "beat": {"bpm": 30, "count": 4}}, `)
  `{"cues": [` + beats.join("") + fifth + `]}`
}

test "a beat keeps its slot between pulses, and frees it after the last" with scenarios {
  with_tool(() => {
    expect play_far_apart(four_beats_and("2", `{"at": 6.7, "color": "#ff0", "hold": 1}`))
      == exact_summary(2, "5 cues over 8.00 s, as 5 commands, or 240", "201 frames")
    expect play_far_apart(four_beats_and("0.1", `{"at": 3.2, "color": "#ff0", "hold": 0.1}`))
      == refusal(
        "show: cues[4]: none of the 4 slots is free in some of its bands when its packets start, "
          + "15ms ahead of it: they're held by cues[0], cues[1], cues[2], cues[3]"
      )
  })
}

test "a pulse has to fit in its beat, and the last may start a day in" with scenarios {
  long_pulse = `{"cues": [{"at": 0, "color": "#fff", "rise": 0.07, "fall": 0.4, `
    + `"beat": {"bpm": 127.66, "count": 8}}]}`
  late =
    `{"cues": [{"at": 56403, "color": "#fff", "hold": 0.1, "beat": {"bpm": 20, "count": 10000}}]}`
  with_tool(() => {
    expect play_far_apart(long_pulse) == refusal(
      "show: cues[0]: its rise, hold and fall take longer than a beat, which is 60 / 127.66 s"
    )
    scenarios.write_file("show", late)
    expect run_command("compile seats beams show -o out").stdout
      .ends_with("Show: 1 cue over 86400.10 s, as 1 command, or 51 bytes with repeats\n")
  })
}

test "a part has the frames at or after --from and before --to" with scenarios {
  (options, played) = each(
    ("--from 2 --to 4", "50 frames, from 2.00 s to 3.96 s"),
    ("--to 0.001", "1 frame, from 0.00 s to 0.00 s"),
    ("--from 1.961 --to 2.041", "2 frames, from 2.00 s to 2.04 s"),
    ("--from 29.64", "1 frame, from 29.64 s to 29.64 s"),
    ("--from 0", "742 frames, from 0.00 s to 29.64 s"),
    ("--to 100000", "742 frames, from 0.00 s to 29.64 s"),
  )

  with_tool(() => {
    expect play_far_apart(steady_beat, "{faultless} {options}")
      == exact_summary(2, "1 cue over 29.63 s, as 1 command, or 51", played)
  })
}

test "a part may start a day into the show" with scenarios {
  script = `{"cues": [{"at": 86400, "color": "#fff", "hold": 1}]}`
  played = "51 frames, from 86399.00 s to 86401.00 s"
  with_tool(() => {
    expect play_far_apart(script, "{faultless} --from 86399")
      == exact_summary(2, "1 cue over 86401.00 s, as 1 command, or 36", played)
  })
}

test "wrong light is over just the part" with scenarios {
  script = `{"cues": [{"at": 0, "color": "#0f0", "rise": 10, "hold": 10, "fall": 10}]}`
  with_tool(() => {
    expect from_show_line(play_far_apart(script, "--miss 0 --drift 0.1 --from 20.001 --to 500"))
      == """
        1 cue over 30.00 s, as 1 command, or 36 bytes with repeats
        Played: 250 frames, from 20.04 s to 30.00 s
        Bands: 2 in place, 0 wrong group, 0 untaught, 0 out of reach
        Missed a cue: 0 bands
        Wrong light: 12.2% for the average band in reach, 19.2% at most
        Blur: 0.0% for the average band in reach, 0.0% at most

        """
  })
}

// B's band is lit from 60 s to 61 s, and its seat asks for the second after that.
test "blur is over just the part, whatever the faults" with scenarios {
  script = `{"cues": [{"at": 0, "color": "#fff", "hold": 60}, `
    + `{"at": 60, "color": "#fff", "hold": 1, "sweep": {"toward": 0, "speed": 10}}, `
    + `{"at": 63, "color": "#fff", "hold": 1}]}`
  (options, wrong, blur, most_blur) = each(
    ("{faultless} --from 60 --to 62", "0.0", "50.0", "100.0"),
    ("{faultless} --from 62 --to 63", "0.0", "0.0", "0.0"),
    ("--miss 1 --drift 0.1 --seed 7 --from 59 --to 61", "100.0", "25.0", "50.0"),
  )

  with_tool(() => {
    expect play_files("A,0,0\nB,10,0\n", "T,0,0,0,360,20\n", script, options).stdout
      .ends_with(light_lines(wrong, blur, most_blur))
    expect last_column("out/errors.csv") == ["0.0", most_blur]
  })
}

// Returns a cue that starts in the second after `from`, and is over within four more.
fn any_cue(from: Int, edit rng: random.Rng) -> Text {
  "\{\"at\": {1000 * from + rng.below(1000)}e-3, \"color\": \"#{rng.below(4096).hex(3)}\", "
    + "\"hold\": {rng.between(1, 30)}e-2, \"fall\": {rng.below(20)}e-2, "
    + "\"sweep\": \{\"toward\": {rng.below(360)}, \"speed\": {rng.between(5, 50)}}, "
    + "\"beat\": \{\"bpm\": 120, \"count\": {rng.between(1, 4)}}}"
}

fn blur_results(cues: [Text], options: Str) -> (Text?, List<Text>, List<u8>?) {
  scenarios.write_file("show", `{"cues": [` + cues.join(",") + "]}")
  summary = run_command("play seats beams show -o out {options}").stdout
  expect summary.contains("Blur")
  (
    summary.cut_text("Blur").1,
    last_column("out/errors.csv"),
    scenarios.read_file_bytes("out/blur.gif"),
  )
}

test "a part has the blur of a show with nothing but its cues" (seed: u64) with scenarios {
  var rng = random.new(seed)
  ending: Text = `{"at": 9.9, "color": "#000", "hold": 0.1}`  // so that its waves aren't cut off
  chorus = List.filled_by(rng.between(1, 3), _ => any_cue(5, edit rng)) + [ending]
  song = chorus + [any_cue(0, edit rng), any_cue(10, edit rng)]
  with_tool(() => {
    expect blur_results(song, "--from 5 --to 10 --seed {seed}") == blur_results(chorus, faultless)
  })
}

test "a band that's rightly dark in a part has no wrong light, though it missed the cues around it"
    with scenarios {
  script =
    `{"cues": [{"at": 0, "color": "#f00", "hold": 1}, {"at": 5, "color": "#00f", "hold": 1}]}`
  with_tool(() => {
    expect from_show_line(play_far_apart(script, "--miss 1 --drift 0 --from 1 --to 5")) == """
      2 cues over 6.00 s, as 2 commands, or 72 bytes with repeats
      Played: 100 frames, from 1.00 s to 4.96 s
      Bands: 0 in place, 0 wrong group, 2 untaught, 0 out of reach
      Missed a cue: 2 bands
      {light_lines("0.0", "0.0", "0.0")}
      """
    expect read_file("out/errors.csv")?.ends_with("\nR,untaught,0x01ff,0x0000,2,0.0,0.0\n") == true
  })
}

test "a part's files have only its frames, and the first is drawn in full" with scenarios {
  with_tool(() => {
    scenarios.write_file("long", `{"cues": [{"at": 0, "color": "#f80", "hold": 10}]}`)
    expect run_command("play seats beams long -o out {faultless} --raw --from 9.92").exit_code == 0
    (dark, lit) = ("000000".repeat(5), "ff8800".repeat(4) + "000000")
    expect scenarios.read_file_bytes("out/frames.rgb") == codec.from_hex(lit + lit + dark)

    // This whole show has the same three frames.
    scenarios.write_file("short", `{"cues": [{"at": 0, "color": "#f80", "hold": 0.08}]}`)
    expect run_command("play seats beams short -o short_out {faultless}").exit_code == 0
    film = scenarios.read_file_bytes("out/show.gif") else panic("it was written")
    expect scenarios.read_file_bytes("short_out/show.gif") == film
  })
}

test "a part with no frames is a wrong option, and leaves no results" with scenarios {
  options = each(
    "--from 2.001 --to 2.04",
    "--to 0",
    "--from 2 --to 2",
    "--from 4 --to 2",
    "--from 29.641",
    "--from 100000",
  )
  with_tool(() => {
    expect play_far_apart(steady_beat, options) == CommandResult {
      exit_code: 2,
      stderr: "wristbands: --from and --to leave no frames to play (see --help)\n",
    }

    expect read_file("out/groups.csv") is none
  })
}

test "a wrong time for a part is named" with scenarios {
  (option, time) = (each("--from", "--to"), each("1.0005", "-0.001", "100000.001", "NaN", "2s"))
  with_tool(() => {
    result = play_far_apart(steady_beat, "{option} {time}")
    expect result.exit_code == 2 and result.stdout == ""
    expect result.stderr.starts_with("wristbands: {option}")
      and not result.stderr.contains("no frames")
  })
}

test "a show is refused for what's outside its part, even an empty one" with scenarios {
  cues = [10, 11, 12, 13, 14].map(at => ", \{\"at\": {at}, \"color\": \"#fff\", \"hold\": 10}")
  script = `{"cues": [{"at": 0, "color": "#fff", "hold": 1}` + cues.join("") + "]}"
  options = each("--to 2", "--to 0")
  with_tool(() => {
    expect play_far_apart(script, options) == refusal(
      "show: cues[5]: none of the 4 slots is free in some of its bands when its packets start, "
        + "15ms ahead of it: they're held by cues[1], cues[2], cues[3], cues[4]"
    )
  })
}
