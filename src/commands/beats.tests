// Cues with a beat, and their time marks.
import server/scenarios { read_file, run_command }
import ./tool {
  a_beam_each, apart, exact_summary, faultless, from_show_line, light_lines, last_column,
  play_far_apart, play_files, refusal, steady_beat, with_tool,
}

fn four_beats_and(first_hold: Str, fifth: Str) -> Text {
  cues: List<Text> = [
    `"at": 0.0, "color": "#f00", "hold": ` + first_hold,
    `"at": 0.5, "color": "#0f0", "hold": 0.1`,
    `"at": 1.0, "color": "#00f", "hold": 0.1`,
    `"at": 1.5, "color": "#fff", "hold": 0.1`,
  ]

  beats = cues.map(cue => `{` + cue + `, "beat": {"bpm": 30, "count": 4}}, `)
  `{"cues": [` + beats.join("") + fifth + `]}`
}

test "a beat is one cue, and lasts until its last pulse ends" with scenarios {
  sweep = `{"cues": [{"at": 1, "color": "#0af", "rise": 0.1, "fall": 0.3, `
    + `"sweep": {"toward": 0, "speed": 25}, "beat": {"bpm": 120, "count": 16}}]}`
  picture = `{"pictures": {"p": {"colors": {"r": "#f00", "b": "#00f"}, "rows": ["rb"]}}, `
    + `"cues": [{"at": 0.003, "picture": "p", "hold": 0.02, "beat": {"bpm": 128, "count": 3}}]}`
  with_tool(() => {
    expect play_far_apart(steady_beat)
      == exact_summary(2, "1 cue over 29.63 s, as 1 command, or 51", "742 frames")
    expect play_far_apart(sweep)
      == exact_summary(2, "1 cue over 19.06 s, as 1 command, or 63", "478 frames")
    expect play_far_apart(picture)
      == exact_summary(2, "1 cue over 0.96 s, as 2 commands, or 126", "26 frames")
  })
}

test "a beat that's missed counts as one cue" with scenarios {
  with_tool(() => {
    expect play_far_apart(steady_beat, "--miss 1").exit_code == 0
    expect read_file("out/errors.csv")?.ends_with("\nR,untaught,0x01ff,0x0000,1,100.0,0.0\n")
      == true
  })
}

test "a beat keeps its slot between pulses, and frees it after the last" with scenarios {
  with_tool(() => {
    expect play_far_apart(four_beats_and("2", `{"at": 6.7, "color": "#ff0", "hold": 1}`))
      == exact_summary(2, "5 cues over 8.00 s, as 5 commands, or 240", "201 frames")
    expect play_far_apart(four_beats_and("0.1", `{"at": 3.2, "color": "#ff0", "hold": 0.1}`))
      == refusal(
        "show: cues[4]: none of the 4 slots is free in some of its bands when its packets start, "
          + "15ms ahead of it: they're held by cues[0], cues[1], cues[2], cues[3]"
      )
  })
}

test "a pulse has to fit in its beat, and the last may start a day in" with scenarios {
  long_pulse = `{"cues": [{"at": 0, "color": "#fff", "rise": 0.07, "fall": 0.4, `
    + `"beat": {"bpm": 127.66, "count": 8}}]}`
  late =
    `{"cues": [{"at": 56403, "color": "#fff", "hold": 0.1, "beat": {"bpm": 20, "count": 10000}}]}`
  with_tool(() => {
    expect play_far_apart(long_pulse) == refusal(
      "show: cues[0]: its rise, hold and fall take longer than a beat, which is 60 / 127.66 s"
    )
    scenarios.write_file("show", late)
    expect run_command("compile seats beams show -o out").stdout
      .ends_with("Show: 1 cue over 86400.10 s, as 1 command, or 51 bytes with repeats\n")
  })
}

test "broadcast.csv lists the time marks, and the summary leaves them out" with scenarios {
  with_tool(() => {
    expect play_far_apart(steady_beat.replace("64", "4"), "--copies 2").stdout
      .contains("Show: 1 cue over 1.51 s, as 1 command, or 34 bytes with repeats\n")
    (command, mark) = ("cue 1 #fff for everyone in slot 0", "time mark for cue 1 in slot 0")
    expect last_column("out/broadcast.csv")[4..] == [command, command, mark, mark]
  })
}

test "a beat that goes over two seconds without a mark is named, even outside the part"
    with scenarios {
  script = `{"cues": [{"at": 8, "color": "#00f", "hold": 1}, `
    + `{"at": 0, "color": "#fff", "hold": 0.1, "beat": {"bpm": 120, "count": 24}}]}`
  lines = "2 cues over 11.60 s, as 2 commands, or 145 bytes with repeats\n"
    + "Time marks: cues[1] goes 2.408 s without one\n"
  with_tool(() => {
    expect from_show_line(play_files(apart, a_beam_each, script, "--baud 300 --copies 5 --to 1"))
      .starts_with("{lines}Played: ")
    expect from_show_line(run_command("compile seats beams show -o out --baud 300 --copies 5"))
      == lines
    expect from_show_line(run_command("compile seats beams show -o out --baud 300 --copies 4"))
      == "2 cues over 11.60 s, as 2 commands, or 116 bytes with repeats\n"
  })
}

test "of two beats that go as long without a mark, the first in the file is named" with scenarios {
  script = `{"cues": [{"at": 20, "color": "#00f", "hold": 1}, `
    + `{"at": 0.1, "color": "#f00", "hold": 1, "beat": {"bpm": 59.94, "count": 2}}, `
    + `{"at": 0, "color": "#0f0", "hold": 1, "beat": {"bpm": 59.94, "count": 2}}]}`
  with_tool(() => {
    result = play_files(apart, a_beam_each, script, "{faultless} --baud 300 --copies 50 --to 1")
    expect result.stdout.contains("Teaching: 100 packets in 11.75 s\n")
    expect from_show_line(result) == """
      3 cues over 21.00 s, as 3 commands, or 2,300 bytes with repeats
      Time marks: cues[1] goes 2.001 s without one
      Played: 25 frames, from 0.00 s to 0.96 s
      Bands: 2 in place, 0 wrong group, 0 untaught, 0 out of reach
      Missed a cue: 0 bands
      {light_lines("0.0", "0.0", "0.0")}
      """
  })
}
