// Playing a part of a show, with --from and --to.
import codec
import server/scenarios { CommandResult, read_file, run_command }
import ./tool {
  exact_summary, faultless, from_show_line, light_lines, play_far_apart, refusal, steady_beat,
  with_tool,
}

test "a part has the frames at or after --from and before --to" with scenarios {
  (options, played) = each(
    ("--from 2 --to 4", "50 frames, from 2.00 s to 3.96 s"),
    ("--to 0.001", "1 frame, from 0.00 s to 0.00 s"),
    ("--from 1.961 --to 2.041", "2 frames, from 2.00 s to 2.04 s"),
    ("--from 29.64", "1 frame, from 29.64 s to 29.64 s"),
    ("--from 0", "742 frames, from 0.00 s to 29.64 s"),
    ("--to 100000", "742 frames, from 0.00 s to 29.64 s"),
  )

  with_tool(() => {
    expect play_far_apart(steady_beat, "{faultless} {options}")
      == exact_summary(2, "1 cue over 29.63 s, as 1 command, or 51", played)
  })
}

test "a part may start a day into the show" with scenarios {
  script = `{"cues": [{"at": 86400, "color": "#fff", "hold": 1}]}`
  played = "51 frames, from 86399.00 s to 86401.00 s"
  with_tool(() => {
    expect play_far_apart(script, "{faultless} --from 86399")
      == exact_summary(2, "1 cue over 86401.00 s, as 1 command, or 36", played)
  })
}

test "a part's files have only its frames, and the first is drawn in full" with scenarios {
  with_tool(() => {
    scenarios.write_file("long", `{"cues": [{"at": 0, "color": "#f80", "hold": 10}]}`)
    expect run_command("play seats beams long -o out {faultless} --raw --from 9.92").exit_code == 0
    (dark, lit) = ("000000".repeat(5), "ff8800".repeat(4) + "000000")
    expect scenarios.read_file_bytes("out/frames.rgb") == codec.from_hex(lit + lit + dark)

    // This whole show has the same three frames.
    scenarios.write_file("short", `{"cues": [{"at": 0, "color": "#f80", "hold": 0.08}]}`)
    expect run_command("play seats beams short -o short_out {faultless}").exit_code == 0
    film = scenarios.read_file_bytes("out/show.gif") else panic("it was written")
    expect scenarios.read_file_bytes("short_out/show.gif") == film
  })
}

test "wrong light is over just the part" with scenarios {
  script = `{"cues": [{"at": 0, "color": "#0f0", "rise": 10, "hold": 10, "fall": 10}]}`
  with_tool(() => {
    expect from_show_line(play_far_apart(script, "--miss 0 --drift 0.1 --from 20.001 --to 500"))
      == """
        1 cue over 30.00 s, as 1 command, or 36 bytes with repeats
        Played: 250 frames, from 20.04 s to 30.00 s
        Bands: 2 in place, 0 wrong group, 0 untaught, 0 out of reach
        Missed a cue: 0 bands
        Wrong light: 12.2% for the average band in reach, 19.2% at most
        Blur: 0.0% for the average band in reach, 0.0% at most

        """
  })
}

test "a band that's rightly dark in a part has no wrong light, though it missed the cues around it"
    with scenarios {
  script =
    `{"cues": [{"at": 0, "color": "#f00", "hold": 1}, {"at": 5, "color": "#00f", "hold": 1}]}`
  with_tool(() => {
    expect from_show_line(play_far_apart(script, "--miss 1 --drift 0 --from 1 --to 5")) == """
      2 cues over 6.00 s, as 2 commands, or 72 bytes with repeats
      Played: 100 frames, from 1.00 s to 4.96 s
      Bands: 0 in place, 0 wrong group, 2 untaught, 0 out of reach
      Missed a cue: 2 bands
      {light_lines("0.0", "0.0", "0.0")}
      """
    expect read_file("out/errors.csv")?.ends_with("\nR,untaught,0x01ff,0x0000,2,0.0,0.0\n") == true
  })
}

test "a part with no frames is a wrong option, and leaves no results" with scenarios {
  options = each(
    "--from 2.001 --to 2.04",
    "--to 0",
    "--from 2 --to 2",
    "--from 4 --to 2",
    "--from 29.641",
    "--from 100000",
  )
  with_tool(() => {
    expect play_far_apart(steady_beat, options) == CommandResult {
      exit_code: 2,
      stderr: "wristbands: --from and --to leave no frames to play (see --help)\n",
    }

    expect read_file("out/groups.csv") is none
  })
}

test "a wrong time for a part is named" with scenarios {
  (option, time) = (each("--from", "--to"), each("1.0005", "-0.001", "100000.001", "NaN", "2s"))
  with_tool(() => {
    result = play_far_apart(steady_beat, "{option} {time}")
    expect result.exit_code == 2 and result.stdout == ""
    expect result.stderr.starts_with("wristbands: {option}")
      and not result.stderr.contains("no frames")
  })
}

test "a show is refused for what's outside its part, even an empty one" with scenarios {
  cues = [10, 11, 12, 13, 14].map(at => ", \{\"at\": {at}, \"color\": \"#fff\", \"hold\": 10}")
  script = `{"cues": [{"at": 0, "color": "#fff", "hold": 1}` + cues.join("") + "]}"
  options = each("--to 2", "--to 0")
  with_tool(() => {
    expect play_far_apart(script, options) == refusal(
      "show: cues[5]: none of the 4 slots is free in some of its bands when its packets start, "
        + "15ms ahead of it: they're held by cues[1], cues[2], cues[3], cues[4]"
    )
  })
}
