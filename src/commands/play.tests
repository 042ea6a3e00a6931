// The frames and the errors that `play` reports, and its options.
import codec
import server/scenarios { CommandResult, read_file, run_command }
import ./tool { exact_summary, faultless, play_far_apart, play_files, with_tool }

test "play writes the frames, and how each band did" with scenarios {
  with_tool(() => {
    result = run_command("play seats beams show -o out --miss 0 --drift 0 --raw")
    expect result.exit_code == 0 and result.stdout.ends_with("""
      Played: 4 frames
      Bands: 4 in place, 0 wrong group, 0 untaught, 1 out of reach
      Missed a cue: 0 bands
      Wrong light: 0.0% for the average band in reach, 0.0% at most
      Blur: 0.0% for the average band in reach, 0.0% at most

      """)
    (dark, lit) = ("000000".repeat(5), "ff8800".repeat(4) + "000000")
    expect scenarios.read_file_bytes("out/frames.rgb") == codec.from_hex(dark + lit + lit + dark)

    expect run_command("play seats beams show -o out --miss 1").exit_code == 0
    expect read_file("out/errors.csv") == """
      seat,band,group,learned,missed_cues,wrong_light_percent,blur_percent
      a,untaught,0x0101,0x0000,1,100.0,0.0
      b,untaught,0x0101,0x0000,1,100.0,0.0
      c,untaught,0x0179,0x0000,1,100.0,0.0
      d,untaught,0x01ff,0x0000,1,100.0,0.0
      e,out of reach,,,,,

      """
  })
}

test "a ripple is one command, and the show lasts until it has crossed the hall" with scenarios {
  script = `{"cues": [{"at": 1, "color": "#0af", "hold": 0.5, `
    + `"ripple": {"x": 0, "y": 0, "speed": 100}}]}`
  expected = exact_summary(2, "1 cue over 4.04 s, as 1 command, or 36", "102 frames")
  with_tool(() => {
    expect play_far_apart(script, "{faultless} --copies 2")
      == CommandResult { stdout: expected.stdout.replace("6 packets", "4 packets") }
  })
}

test "with no band in reach, there's no line on wrong light or blur" with scenarios {
  with_tool(() => {
    expect play_files("A1,0,0\n", "t,50,0,0,360,1\n", `{"cues": []}`, "").stdout.ends_with("""
      Played: 1 frame
      Bands: 0 in place, 0 wrong group, 0 untaught, 1 out of reach
      Missed a cue: 0 bands

      """)
  })
}

test "an option that's out of range is refused" with scenarios {
  option = each("--miss 1.1", "--miss NaN", "--drift 0.2", "--copies 0", "--baud 1")
  with_tool(() => {
    expect run_command("play seats beams show -o out {option}").exit_code == 2
  })
}
