// The packets that `compile` lists, and the slots that their cues get.
import server/scenarios { CommandResult, read_file, run_command }
import ./tool {
  exact_summary, faultless, hall_summary, light_lines, play_files, west_and_east, with_tool,
}

test "compile lists every packet" with scenarios {
  with_tool(() => {
    summary = "Teaching: 3 packets in 0.02 s\n"
      + "Show: 1 cue over 0.12 s, as 1 command, or 12 bytes with repeats\n"
    expect run_command("compile seats beams show -o out --copies 1 --baud 10000")
      == CommandResult { stdout: hall_summary + summary }
    expect read_file("out/broadcast.csv") == """
      start_ms,end_ms,only_from,bytes,meaning
      -24,-16,left,0000000101321c,0x0000 becomes 0x0101
      -16,-8,right,00010101798c07,0x0101 becomes 0x0179
      -8,0,right,00000001ff3ccd,0x0000 becomes 0x01ff
      27,40,,20001f80800000000800ca32,cue 1 #f80 for everyone in slot 0

      """
  })
}

test "slow bands still flash at the end of a long sweep, though another cue follows"
    with scenarios {
  seat_rows = "A1,0,0\n" + List.filled_by(8, at => "B{at + 1},50,0\n").join("")
  script = `{"cues": [{"at": 0, "color": "#f00", "hold": 0.1, "sweep": {"toward": 0, "speed": 1}},`
    + `{"at": 50.15, "color": "#00f", "hold": 10}]}`
  with_tool(() => {
    result = play_files(seat_rows, west_and_east, script, "--miss 0 --raw")
    frames = scenarios.read_file_bytes("out/frames.rgb") else panic("it was asked for")
    flashed = List.filled_by(9, seat => frames.chunks(9 * 3).any(frame => frame[seat * 3] == 255))
    expect flashed == List.filled(9, true)
    expect result.stdout.ends_with("""
      Show: 2 cues over 60.15 s, as 2 commands, or 84 bytes with repeats
      Played: 1,505 frames
      Bands: 9 in place, 0 wrong group, 0 untaught, 0 out of reach
      Missed a cue: 0 bands
      Wrong light: 1.5% for the average band in reach, 2.7% at most
      Blur: 0.0% for the average band in reach, 0.0% at most

      """)
  })
}

test "a show that the longest idle slots wouldn't fit still plays as written" with scenarios {
  left = `"area": {"left": -1, "right": 1, "bottom": -1, "top": 1}`
  right = `"area": {"left": 49, "right": 51, "bottom": -1, "top": 1}`
  cues: List<Text> = [
    `"at": 0, "color": "#100", "hold": 0.2, ` + left,
    `"at": 0.5, "color": "#200", "hold": 0.2, ` + left,
    `"at": 1, "color": "#300", "hold": 10, ` + left,
    `"at": 1.5, "color": "#030", "hold": 10, ` + left,
    `"at": 2, "color": "#003", "hold": 10, ` + right,
    `"at": 2.5, "color": "#400", "hold": 10, ` + right,
    `"at": 5, "color": "#fff", "hold": 1`,
  ]

  script = `{"cues": [{` + cues.join("}, \{") + `}]}`
  with_tool(() => {
    expect play_files("L,0,0\nR,50,0\n", west_and_east, script, faultless).stdout.ends_with("""
      Show: 7 cues over 12.50 s, as 7 commands, or 324 bytes with repeats
      Played: 314 frames
      Bands: 2 in place, 0 wrong group, 0 untaught, 0 out of reach
      Missed a cue: 0 bands
      {light_lines("0.0", "0.0", "0.0")}
      """)
  })
}

// They only fit on the second try, in which the cue with the fewest packets left goes last.
test "pictures that come a little faster than their packets play as written" with scenarios {
  seat_rows = List.filled_by(4, x => "s{x},{x},0\n").join("")
  beam_rows = List.filled_by(4, x => "t{x},{x},0,0,360,0.4\n").join("")
  cues = List.filled_by(8, turn => `{"picture": "p", "hold": 0.1, "at": ` + "{turn * 5}e-1}")
  script = `{"pictures": {"p": {"colors": {"r": "#f00", "g": "#0f0", "b": "#00f"}, `
    + `"rows": ["rgb."]}}, "cues": [`
    + cues.join(", ")
    + "]}"
  expected = exact_summary(4, "8 cues over 3.60 s, as 24 commands, or 3,840", "91 frames")
  with_tool(() => {
    expect play_files(seat_rows, beam_rows, script, "{faultless} --baud 10000 --copies 10")
      == CommandResult {
        stdout: expected.stdout.replace("12 packets in 0.01 s", "40 packets in 0.08 s"),
      }
  })
}
