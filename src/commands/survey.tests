// The groups that `survey` finds, and how it lists them.
import server/scenarios { CommandResult, read_file, run_command }
import ./tool { hall_summary, last_column, refusal, seats, transmitters, with_tool }

test "survey reports the seats that can't be told apart" with scenarios {
  with_tool(() => {
    expect run_command("survey seats beams -o out") == CommandResult { stdout: hall_summary }
    expect read_file("out/groups.csv") == """
      group,seats_in_group,seat,meters_off,beams
      none,1,e,,
      0x0101,2,a,0.50,left
      0x0101,2,b,0.50,left
      0x0179,1,c,0.01,left right
      0x01ff,1,d,0.00,right

      """
  })
}

test "a beam's name stands in quotes if it has a space or a quote" with scenarios {
  with_tool(() => {
    scenarios.write_file("seats", "name,x,y\nA1,0,0\nA2,10,0\nA3,20,0\n")
    scenarios.write_file(
      "beams",
      "name,x,y,aim,spread,range\nStage Left,0,0,0,360,1\n"
        + "Stage,10,0,0,360,1\nLeft,10,0,0,360,1\n\"12\"\"\",20,0,0,360,1\n",
    )
    expect run_command("survey seats beams -o out") == CommandResult {
      stdout: """
        Hall: 3 seats, 4 transmitters, 3 groups
        Can't be told from another seat: 0 seats
        Reached by no beam: 0 seats
        Largest group: 1 seat
        Positions are off by 0.00 m on average, and 0.00 m at most

        """,
    }

    expect last_column("out/groups.csv") == [`"Stage Left"`, "Stage Left", `"12"""`]
  })
}

test "a seat on a beam's edge or at its range is in it" with scenarios {
  with_tool(() => {
    scenarios.write_file("seats", "name,x,y\nSide,3,3\nEnd,5,0\nPast,5.01,0\nBehind,-1,0\n")
    scenarios.write_file("beams", "name,x,y,aim,spread,range\nT,0,0,0,90,5\n")
    expect run_command("survey seats beams -o out") == CommandResult {
      stdout: """
        Hall: 4 seats, 1 transmitter, 1 group
        Can't be told from another seat: 2 seats
        Reached by no beam: 2 seats
        Largest group: 2 seats
        Positions are off by 1.80 m on average, and 1.80 m at most

        """,
    }
  })
}

test "a hall that no beam reaches is reported, and can play no cue" with scenarios {
  with_tool(() => {
    scenarios.write_file("far", "name,x,y\na,0,99\n")
    scenarios.write_file("quiet", `{"cues": []}`)
    expect run_command("play far beams quiet -o out").stdout
      .contains("Reached by no beam: 1 seat\n")
    expect run_command("play far beams show -o out") == refusal("show: cues[0]: it lights no group")
  })
}
