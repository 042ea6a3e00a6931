// What the commands read, and what they do and don't leave in the folder.
import server/scenarios { CommandResult, read_file, run_command }
import ./tool { refusal, seats, with_tool }

test "a bad or missing input is named" with scenarios {
  with_tool(() => {
    scenarios.write_file("bad", "name,x,y\na,0,0\nb,far,0\n")
    expect run_command("survey bad beams -o out") == refusal("bad: x: must be a number, on line 3")
    expect run_command("survey seats gone -o out")
      == CommandResult { exit_code: 2, stderr: "wristbands: \"gone\": no such file or folder\n" }
  })
}

test "a result never replaces an input" with scenarios {
  with_tool(() => {
    expect run_command("survey groups.csv beams -o .")
      == refusal("./groups.csv: a result would replace this input")
    expect read_file("groups.csv") == seats
  })
}

test "a show that's refused leaves no results" with scenarios {
  with_tool(() => {
    scenarios.write_file("bad", `{"cues": [{"at": 0, "color": "#f80"}]}`)
    expect run_command("compile seats beams bad -o out")
      == refusal("bad: cues[0]: it needs a rise, a hold or a fall")
    expect read_file("out/groups.csv") is none
  })
}

test "each command clears what killed runs left, and no other file" with scenarios {
  command = each("survey seats beams", "compile seats beams show", "play seats beams show")
  left = [
    ".frames.rgb.a7e71f263a1340ba", ".frames.rgb.a7e71f263a1340ba-2", ".show.gif.0ecb2d1748f604e8",
  ].map(name => "out/{name}.saving~")
  others = ["frames.rgb", ".show.gif.old", ".show.gif.old.0123456789abcdef.saving~"].map(
    name => "out/{name}"
  )
  with_tool(() => {
    for path in left + others { scenarios.write_file(path, "bytes") }
    expect run_command("{command} -o out").exit_code == 0
    expect left.all(path => read_file(path) is none)
    expect others.all(path => read_file(path) == "bytes")
  })
}

test "sample writes nothing over a designer's own files" with scenarios {
  with_tool(() => {
    expect run_command("sample -o new --seats 100") == CommandResult {}
    expect run_command("survey new/seats.csv new/transmitters.csv -o new").exit_code == 0

    scenarios.write_file("show.json", "mine")
    expect run_command("sample -o . --seats 100").exit_code == 2
    expect read_file("show.json") == "mine" and read_file("seats.csv") is none
  })
}
