// What the commands read, and what they do and don't leave in the folder.
import server/scenarios { CommandResult, read_file, run_command }
import ./tool { refusal, seats, with_tool }

// Returns the bytes of every file, and the folders.
fn disk_contents() -> (Map<Text, List<u8>>, List<Text>) {
  scenarios.main_host().edit_disk(disk => (copy disk.files, disk.folders.keys()))
}

test "a bad or missing input is named" with scenarios {
  with_tool(() => {
    scenarios.write_file("bad", "name,x,y\na,0,0\nb,far,0\n")
    expect run_command("survey bad beams -o out") == refusal("bad: x: must be a number, on line 3")
    expect run_command("survey seats gone -o out")
      == CommandResult { exit_code: 2, stderr: "wristbands: \"gone\": no such file or folder\n" }
  })
}

test "a result never replaces an input" with scenarios {
  with_tool(() => {
    expect run_command("survey groups.csv beams -o .")
      == refusal("./groups.csv: a result would replace this input")
    expect read_file("groups.csv") == seats
  })
}

test "a show that's refused leaves no results" with scenarios {
  with_tool(() => {
    scenarios.write_file("bad", `{"cues": [{"at": 0, "color": "#f80"}]}`)
    expect run_command("compile seats beams bad -o out")
      == refusal("bad: cues[0]: it needs a rise, a hold or a fall")
    expect read_file("out/groups.csv") is none
  })
}

test "a refused run writes nothing, and leaves the files that it was given" with scenarios {
  (command, exit_code, message) = each(
    ("survey twins beams -o out", 1, "twins: two rows have the name A"),
    ("survey groups.csv beams -o .", 1, "./groups.csv: a result would replace this input"),
    ("sample -o . --seats 100", 2, `"./show.json": it already exists`),
  )

  with_tool(() => {
    scenarios.write_file("twins", "name,x,y\nA,0,0\nA,10,0\n")
    scenarios.write_file("show.json", `{"cues": []}`)
    before = disk_contents()
    expect run_command(command) == CommandResult { exit_code, stderr: "wristbands: {message}\n" }
    expect disk_contents() == before
  })
}

test "each command clears what killed runs left, and no other file" with scenarios {
  command = each("survey seats beams", "compile seats beams show", "play seats beams show")
  left = [
    ".frames.rgb.a7e71f263a1340ba", ".frames.rgb.a7e71f263a1340ba-2", ".show.gif.0ecb2d1748f604e8",
  ].map(name => "out/{name}.saving~")
  others = ["frames.rgb", ".show.gif.old", ".show.gif.old.0123456789abcdef.saving~"].map(
    name => "out/{name}"
  )
  with_tool(() => {
    for path in left + others { scenarios.write_file(path, "bytes") }
    expect run_command("{command} -o out").exit_code == 0
    expect left.all(path => read_file(path) is none)
    expect others.all(path => read_file(path) == "bytes")
  })
}

test "sample writes nothing over a designer's own files" with scenarios {
  with_tool(() => {
    expect run_command("sample -o new --seats 100") == CommandResult {}
    expect run_command("survey new/seats.csv new/transmitters.csv -o new").exit_code == 0

    scenarios.write_file("show.json", "mine")
    expect run_command("sample -o . --seats 100").exit_code == 2
    expect read_file("show.json") == "mine" and read_file("seats.csv") is none
  })
}
