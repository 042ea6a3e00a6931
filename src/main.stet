// The command line and the files. No other module reads or writes anything.
import cli
import io
import system
import ./hall { Hall }
import ./reports
import ./survey { Survey }

// Plans and simulates a light show on an audience's infrared wristbands.
type Command =
  | survey(seats: cli.File, transmitters: cli.File, Surveying)  // find the groups of seats

data Surveying {
  out: cli.File,  // the folder for the results
}

Command is cli.Cli
Surveying is cli.Cli { out as "-o --out DIR" }

// The inputs are wrong, or ask for what the bands can't do.
data Refusal { message: Text }

// The folder for the results, and the files that they mustn't replace.
data Output { folder: Path, inputs: List<Path> }

fn Output.save(self, name: Str, bytes: [u8]) {
  path: Path = "{@folder}/{name}"
  if @inputs.any(input => io.is_same_file(input, path)) {
    fail Refusal { message: "{path}: a result would replace this input" }
  }

  io.make_folders(@folder, durable: false)
  io.save(path, bytes, durable: false)
}

fn read_hall(seats_file: Path, transmitters_file: Path) -> Hall {
  (seats_text, transmitters_text) = (io.read_text(seats_file), io.read_text(transmitters_file))
  seats = hall.read_seats(seats_text) catch e { fail Refusal { message: "{seats_file}: {e}" } }
  transmitters = hall.read_transmitters(transmitters_text) catch e {
    fail Refusal { message: "{transmitters_file}: {e}" }
  }

  Hall { seats, transmitters }
}

fn survey_of(venue: Hall) -> Survey {
  Survey(venue) catch e { fail Refusal { message: "{e}" } }
}

fn report_survey(venue: Hall, found: Survey, output: Output) {
  output.save("groups.csv", reports.groups_table(venue, found))
  io.write_stdout(reports.survey_summary(venue, found))
}

fn run(command: Command) {
  match command {
    :survey(seats, transmitters, options) => {
      output = Output { folder: options.out.path(), inputs: [seats.path(), transmitters.path()] }
      venue = read_hall(seats.path(), transmitters.path())
      report_survey(venue, survey_of(venue), output)
    }
  }
}

fn main() -> u8 {
  command = cli.read<Command>("wristbands") catch e { return cli.report(e) }
  run(command) catch e {
    return match e {
      Refusal(refusal) => io.report(1, "wristbands: {system.unquoted_line(refusal.message)}")
      io.Error(error) => io.report(2, "wristbands: {error}")
    }
  }

  0
}
