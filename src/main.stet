// The command line, and the steps of each command. No other module reads an input or prints.
import cli
import io
import parallel
import system
import ./air { Link }
import ./bands
import ./blur
import ./canvas { Canvas }
import ./compiler { Production }
import ./crowd { Faults }
import ./hall { Hall }
import ./rehearsal { Rehearsal }
import ./reports
import ./sample
import ./saving { Output, Stopped, WouldReplaceInput }
import ./section
import ./show
import ./survey { Survey }
import ./timeline { Part }

// Nothing reaches a band except by the calls whose claims say what becomes of it.
claim never uses bands.Block.receive except [crowd.Crowd.deliver]
claim never uses crowd.Crowd.deliver except [section.Section.new, section.Section.play]

// Plans and simulates a light show on an audience's infrared wristbands.
type Command =
  // find which seats can be told apart
  | survey(seats: cli.File, transmitters: cli.File, Surveying)
  // survey, and list the packets that teach the bands and run the show
  | compile(seats: cli.File, transmitters: cli.File, show: cli.File, Compiling)
  // compile, and simulate the bands
  | play(seats: cli.File, transmitters: cli.File, show: cli.File, Playing)
  // write a made-up arena and a show for it
  | sample(Sampling)

data Surveying {
  out: cli.File,  // the folder for the results
}

const usual_baud = 38_400
const usual_copies = 3

data Compiling {
  out: cli.File,                      // the folder for the results
  baud: air.Baud = usual_baud,        // the bits that a beam carries each second
  copies: air.Copies = usual_copies,  // how many times each packet is sent
}

type Millis = Decimal(3)
type Seconds = Millis where 0 <= it <= 100_000, "must be 0 to 100000 seconds"

data Playing {
  out: cli.File,                      // the folder for the results
  baud: air.Baud = usual_baud,        // the bits that a beam carries each second
  copies: air.Copies = usual_copies,  // how many times each packet is sent
  miss: crowd.Chance = 0.1,           // the chance that a band misses a packet
  drift: crowd.Drift = 0.005,         // the share by which a band's clock may be fast or slow
  seed: u64 = 1,                      // decides which bands have which faults
  raw: Bool,                          // also write every band's exact colors to frames.rgb
  from: Seconds?,                     // play only the frames at or after this time
  to: Seconds?,                       // play only the frames before this time
}

data Sampling {
  out: cli.File,                     // the folder for the three files
  seats: sample.SeatCount = 40_000,  // about how many seats
}

Command is cli.Cli
Surveying is cli.Cli { out as "-o --out DIR" }
Compiling is cli.Cli { out as "-o --out DIR" }

Playing is cli.Cli {
  out as "-o --out DIR", from as "--from SECONDS", to as "--to SECONDS"
}

Sampling is cli.Cli { out as "-o --out DIR" }

fn Playing.compiling(self) -> Compiling { Compiling { out: @out, baud: @baud, copies: @copies } }

// With neither --from nor --to, this is the whole show.
fn Playing.part(self, show_length: Int) -> Part {
  frame_count = timeline.frame_count_for(show_length)
  Part.between(@from?.units else 0, @to?.units, frame_count)
    else fail cli.invalid("wristbands", "--from and --to leave no frames to play")
}

fn Playing.asks_for_part(self) -> Bool { @from is not none or @to is not none }

// The inputs are wrong, or ask for what the bands can't do.
data Refusal { message: Text }

fn read_hall(seats_file: Path, transmitters_file: Path) -> Hall {
  (seats_text, transmitters_text) = (io.read_text(seats_file), io.read_text(transmitters_file))
  seats = hall.read_seats(seats_text) catch e { fail Refusal { message: "{seats_file}: {e}" } }
  transmitters = hall.read_transmitters(transmitters_text) catch e {
    fail Refusal { message: "{transmitters_file}: {e}" }
  }

  Hall { seats, transmitters }
}

fn survey_of(venue: Hall) -> Survey {
  Survey(venue) catch e { fail Refusal { message: "{e}" } }
}

// What `compile` is given, and `play` too.
data Job { seats: cli.File, transmitters: cli.File, script: cli.File, options: Compiling }

fn Job.produce(self) -> Production {
  claim if succeeds { result.found.is_of(result.venue) }

  venue = read_hall(@seats.path(), @transmitters.path())
  source = io.read(@script.path())
  found = survey_of(venue)
  {
    cues = show.read_cues(source, venue.area(), found.grid)
    broadcast =
      compiler.compile(venue, found, cues, Link { baud: @options.baud, copies: @options.copies })
    Production { venue, found, cues, broadcast }
  } catch e {
    fail Refusal { message: "{@script.path()}: {e}" }
  }
}

fn Job.prepare_output(self) -> Output {
  Output.prepare(@options.out.path(), [@seats.path(), @transmitters.path(), @script.path()])
}

fn report_survey(venue: Hall, found: Survey, output: Output) {
  (groups_map, groups_table) = parallel.both_complete(
    () => Canvas(venue).groups_map(found),
    () => reports.groups_table(venue, found),
  )
  output.save_table("groups.csv", groups_table)
  output.save("groups.gif", groups_map)
  io.write_stdout(reports.survey_summary(venue, found))
}

fn report_production(production: Production, output: Output) {
  Production { venue, found, cues, broadcast } = production
  report_survey(venue, found, output)
  output.save_table("broadcast.csv", reports.broadcast_table(venue, broadcast))
  io.write_stdout(reports.broadcast_summary(broadcast, cues.size))
}

fn report_rehearsal(take production: Production, part: Part, options: Playing, output: Output) {
  proved require production.found.is_of(production.venue)

  faults = Faults { miss: options.miss, drift: options.drift, seed: options.seed }
  (view, names) = (Canvas(production.venue), hall.Names.of(production.venue.seats))
  blurs = blur.of_seats(production.venue, production.found, production.cues, part)
  var run_through = Rehearsal(production, faults, part)
  output.save_film(edit run_through, view, options.raw)
  outcomes = run_through.outcomes()
  (errors_map, errors_table) = parallel.both_complete(
    () => view.errors_map(outcomes),
    () => reports.errors_table(names, outcomes, blurs),
  )
  output.save_table("errors.csv", errors_table)
  output.save("errors.gif", errors_map)
  output.save("blur.gif", view.blur_map(blurs))
  played = reports.played_summary(part, with_times: options.asks_for_part())
  io.write_stdout(played + reports.errors_summary(outcomes, blurs))
}

fn run_survey(seats: Path, transmitters: Path, folder: Path) {
  venue = read_hall(seats, transmitters)
  found = survey_of(venue)
  report_survey(venue, found, Output.prepare(folder, [seats, transmitters]))
}

fn run_compile(job: Job) {
  production = job.produce()
  report_production(production, job.prepare_output())
}

fn run_play(job: Job, options: Playing) {
  production = job.produce()
  part = options.part(production.broadcast.length)  // A wrong part has to leave the folder alone.
  output = job.prepare_output()
  report_production(production, output)
  report_rehearsal(production, part, options, output)
}

// A designer's own files may have these names, so it replaces nothing.
fn run_sample(folder: Path, seats: sample.SeatCount) {
  files: [(Str, List<u8>); 3] = [
    ("seats.csv", sample.seats_csv(seats).into_bytes()),
    ("transmitters.csv", sample.transmitters_csv().into_bytes()),
    ("show.json", sample.show_json),
  ]

  saving.save_all_new(folder, files)
}

fn run(command: Command) {
  match command {
    :survey(seats, transmitters, options) =>
      run_survey(seats.path(), transmitters.path(), options.out.path())
    :compile(seats, transmitters, script, options) =>
      run_compile(Job { seats, transmitters, script, options })
    :play(seats, transmitters, script, options) =>
      run_play(Job { seats, transmitters, script, options: options.compiling() }, options)
    :sample(options) => run_sample(options.out.path(), options.seats)
  }
}

fn refuse(message: Str) -> u8 { io.report(1, "wristbands: {system.unquoted_line(message)}") }

fn main() -> u8 {
  command = cli.read<Command>("wristbands") catch e { return cli.report(e) }
  run(command) catch e {
    return match e {
      Refusal(refusal) => refuse(refusal.message)
      WouldReplaceInput(input) => refuse("{input.path}: a result would replace this input")
      io.Error(error) => io.report(2, "wristbands: {error}")
      cli.Error(error) => cli.report(error)
      Stopped(_) | rehearsal.Canceled(_) => 2  // The signal takes this code's place.
    }
  }

  0
}
