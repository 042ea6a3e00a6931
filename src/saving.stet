// Saves files whole or not at all, never over an input, and leaves no unfinished ones behind. No
// other module writes a file.
import file_changes { Writer }
import file_trees
import io
import sockets
import system { Disk }
import ./canvas { Canvas }
import ./film { Film }
import ./gif
import ./rehearsal { Rehearsal }
import ./stage { Footage }

// All that the commands write. Only these files' leftovers are ever cleared.
const own_names: List<Text> = [
  "groups.csv", "groups.gif", "broadcast.csv", "show.gif", "frames.rgb", "errors.csv", "errors.gif",
  "blur.gif", "seats.csv", "transmitters.csv", "show.json",
]

pub data WouldReplaceInput { path: Path }

// A signal came while a file was being saved, and the program ends by it once main returns.
pub data Stopped {}

// The folder for the results, and the files that they mustn't replace.
pub type Output { folder: Path, inputs: List<Path> }

// Clears what killed runs left in the folder. It's for a run whose inputs have been accepted.
pub fn Output.prepare(take folder: Path, take inputs: List<Path>) -> Output {
  clear_leftovers(folder)
  Output { folder, inputs }
}

pub fn Output.save(self, name: Str, bytes: [u8]) {
  proved require own_names.has(name)

  @save_by(name, (edit file) => file.add(bytes))
}

pub fn Output.save_table(self, name: Str, pieces: [Text]) {
  proved require own_names.has(name)

  @save_by(name, (edit file) => {
    for piece in pieces { file.add(piece) }
  })
}

// Plays the rehearsal into show.gif, and into frames.rgb as well if `is_raw`. The cores take turns
// to write, so `perform` takes the writers and returns them.
pub fn Output.save_film(self, edit run_through: Rehearsal, view: Canvas, is_raw: Bool) {
  if is_raw {
    @save_by("frames.rgb", (edit raw) => @save_gif(view, (edit show) => {
      both = FilmFiles { show: show.take(), raw: raw.take() }
      files = stage.perform(edit run_through, Film(view), true, both, add_to_both)
      (show, raw) = (take files.show, take files.raw)
    }))
  } else {
    @save_gif(view, (edit show) => {
      show = stage.perform(edit run_through, Film(view), false, show.take(), add_frames)
    })
  }
}

fn Output.save_gif<E>(self, view: Canvas, fill: fn(edit Writer) fails E | io.Error) {
  @save_by("show.gif", (edit show) => {
    show.add(gif.opening(view.extent))
    fill(edit show)
    show.add(gif.closing)
  })
}

fn add_frames(edit show: Writer, footage: Footage) {
  for lot in footage.frames { show.add(lot) }
}

data FilmFiles { show: Writer, raw: Writer }

fn add_to_both(edit files: FilmFiles, footage: Footage) {
  files.raw.add(footage.raw)
  add_frames(edit files.show, footage)
}

// Saves none of the files if any of their names is taken.
pub fn save_all_new(folder: Path, files: [(Str, List<u8>)]) {
  for (name, _) in files {
    if io.exists("{folder}/{name}") { fail io.error("{folder}/{name}", :exists) }
  }

  io.make_folders(folder)
  for (name, bytes) in files { stoppable(() => io.save_new("{folder}/{name}", bytes)) }
}

fn Output.save_by<E>(self, name: Str, fill: fn(edit Writer) fails E | io.Error) {
  proved require own_names.has(name)

  path: Path = "{@folder}/{name}"
  if @inputs.any(input => io.is_same_file(input, path)) { fail WouldReplaceInput { path } }
  io.make_folders(@folder, durable: false)
  stoppable(() => file_changes.save_by_writer(path, durable: false, fill))
}

// A signal cancels `save`, which then removes its unfinished file. At any other time there's no
// such file, so a signal ends the program at once.
fn stoppable<E>(save: fn() fails E | io.Error) {
  (_, received) = sockets.until_signal([:int, :term, :hup], 5s, () => {
    save() catch io.Error { reason: :canceled, .. } { fail Stopped {} }
  })

  if received is some(signal) {
    Signals.exit_with_signal(signal)
    fail Stopped {}
  }
}

// Such a name is like .show.gif.0ecb2d1748f604e8.saving~.
fn is_own_unfinished(name: Str) -> Bool {
  file_trees.is_unfinished(name)
    and own_names.any(own => name.strip_prefix(".{own}.")?.count(".") == 1)
}

// A save that's still going has a lock on this byte of its unfinished file.
const in_use_byte = 1 << 62

// Removes the unfinished files of runs that were killed. `file_changes.remove_temps` would take
// other programs' too.
fn clear_leftovers(folder: Path) {
  // A folder that's missing or can't be read is for the save to judge.
  names = io.list_names(folder) catch io.Error { reason: :missing | :not_folder | :denied, .. } {
    return
  }

  for name in names {
    if not is_own_unfinished(name) { continue }

    // One that has gone, or that isn't ours to remove, doesn't stop the run.
    file = io.open_to_write("{folder}/{name}", create: false) catch _ { continue }
    if Disk.lock(file.handle, in_use_byte, 1, :exclusive) is :done { _ = Disk.unlink(file.handle) }
  }
}
