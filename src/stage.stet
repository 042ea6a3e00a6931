// Runs a rehearsal on all the cores. Each core takes the next reel's script, plays it to one
// section after another, draws its frames, and hands them over in its turn. A section goes from
// core to core in the order of the reels, and only a few reels are ever in memory, however long the
// show.
import cores
import net { ThisCore }
import tasks { Notify }
import ./film { Easel, Film }
import ./rehearsal { Bookmark, Canceled, Reel, Rehearsal, Script }
import ./reports
import ./section { Section }

// What no core is using just now.
type Shelf {
  sections: List<Section?>,
  next_frames: List<Size>,  // for each section, how many frames it has played or skipped
  returned: Notify,
  easels: Map<Int, Easel> = Map(),  // by core, in whose cache they may still be
}

fn Shelf.new(take sections: List<Section>, returned: Notify) -> Shelf {
  var places = List<Section?>()
  for section in take sections { places.push(section) }
  Shelf { next_frames: List.filled(places.size, 0), sections: places, returned }
}

// Returns none until the section has played up to this frame.
fn Shelf.borrow_section(edit self, index: Size, frame: Size) -> Section? {
  if @next_frames[index] == frame { @sections[index].take() } else { none }
}

fn Shelf.return_section(edit self, index: Size, take section: Section, next_frame: Size) {
  (@sections[index], @next_frames[index]) = (section, next_frame)
  @returned.wake_all()
}

fn Shelf.borrow_easel(edit self, core: Int) -> Easel? { @easels.swap_remove(core) }
fn Shelf.return_easel(edit self, core: Int, take easel: Easel) { @easels[core] = easel }

locked port Shelves = Shelf { borrow_section, return_section, borrow_easel, return_easel }

fn play(script: Script, section_count: Size, returned: Notify) -> Reel {
  var reel = Reel.blank(script)
  for index in 0..section_count {
    if not tasks.yield_now() { fail Canceled {} }
    next = returned.wait_for_item(() => Shelves.borrow_section(index, script.first))
    var section = match take next {
      :ok(found) => found
      else => fail Canceled {}
    }

    reel.add(script.play(edit section))
    Shelves.return_section(index, section, script.end)
  }

  reel
}

// A reel as it's saved: its GIF frames, and its exact colors if those were asked for.
pub data Footage { frames: List<List<u8>>, raw: List<u8> }

fn develop(reel: Reel, movie: Film) -> Footage {
  core = ThisCore.me()
  var easel = Shelves.borrow_easel(core) else movie.new_easel()
  frames = movie.frames(reel, edit easel)
  Shelves.return_easel(core, easel)
  Footage { frames, raw: reports.raw_frames(reel) }
}

// Plays the whole rehearsal, passes each reel to `save` in order, and returns the files.
pub fn perform<F: Owned, E: Copy>(
  edit run_through: Rehearsal,
  movie: Film,
  is_exact: Bool,
  take files: F,
  save: concurrent fn(edit F, Footage) fails E,
) -> F {
  (count, returned) = (run_through.sections.size, Notify.new())
  with Shelves = Shelf(replace(edit run_through.sections, []), returned) {
    caller = run_through.caller
    (saved, last_bookmark) = cores.fold_stream(
      Bookmark {},
      (edit bookmark) => caller.next_script(edit bookmark, is_exact),
      :in_order,
      files,
      (take script) => develop(play(script, count, returned), movie),
      (edit open, take footage) => save(edit open, footage),
    )

    run_through.sections = List.filled_by(count, index => {
      Shelves.borrow_section(index, last_bookmark.frames) else panic("every reel was played")
    })

    saved
  }
}
