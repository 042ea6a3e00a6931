// Finds the longest that any beat goes without a time mark, for the summary.
import ./drafting { Draft }
import ./mark_booking { MarkBooking }
import ./show { Cue }

// A stretch in which a beat goes without a time mark. `place` is its cue's, in the file's list.
pub data Lapse { place: Size, ms: Int }

// A lapse runs from a beat's start or a mark's end, to its next mark's end or else to its own. The
// first cue in the file wins a tie.
pub fn longest(cues: [Cue], drafts: [Draft], time_marks: [MarkBooking]) -> Lapse? {
  var since = cues.map(cue => cue.at), longest = List.filled(cues.size, 0)
  for each in time_marks {
    cue = Int(each.mark.cue) - 1
    longest[cue] = max(longest[cue], each.end - since[cue])
    since[cue] = each.end
  }

  var each_beat = List<Lapse>()
  for index, cue in cues {
    if cue.beat is none { continue }
    each_beat.push(Lapse {
      place: cue.place,
      ms: max(longest[index], drafts[index].end - since[index]),
    })
  }

  each_beat.min_by(lapse => (-lapse.ms, lapse.place))
}
