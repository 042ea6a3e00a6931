// What a draft has to say of its cue.
part of drafting

// The command has the cue's fade, wave and beat, and takes in only groups that the cue gives its
// color.
pub spec fn is_part_of(command: Command, cue: Cue, found: Survey) -> Bool {
  command.envelope == cue.envelope
    and command.wave == cue.wave
    and command.beat == cue.beat
    and every group in found.groups {
      if command.address.includes(group.number) { cue.color_for(group) == command.color }
    }
}

spec fn Draft.is_of(self, cue: Cue, number: Int, found: Survey) -> Bool {
  @origin == cue.origin(found)
    and (every command in @commands { command.cue == number and is_part_of(command, cue, found) })
    and every group in found.groups {
      if cue.color_for(group) is not none {
        cue.end_for(group, found) <= @end
          and any command in @commands { command.address.includes(group.number) }
      }
    }
}

pub spec fn are_drafts_of(drafts: [Draft], cues: [Cue], found: Survey) -> Bool {
  drafts.size == cues.size
    and every index, each in drafts { each.is_of(cues[index], index + 1, found) }
}
