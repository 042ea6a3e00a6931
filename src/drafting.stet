// Turns each cue into commands, with a few masks for each of its colors.
part proofs/drafting

import parallel
import ./masks
import ./packet { Address, Color, Command, CueNumber }
import ./show { Cue, Layout }
import ./survey { Survey }

// A cue's commands, which still need their slot and their wait. Its times are the show's.
pub data Draft {
  commands: List<Command>,
  origin: Int,  // when a band would start if its wave had no delay
  end: Int,
}

pub fn draft_all(cues: [Cue], found: Survey) -> List<Draft> {
  claim if succeeds { are_drafts_of(result, cues, found) }

  tried = parallel.filled_by(cues.size, index => draft(cues[index], cue_number(index), found))
  var drafts = List<Draft>()
  for index, each in take tried {
    drafts.push(each else fail cues[index].refusal("it lights no group"))
  }

  drafts
}

// Later cues have higher numbers, since a band ignores a number below the one in its slot.
pub fn cue_number(index: Size) -> CueNumber { CueNumber(index + 1) }

// Returns none if the cue lights no group.
fn draft(cue: Cue, number: CueNumber, found: Survey) -> Draft? {
  // A cue's masks take in just the groups that it lights, each with its own color.
  claim if result is some(made) { made.is_of(cue, number, found) }
  claim (result is none) == every group in found.groups { cue.color_for(group) is none }

  Layout { origin, targets } = cue.layout(found)
  if targets.is_empty() { return none }
  var colors: List<Color?> = List.filled(found.groups.size, none)
  var end = cue.at
  length = cue.length()
  for done, target in targets {
    invariant every index, color in colors {
      color is none or color == cue.color_for(found.groups[index])
    }

    invariant every each in targets[..done] {
      colors[each.group] == each.color and each.start + length <= end
    }

    colors[target.group] = target.color
    end = max(end, target.start + length)
  }

  prove every index, group in found.groups { colors[index] == cue.color_for(group) }
  palette = Set.of(targets.map(target => target.color)).keys()
  prove every group in found.groups {
    if cue.color_for(group) is some(color) { palette.has(color) }
  }

  var commands = List<Command>()
  for done, color in palette {
    invariant every group in found.groups {
      if cue.color_for(group) is some(own) and palette[..done].has(own) {
        any command in commands { command.address.includes(group.number) }
      }
    }

    commands.append(addresses_for(color, colors, found).map(address => Command {
      address,
      slot: 0,
      cue: number,
      color,
      wait: 0,
      envelope: cue.envelope,
      wave: cue.wave,
      beat: cue.beat,
    }))
  }

  Draft { commands, origin, end }
}

// `colors` has each group's.
fn addresses_for(color: Color, colors: [Color?], found: Survey) -> List<Address> {
  require colors.size == found.groups.size
  claim every index, group in found.groups {
    (colors[index] == color) == any address in result { address.includes(group.number) }
  }

  var wanted = List<u16>(), others = List<u16>()
  for index, group in found.groups {
    invariant every number in wanted {
      any at in 0..index { found.groups[at].number == number and colors[at] == color }
    }

    invariant every number in others {
      any at in 0..index { found.groups[at].number == number and colors[at] != color }
    }

    invariant every at in 0..index {
      if colors[at] == color {
        wanted.has(found.groups[at].number)
      } else {
        others.has(found.groups[at].number)
      }
    }

    if colors[index] == color { wanted.push(group.number) } else { others.push(group.number) }
  }

  masks.cover(wanted, others)
}
