// Teaches each band its group's number, with one lesson for each group.
//
// The transmitters take turns. Before each turn, the groups fall into classes that the beams so far
// can't tell apart, and all the bands of a class hold one number. If a beam lights only part of a
// class, it tells that part to take a new number. The part in the dark hears nothing and keeps the
// old one, so a class always holds the number of the one member that will never leave it.
import ./air { Air }
import ./packet { Lesson }
import ./survey { Survey }

// A beam lit part of one class, and so made another.
data Split { from: Size, to: Size }

pub fn teach(found: Survey, copies: Int, edit timetable: Air) {
  claim identical(timetable.venue, old timetable.venue) and timetable.baud == old timetable.baud
  claim if (old timetable.sent).is_empty() {
    every each in timetable.sent { packet.decode(each.bytes) is some(:lesson(_)) }
  }

  order = turn_order(timetable.overlapping)
  for turn, lessons in lessons_by_turn(found, order) {
    // A repeat comes after the turn's other lessons, so a moment's shadow costs only one copy.
    for _ in 0..copies {
      for lesson in lessons {
        _ = timetable.send(:only(order[turn]), packet.encode(:lesson(lesson)), not_before: 0)
      }
    }
  }
}

// Puts transmitters that don't overlap next to each other, so that they can teach at the same time.
// Overlapping ones keep this order on the air, which is all that the lessons depend on.
fn turn_order(overlapping: [List<Size>]) -> List<Size> {
  var rounds = List<Size>()
  for transmitter, others in overlapping {
    taken = Set.of(others.filter(other => other < transmitter).map(other => rounds[other]))
    var round: Size = 0
    while taken.has(round) { round += 1 }
    rounds.push(round)
  }

  List.filled_by(rounds.size, transmitter => Size(transmitter)).sorted_by(each => rounds[each])
}

fn lessons_by_turn(found: Survey, order: [Size]) -> List<List<Lesson>> {
  var lit_by = List.filled(order.size, List<Size>())
  for index, group in found.groups {
    for beam in group.beams { lit_by[beam].push(index) }
  }

  // Class 0 has an extra member that no beam reaches, so that it's the untaught class to the end.
  var class_of: List<Size> = List.filled(found.groups.size, 0)
  var sizes: List<Int> = [found.groups.size + 1]
  var turns = List<List<Split>>()
  for transmitter in order {
    turns.push(split_classes(lit_by[transmitter], edit class_of, edit sizes))
  }

  // Now each class has one member.
  var numbers = List.filled(sizes.size, packet.untaught)
  for index, group in found.groups { numbers[class_of[index]] = group.number }
  turns.map(splits => splits.map(split => Lesson {
    from: numbers[split.from],
    to: numbers[split.to],
  }))
}

fn split_classes(lit: [Size], edit class_of: [Size], edit sizes: List<Int>) -> List<Split> {
  var lit_members = Map<Size, List<Size>>()
  for group in lit { lit_members.get_or_insert(class_of[group], []).push(group) }

  var splits = List<Split>()
  for class, members in lit_members {
    if members.size == sizes[class] { continue }
    splits.push(Split { from: class, to: sizes.size })
    for group in members { class_of[group] = sizes.size }
    sizes[class] -= members.size
    sizes.push(members.size)
  }

  splits
}
