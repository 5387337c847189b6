// Which parts are to blame when no key is comfortable.
import ./keys { Shift }
import ./sections { Section, all_shifts, is_comfortable }

// Some of the choir's parts, by their positions.
pub type Group = List<Int>

fn suits(choir: [Section], group: [Int], shift: Shift) -> Bool {
  claim result == every i, section in choir { not group.has(i) or section.fits(shift) }

  for i, section in choir {
    if group.has(i) and not section.fits(shift) { return false }
  }

  true
}

fn shares_a_key(choir: [Section], group: [Int]) -> Bool {
  claim result == any shift: Shift { suits(choir, group, shift) }

  all_shifts().any(shift => suits(choir, group, shift))
}

// Each part that fits no key, and each pair of the others that fit no key together.
fn small_conflicts(choir: [Section]) -> List<Group> {
  claim every group in result { not shares_a_key(choir, group) }

  var groups = List<Group>()
  for first in 0..choir.size {
    groups.push([first])
    for second in (first + 1)..choir.size {
      if shares_a_key(choir, [first]) and shares_a_key(choir, [second]) {
        groups.push([first, second])
      }
    }
  }

  groups.filter(group => not shares_a_key(choir, group))
}

// Starts from the whole choir, and lets off each part that the conflict doesn't need.
fn narrowed_conflict(choir: [Section]) -> Group {
  proved require every shift: Shift { not is_comfortable(choir, shift) }
  claim not shares_a_key(choir, result)

  var group: Group = List.filled_by(choir.size, i => i)
  for candidate in 0..choir.size {
    invariant not shares_a_key(choir, group)

    others = group.filter(i => i != candidate)
    if not shares_a_key(choir, others) { group = others }
  }

  group
}

pub fn conflicts(choir: [Section]) -> List<Group> {
  claim result.is_empty() == any shift: Shift { is_comfortable(choir, shift) }

  // Whatever the key, one of each group's parts is out of range.
  claim every group in result {
    every shift: Shift {
      any i, section in choir { group.has(i) and not section.fits(shift) }
    }
  }

  if all_shifts().any(shift => is_comfortable(choir, shift)) { return [] }
  small = small_conflicts(choir)

  // It takes gaps between singers' ranges for three parts to conflict when no two of them do.
  if small.is_empty() { [narrowed_conflict(choir)] } else { small }
}
