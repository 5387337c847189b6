// Which parts are to blame when no key is comfortable.
import ./keys { Shift }
import ./sections { Section, all_shifts, is_comfortable }

// Some of the choir's parts, by their positions.
pub type Group = List<Int>

fn suits(choir: [Section], group: [Int], shift: Shift) -> Bool {
  claim result == every i, section in choir { not group.has(i) or section.fits(shift) }

  for i, section in choir {
    if group.has(i) and not section.fits(shift) { return false }
  }

  true
}

fn shares_a_key(choir: [Section], group: [Int]) -> Bool {
  claim result == any shift: Shift { suits(choir, group, shift) }

  all_shifts().any(shift => suits(choir, group, shift))
}

// The group has only real parts, each once, and the rest would share a key without any one of them.
spec fn blames_fairly(choir: [Section], group: [Int]) -> Bool {
  group.all_distinct(i => i) and every blamed in group {
    0 <= blamed < choir.size and is_to_blame(choir, group, blamed)
  }
}

spec fn is_to_blame(choir: [Section], group: [Int], blamed: Int) -> Bool {
  any shift: Shift {
    every i, section in choir { i == blamed or not group.has(i) or section.fits(shift) }
  }
}

spec fn fits_somewhere(section: Section) -> Bool {
  any shift: Shift { section.fits(shift) }
}

spec fn are_at_odds(one: Section, other: Section) -> Bool {
  fits_somewhere(one)
    and fits_somewhere(other)
    and every shift: Shift { not one.fits(shift) or not other.fits(shift) }
}

// One part, or two that each fit somewhere.
spec fn is_small(choir: [Section], group: [Int]) -> Bool {
  match group {
    [only] => 0 <= only < choir.size
    [first, second] => 0 <= first < second < choir.size
      and fits_somewhere(choir[first])
      and fits_somewhere(choir[second])
    else => false
  }
}

// The part is named if it fits nowhere, and with each later part before `end` that it's at odds
// with.
spec fn has_conflicts_of(choir: [Section], groups: [Group], part: Int, end: Int) -> Bool {
  require 0 <= part < end <= choir.size

  (fits_somewhere(choir[part]) or groups.has([part])) and every other in (part + 1)..end {
    if are_at_odds(choir[part], choir[other]) { groups.has([part, other]) }
  }
}

// Each part that fits no key, and each pair of the others that fit no key together.
fn small_conflicts(choir: [Section]) -> List<Group> {
  claim every group in result { not shares_a_key(choir, group) }
  claim every group in result { blames_fairly(choir, group) }
  claim every part in 0..choir.size { has_conflicts_of(choir, result, part, choir.size) }

  var groups = List<Group>()
  for first in 0..choir.size {
    invariant every group in groups { is_small(choir, group) }
    invariant every done in 0..first { has_conflicts_of(choir, groups, done, choir.size) }

    groups.push([first])
    for second in (first + 1)..choir.size {
      invariant every group in groups { is_small(choir, group) }
      invariant every done in 0..first { has_conflicts_of(choir, groups, done, choir.size) }
      invariant has_conflicts_of(choir, groups, first, second)

      if shares_a_key(choir, [first]) and shares_a_key(choir, [second]) {
        groups.push([first, second])
      }
    }
  }

  groups.filter(group => not shares_a_key(choir, group))
}

// Starts from the whole choir, and lets off each part that the conflict doesn't need.
fn narrowed_conflict(choir: [Section]) -> Group {
  proved require every shift: Shift { not is_comfortable(choir, shift) }
  claim not shares_a_key(choir, result)
  claim blames_fairly(choir, result)

  var group: Group = List.filled_by(choir.size, i => i)
  for candidate in 0..choir.size {
    // What's left still conflicts, and needs each part that has been tried and kept.
    invariant not shares_a_key(choir, group)
    invariant group.all_distinct(i => i)
    invariant every kept in group { kept >= candidate or is_to_blame(choir, group, kept) }

    others = group.filter(i => i != candidate)
    if not shares_a_key(choir, others) { group = others }
  }

  group
}

pub fn conflicts(choir: [Section]) -> List<Group> {
  claim result.is_empty() == any shift: Shift { is_comfortable(choir, shift) }

  // Whatever the key, one of each group's parts is out of range.
  claim every group in result {
    every shift: Shift {
      any i, section in choir { group.has(i) and not section.fits(shift) }
    }
  }

  // No bystander is named, and no part or pair that's at fault is left out.
  claim every group in result { blames_fairly(choir, group) }
  claim every part in 0..choir.size { has_conflicts_of(choir, result, part, choir.size) }

  // A larger group is a last resort.
  claim every group in result { group.size <= 2 or result.size == 1 }

  if all_shifts().any(shift => is_comfortable(choir, shift)) { return [] }
  small = small_conflicts(choir)

  // It takes gaps between singers' ranges for three parts to conflict when no two of them do.
  if small.is_empty() { [narrowed_conflict(choir)] } else { small }
}
