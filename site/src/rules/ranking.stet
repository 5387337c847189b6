// The comfortable keys, best first.
import ./keys { Shift }
import ./sections { Section, all_shifts, is_comfortable }

// With a whole tone to spare, more room isn't worth going further from the composer's key.
pub const ample_room = 2

// The room of the tightest part, counted only as far as it's useful.
fn useful_room(choir: [Section], shift: Shift) -> Int {
  claim result <= ample_room and every section in choir { result <= section.room(shift) }
  claim result == ample_room or any section in choir { result == section.room(shift) }

  var least = ample_room
  for section in choir { least = min(least, section.room(shift)) }
  least
}

// The best key has the most room. After that it's the smallest move, and then down before up.
fn order(choir: [Section], shift: Shift) -> (Int, Int, Int) {
  (-useful_room(choir, shift), shift.abs(), shift)
}

spec fn is_no_worse(choir: [Section], one: Shift, other: Shift) -> Bool {
  (room, other_room) = (useful_room(choir, one), useful_room(choir, other))
  room > other_room or (room == other_room and one.abs() <= other.abs())
}

pub fn ranked_shifts(choir: [Section]) -> List<Shift> {
  claim every shift: Shift { result.has(shift) == is_comfortable(choir, shift) }
  claim every i in 1..result.size { is_no_worse(choir, result[i - 1], result[i]) }

  all_shifts().filter(shift => is_comfortable(choir, shift)).sorted_by(shift => order(choir, shift))
}

// The best comfortable key, or if there's none, the one that leaves the fewest notes out of reach.
pub fn suggested_shift(choir: [Section]) -> Shift {
  claim is_comfortable(choir, result) or every shift: Shift { not is_comfortable(choir, shift) }

  ranked_shifts(choir).first() else nearest_miss(choir)
}

fn nearest_miss(choir: [Section]) -> Shift {
  all_shifts().sorted_by(shift => (notes_missed(choir, shift), shift.abs(), shift))[0]
}

fn notes_missed(choir: [Section], shift: Shift) -> Int {
  choir.sum(section => section.missed(shift).size)
}
