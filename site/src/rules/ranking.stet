// The comfortable keys, best first.
import ./keys { Shift }
import ./plan { Part, Plan, Singer }
import ./sections { Section, Span, all_shifts, is_comfortable }

// With a whole tone to spare, more room isn't worth going further from the composer's key.
pub const ample_room = 2

// The room of the tightest part, counted only as far as it's useful.
fn useful_room(choir: [Section], shift: Shift) -> Int {
  claim result <= 2 and every section in choir { result <= section.room(shift) }
  claim result == 2 or any section in choir { result == section.room(shift) }

  var least = ample_room
  for section in choir { least = min(least, section.room(shift)) }
  least
}

// How many singers would have to leave some of their part to others.
fn stretched_in(section: Section, shift: Shift) -> Int {
  sung = section.written.moved(shift)
  section.voices.count(voice => not voice.covers(sung))
}

fn stretch_count(choir: [Section], shift: Shift) -> Int {
  choir.sum(section => stretched_in(section, shift))
}

// The best key stretches the fewest singers. After that it's the most room, then the smallest move,
// and then down before up.
fn order(choir: [Section], shift: Shift) -> (Int, Int, Int, Int) {
  (stretch_count(choir, shift), -useful_room(choir, shift), shift.abs(), shift)
}

spec fn is_nearer(one: Shift, other: Shift) -> Bool {
  one.abs() < other.abs() or (one == -other and one < 0)
}

spec fn is_better(choir: [Section], one: Shift, other: Shift) -> Bool {
  (stretched, other_stretched) = (stretch_count(choir, one), stretch_count(choir, other))
  (room, other_room) = (useful_room(choir, one), useful_room(choir, other))
  if stretched != other_stretched { return stretched < other_stretched }
  room > other_room or (room == other_room and is_nearer(one, other))
}

pub fn ranked_shifts(choir: [Section]) -> List<Shift> {
  claim every shift: Shift { result.has(shift) == is_comfortable(choir, shift) }
  claim result.all_distinct(shift => shift)
  claim every later in 0..result.size {
    every earlier in 0..later { is_better(choir, result[earlier], result[later]) }
  }

  all_shifts().filter(shift => is_comfortable(choir, shift)).sorted_by(shift => order(choir, shift))
}

// The best comfortable key, or if there's none, the one that leaves the fewest notes out of reach.
pub fn suggested_shift(choir: [Section]) -> Shift {
  claim is_comfortable(choir, result) or every shift: Shift { not is_comfortable(choir, shift) }
  claim every other: Shift {
    if other != result and is_comfortable(choir, other) { is_better(choir, result, other) }
  }

  claim is_comfortable(choir, result) or is_nearest_miss(choir, result)

  ranked_shifts(choir).first() else nearest_miss(choir)
}

spec fn is_nearest_miss(choir: [Section], shift: Shift) -> Bool {
  every other: Shift {
    (missed, other_missed) = (notes_missed(choir, shift), notes_missed(choir, other))
    other == shift or missed < other_missed or (missed == other_missed and is_nearer(shift, other))
  }
}

fn nearest_miss(choir: [Section]) -> Shift {
  claim is_nearest_miss(choir, result)

  all_shifts().sorted_by(shift => (notes_missed(choir, shift), shift.abs(), shift))[0]
}

fn notes_missed(choir: [Section], shift: Shift) -> Int {
  claim result == choir.sum(section => max(0, -section.room(shift)))

  choir.sum(section => section.missed(shift).size)
}

proof fn counts_a_part(singers: [Singer], sung: Span) {
  claim singers.filter_map(singer => singer.range?.span()).count(voice => not voice.covers(sung))
    == singers.filter(singer => singer.range is some(given) and not given.span().covers(sung)).size
}

proof fn adds_up_by_part(plan: Plan, parts: [Part], shift: Shift) {
  claim parts.flat_map(part => plan.stretched_on(part, shift)).size
    == parts.sum(part => plan.stretched_on(part, shift).size)

  if parts.size > 0 { adds_up_by_part(plan, parts[..parts.size - 1], shift) }
}

// The ranking counts just the singers whom the page names.
proof fn counts_the_stretched(plan: Plan, shift: Shift) {
  claim stretch_count(plan.choir(), shift) == plan.stretched(shift).size

  prove every part in plan.parts {
    stretched_in(plan.section(part), shift) == plan.stretched_on(part, shift).size
  } by {
    counts_a_part(plan.singing(part), part.range.span().moved(shift))
  }

  adds_up_by_part(plan, plan.parts, shift)
}

// No comfortable key stretches fewer singers than the one that's called best.
pub proof fn best_stretches_fewest(plan: Plan, other: Shift) {
  claim if is_comfortable(plan.choir(), other) {
    plan.stretched(ranked_shifts(plan.choir())[0]).size <= plan.stretched(other).size
  }

  counts_the_stretched(plan, other)
  if is_comfortable(plan.choir(), other) {
    counts_the_stretched(plan, ranked_shifts(plan.choir())[0])
  }
}

proof fn has_the_same_voices(singers: [Singer], part: Part) {
  spec given = singers.filter(singer => singer.range is not none)
  claim identical(
    singers
      .filter(singer => singer.part_id == part.id and singer.is_here)
      .filter_map(singer => singer.range?.span()),
    given
      .filter(singer => singer.part_id == part.id and singer.is_here)
      .filter_map(singer => singer.range?.span()),
  )
}

// A singer with no range never changes which keys are comfortable, or their order.
pub proof fn ignores_those_without_a_range(plan: Plan, others: List<Singer>) {
  require identical(others, plan.singers.filter(singer => singer.range is not none))

  spec without = Plan { ..plan, singers: others }
  claim ranked_shifts(plan.choir()) == ranked_shifts(without.choir())

  prove every part in plan.parts { identical(plan.section(part), without.section(part)) } by {
    has_the_same_voices(plan.singers, part)
  }

  prove identical(plan.choir(), without.choir())
}
