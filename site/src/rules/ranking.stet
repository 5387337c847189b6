// The comfortable keys, best first.
import ./keys { Shift }
import ./plan { Part, Plan, Seat }
import ./sections { Section, Span, all_shifts, is_comfortable }

// With a whole tone to spare, more room isn't worth going further from the composer's key.
pub const ample_room = 2

// The room of the tightest part, counted only as far as it's useful.
fn useful_room(choir: [Section], shift: Shift) -> Int {
  claim result <= 2 and every section in choir { result <= section.room(shift) }
  claim result == 2 or any section in choir { result == section.room(shift) }

  var least = ample_room
  for section in choir { least = min(least, section.room(shift)) }
  least
}

// How many singers would have to leave some of their part to others.
fn stretched_in(section: Section, shift: Shift) -> Int {
  sung = section.written.moved(shift)
  section.voices.count(voice => not voice.covers(sung))
}

fn stretch_count(choir: [Section], shift: Shift) -> Int {
  choir.sum(section => stretched_in(section, shift))
}

// The best key stretches the fewest singers. After that it's the most room, then the smallest move,
// and then down before up.
fn order(choir: [Section], shift: Shift) -> (Int, Int, Int, Int) {
  (stretch_count(choir, shift), -useful_room(choir, shift), shift.abs(), shift)
}

spec fn is_nearer(one: Shift, other: Shift) -> Bool {
  one.abs() < other.abs() or (one == -other and one < 0)
}

spec fn is_better(choir: [Section], one: Shift, other: Shift) -> Bool {
  (stretched, other_stretched) = (stretch_count(choir, one), stretch_count(choir, other))
  (room, other_room) = (useful_room(choir, one), useful_room(choir, other))
  if stretched != other_stretched { return stretched < other_stretched }
  room > other_room or (room == other_room and is_nearer(one, other))
}

fn comfortable_shifts(choir: [Section]) -> List<Shift> {
  claim every shift: Shift { result.has(shift) == is_comfortable(choir, shift) }
  claim result.all_distinct(shift => shift)
  claim every later in 0..result.size {
    every earlier in 0..later { is_better(choir, result[earlier], result[later]) }
  }

  all_shifts().filter(shift => is_comfortable(choir, shift)).sorted_by(shift => order(choir, shift))
}

// The best comfortable key, or if there's none, the one that leaves the fewest notes out of reach.
fn best_for_singers(choir: [Section]) -> Shift {
  claim is_comfortable(choir, result) or every shift: Shift { not is_comfortable(choir, shift) }
  claim every other: Shift {
    if other != result and is_comfortable(choir, other) { is_better(choir, result, other) }
  }

  claim is_comfortable(choir, result) or is_nearest_miss(choir, result)

  comfortable_shifts(choir).first() else nearest_miss(choir)
}

spec fn suits_all(plan: Plan, shift: Shift) -> Bool {
  is_comfortable(plan.choir(), shift) and not plan.is_hard(shift)
}

// The comfortable keys that the organist can play.
pub fn ranked_shifts(plan: Plan) -> List<Shift> {
  claim every shift: Shift { result.has(shift) == suits_all(plan, shift) }
  claim result.all_distinct(shift => shift)
  claim every later in 0..result.size {
    every earlier in 0..later { is_better(plan.choir(), result[earlier], result[later]) }
  }

  comfortable_shifts(plan.choir()).filter(shift => not plan.is_hard(shift))
}

// The comfortable keys that the organist can't.
pub fn left_out(plan: Plan) -> List<Shift> {
  claim every shift: Shift {
    result.has(shift) == (is_comfortable(plan.choir(), shift) and not suits_all(plan, shift))
  }

  claim result.all_distinct(shift => shift)

  choir = plan.choir()
  all_shifts().filter(shift => plan.is_hard(shift) and is_comfortable(choir, shift))
}

// The first in the ranking. If that's empty, the singers alone decide: a hard key can be practiced,
// and a note that's out of reach can't.
pub fn suggested_shift(plan: Plan) -> Shift {
  claim every other: Shift {
    if other != result and suits_all(plan, other) { is_better(plan.choir(), result, other) }
  }

  claim suits_all(plan, result) or result == best_for_singers(plan.choir())

  // Neither the singers nor the organist are given trouble that some other key would spare them
  // all.
  claim every other: Shift {
    if suits_all(plan, other) { suits_all(plan, result) }
  }

  // Nobody is taken out of range for the organist's sake.
  claim every other: Shift {
    if is_comfortable(plan.choir(), other) { is_comfortable(plan.choir(), result) }
  }

  ranked_shifts(plan).first() else best_for_singers(plan.choir())
}

// What the search for a key comes to. The verdict, the summary and the buttons all go by this.
pub type Finding = best_key(shift: Shift, among: Int) | only_hard_keys(count: Int) | no_key

pub fn finding(plan: Plan) -> Finding {
  claim match result {
    :best_key(best, _) => suits_all(plan, best) and best == suggested_shift(plan)
    :only_hard_keys(_) => is_comfortable(plan.choir(), suggested_shift(plan))
      and every shift: Shift { not suits_all(plan, shift) }
    :no_key => every shift: Shift { not is_comfortable(plan.choir(), shift) }
  }

  ranked = ranked_shifts(plan)
  if ranked.first() is some(best) { return :best_key(best, ranked.size) }
  hard_count = left_out(plan).size
  if hard_count > 0 { :only_hard_keys(hard_count) } else { :no_key }
}

// With "any key", the singers alone decide.
pub proof fn any_key_rules_nothing_out(plan: Plan) {
  require plan.organist == :any_key
  claim every shift: Shift { not plan.is_hard(shift) }
  claim ranked_shifts(plan) == comfortable_shifts(plan.choir()) and left_out(plan).is_empty()
  claim suggested_shift(plan) == best_for_singers(plan.choir())
}

spec fn is_nearest_miss(choir: [Section], shift: Shift) -> Bool {
  every other: Shift {
    (missed, other_missed) = (notes_missed(choir, shift), notes_missed(choir, other))
    other == shift or missed < other_missed or (missed == other_missed and is_nearer(shift, other))
  }
}

fn nearest_miss(choir: [Section]) -> Shift {
  claim is_nearest_miss(choir, result)

  all_shifts().sorted_by(shift => (notes_missed(choir, shift), shift.abs(), shift))[0]
}

fn notes_missed(choir: [Section], shift: Shift) -> Int {
  claim result == choir.sum(section => max(0, -section.room(shift)))

  choir.sum(section => section.missed(shift).size)
}

proof fn counts_a_part(seats: [Seat], sung: Span) {
  claim seats.filter_map(seat => seat.singer.range?.span()).count(voice => not voice.covers(sung))
    == seats.filter(seat => seat.singer.range is some(given) and not given.span().covers(sung)).size
}

proof fn adds_up_by_part(plan: Plan, parts: [Part], shift: Shift) {
  claim parts.flat_map(part => plan.stretched_on(part, shift)).size
    == parts.sum(part => plan.stretched_on(part, shift).size)

  if parts.size > 0 { adds_up_by_part(plan, parts[..parts.size - 1], shift) }
}

// The ranking counts just the singers whom the page names.
proof fn counts_the_stretched(plan: Plan, shift: Shift) {
  claim stretch_count(plan.choir(), shift) == plan.stretched(shift).size

  prove every part in plan.parts {
    stretched_in(plan.section(part), shift) == plan.stretched_on(part, shift).size
  } by {
    counts_a_part(plan.singing(part), part.range.span().moved(shift))
  }

  adds_up_by_part(plan, plan.parts, shift)
}

// No comfortable key that the organist can play stretches fewer singers than the one that's called
// best.
pub proof fn best_stretches_fewest(plan: Plan, other: Shift) {
  claim if suits_all(plan, other) {
    plan.stretched(ranked_shifts(plan)[0]).size <= plan.stretched(other).size
  }

  counts_the_stretched(plan, other)
  if not suits_all(plan, other) { return }
  best = ranked_shifts(plan)[0]
  prove best == other or is_better(plan.choir(), best, other)
  counts_the_stretched(plan, best)
}

proof fn has_the_same_voices(seats: [Seat], part: Part) {
  spec given = seats.filter(seat => seat.singer.range is not none)
  claim identical(
    seats
      .filter(seat => seat.part_id == part.id and seat.singer.is_here)
      .filter_map(seat => seat.singer.range?.span()),
    given
      .filter(seat => seat.part_id == part.id and seat.singer.is_here)
      .filter_map(seat => seat.singer.range?.span()),
  )
}

// A singer with no range never changes which keys are comfortable, or their order.
pub proof fn ignores_those_without_a_range(plan: Plan, others: List<Seat>) {
  require identical(others, plan.seats.filter(seat => seat.singer.range is not none))

  spec without = Plan { ..plan, seats: others }
  claim comfortable_shifts(plan.choir()) == comfortable_shifts(without.choir())
  claim ranked_shifts(plan) == ranked_shifts(without)

  prove every part in plan.parts { identical(plan.section(part), without.section(part)) } by {
    has_the_same_voices(plan.seats, part)
  }

  prove identical(plan.choir(), without.choir())
}
