// Makes up choirs. Ranges that were drawn freely would seldom share a key, so each singer's is
// drawn near to the part.
import random
import ./helpers { seated, service_of }
import ./instruments { Instrument }
import ./keys { Mode, MusicKey }
import ./model
import ./notes { Letter, Note, PianoNote }
import ./plan { NoteRange, Part, Plan, Seat }

const part_names = ["Descant", "Soprano", "Mezzo", "Alto", "Tenor", "Baritone", "Bass"]

type Dice { rng: random.Rng }

fn Dice.roll(edit self, low: Int, high: Int) -> Int { low + @rng.below(high - low + 1) }

fn Dice.is_one_in(edit self, count: Int) -> Bool { @roll(1, count) == 1 }

// Any of the pitch's names, with up to two sharps or flats.
fn Dice.note(edit self, pitch: Int) -> PianoNote {
  loop {
    note = Note { letter: Letter.all[@roll(0, 6)], accidental: @roll(-2, 2), octave: @roll(0, 8) }
    if model.pitch(note) == pitch { return note }
  }
}

fn Dice.range(edit self, one: Int, other: Int) -> NoteRange {
  low = @note(min(one, other).clamp(21, 108))
  NoteRange { low, high: @note(max(one, other).clamp(21, 108)) }
}

pub fn made_up(seed: u32) -> Plan {
  var dice = Dice { rng: random.new(seed) }
  var parts = List<Part>(), seats = List<Seat>()
  drift = if dice.is_one_in(2) { 0 } else { dice.roll(-13, 13) }
  for id, name in part_names[..dice.roll(1, 7)] {
    low = dice.roll(21, 96)
    high = low + dice.roll(0, 12)
    start = dice.roll(low, high)
    first_note: PianoNote? = if dice.is_one_in(4) { none } else { dice.note(start) }
    parts.push(Part { id, name, range: dice.range(low, high), first_note })

    lean = drift + dice.roll(-2, 2)
    for _ in 0..dice.roll(1, 4) {
      // A singer who is far from the others leaves a gap.
      away = lean + (if dice.is_one_in(7) { dice.roll(-18, 18) } else { 0 })
      bottom = low + away - dice.roll(-1, 6)
      top = high + away + dice.roll(-1, 6)
      range = dice.range(bottom, top)
      number = seats.size
      seats.push(seated(number, "No. {number}", id, range, is_here: not dice.is_one_in(6)))
    }
  }

  // Then a part's id isn't its position.
  dice.rng.shuffle(edit parts)
  dice.rng.shuffle(edit seats)
  var plan = Plan {
    title: "Anthem",
    original_key: MusicKey { signature: dice.roll(-7, 7), mode: Mode.all[dice.roll(0, 1)] },
    parts,
    seats,
    coverage: if dice.is_one_in(4) { :everyone } else { :someone },
    instruments: Instrument.all.filter(_ => dice.is_one_in(4)),
  }

  // Some have been added, and have no range yet.
  while dice.is_one_in(3) {
    id = plan.seats.size
    part_id = dice.roll(0, plan.parts.size - 1)
    added = seated(id, "No. {id}", part_id, none, is_here: not dice.is_one_in(3))
    plan.seats.insert(dice.roll(0, id), added)
  }

  plan
}

test "the made-up choirs have every common kind of answer" {
  plans = List.filled_by(40, seed => made_up(u32(seed)))
  expect plans.all(plan => service_of(plan).is_sound())
  expect Set.of(plans.map(plan => plan.parts.size)).size == 7
  bests = plans.filter_map(plan => model.ranking(plan).first())
  expect bests.size >= 15 and bests.has(0) and bests.any(it => it < 0) and bests.any(it => it > 0)
  for is_here in [false, true] {
    expect plans.count(
      plan => plan.seats.any(it => it.singer.range is none and it.singer.is_here == is_here)
    ) >= 3
  }

  for size in [1, 2] {
    expect plans.count(plan => model.conflicts(plan).any(names => names.size == size)) >= 5
  }
}
