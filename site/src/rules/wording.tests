import ./choirs { made_up }
import ./helpers { named, seated, section, sunday }
import ./keys { Mode, all_keys }
import ./model
import ./notes { usual_note }
import ./organist { Organist }
import ./plan { NoteRange, range }
import ./ranking { ranked_shifts }

fn without(names: [Str]) -> Plan {
  var plan = sunday
  for edit seat in plan.seats { seat.singer.is_here = not names.has(seat.singer.name) }
  plan
}

fn with_tenor_part(low: Str, high: Str) -> Plan {
  var plan = sunday
  plan.parts[2].range = range(low, high)
  plan
}

fn duet(ann: NoteRange, bea: NoteRange) -> Plan {
  Plan {
    title: "",
    original_key: named("C major"),
    parts: [Part { id: 1, name: "Tune", range: range("C4", "C5") }],
    seats: [seated(1, "Ann", 1, ann), seated(2, "Bea", 1, bea)],
  }
}

test "the verdict says to keep a key that needn't change" {
  expect verdict(duet(range("A3", "C5"), range("C4", "E5")))
    == Verdict { headline: "Keep it in C major", reasons: ["It’s the best of 8 comfortable keys."] }
}

test "a key that stretches one singer beats a nearer and roomier one that stretches both" {
  plan = duet(range("A3", "B4"), range("D4", "E5"))
  ranked = ranked_shifts(plan)
  expect ranked.map(shift => plan.original_key.shifted(shift).tonic().name()).join(" ")
    == "B D B♭ E♭ A E C D♭"
  expect ranked.map(shift => plan.stretched(shift).size) == [1, 1, 1, 1, 1, 1, 2, 2]
  expect verdict(plan).reasons[0]
    .ends_with(". C major works too, but is a stretch for Ann and Bea.")
}

test "a move that only buys room says so" {
  // Every key stretches Bea.
  expect verdict(duet(range("G3", "C5"), range("E4", "G4"))).reasons == [
    "That’s down 2 semitones, and the best of 6 comfortable keys. C major works too, with less room.",
  ]
}

test "a move that spares singers names them, and abridges more than four" {
  expect verdict(with_tenor_part("F#3", "F4")).reasons == [
    "That’s down 2 semitones, and the best of 7 comfortable keys. G major works too, but is a stretch for June and Idris.",
  ]

  var plan = without([])
  plan.seats[2].singer.range = range("F3", "B4")
  plan.seats[7].singer.range = range("E2", "B3")
  expect verdict(plan).reasons[0].ends_with("a stretch for June, Ruth, Ben and 2 more.")
}

test "the reason for leaving a comfortable written key is true by the plain model" {
  organist = Organist.all[each(0..6)]
  var kinds = Set<Bool>()
  for seed in 0..300 {
    plan = Plan { ..made_up(u32(seed)), organist }
    ranked = model.ranking(plan)
    if not ranked.has(0) or ranked[0] == 0 { continue }
    reason = verdict(plan).reasons[0]
    names = model.stretched(plan, 0)
    stretches_more = names.size > model.stretched(plan, ranked[0]).size
    kinds.add(stretches_more)
    if stretches_more {
      expect reason.contains("works too, but is a stretch for {names[0]}")
    } else {
      expect reason.ends_with("works too, with less room.")
      rooms = [0, ranked[0]].filter_map(shift => model.room(plan, plan.parts, shift))
      expect rooms[0] < rooms[1]
    }
  }

  expect kinds.size == 2
}

test "a move of an octave isn't called by the same name as staying put" {
  var plan = with_tenor_part("C4", "F5")
  plan.parts.retain(part => part.name == "Tenor")
  expect verdict(plan) == Verdict {
    headline: "Sing it in G major, an octave lower",
    reasons: [
      "That’s down 12 semitones, and the only comfortable key. As written, Tenor goes 12 semitones too high.",
    ],
  }
}

test "an octave that only buys room says so" {
  var plan = copy sunday
  plan.parts = [Part { id: 1, name: "Drone", range: range("C4", "C4") }]
  plan.seats[0].singer.range = range("C4", "C4")
  plan.seats[1].singer.range = range("Bb4", "D5")
  expect verdict(plan).headline == "Sing it in G major, an octave higher"
  expect verdict(plan).reasons[0].ends_with(". The written octave works too, with less room.")
}

test "whatever the best move, the verdict tells it apart from the piece as it's written" {
  for original_key in Mode.all.flat_map(all_keys) {
    for best in all_shifts().filter(shift => shift != 0) {
      only = NoteRange { low: usual_note(60 + best), high: usual_note(60 + best) }
      said = verdict(Plan {
        title: "",
        original_key,
        parts: [Part { id: 1, name: "Drone", range: range("C4", "C4") }],
        seats: [seated(1, "Lev", 1, only)],
      })

      expect said.headline != "Sing it in {original_key.name()}"
      expect not said.reasons[0].contains(original_key.shifted(best).name())
    }
  }
}

test "a key that's the only one left isn't called the only comfortable key" {
  expect verdict(Plan { ..sunday, organist: :up_to_1 }).reasons == [
    "That’s down 2 semitones, and the only comfortable key that the organist can play. In G major, Tenor goes 2 semitones too high.",
    "4 comfortable keys were left out for the organist, who can play up to 1 sharp or flat.",
  ]
}

test "when every comfortable key is hard, the best of them is named, and no part is blamed" {
  expect verdict(Plan { ..without(["Tomás", "Ben"]), organist: :up_to_1 }) == Verdict {
    headline: "Only hard keys fit every part",
    reasons: [
      "3 comfortable keys were left out for the organist, who can play up to 1 sharp or flat.",
      "The best of them for the singers is E♭ major, down 4 semitones, with 3 flats.",
    ],
  }
}

test "two parts in conflict are named, with where each fits" {
  expect verdict(with_tenor_part("A3", "C5")) == Verdict {
    headline: "No key fits every part",
    reasons: ["Alto and Tenor conflict. Alto fits from −6 to +2. Tenor fits from −11 to −7."],
  }
}

test "a part that fits nowhere gets its reason" {
  expect verdict(without(["Ruth", "Mei"])).reasons == ["Alto has nobody to sing it."]
  expect verdict(with_tenor_part("B2", "G4")).reasons
    == ["Tenor spans 20 semitones, but its singers cover only 19 in a row."]
  expect verdict(with_tenor_part("C4", "G5")).reasons
    == ["Tenor would have to move by more than an octave."]
}

test "a part that misses is said to be too high, too low, in a gap or without a shared note" {
  expect why_it_misses(section((50, 60), [(51, 58)]), 0)
    == "goes 2 semitones too high and goes 1 semitone too low"
  expect why_it_misses(section((50, 60), [(45, 53), (57, 65)]), 0)
    == "falls in a gap between its singers’ ranges"
  expect why_it_misses(section((50, 60), [(45, 53), (57, 65)], coverage: :everyone), 0)
    == "has no note that all its singers share"
}

expect listed(["Alto", "Tenor", "Bass"]) == "Alto, Tenor and Bass"
