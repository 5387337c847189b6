import ./choirs { made_up }
import ./helpers { service_of, sunday }
import ./model
import ./organist { Organist }
import ./picks { Picks }
import ./plan { Part, range }
import ./sheets { sheet_of }

fn summary_at(plan: Plan, pick: Shift?) -> Summary {
  service = service_of(plan)
  var picks = Picks {}
  picks.set(service.pieces[0].id, pick)
  summary_of(sheet_of(service, service.pieces[0], picks, []))
}

fn said_at(plan: Plan, pick: Shift?) -> Text? { summary_at(plan, pick).advice?.sentence }

test "a pick that's out of range is told of the best key" {
  expect said_at(sunday, each(none, some(-2))) is none
  expect said_at(sunday, 0) == "Out of range. Best: E♭ major"
}

test "a best key that's an octave away isn't called by the pick's own name" {
  plan = Plan {
    ..sunday,
    parts: [Part { id: 3, name: "Tenor", range: range("C4", "F5") }],
    seats: sunday.seats[4..7],
  }

  expect said_at(plan, 0) == "Out of range. Best: G major, an octave lower"
}

test "when no key fits, each conflicting part is named once, picked or not" {
  var plan = copy sunday
  plan.parts[2].range = range("A3", "C5")
  plan.parts[3].range = range("F2", "C4")
  expect said_at(plan, each(none, some(0))) == "Out of range. No key fits: Alto, Tenor and Bass"
}

test "a made-up choir's summary is the plain model's" (
  seed: u32,
  pick: Shift?,
  organist: Organist,
) {
  plan = Plan { ..made_up(seed), organist }
  summary = summary_at(plan, pick)
  shift: Int = pick else model.suggestion(plan)
  expect summary.shift == shift and summary.new_key == model.moved_key(plan.original_key, shift)
  expect summary.has_warning == not model.not_counted(plan).is_empty()
  expect summary.is_hard == (model.hardness(plan, shift) is not none)
  match summary.advice?.finding {
    none => expect model.all_fit(plan, plan.parts, shift)
    some(:best_key(best, _)) => {
      expect not model.all_fit(plan, plan.parts, shift) and model.ranking(plan)[0] == best
    }
    some(:only_hard_keys(_)) => {
      expect not model.all_fit(plan, plan.parts, shift)
      expect model.ranking(plan).is_empty() and not model.left_out(plan).is_empty()
    }
    some(:no_key) => {
      names = conflicting_parts(plan)
      small = model.conflicts(plan).filter(group => group.size <= 2).flat_map(group => group)
      expect if small.is_empty() {
        model.conflicts(plan).has(names)
      } else {
        Set.of(names) == Set.of(small)
      }
    }
  }
}
