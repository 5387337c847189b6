import ./choirs { made_up }
import ./helpers { sunday }
import ./keys { Mode, all_keys }
import ./model
import ./ranking { ranked_shifts }
import ./sections { all_shifts }

test "without the best tenor, the anthem has to come down" {
  expect ranked_shifts(sunday) == [-4, -3, -2, -5, -6]
}

test "with him, the key that stretches nobody is still the best" {
  var plan = copy sunday
  for edit seat in plan.seats { seat.singer.is_here = true }
  expect ranked_shifts(plan) == [-4, -2, -3, 0, -1, -5, -6, 1, 2]
}

test "just one key suits every singer" {
  expect ranked_shifts(Plan { ..sunday, coverage: :everyone }) == [-4]
}

test "a made-up choir's ranking and suggested key are the plain model's" (seed: u32) {
  plan = Plan { ..made_up(seed), organist: Organist.all[each(0..6)] }
  expect ranked_shifts(plan).map(shift => Int(shift)) == model.ranking(plan)
  expect ranking.left_out(plan).map(shift => Int(shift)) == model.left_out(plan).sorted()
  expect ranking.suggested_shift(plan) == model.suggestion(plan)
}

test "from every key, at every move and setting, the hard keys are the plain model's" {
  for original_key in Mode.all.flat_map(all_keys) {
    for organist in Organist.all {
      plan = Plan { ..sunday, original_key, organist }
      expect all_shifts().all(it => plan.is_hard(it) == (model.hardness(plan, it) is not none))
    }
  }
}
