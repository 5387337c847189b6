import ./choirs { made_up }
import ./helpers { section, sunday }
import ./model
import ./organist { Organist }

test "the original key comes first if it has a whole tone to spare" {
  // There's more room at +4, but no need for it.
  choir = [section((50, 60), [(48, 70)])]
  expect comfortable_shifts(choir) == [0, 1, 2, 3, 4, 5, 6, 7, 8, -1, 9, -2, 10]
}

test "a roomier key beats a nearer one, going by the tightest part" {
  choir = [section((50, 67), [(40, 65)]), section((47, 62), [(41, 70)])]
  expect comfortable_shifts(choir) == [-4, -3, -5, -2, -6]
  expect best_for_singers(choir) == -4
}

test "in a tie, the lower key comes first" {
  expect comfortable_shifts([section((50, 60), [(48, 62)])]) == [0, -1, 1, -2, 2]
}

test "the search goes an octave each way" {
  expect comfortable_shifts([section((50, 60), [(62, 80)])]) == [12]
  expect comfortable_shifts([section((50, 60), [(30, 48)])]) == [-12]
  expect comfortable_shifts([section((50, 60), [(30, 47)])]).is_empty()
}

test "with no comfortable key, the nearest miss is suggested" {
  // One part needs to go down at least 3, and the other can go down only 1.
  choir = [section((50, 68), [(40, 65)]), section((42, 60), [(41, 70)])]
  expect comfortable_shifts(choir).is_empty()
  expect best_for_singers(choir) == -1
}

test "without the best tenor, the anthem has to come down" {
  expect ranked_shifts(sunday) == [-4, -3, -2, -5, -6]
}

test "with the best tenor, the anthem's best key is still the one that stretches nobody" {
  var plan = copy sunday
  for edit seat in plan.seats { seat.singer.is_here = true }
  expect ranked_shifts(plan) == [-4, -2, -3, 0, -1, -5, -6, 1, 2]
}

test "just one key of the anthem suits every singer" {
  expect ranked_shifts(Plan { ..sunday, coverage: :everyone }) == [-4]
}

test "a made-up choir's ranking and suggested key are the plain model's" (seed: u32) {
  plan = Plan { ..made_up(seed), organist: Organist.all[each(0..6)] }
  expect ranked_shifts(plan).map(shift => Int(shift)) == model.ranking(plan)
  expect left_out(plan).map(shift => Int(shift)) == model.left_out(plan).sorted()
  expect suggested_shift(plan) == model.suggestion(plan)
}
