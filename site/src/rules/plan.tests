import ./helpers { sunday }
import ./keys { Mode, all_keys }
import ./model
import ./sections { all_shifts }

test "from every key, at every move and setting, the hard keys are the plain model's" {
  for original_key in Mode.all.flat_map(all_keys) {
    for organist in Organist.all {
      plan = Plan { ..sunday, original_key, organist }
      expect all_shifts().all(it => plan.is_hard(it) == (model.hardness(plan, it) is not none))
    }
  }
}
