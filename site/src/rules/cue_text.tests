import ./choirs { made_up }
import ./keys { Shift }
import ./model
import ./picks { Picks }
import ./service { service_of }
import ./sheets { sheet_of }

test "a made-up choir's cues are the plain model's" (seed: u32, shift: Shift) {
  plan = made_up(seed)
  service = service_of(plan)
  var picks = Picks {}
  picks.set(service.pieces[0].id, shift)
  lines = cue_text(sheet_of(service, service.pieces[0], picks, [])).lines().map(line => "{line}")
  expect lines[1] == "Key: {model.key_name(model.moved_key(plan.original_key, shift))}"
  if model.all_fit(plan, plan.parts, shift) {
    expect lines[2..] == model.not_counted(plan) + model.cues(plan, shift)
  } else {
    expect lines[2].starts_with("This key is out of range.")
    expect lines[3..] == model.not_counted(plan) + model.cues(plan, shift)
  }
}
