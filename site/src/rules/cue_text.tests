import ./choirs { made_up }
import ./helpers { service_of }
import ./keys { Shift }
import ./model
import ./organist { Organist }
import ./picks { Picks }
import ./plan { Plan }
import ./sheets { sheet_of }

test "a made-up choir's cues are the plain model's" (seed: u32, shift: Shift, organist: Organist) {
  plan = Plan { ..made_up(seed), organist }
  service = service_of(plan)
  var picks = Picks {}
  picks.set(service.pieces[0].id, shift)
  lines = cue_text(sheet_of(service, service.pieces[0], picks, [])).lines().map(line => "{line}")
  expect lines[1] == "Key: {model.key_name(model.moved_key(plan.original_key, shift))}"
  rest = model.hard_notice(plan, shift) + model.not_counted(plan) + model.cues(plan, shift)
  if model.all_fit(plan, plan.parts, shift) {
    expect lines[2..] == rest
  } else {
    expect lines[2].starts_with("This key is out of range.")
    expect lines[3..] == rest
  }
}
