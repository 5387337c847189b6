// A drag of the bars. The page shows where it has got to, but nothing is picked until it's let go.
import browser
import ./current
import ./rules/keys { Shift, max_shift }

// A finger that has gone fewer pixels than this along the bars may only be tapping.
const slip = 10.0

// Where the drag began, the move that was showing then, and the one that it has slid to since.
data Grip { pointer: Int, is_finger: Bool, x: F64, from: Shift, to: Shift? = none }

var grip: Grip? = none

pub live is_held = @grip is not none
pub live shift = @grip?.to

// Another tab may remove the piece from under it.
task stay_with_the_piece {
  restart on current.piece.id

  abandon()
}

// The second finger of a pinch may land anywhere on the page.
task give_way_to_a_pinch {
  run while @grip is some(held) and held.is_finger

  document.on_pointerdown(_ => abandon(), capture: true)
  await until not @is_held
}

// Whether another finger was down before this one.
fn is_second_finger(event: PointerEvent) -> Bool {
  event.touch and browser.event_of(event.handle)?.as<browser.PointerEvent>()?.is_primary == false
}

// `showing` is the move that the bars show.
pub fn grab(event: PointerEvent, showing: Shift) {
  if event.button != 0 or is_second_finger(event) { return }
  @grip = Grip { pointer: event.id, is_finger: event.touch, x: event.x, from: showing }
}

// `compass` is how many semitones the bars' box is wide.
pub fn slide(event: PointerEvent, showing: Shift, compass: Int) {
  held = @grip else return
  if held.pointer != event.id { return }

  // On a phone the next key is nearer than a slip, so a finger that has set off can come back to
  // it.
  distance = event.x - held.x
  if held.is_finger and held.to is none and distance.abs() < slip { return }
  semitones = distance / event.width * F64(compass)
  wanted = (F64(held.from) + semitones).round().to_int_clamped(-max_shift, max_shift)
  if wanted != showing { @grip = Grip { ..held, to: Shift(wanted) } }
}

// Returns the move to pick, if the bars were moved.
pub fn release() -> Shift? { @grip.take()?.to }

pub fn abandon() { @grip = none }
