// A drag of the bars. The page shows where it has got to, but nothing is picked until it's let go.
import ./choice
import ./rules/keys { Shift, max_shift }
import ./session

// Where the drag began, the move that was showing then, and the one that it has slid to since.
data Grip { pointer: Int, x: F64, from: Shift, to: Shift? = none }

var grip: Grip? = none

pub live is_held = @grip is not none
pub live shift = @grip?.to

// Another tab may remove the piece from under it.
task stay_with_the_piece {
  restart on session.piece.id

  abandon()
}

pub fn grab(event: PointerEvent) {
  if event.button == 0 {
    @grip = Grip { pointer: event.id, x: event.x, from: choice.shift }
  }
}

// `compass` is how many semitones the bars' box is wide.
pub fn slide(event: PointerEvent, compass: Int) {
  held = @grip else return
  if held.pointer != event.id { return }
  semitones = (event.x - held.x) / event.width * F64(compass)
  wanted = (F64(held.from) + semitones).round().to_int_clamped(-max_shift, max_shift)
  if wanted != choice.shift { @grip = Grip { ..held, to: Shift(wanted) } }
}

pub fn release() {
  if @grip.take()?.to is some(to) { session.pick(to) }
}

pub fn abandon() { @grip = none }
