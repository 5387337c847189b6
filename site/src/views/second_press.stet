// For a button that scrolls the page. A second press at its spot would land on something that she
// hasn't seen yet.
import browser

// About half a fingertip, in pixels.
const same_spot = 30.0

// `x` and `y` are the screen's, since a phone also slides the page to make room for its keyboard.
data Press { button: Text, x: F64, y: F64, time_stamp: F64 }

var first: Press? = none

// The button, which is given by its selector, can still be pressed again.
pub fn ignore_after(click: PointerEvent, button: Str) {
  // A click by a key or a script has no spot.
  if click.click_count == 0 { return }
  press = browser.event_of(click.handle)?.as<MouseEvent>() else return
  @first = Press { button, x: press.screen_x, y: press.screen_y, time_stamp: click.time_stamp }
}

task ignore_for_a_while {
  run while @first is not none
  restart on @first

  document.on_pointerdown(press => ignore_if_repeated(press), capture: true)
  document.on_mousedown(press => ignore_if_repeated(press), capture: true)
  document.on_click(press => ignore_if_repeated(press), capture: true)
  document.on_input(_ => move_on())

  // A press that begins a second later has time to end.
  await sleep(1.5s)
  move_on()
}

// Once she has typed or pressed elsewhere, she has seen what's there now.
fn move_on() { @first = none }

fn ignore_if_repeated(press: MouseEvent) {
  earlier = @first else return
  distance = max((press.screen_x - earlier.x).abs(), (press.screen_y - earlier.y).abs())
  is_on_the_button = press.target?.as<browser.Element>()?.closest(earlier.button) is not none
  if is_on_the_button { return }
  if distance > same_spot { return move_on() }
  press.prevent_default()
  press.stop_propagation()
}
