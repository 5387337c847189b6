import random
import test_tabs { BrowserTab, css }
import ./views/helpers { on_a_phone, semitone_width, showing }

with test_tabs

const bars = "Transposition"

fn pinch(tab: BrowserTab) {
  tab.finger_down(bars, 150.0, 100.0)
  tab.finger_down(bars, 190.0, 100.0, finger: 2)
  for spread in [20.0, 40.0, 60.0] {
    tab.finger_move(bars, 150.0 - spread, 100.0)
    tab.finger_move(bars, 190.0 + spread, 100.0, finger: 2)
  }

  for finger in [1, 2] { tab.finger_up(finger) }
}

test "a pinch on the bars leaves her pick" {
  set_time_limit(120s)
  tab = on_a_phone()
  tab.click("F major, down 2 semitones")
  pinch(tab)
  expect showing(tab) == "F major, picked"
  tab.reload()
  expect showing(tab) == "F major, picked"
}

type Slip = pinch | tap | drag_then_pinch

test "a pinch picks nothing, even after a drag, and nor does a tap that slips" {
  set_time_limit(120s)
  tab = on_a_phone()
  match each(Slip.pinch, Slip.tap, Slip.drag_then_pinch) {
    :pinch => pinch(tab)
    :tap => {
      tab.finger_down(bars, 150.0, 100.0)
      tab.finger_move(bars, 155.0, 100.0)
      tab.finger_up()
    }
    :drag_then_pinch => {
      tab.finger_down(bars, 150.0, 100.0)
      tab.finger_move(bars, 161.0, 100.0)
      expect tab.texts(css(".showing h2")) == ["F major"]
      tab.finger_down(bars, 200.0, 100.0, finger: 2)
      tab.finger_move(bars, 260.0, 100.0, finger: 2)
      tab.finger_move(bars, 100.0, 100.0)
      for finger in [1, 2] { tab.finger_up(finger) }
    }
  }

  expect showing(tab) == "E♭ major, suggested" and tab.is_disabled("Undo")
}

fn within(edit rng: random.Rng, reach: Int) -> F64 { F64(rng.below(2 * reach + 1) - reach) }

// Any touch of the bars that isn't one finger sliding along them.
fn fumble(tab: BrowserTab, edit rng: random.Rng, kind: Int) {
  elsewhere = [css(".verdict"), css(".keyboard"), css(".lanes")][rng.below(3)]
  if kind == 0 { tab.finger_down(elsewhere, 250.0, 20.0, finger: 2) }
  tab.finger_down(bars, 150.0, 100.0)
  match kind {
    // Another finger is down before this one moves, or comes down later, and may lift first.
    0 | 1 => {
      tab.finger_move(bars, 150.0 + within(edit rng, 60), 100.0)
      if kind == 1 { tab.finger_down(elsewhere, 250.0, 20.0, finger: 2) }
      if rng.below(2) == 0 { tab.finger_move(elsewhere, 290.0, 20.0, finger: 2) }
      lifted = 1 + rng.below(2)
      tab.finger_up(lifted)
      tab.finger_move(bars, 150.0 + within(edit rng, 60), 100.0, finger: 3 - lifted)
      tab.finger_up(3 - lifted)
    }
    // It wobbles.
    2 => {
      for _ in 0..4 {
        tab.finger_move(bars, 150.0 + within(edit rng, 9), 100.0 + within(edit rng, 4))
      }

      tab.finger_up()
    }
    // It scrolls, after drifting sideways.
    3 => {
      tab.finger_move(bars, 150.0 + within(edit rng, 12), 97.0)
      tab.finger_move(bars, 150.0, 40.0)
      tab.finger_up()
    }
    else => {
      tab.finger_move(bars, 150.0 + within(edit rng, 60), 100.0)
      tab.cancel_touch()
    }
  }
}

test "no pinch, scroll, wobble or broken touch changes a pick, or is a step" {
  set_time_limit(5m)
  (first, expected) =
    each(("Best key", "E♭ major, suggested"), ("Up a semitone", "E major, picked"))
  var rng = random.new(u32(first.size))
  tab = on_a_phone()
  for control in [first, "As written", "Undo"] { tab.click(control) }
  saved = tab.stored(:local, "pick")
  for turn in 0..20 {
    tab.focus("Start over")
    fumble(tab, edit rng, turn % 5)
    expect showing(tab) == expected and tab.stored(:local, "pick") == saved
    expect tab.is_enabled("Redo") and tab.count(css(".held")) == 0
  }
}

test "one finger can drag to every key, even the next one" {
  set_time_limit(5m)
  tab = on_a_phone()
  semitone = semitone_width(tab)
  for move in -12..=12 {
    from = (tab.attribute(bars, "aria-valuenow") else "").to_int() else panic("It has a value.")
    tab.finger_down(bars, 150.0, 100.0)
    tab.finger_move(bars, 170.0, 100.0)
    tab.finger_move(bars, 150.0 + F64(move - from) * semitone, 100.0)
    tab.finger_up()
    expect tab.attribute(bars, "aria-valuenow") == "{move}" and showing(tab).ends_with("picked")
  }
}
