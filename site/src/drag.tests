// Dragging the bars, by mouse and by finger.
import random
import test_tabs { BrowserTab, css, open_tab, wait }
import ./views/helpers { on_a_phone, showing }

with test_tabs

const bars = "Transposition"

fn semitone_width(tab: BrowserTab) -> F64 { tab.bounding_box(css("[data-pitch='54']")).width }

// Moves the pointer to this many semitones from where a drag begins.
fn slide_to(tab: BrowserTab, semitones: F64) {
  tab.point_at(bars, 200.0 + semitones * semitone_width(tab), 20.0)
}

// Drags the bars through each stop, and doesn't let go.
fn drag_by(tab: BrowserTab, stops: [F64]) {
  slide_to(tab, 0.0)
  tab.pointer_down()
  for stop in stops { slide_to(tab, stop) }
}

test "dragging one bar moves them all by whole semitones, until it's let go" {
  tab = open_tab("/")
  drag_by(tab, [2.3])
  expect tab.texts(css(".bar b")).join(" ") == "D4 F5 A3 B♭4 E3 F4 A2 B♭3"
  slide_to(tab, 25.0)
  expect tab.attribute(bars, "aria-valuenow") == "12"
  slide_to(tab, -0.7)
  tab.pointer_up()
  tab.point_at(bars, 400.0, 20.0)
  expect tab.texts(css(".showing h2")) == ["D major"]
}

test "a whole drag is one step, and one that ends where the pick was is none" {
  tab = open_tab("/")
  drag_by(tab, [1.0, 2.0, 3.0, 4.0])
  tab.pointer_up()
  expect showing(tab) == "G major, picked"
  drag_by(tab, [3.0, 0.0])
  tab.pointer_up()
  tab.click("Undo")
  expect showing(tab) == "E♭ major, suggested" and tab.is_disabled("Undo")
}

test "Undo in the middle of a drag takes back just the drag" {
  tab = open_tab("/")
  tab.click("Idris is here")
  drag_by(tab, [4.0])
  tab.press("ctrl+z")
  tab.point_at(bars, 400.0, 20.0)
  tab.pointer_up()
  expect showing(tab) == "E♭ major, suggested" and not tab.is_checked("Idris is here")
}

test "a drag shows only in its own tab, and picks nothing if another tab removes its piece" {
  tab = open_tab("/")
  tab.click("New piece")
  tab.type("Title", "Hymn")
  other = open_tab("/")
  drag_by(tab, [4.0])
  expect tab.texts(css(".open .key"))[1] == "G major, as written · picked"
  expect other.texts(css(".open .key"))[1] == "E♭ major, down 4 · suggested"
  other.click("Remove the piece Hymn")
  tab.pointer_up()
  for either in [tab, other] {
    expect either.texts(css(".piece")) == ["Sunday’s anthem · Written in G major"]
    expect showing(either) == "E♭ major, suggested"
  }
}

test "a finger that scrolls the page leaves the key alone, and one that slides changes it" {
  tab = on_a_phone(height: 800)
  tab.finger_down(bars, 150.0, 200.0)
  tab.finger_move(bars, 156.0, 197.0)
  tab.finger_move(bars, 162.0, 60.0)
  tab.finger_up()
  expect tab.texts(css(".showing h2")) == ["E♭ major"]
  expect tab.attribute("Best key", "aria-pressed") == "true" and tab.count(css(".held")) == 0

  wait(2s)
  tab.finger_down(bars, 150.0, 200.0)
  tab.finger_move(bars, 320.0, 200.0)
  tab.finger_up()
  expect tab.attribute(bars, "aria-valuenow") == "12"
}

fn pinch(tab: BrowserTab) {
  tab.finger_down(bars, 150.0, 100.0)
  tab.finger_down(bars, 190.0, 100.0, finger: 2)
  for spread in [20.0, 40.0, 60.0] {
    tab.finger_move(bars, 150.0 - spread, 100.0)
    tab.finger_move(bars, 190.0 + spread, 100.0, finger: 2)
  }

  for finger in [1, 2] { tab.finger_up(finger) }
}

test "a pinch on the bars leaves her pick" {
  set_time_limit(120s)
  tab = on_a_phone()
  tab.click("F major, down 2 semitones")
  pinch(tab)
  expect showing(tab) == "F major, picked"
  tab.reload()
  expect showing(tab) == "F major, picked"
}

type Slip = pinch | tap | drag_then_pinch

test "a pinch picks nothing, even after a drag, and nor does a tap that slips" {
  set_time_limit(120s)
  tab = on_a_phone()
  match each(Slip.pinch, Slip.tap, Slip.drag_then_pinch) {
    :pinch => pinch(tab)
    :tap => {
      tab.finger_down(bars, 150.0, 100.0)
      tab.finger_move(bars, 155.0, 100.0)
      tab.finger_up()
    }
    :drag_then_pinch => {
      tab.finger_down(bars, 150.0, 100.0)
      tab.finger_move(bars, 161.0, 100.0)
      expect tab.texts(css(".showing h2")) == ["F major"]
      tab.finger_down(bars, 200.0, 100.0, finger: 2)
      tab.finger_move(bars, 260.0, 100.0, finger: 2)
      tab.finger_move(bars, 100.0, 100.0)
      for finger in [1, 2] { tab.finger_up(finger) }
    }
  }

  expect showing(tab) == "E♭ major, suggested" and tab.is_disabled("Undo")
}

fn within(edit rng: random.Rng, reach: Int) -> F64 { F64(rng.below(2 * reach + 1) - reach) }

// Any touch of the bars that isn't one finger sliding along them.
fn fumble(tab: BrowserTab, edit rng: random.Rng, kind: Int) {
  elsewhere = [css(".verdict"), css(".keyboard"), css(".lanes")][rng.below(3)]
  if kind == 0 { tab.finger_down(elsewhere, 250.0, 20.0, finger: 2) }
  tab.finger_down(bars, 150.0, 100.0)
  match kind {
    // Another finger is down before this one moves, or comes down later, and may lift first.
    0 | 1 => {
      tab.finger_move(bars, 150.0 + within(edit rng, 60), 100.0)
      if kind == 1 { tab.finger_down(elsewhere, 250.0, 20.0, finger: 2) }
      if rng.below(2) == 0 { tab.finger_move(elsewhere, 290.0, 20.0, finger: 2) }
      lifted = 1 + rng.below(2)
      tab.finger_up(lifted)
      tab.finger_move(bars, 150.0 + within(edit rng, 60), 100.0, finger: 3 - lifted)
      tab.finger_up(3 - lifted)
    }
    // It wobbles.
    2 => {
      for _ in 0..4 {
        tab.finger_move(bars, 150.0 + within(edit rng, 9), 100.0 + within(edit rng, 4))
      }

      tab.finger_up()
    }
    // It scrolls, after drifting sideways.
    3 => {
      tab.finger_move(bars, 150.0 + within(edit rng, 12), 97.0)
      tab.finger_move(bars, 150.0, 40.0)
      tab.finger_up()
    }
    else => {
      tab.finger_move(bars, 150.0 + within(edit rng, 60), 100.0)
      tab.cancel_touch()
    }
  }
}

test "no pinch, scroll, wobble or broken touch changes a pick, or is a step" {
  set_time_limit(5m)
  (first, expected) =
    each(("Best key", "E♭ major, suggested"), ("Up a semitone", "E major, picked"))
  var rng = random.new(u32(first.size))
  tab = on_a_phone()
  for control in [first, "As written", "Undo"] { tab.click(control) }
  saved = tab.stored(:local, "pick")
  for turn in 0..20 {
    tab.focus("Start over")
    fumble(tab, edit rng, turn % 5)
    expect showing(tab) == expected and tab.stored(:local, "pick") == saved
    expect tab.is_enabled("Redo") and tab.count(css(".held")) == 0
  }
}

test "one finger can drag to every key, even the next one" {
  set_time_limit(5m)
  tab = on_a_phone()
  semitone = semitone_width(tab)
  for move in -12..=12 {
    from = (tab.attribute(bars, "aria-valuenow") else "").to_int() else panic("It has a value.")
    tab.finger_down(bars, 150.0, 100.0)
    tab.finger_move(bars, 170.0, 100.0)
    tab.finger_move(bars, 150.0 + F64(move - from) * semitone, 100.0)
    tab.finger_up()
    expect tab.attribute(bars, "aria-valuenow") == "{move}" and showing(tab).ends_with("picked")
  }
}
