import test_tabs { BrowserTab, css, open_blank_tab }
import ./views/helpers { showing }

with test_tabs

const bars = "Transposition"

fn on_a_phone() -> BrowserTab {
  tab = open_blank_tab()
  tab.add_touch_screen()
  tab.resize(390, 900)
  tab.visit("/")
  tab
}

fn pinch(tab: BrowserTab) {
  tab.finger_down(bars, 150.0, 100.0)
  tab.finger_down(bars, 190.0, 100.0, finger: 2)
  for spread in [20.0, 40.0, 60.0] {
    tab.finger_move(bars, 150.0 - spread, 100.0)
    tab.finger_move(bars, 190.0 + spread, 100.0, finger: 2)
  }

  for finger in [1, 2] { tab.finger_up(finger) }
}

test "a pinch on the bars leaves her pick" {
  tab = on_a_phone()
  tab.click("F major, down 2 semitones")
  pinch(tab)
  expect showing(tab) == "F major, picked"
  tab.reload()
  expect showing(tab) == "F major, picked"
}

type Slip = pinch | tap | drag_then_pinch

test "a pinch picks nothing, even after a drag, and nor does a tap that slips" {
  tab = on_a_phone()
  match each(Slip.pinch, Slip.tap, Slip.drag_then_pinch) {
    :pinch => pinch(tab)
    :tap => {
      tab.finger_down(bars, 150.0, 100.0)
      tab.finger_move(bars, 155.0, 100.0)
      tab.finger_up()
    }
    :drag_then_pinch => {
      tab.finger_down(bars, 150.0, 100.0)
      tab.finger_move(bars, 161.0, 100.0)
      expect tab.texts(css(".showing h2")) == ["F major"]
      tab.finger_down(bars, 200.0, 100.0, finger: 2)
      tab.finger_move(bars, 260.0, 100.0, finger: 2)
      tab.finger_move(bars, 100.0, 100.0)
      for finger in [1, 2] { tab.finger_up(finger) }
    }
  }

  expect showing(tab) == "E♭ major, suggested" and tab.is_disabled("Undo")
}
