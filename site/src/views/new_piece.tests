// New piece changes the page under the pointer, and she may press it twice.
import test_tabs { BrowserTab, css, open_blank_tab, open_tab, wait }
import ./helpers { summary }

with test_tabs

// A point of the window, which stays where it is when the page scrolls.
data Spot { x: F64, y: F64 }

// `across` and `down` go from 0 to 1.
fn on_the_button(tab: BrowserTab, across: F64 = 0.5, down: F64 = 0.5) -> Spot {
  button = tab.bounding_box("New piece")
  Spot { x: button.x + across * button.width, y: button.y + down * button.height }
}

fn press_at(tab: BrowserTab, spot: Spot, by_finger: Bool = false) {
  app = tab.bounding_box(css(".app"))
  if by_finger {
    tab.finger_down(css(".app"), spot.x - app.x, spot.y - app.y)
    tab.finger_up()
  } else {
    tab.point_at(css(".app"), spot.x - app.x, spot.y - app.y)
    tab.pointer_down()
    tab.pointer_up()
  }
}

fn expect_only_more_pieces(tab: BrowserTab) {
  rows = summary(tab)
  expect 2 <= rows.size <= 3 and rows[0].starts_with("Sunday’s anthem |")
  expect rows.all(row => row.contains("suggested"))
}

test "a second click, a second later, doesn't remove the anthem" {
  tab = open_tab("/")
  tab.resize(each(1280, 1920), 900)
  spot = on_the_button(tab)
  press_at(tab, spot)
  wait(1s)
  press_at(tab, spot)
  expect_only_more_pieces(tab)
}

test "after a double click, typing goes into the new piece's title" {
  tab = open_tab("/")
  tab.resize(each(390, 1280, 1920), 900)
  tab.double_click("New piece")
  for pressed in ["A", "v", "e", "space", "M"] { tab.press(pressed) }
  expect_only_more_pieces(tab)
  expect tab.texts(css(".open .title")).last() == "Ave M"
}

test "on a phone, a second tap picks no key for the new piece" {
  tab = open_blank_tab()
  tab.add_touch_screen()
  tab.resize(390, each(664, 740, 800, 844))
  tab.visit("/")
  spot = on_the_button(tab)
  press_at(tab, spot, by_finger: true)
  wait(500ms)
  press_at(tab, spot, by_finger: true)
  expect_only_more_pieces(tab)
  expect tab.is_focused("Title")
}
