// New piece changes the page under the pointer, and she may press it twice.
import random
import test_tabs { BrowserTab, css, open_blank_tab, open_tab, wait }
import ./helpers { on_a_phone, saved_service, summary }

with test_tabs

// A point of the window, which stays where it is when the page scrolls.
data Spot { x: F64, y: F64 }

// `across` and `down` go from 0 to 1.
fn on_the_button(tab: BrowserTab, across: F64 = 0.5, down: F64 = 0.5) -> Spot {
  button = tab.bounding_box("New piece")
  Spot { x: button.x + across * button.width, y: button.y + down * button.height }
}

fn press_at(tab: BrowserTab, spot: Spot, by_finger: Bool = false) {
  app = tab.bounding_box(css(".app"))
  if by_finger {
    tab.finger_down(css(".app"), spot.x - app.x, spot.y - app.y)
    tab.finger_up()
  } else {
    tab.point_at(css(".app"), spot.x - app.x, spot.y - app.y)
    tab.pointer_down()
    tab.pointer_up()
  }
}

fn expect_only_more_pieces(tab: BrowserTab) {
  rows = summary(tab)
  expect 2 <= rows.size <= 3 and rows[0].starts_with("Sunday’s anthem |")
  expect rows.all(row => row.contains("suggested"))
}

test "a second click on New piece's spot, a second later, doesn't remove the anthem" {
  set_time_limit(120s)
  tab = open_tab("/")
  tab.resize(each(1280, 1920), 900)
  spot = on_the_button(tab)
  press_at(tab, spot)
  wait(1s)
  press_at(tab, spot)
  expect_only_more_pieces(tab)
}

test "after a double click on New piece, typing goes into the new piece's title" {
  set_time_limit(120s)
  tab = open_tab("/")
  tab.resize(each(390, 1280, 1920), 900)
  tab.double_click("New piece")
  for pressed in ["A", "v", "e", "space", "M"] { tab.press(pressed) }
  expect_only_more_pieces(tab)
  expect tab.texts(css(".open .title")).last() == "Ave M"
}

test "on a phone, a second tap on New piece's spot picks no key for the new piece" {
  set_time_limit(120s)
  tab = on_a_phone(height: each(664, 740, 800, 844))
  spot = on_the_button(tab)
  press_at(tab, spot, by_finger: true)
  wait(500ms)
  press_at(tab, spot, by_finger: true)
  expect_only_more_pieces(tab)
  expect tab.is_focused("Title")
}

// The narrowest window with two columns, in pixels, which app.css and pieces.stet have to agree on.
const two_columns = 66 * 16

type Start = example | damaged | edited | two_pieces

test "in any window, a second press on New piece's spot adds a piece or does nothing" {
  set_time_limit(5m)
  (width, start) = (each(390, 800, two_columns - 1, two_columns, 1100, 1920), Start.all[each(0..4)])
  var rng = random.new(u32(width + Int(start)))
  tab = open_blank_tab()
  tab.store(:local, "plan", if start == :damaged { "[" } else { none })
  tab.resize(width, 600 + rng.below(400))
  tab.visit("/")
  if start == :edited { tab.fire_event("Ben is here", "click") }
  if start == :two_pieces { tab.fire_event("New piece", "click") }
  tab.focus("Start over")
  if rng.below(2) == 0 { tab.scroll_by(css("h1"), 0.0, 40.0) }

  spot = on_the_button(tab, across: 0.05 + 0.9 * rng.float(), down: 0.1 + 0.8 * rng.float())
  by_finger = rng.below(2) == 0
  press_at(tab, spot, by_finger: by_finger)
  once = saved_service(tab)
  picks = tab.stored(:local, "pick")
  wait(if width < two_columns { 1s } else { 1m })
  press_at(tab, spot, by_finger: by_finger)

  var twice = saved_service(tab)
  twice.pieces.truncate(once.pieces.size)
  expect twice == once and tab.stored(:local, "pick") == picks
  expect tab.is_focused("Title") and tab.value("Title") == ""
}

test "the service's buttons fit the narrowest phone" {
  set_time_limit(120s)
  tab = open_tab("/")
  tab.resize(320, 700)
  tab.click("New piece")
  expect not tab.overflows_horizontally(css("html"))
}

type Sequel = wait | typing | another_press

test "on a phone, New piece's spot works again soon, or as soon as she does anything else" {
  set_time_limit(120s)
  tab = open_tab("/")
  tab.resize(390, 800)
  spot = on_the_button(tab)
  press_at(tab, spot)
  match Sequel.all[each(0..3)] {
    :wait => wait(2s)
    :typing => tab.press("A")
    :another_press => tab.click("Lowest note for Alto")
  }

  expect tab.count(css("input:focus")) == 1
  press_at(tab, spot)
  expect tab.count(css("input:focus")) == 0
}
