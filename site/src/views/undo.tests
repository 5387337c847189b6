// Picks as steps for Undo.
import test_tabs { BrowserTab, css, open_tab }
import ./helpers { open_piece, showing }

with test_tabs

fn drag_by(tab: BrowserTab, stops: [F64]) {
  semitone = tab.bounding_box(css("[data-pitch='54']")).width
  tab.point_at("Transposition", 200.0, 20.0)
  tab.pointer_down()
  for stop in stops { tab.point_at("Transposition", 200.0 + stop * semitone, 20.0) }
}

test "Undo after a wrong pick takes back the pick, and leaves the roll" {
  tab = open_tab("/")
  tab.click("Idris is here")
  tab.click("A major, up 2 semitones")
  tab.click("Undo")
  expect showing(tab) == "E♭ major, suggested" and not tab.is_checked("Idris is here")
  tab.click("Redo")
  expect showing(tab) == "A major, picked"
  for _ in 0..2 { tab.click("Best key") }
  tab.click("Undo")
  expect showing(tab) == "A major, picked"
  for _ in 0..2 { tab.click("Undo") }
  expect tab.is_checked("Idris is here") and tab.is_disabled("Undo")
}

test "a whole drag is one step, and one that ends where the pick was is none" {
  tab = open_tab("/")
  drag_by(tab, [1.0, 2.0, 3.0, 4.0])
  tab.pointer_up()
  expect showing(tab) == "G major, picked"
  drag_by(tab, [3.0, 0.0])
  tab.pointer_up()
  tab.click("Undo")
  expect showing(tab) == "E♭ major, suggested" and tab.is_disabled("Undo")
}

test "Undo in the middle of a drag takes back just the drag" {
  tab = open_tab("/")
  tab.click("Idris is here")
  drag_by(tab, [4.0])
  tab.press("ctrl+z")
  tab.point_at("Transposition", 400.0, 20.0)
  tab.pointer_up()
  expect showing(tab) == "E♭ major, suggested" and not tab.is_checked("Idris is here")
}

test "Undo opens the piece whose pick it changes, and stops at another tab's pick" {
  tab = open_tab("/")
  tab.click("New piece")
  tab.type("Title", "Hymn")
  tab.click("F major, down 2 semitones")
  open_piece(tab, "Sunday’s anthem")
  tab.click("Undo")
  expect tab.value("Title") == "Hymn" and showing(tab) == "E♭ major, suggested"
  open_piece(tab, "Sunday’s anthem")
  tab.click("Redo")
  expect tab.value("Title") == "Hymn" and showing(tab) == "F major, picked"

  other = open_tab("/")
  open_piece(other, "Hymn")
  other.click("D major, down 5 semitones")
  expect tab.is_disabled("Undo")
  for _ in 0..4 { tab.press("ctrl+z") }
  expect tab.value("Title") == "Hymn" and showing(tab) == "D major, picked"
}
