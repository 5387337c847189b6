import test_tabs { css, open_tab, wait }
import ./helpers { ranking }

with test_tabs

const not_a_note = "Give a note on the piano with its octave, such as C4, F#3 or Bb2."

test "a note counts as soon as it's typed, and is tidied when its field is left" {
  tab = open_tab("/")
  tab.type("Highest note for Ben", "f#4")
  expect ranking(tab) == "E♭ E F F♯ D D♭"
  expect tab.value("Highest note for Ben") == "f#4"
  tab.press("tab")
  expect tab.value("Highest note for Ben") == "F♯4"
}

test "a half-typed note changes nothing, and is only a mistake once it's left" {
  tab = open_tab("/")
  tab.type("Highest note for Ben", "A")
  expect tab.count(css(".mistake")) == 0
  tab.press("tab")
  expect tab.texts(css(".mistake")) == ["{not_a_note} Still using C3 to F4."]
  expect tab.attribute("Highest note for Ben", "aria-invalid") == "true"
  expect ranking(tab) == "E♭ E F D D♭"
  tab.click("Ben is here")
  expect tab.value("Highest note for Ben") == "A"
  tab.press_in("Highest note for Ben", "escape")
  expect tab.value("Highest note for Ben") == "F4" and tab.count(css(".mistake")) == 0
}

test "a range can be upside down on its way to being right" {
  tab = open_tab("/")
  tab.type("Lowest note for Idris", "F4")
  tab.press("enter")
  expect tab.texts(css(".mistake"))
    == ["The highest note, E♭4, is below the lowest, F4. Still using B♭2 to E♭4."]
  tab.type("Highest note for Idris", "C5")
  expect tab.count(css(".mistake")) == 0
  expect tab.texts(css(".verdict h2")) == ["Sing it in F major"]
}

test "a mistake that begins with a good note changes nothing" {
  tab = open_tab("/")
  tab.type("Highest note for Ben", "F54")
  expect ranking(tab) == "E♭ E F D D♭"
  tab.press(each("tab", "enter"))
  expect tab.texts(css(".mistake")) == ["{not_a_note} Still using C3 to F4."]
  expect tab.value("Highest note for Ben") == "F54" and tab.is_disabled("Undo")
  tab.reload()
  expect tab.value("Highest note for Ben") == "F4"
  expect ranking(tab) == "E♭ E F D D♭"
}

test "a starting note that's erased on the way to a mistake stays on the cue sheet" {
  tab = open_tab("/")
  tab.click("The music")
  tab.type("Starting note for Tenor", "")
  tab.type("Starting note for Tenor", "D5")
  tab.press("tab")
  expect tab.texts(css(".mistake"))
    == ["The starting note, D5, is outside F♯3 to G4. Still using F♯3 to G4."]
  expect tab.texts(css(".start strong")) == ["G4", "E♭4", "B♭3", "E♭3"]
}

test "a mistake goes back only as far as the last field that was left" {
  tab = open_tab("/")
  tab.type("Lowest note for Ben", "D3")
  tab.type("Highest note for Ben", "F54")
  tab.press("enter")
  expect tab.has_text(css(".mistake"), "Still using D3 to F4.")
  tab.click("Undo")
  expect tab.value("Lowest note for Ben") == "C3" and tab.value("Highest note for Ben") == "F4"
  expect tab.is_disabled("Undo") and tab.count(css(".mistake")) == 0
}

test "a mistake leaves Redo as it was" {
  tab = open_tab("/")
  tab.click("Tomás is here")
  tab.click("Undo")
  tab.type("Highest note for Ben", "F54")
  tab.press("enter")
  tab.click("Redo")
  expect tab.is_checked("Tomás is here")
}

test "a part's mistake is still shown among the singers, until it's mended" {
  tab = open_tab("/")
  tab.click("enter your own choir")
  tab.type("Highest note for Tenor", "Bb")
  tab.click("Today’s singers")
  expect tab.texts(css(".mistake"))
    == ["Check Tenor under “The music”. {not_a_note} Still using E3 to E4."]
  tab.click("The music")
  expect tab.value("Highest note for Tenor") == "Bb"
  expect tab.texts(css(".mistake")) == ["{not_a_note} Still using E3 to E4."]
  tab.type("Highest note for Tenor", "Bb4")
  tab.click("Today’s singers")
  expect tab.texts(css(".mistake, .verdict h2")) == ["No key fits every part"]
}

test "a singer's mistake goes with him to another part, and is still shown beside the music" {
  tab = open_tab("/")
  tab.type("Highest note for Ben", "A")
  tab.press("enter")
  tab.click("More for Ben")
  tab.click("Move to Bass")
  expect tab.texts(css(".roll.voice-3 .mistake")) == ["{not_a_note} Still using C3 to F4."]
  tab.click("The music")
  expect tab.texts(css(".mistake"))
    == ["Check Ben under “Today’s singers”. {not_a_note} Still using C3 to F4."]
}

test "a mistake isn't handed on to a new row with the same id" {
  tab = open_tab("/")
  tab.click("The music")
  tab.click("Add a part")
  tab.type("Highest note for Unnamed part", "A")
  tab.press("enter")
  tab.click("Remove Unnamed part")
  tab.click("Add a part")
  expect tab.value("Highest note for Unnamed part") == "C5" and tab.count(css(".mistake")) == 0
}

test "a mistake never puts back the notes that another tab has replaced" {
  one = open_tab("/")
  other = open_tab("/")
  one.type("Highest note for Ben", "A")
  other.type("Highest note for Ben", "G4")
  one.type("Highest note for Ben", "F54")
  one.press("enter")
  expect one.texts(css(".mistake")) == ["{not_a_note} Still using C3 to G4."]
  expect other.value("Highest note for Ben") == "G4"
}

test "a mistake is shown even if its field goes while it has the focus" {
  tab = open_tab("/")
  tab.type("Highest note for Ben", "F54")

  // This leaves the focus where it is, as a tap can on a phone.
  tab.fire_event("The music", "click")
  expect tab.texts(css(".mistake"))
    == ["Check Ben under “Today’s singers”. {not_a_note} Still using C3 to F4."]
}

test "a note that's never been good saves nothing, even over a plan that couldn't be read" {
  tab = open_tab("/")
  tab.store(:local, "plan", "[")
  tab.type("Highest note for Ben", "Bb")
  tab.press("enter")
  expect tab.stored(:local, "plan") == "["
}

test "a singer can be ticked off straight after a mistake in the row above" {
  tab = open_tab("/")
  tab.type("Highest note for Ben", "A")
  if each(false, true) { tab.tap("Idris is here") } else { tab.click("Idris is here") }
  expect not tab.is_checked("Idris is here") and tab.count(css(".mistake")) == 1
}

test "no control moves while it's being pressed, whichever field that leaves" {
  set_time_limit(120s)
  (topic, field) = each(
    ("The music", "Title"),
    ("The music", "Starting note for Alto"),
    ("Today’s singers", "Name of June"),
    ("Today’s singers", "Lowest note for June"),
  )

  tab = open_tab("/")
  tab.resize(each(390, 1280), 800)
  tab.click(topic)
  tab.type(field, "Q")
  tab.hover("Copy")
  controls = css(".inputs :is(input, select, button), .results button")
  before = tab.bounding_boxes(controls).map(box => box.y)
  tab.pointer_down()
  wait(300ms)
  for i, box in tab.bounding_boxes(controls) { expect (box.y - before[i]).abs() < 2.0 }
  tab.pointer_up()
  expect tab.copied() is not none
  expect tab.count(css(".mistake")) == if field.contains("note") { 1 } else { 0 }
}

test "a mistake is shown even if the press that left its field never ends" {
  tab = open_tab("/")
  tab.type("Highest note for Ben", "A")
  tab.hover("Idris is here")
  tab.pointer_down()
  wait(2s)
  expect tab.count(css(".mistake")) == 1
}
