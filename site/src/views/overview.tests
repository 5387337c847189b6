import test_tabs { css, open_tab }

with test_tabs

test "each part's room is given at every shift from −12 to +12" {
  tab = open_tab("/")
  expect tab.texts(css(".room.voice-0")).join("") == "×××××0123443210××××××××××"
  expect tab.texts(css(".room.voice-1")).join("") == "××××××012343210××××××××××"
  expect tab.texts(css(".room.voice-2")).join("") == "××××0123210××××××××××××××"
  expect tab.texts(css(".room.voice-3")).join("") == "×××××012345543210××××××××"
  expect tab.texts(css(".shift.comfortable b")) == ["D♭", "D", "E♭", "E", "F"]
  expect tab.texts(css(".shift.comfortable small")) == ["−6", "−5", "−4", "−3", "−2"]
}

test "a column says what's wrong with its key, and a click shows it" {
  tab = open_tab("/")
  expect tab.attribute("C major, down 7 semitones", "data-tip") == "Alto goes 1 semitone too low."
  tab.click("C major, down 7 semitones")
  expect tab.texts(css(".below")) == ["0 spare", "1 too low", "1 spare", "0 spare"]
  expect tab.texts(css(".shift[aria-pressed='true'] small")) == ["−7"]
}

test "on a phone, the key that's showing is scrolled into view" {
  tab = test_tabs.open_blank_tab()
  tab.resize(390, 800)
  tab.visit("/")
  tab.click("As written")
  test_tabs.wait(1s)
  column = tab.bounding_box("G major, as written")
  expect 100.0 < column.x < 300.0
}
