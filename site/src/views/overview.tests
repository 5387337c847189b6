import test_tabs { css, open_tab }
import ./helpers { allow, on_a_phone }

with test_tabs

test "each part's room is given at every shift from −12 to +12" {
  tab = open_tab("/")
  expect tab.texts(css(".room.voice-0")).join("") == "×××××0123443210××××××××××"
  expect tab.texts(css(".room.voice-1")).join("") == "××××××012343210××××××××××"
  expect tab.texts(css(".room.voice-2")).join("") == "××××0123210××××××××××××××"
  expect tab.texts(css(".room.voice-3")).join("") == "×××××012345543210××××××××"
  expect tab.texts(css(".shift.comfortable b")) == ["D♭", "D", "E♭", "E", "F"]
  expect tab.texts(css(".shift.comfortable small")) == ["−6", "−5", "−4", "−3", "−2"]
}

test "a column of the overview says what's wrong with its key, and a click shows it" {
  tab = open_tab("/")
  expect tab.attribute("C major, down 7 semitones", "data-tip") == "Alto goes 1 semitone too low."
  tab.click("C major, down 7 semitones")
  expect tab.texts(css(".below")) == ["0 spare", "1 too low", "1 spare", "0 spare"]
  expect tab.texts(css(".shift[aria-pressed='true'] small")) == ["−7"]
}

test "hard keys are marked in words, and those that fit are still shown as comfortable" {
  tab = open_tab("/")
  expect tab.count(css(".shift .hard")) == 0
  allow(tab, 4)
  expect tab.count(css(".shift")) == 25
  expect tab.texts(css(".shift:has(.hard) :is(b, small, .hard)")).join(" ")
    == "B −8 hard D♭ −6 hard F♯ −1 hard B +4 hard D♭ +6 hard F♯ +11 hard"
  expect tab.texts(css(".shift.comfortable b")) == ["D♭", "D", "E♭", "E", "F"]
  tab.click("D♭ major, down 6 semitones, hard for the organist")
  expect tab.texts(css(".showing h2, .stepper .badge")) == ["D♭ major", "Comfortable"]
}

test "on a phone, the key that's showing is scrolled into view" {
  tab = on_a_phone(height: 800)
  tab.click("As written")
  test_tabs.wait(1s)
  column = tab.bounding_box("G major, as written")
  expect 100.0 < column.x < 300.0
}
