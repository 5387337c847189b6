import test_tabs { css, open_tab, wait }

with test_tabs

test "each bar has its notes in the new key, and the room at each end" {
  tab = open_tab("/")
  expect tab.texts(css(".showing > *")) == ["E♭ major", "down 4 semitones · 3 flats"]
  expect tab.texts(css(".bar b")).join(" ") == "C4 E♭5 G3 A♭4 D3 E♭4 G2 A♭3"
  expect tab.texts(css(".below")) == ["3 spare", "2 spare", "4 spare", "3 spare"]
  expect tab.texts(css(".above")) == ["6 spare", "6 spare", "2 spare", "8 spare"]
  expect tab.texts(css(".stepper .badge")) == ["Comfortable"]
  expect tab.count(css(".bar .missed")) == 0
}

test "as written, only the tenors are out of range" {
  tab = open_tab("/")
  tab.click("As written")
  expect tab.texts(css(".above")) == ["2 spare", "2 spare", "2 too high", "4 spare"]
  expect tab.texts(css(".lane:has(.missed) .name")) == ["Tenor"]
  expect tab.texts(css(".stepper .badge")) == ["Out of range"]
}

test "Up and Down step by a semitone, and stop at an octave" {
  tab = open_tab("/")
  tab.click("Up a semitone")
  expect tab.texts(css(".bar b")).join(" ") == "C♯4 E5 G♯3 A4 D♯3 E4 G♯2 A3"
  for _ in 0..9 { tab.click("Down a semitone") }
  expect tab.texts(css(".showing > *")) == ["G major", "down 12 semitones · 1 sharp"]
  expect tab.is_disabled("Down a semitone")
  tab.click("Best key")
  expect tab.texts(css(".showing h2")) == ["E♭ major"]
}

test "the starting notes are marked on the keys" {
  tab = open_tab("/")
  marked =
    [0, 1, 2, 3].map(i => tab.attribute(css(".keyboard div:has(.voice-{i})"), "data-pitch") else "")
  expect marked == ["67", "63", "58", "51"]
}

test "the bar, the reach and the overhang line up with the keys" {
  tab = open_tab("/")
  tab.click("As written")
  wait(1s)
  bar = tab.bounding_box(css(".lane.voice-2 .bar"))
  reach = tab.bounding_box(css(".lane.voice-2 .reach"))
  missed = tab.bounding_box(css(".bar .missed"))
  low_f_sharp = tab.bounding_box(css("[data-pitch='54']"))
  high_f_sharp = tab.bounding_box(css("[data-pitch='66']"))
  expect (bar.x - low_f_sharp.x).abs() < 1.0
  expect (bar.width - 14.0 * low_f_sharp.width).abs() < 1.0
  expect (reach.x + reach.width - high_f_sharp.x).abs() < 1.0
  expect (missed.x - high_f_sharp.x).abs() < 1.0
}

test "the arrow keys move the bars" {
  tab = open_tab("/")
  tab.press_in("Transposition", "right")
  expect tab.attribute("Transposition", "aria-valuetext") == "E major, down 3 semitones"
  tab.press_in("Transposition", "down")
  expect tab.texts(css(".showing h2")) == ["E♭ major"]
}

test "the singer who is away has a dotted line, over his own range" {
  tab = open_tab("/")
  line = tab.bounding_box(css(".lane.voice-2 .away .voice"))
  above_his_top = tab.bounding_box(css("[data-pitch='70']"))
  expect (line.x + line.width - above_his_top.x).abs() < 1.0
  expect (line.width - 22.0 * above_his_top.width).abs() < 1.0
}
