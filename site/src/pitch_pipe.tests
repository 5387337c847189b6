import test_tabs { css, open_tab, wait }

shared type Listener { heard: List<Text> = [] }

Listener is Speaker {
  fn play(edit self, hertz: F64, _seconds: F64) { @heard.push(hertz.to_fixed(0)) }
}

test "the notes are given from the bass up, and then as a chord"
    with test_tabs, Speaker = Listener {} {
  tab = open_tab("/")
  tab.click("Give the notes")
  expect tab.attribute(css(".keyboard .sounding"), "data-pitch") == "51"
  wait(3s)
  expect tab.count(css(".start.sounding")) == 4
  wait(3s)
  expect tab.count(css(".sounding")) == 0
  expect Speaker.heard.join(" ") == "156 233 311 392 156 233 311 392"
}

test "changing the key stops the old key's notes" with test_tabs, Speaker = Listener {} {
  tab = open_tab("/")
  tab.click("Give the notes")
  wait(1s)
  tab.click("As written")
  wait(5s)
  expect Speaker.heard == ["156", "233"] and tab.count(css(".sounding")) == 0
}

test "a part's note, or any key of the keyboard, can be heard alone"
    with test_tabs, Speaker = Listener {} {
  tab = open_tab("/")
  tab.click("Hear Tenor’s note")
  tab.click(css("[data-pitch='70']"))
  wait(5s)
  expect Speaker.heard == ["233", "466"]
}

test "the piano can be played without a mouse" with test_tabs, Speaker = Listener {} {
  tab = open_tab("/")
  tab.press_in("Transposition", "tab")
  for pressed in ["right", "right", "enter", "left", "space"] { tab.press(pressed) }
  expect Speaker.heard == ["294", "277"]
  expect tab.attribute(css(".keyboard .chosen"), "data-pitch") == "61"
  expect tab.texts(css(".showing h2")) == ["E♭ major"]
}

test "the arrow keys reach every piano key that a click does, and stop at the ends"
    with test_tabs, Speaker = Listener {} {
  set_time_limit(120s)
  tab = open_tab("/")
  count = tab.count(css("[data-pitch]"))
  for nth in 1..=count {
    tab.fire_event(css("[data-pitch]:nth-child({nth})"), "click")
  }

  clicked = copy Speaker.heard

  tab.press_in("Transposition", "tab")
  for _ in 0..count { tab.press("left") }
  for _ in 0..=count {
    tab.press("enter")
    tab.press("right")
  }

  expect Speaker.heard[count..] == clicked + [clicked[count - 1]]
}

test "the browser's own sound plays through" with test_tabs {
  tab = open_tab("/")
  tab.click("Give the notes")
  wait(3s)
  expect tab.count(css(".keyboard .sounding")) == 4
}
