import test_tabs { css, open_tab, wait }

with test_tabs

test "the first visit opens on a worked example" {
  tab = open_tab("/")
  expect tab.texts(css(".verdict > *")) == [
    "Sunday’s anthem · Written in G major",
    "Sing it in E♭ major",
    "That’s down 4 semitones, and the best of 5 comfortable keys. In G major, Tenor goes 2 semitones too high.",
  ]
}

test "nothing runs off the screen, even an octave up" {
  width = each(360, 768, 1100)
  tab = open_tab("/")
  tab.resize(width, 800)
  tab.click("G major, up 12 semitones")
  wait(1s)
  expect not tab.overflows_horizontally(css("html"))
  label = tab.bounding_box(css(".lane.voice-0 .above"))
  chart = tab.bounding_box(css(".chart"))

  // The chart lets 11 pixels hang over its edge.
  expect label.x + label.width <= chart.x + chart.width + 11.0
}

test "the example says that it is one, and offers a fresh start" {
  tab = open_tab("/")
  tab.click("enter your own choir")
  expect tab.texts(css(".verdict h2")) == ["Keep it in C major"]
  expect not tab.is_visible("enter your own choir")
}
