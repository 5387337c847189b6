import test_tabs { css, open_tab }

with test_tabs

test "the first visit opens on a worked example" {
  tab = open_tab("/")
  expect tab.texts(css(".verdict > *")) == [
    "Sunday’s anthem · Written in G major",
    "Sing it in E♭ major",
    "That’s down 4 semitones, and the best of 5 comfortable keys. In G major, Tenor goes 2 semitones too high.",
  ]
}
