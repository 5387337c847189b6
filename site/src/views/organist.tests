// Keeping to keys that the organist can play, wherever that shows on the page.
import test_tabs { BrowserTab, css, open_tab }
import ./helpers { alerts, allow, open_piece, organist, ranking, summary, with_hymn }

with test_tabs

fn verdict(tab: BrowserTab) -> List<Text> { tab.texts(css(".verdict :is(h2, .reason)")) }

test "the organist's limit is one step for Undo, outlasts a reload, and goes with a fresh start" {
  tab = open_tab("/")
  expect tab.value(organist) == "any_key"
  allow(tab, 2)
  tab.click("Undo")
  expect tab.value(organist) == "any_key" and tab.is_disabled("Undo")
  expect verdict(tab)[0] == "Sing it in E♭ major"
  tab.click("Redo")
  tab.reload()
  expect tab.value(organist) == "up_to_2" and verdict(tab)[0] == "Sing it in F major"
  tab.click("Start over")
  tab.click(each("With my own choir", "With the example"))
  tab.click("Today’s singers")
  expect tab.value(organist) == "any_key"
  tab.click("Undo")
  expect tab.value(organist) == "up_to_2"
}

test "two tabs keep the organist's limit and a tick, whether or not the second heard of the first" {
  one = open_tab("/")
  other = open_tab("/", browser: "other")
  allow(one, 3)
  other.store(:local, "plan", one.stored(:local, "plan"), is_heard: each(true, false))
  other.click("Ben is here")
  expect other.value(organist) == "up_to_3" and not other.is_checked("Ben is here")
}

test "a pick outlasts the organist's limit, and its row and its cue sheet say that it's hard" {
  set_time_limit(120s)
  tab = with_hymn()
  tab.click("G♭ major, up 1 semitone")
  allow(tab, 4)
  expect summary(tab) == [
    "Sunday’s anthem | E♭ major, down 4 · suggested | Comfortable",
    "Hymn | G♭ major, up 1 · picked | Comfortable | Hard for the organist: 6 flats",
  ]

  expect alerts(tab, also_printed: true) == ["This key is hard for the organist, with 6 flats."]
  expect verdict(tab)[0] == "Keep it in F major"
  tab.click("Undo")
  expect summary(tab)[1] == "Hymn | G♭ major, up 1 · picked | Comfortable"
    and alerts(tab, also_printed: true).is_empty()
  tab.click("Redo")
  tab.click("Best key")
  expect summary(tab)[1] == "Hymn | F major, as written · suggested | Comfortable"
  expect alerts(tab, also_printed: true).is_empty()
}

test "a key that's both hard and out of range is said to be both" {
  set_time_limit(120s)
  tab = open_tab("/")
  allow(tab, 5)
  tab.click("As written")
  tab.click("Down a semitone")
  expect alerts(tab, also_printed: true) == [
    "This key is out of range. Tenor goes 1 semitone too high.",
    "This key is hard for the organist, with 6 sharps.",
  ]
}

test "hard keys leave the ranking, and the verdict says so just when some have" {
  tab = open_tab("/")
  with_any_key = verdict(tab)
  allow(tab, 5)
  expect ranking(tab) == "E♭ E F D D♭" and verdict(tab) == with_any_key
  allow(tab, 4)
  expect ranking(tab) == "E♭ E F D"
  expect verdict(tab)[2]
    == "1 comfortable key was left out for the organist, who can play up to 4 sharps or flats."
  allow(tab, 3)
  expect ranking(tab) == "E♭ F D"
}

test "the keys that aren't hard are numbered from 1, and the first is the one to sing" {
  tab = open_tab("/")
  allow(tab, 2)
  expect tab.texts(css(".ranked .row-link")) == ["1 F major", "2 D major"]
  expect verdict(tab) == [
    "Sing it in F major",
    "That’s down 2 semitones, and the best of 2 comfortable keys that the organist can play. In G major, Tenor goes 2 semitones too high.",
    "3 comfortable keys were left out for the organist, who can play up to 2 sharps or flats.",
  ]

  expect tab.texts(css(".cue strong")) == ["A4", "F4", "C4", "F3", "G major", "Capo 1, E shapes"]
}

test "the organist's limit is for every piece, and an instrument's written key doesn't count" {
  tab = with_hymn()
  expect verdict(tab)[0] == "Sing it in G♭ major"
  allow(tab, 4)
  expect ranking(tab) == "F G E A♭" and verdict(tab)[0] == "Keep it in F major"
  expect tab.texts(css(".ranked tbody tr:nth-child(3) td:nth-child(5)")) == ["F♯ major"]
  hymn = "Hymn | F major, as written · suggested | Comfortable"
  expect summary(tab) == ["Sunday’s anthem | E♭ major, down 4 · suggested | Comfortable", hymn]
  allow(tab, 2)
  expect summary(tab) == ["Sunday’s anthem | F major, down 2 · suggested | Comfortable", hymn]
}

test "the original key is never hard, and a minor key goes by its own signature" {
  tab = with_hymn()
  tab.type("Original key", "D♭ major (5 flats)")
  allow(tab, 2)
  expect ranking(tab) == "D D♭ C"
  for picked in ["As written", "D♭ major, up 12 semitones", "D♭ major, down 12 semitones"] {
    tab.click(picked)
    tab.click("Copy the service")
    said = summary(tab) + tab.texts(css(".cue-sheet")) + [tab.copied() else ""]
    expect not said.join(" ").contains("organist")
  }

  tab.click("The music")
  tab.type("Original key", "D minor (1 flat)")
  allow(tab, 3)
  expect tab.texts(css(".ranked .row-link")) == ["1 D minor", "2 E minor"]
}

test "a row that's out of range names the best key that the organist can play" {
  tab = with_hymn()
  allow(tab, 2)
  open_piece(tab, "Sunday’s anthem")
  tab.click("Show F major, ranked 1")
  tab.click("Ben is here")
  picked = "Sunday’s anthem | F major, down 2 · picked | Out of range."
  expect summary(tab)[0] == "{picked} Best: D major"
  allow(tab, none)
  expect summary(tab)[0] == "{picked} Best: E♭ major"
  allow(tab, 1)
  expect summary(tab)[0] == "{picked} Only hard keys fit"
}

test "when only a hard key fits, it's suggested, and is said to be hard though nobody picked it" {
  set_time_limit(120s)
  tab = open_tab("/")
  tab.type("A note is in reach when", "everyone on the part can sing it")
  tab.click("New piece")
  allow(tab, 2)
  tab.click("As written")
  tab.click("Best hard key")
  expect verdict(tab) == [
    "Only hard keys fit every part",
    "1 comfortable key was left out for the organist, who can play up to 2 sharps or flats.",
    "That’s E♭ major, down 4 semitones, with 3 flats.",
  ]

  expect ranking(tab) == "" and tab.has_text(css(".ranked"), "They’re all hard for the organist.")
  expect summary(tab)[1]
    == "Untitled piece 2 | E♭ major, down 4 · suggested | Comfortable | Hard for the organist: 3 flats"
  expect alerts(tab, also_printed: true) == ["This key is hard for the organist, with 3 flats."]
}
