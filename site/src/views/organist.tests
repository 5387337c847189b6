// Keeping to keys that the organist can play, wherever that shows on the page.
import test_tabs { BrowserTab, css, open_tab }
import ./helpers { allow, open_piece, organist, summary, with_hymn }

with test_tabs

test "the setting is one step for Undo, outlasts a reload, and goes with a fresh start" {
  tab = open_tab("/")
  expect tab.value(organist) == "any_key"
  allow(tab, 2)
  tab.click("Undo")
  expect tab.value(organist) == "any_key" and tab.is_disabled("Undo")
  tab.click("Redo")
  tab.reload()
  expect tab.value(organist) == "up_to_2"
  tab.click("Start over")
  tab.click(each("With my own choir", "With the example"))
  tab.click("Today’s singers")
  expect tab.value(organist) == "any_key"
  tab.click("Undo")
  expect tab.value(organist) == "up_to_2"
}

test "two tabs keep both the setting and a tick, whether or not the second heard of the first" {
  one = open_tab("/")
  other = open_tab("/", browser: "other")
  allow(one, 3)
  other.store(:local, "plan", one.stored(:local, "plan"), is_heard: each(true, false))
  other.click("Ben is here")
  expect other.value(organist) == "up_to_3" and not other.is_checked("Ben is here")
}

test "a service that was saved before there was a setting opens with any key, and its picks" {
  low = `{"letter":"c","accidental":0,"octave":4}`
  notes = `{"low":` + low + `,"high":{"letter":"c","accidental":0,"octave":5}}`
  music = `"original_key":{"signature":-1,"mode":"major"},`
    + `"parts":[{"id":1,"name":"Tune","range":`
    + notes
    + `}],"instruments":[],"seats":[[1,1]]`
  saved = `{"pieces":[{"id":1,"title":"Ave",`
    + music
    + `},{"id":2,"title":"Gloria",`
    + music
    + `}],`
    + `"singers":[{"id":1,"name":"Lev","range":`
    + notes
    + `,"is_here":true}],"coverage":"someone"}`
  tab = open_tab("/")
  tab.store(:local, "plan", saved)
  tab.store(:local, "pick", `{"stet_version":2,"shifts":[[2,1]]}`)
  tab.reload()
  expect tab.value(organist) == "any_key"
  expect summary(tab) == [
    "Ave | F major, as written · suggested | Comfortable",
    "Gloria | G♭ major, up 1 · picked | Out of range. Best: F major",
  ]
}

// The alerts on the open piece's cue sheet, which have to be printed and copied too.
fn alerts(tab: BrowserTab) -> List<Text> {
  shown = tab.texts(css(".cue-sheet .alert"))
  tab.click("Copy")
  expect (tab.copied() else "").lines().filter(it => it.ends_with(".")).map(it => "{it}") == shown
  tab.set_printing(true)
  expect tab.texts(css(".alert")) == shown
  tab.set_printing(false)
  shown
}

test "a pick outlasts the setting, and its row and its cue sheet say that it's hard" {
  set_time_limit(120s)
  tab = with_hymn()
  tab.click("G♭ major, up 1 semitone")
  allow(tab, 4)
  expect summary(tab) == [
    "Sunday’s anthem | E♭ major, down 4 · suggested | Comfortable",
    "Hymn | G♭ major, up 1 · picked | Comfortable | Hard for the organist: 6 flats",
  ]

  expect alerts(tab) == ["This key is hard for the organist, with 6 flats."]
  tab.click("Undo")
  expect summary(tab)[1] == "Hymn | G♭ major, up 1 · picked | Comfortable"
    and alerts(tab).is_empty()
}

test "a key that's both hard and out of range is said to be both" {
  set_time_limit(120s)
  tab = open_tab("/")
  allow(tab, 5)
  tab.click("As written")
  tab.click("Down a semitone")
  expect alerts(tab) == [
    "This key is out of range. Tenor goes 1 semitone too high.",
    "This key is hard for the organist, with 6 sharps.",
  ]
}
