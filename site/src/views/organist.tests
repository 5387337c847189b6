// Keeping to keys that the organist can play, wherever that shows on the page.
import test_tabs { BrowserTab, css, open_tab }
import ./helpers { allow, open_piece, organist, summary, with_hymn }

with test_tabs

test "the setting is one step for Undo, outlasts a reload, and goes with a fresh start" {
  tab = open_tab("/")
  expect tab.value(organist) == "any_key"
  allow(tab, 2)
  tab.click("Undo")
  expect tab.value(organist) == "any_key" and tab.is_disabled("Undo")
  tab.click("Redo")
  tab.reload()
  expect tab.value(organist) == "up_to_2"
  tab.click("Start over")
  tab.click(each("With my own choir", "With the example"))
  tab.click("Today’s singers")
  expect tab.value(organist) == "any_key"
  tab.click("Undo")
  expect tab.value(organist) == "up_to_2"
}

test "two tabs keep both the setting and a tick, whether or not the second heard of the first" {
  one = open_tab("/")
  other = open_tab("/", browser: "other")
  allow(one, 3)
  other.store(:local, "plan", one.stored(:local, "plan"), is_heard: each(true, false))
  other.click("Ben is here")
  expect other.value(organist) == "up_to_3" and not other.is_checked("Ben is here")
}

test "a service that was saved before there was a setting opens with any key, and its picks" {
  low = `{"letter":"c","accidental":0,"octave":4}`
  notes = `{"low":` + low + `,"high":{"letter":"c","accidental":0,"octave":5}}`
  music = `"original_key":{"signature":-1,"mode":"major"},`
    + `"parts":[{"id":1,"name":"Tune","range":`
    + notes
    + `}],"instruments":[],"seats":[[1,1]]`
  saved = `{"pieces":[{"id":1,"title":"Ave",`
    + music
    + `},{"id":2,"title":"Gloria",`
    + music
    + `}],`
    + `"singers":[{"id":1,"name":"Lev","range":`
    + notes
    + `,"is_here":true}],"coverage":"someone"}`
  tab = open_tab("/")
  tab.store(:local, "plan", saved)
  tab.store(:local, "pick", `{"stet_version":2,"shifts":[[2,1]]}`)
  tab.reload()
  expect tab.value(organist) == "any_key"
  expect summary(tab) == [
    "Ave | F major, as written · suggested | Comfortable",
    "Gloria | G♭ major, up 1 · picked | Out of range. Best: F major",
  ]
}
