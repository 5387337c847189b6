// What earlier versions of the page saved still has to open. Browsers hold this very text, so it's
// never made from today's types, and the files in old_saves/ are never brought up to date.
import test_tabs { BrowserTab, css, open_blank_tab }
import ./views/helpers { organist, ranking, showing, summary }

with test_tabs

const example_plan: Str = embed "old_saves/example_plan.json"
const lev_plan: Str = embed "old_saves/lev_plan.json"
const two_pieces_service: Str = embed "old_saves/two_pieces_service.json"
const yan_service: Str = embed "old_saves/yan_service.json"
const yan_copy: Str = embed "old_saves/yan_copy.json"

fn open_on(plan: Str?, pick: Str? = none, kept_copy: Str? = none) -> BrowserTab {
  tab = open_blank_tab()
  tab.store(:local, "plan", plan)
  tab.store(:local, "pick", pick)
  tab.store(:local, "cleared", kept_copy)
  tab.visit("/")
  tab
}

test "a plan and a pick that were saved before there were pieces open as they were" {
  // A pick in the example was saved with no plan.
  tab = open_on(each(some(example_plan), none), pick: `{"shift":-2}`)
  expect tab.texts(css(".cue-sheet header :is(h2, p)"))
    == ["Cue sheet for F major", "Sunday’s anthem, down 2 semitones from G major"]
  expect tab.is_visible("enter your own choir")
  tab.click("Tomás is here")
  tab.reload()
  expect tab.texts(css(".showing h2")) == ["F major"] and tab.is_checked("Tomás is here")
}

test "a damaged plan from before there were pieces is reported, and the example stands in" {
  (good, bad) = each((`"octave":5`, `"octave":1`), (`"id":2`, `"id":1`))
  tab = open_on(example_plan.replace(good, bad))
  expect tab.is_visible("What was saved here couldn’t be read, so this is the example.")
  expect ranking(tab) == "E♭ E F D D♭"
}

test "a plan from before there were pieces opens with its pick, and a singer's lone note" {
  tab = open_on(lev_plan, pick: `{"shift":2}`)
  expect tab.texts(css(".verdict h2")) == ["Keep it in C major"]
  expect showing(tab) == "D major, picked" and tab.value("Lowest note for Lev") == "C3"
  expect tab.texts(css(".cue-sheet .alert")) == [
    "This key is out of range. Tune goes 2 semitones too high.",
    "Lev isn’t counted yet, as no range has been given.",
  ]
}

test "a service from before the organist's setting opens with any key, and its picks" {
  tab = open_on(two_pieces_service, pick: `{"stet_version":2,"shifts":[[2,1]]}`)
  expect tab.value(organist) == "any_key"
  expect summary(tab) == [
    "Ave | F major, as written · suggested | Comfortable",
    "Gloria | G♭ major, up 1 · picked | Out of range. Best: F major",
  ]
}

test "a service, its picks and the copy open as the page saved them in January 2027" {
  tab = open_on(yan_service, pick: `{"stet_version":2,"shifts":[[1,1]]}`, kept_copy: yan_copy)
  expect tab.is_checked("Yan is here") and showing(tab) == "D♭ major, picked"
  tab.click("Start over")
  tab.click("Bring back what I had")
  expect summary(tab) == [
    "Sunday’s anthem | F major, down 2 · picked | Comfortable | Warning",
    "Hymn | E♭ major, down 4 · suggested | Comfortable | Warning",
  ]

  expect tab.value(organist) == "up_to_3"
  expect tab.value("Lowest note for Lev") == "C3" and tab.value("Highest note for Lev") == ""
}
