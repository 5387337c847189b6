// What earlier versions of the page saved still has to open. Browsers hold this very text, so it's
// never made from today's types, and the files in old_saves/ are never brought up to date.
import test_tabs { BrowserTab, css, open_blank_tab }
import ./views/helpers { organist, showing, summary }

with test_tabs

const lev_plan: Str = embed "old_saves/lev_plan.json"
const yan_service: Str = embed "old_saves/yan_service.json"
const yan_copy: Str = embed "old_saves/yan_copy.json"

fn open_on(plan: Str?, pick: Str? = none, kept_copy: Str? = none) -> BrowserTab {
  tab = open_blank_tab()
  tab.store(:local, "plan", plan)
  tab.store(:local, "pick", pick)
  tab.store(:local, "cleared", kept_copy)
  tab.visit("/")
  tab
}

test "a plan from before there were pieces opens with its pick, and a singer's lone note" {
  tab = open_on(lev_plan, pick: `{"shift":2}`)
  expect tab.texts(css(".verdict h2")) == ["Keep it in C major"]
  expect showing(tab) == "D major, picked" and tab.value("Lowest note for Lev") == "C3"
  expect tab.texts(css(".cue-sheet .alert")) == [
    "This key is out of range. Tune goes 2 semitones too high.",
    "Lev isn’t counted yet, as no range has been given.",
  ]
}

test "a service, its picks and the copy open as the page saved them in January 2027" {
  tab = open_on(yan_service, pick: `{"stet_version":2,"shifts":[[1,1]]}`, kept_copy: yan_copy)
  expect tab.is_checked("Yan is here") and showing(tab) == "D♭ major, picked"
  tab.click("Start over")
  tab.click("Bring back what I had")
  expect summary(tab) == [
    "Sunday’s anthem | F major, down 2 · picked | Comfortable | Warning",
    "Hymn | E♭ major, down 4 · suggested | Comfortable | Warning",
  ]

  expect tab.value(organist) == "up_to_3"
  expect tab.value("Lowest note for Lev") == "C3" and tab.value("Highest note for Lev") == ""
}
