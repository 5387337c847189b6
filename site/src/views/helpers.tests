import json
import test_tabs { BrowserTab, css, open_blank_tab, open_tab }
import ../rules/helpers as rule_helpers { first_plan, service_of }
import ../rules/plan { Plan }
import ../rules/saved_text { read_service }
import ../rules/service { Service }

// Saves a service of this one piece, as another tab would. A frozen tab doesn't hear of that.
pub fn store_plan(tab: BrowserTab, plan: Plan, is_heard: Bool = true) {
  tab.store(:local, "plan", json.encode(service_of(plan)), is_heard: is_heard)
}

pub fn open_with(plan: Plan) -> BrowserTab {
  tab = open_blank_tab()
  store_plan(tab, plan)
  tab.visit("/")
  tab
}

pub fn saved_service(tab: BrowserTab) -> Service {
  read_service(tab.stored(:local, "plan") else "") else panic("A service is saved.")
}

pub fn saved_plan(tab: BrowserTab) -> Plan { first_plan(saved_service(tab)) }

// The keynotes in the table of comfortable keys, from the top.
pub fn ranking(tab: BrowserTab) -> Text {
  tab.texts(css(".ranked .row-link")).map(text => "{text.split(' ').list()[1]}").join(" ")
}

// The key that the cue sheet is for, and whether she chose it.
pub fn showing(tab: BrowserTab) -> Text {
  name = tab.texts(css(".cue-sheet h2"))[0].replace("Cue sheet for ", "")
  "{name}, {if tab.count(css(".jumps [aria-pressed='true']")) == 0 { "picked" } else { "suggested" }}"
}

// The summary's rows, with a bar between the things that each one says.
pub fn summary(tab: BrowserTab) -> List<Text> {
  List.filled_by(tab.count(css(".summary .open")), i => {
    tab.texts(css(".summary > :nth-child({i + 1}) .open > *")).join(" | ")
  })
}

pub fn open_piece(tab: BrowserTab, title: Str) { tab.click(css(".open .title", text: title)) }

// The example and then a hymn, which is open at its music.
pub fn with_hymn() -> BrowserTab {
  tab = open_tab("/")
  tab.click("New piece")
  tab.type("Title", "Hymn")
  tab.type("Original key", "F major (1 flat)")
  for (part, low, high, first) in [
    ("Soprano", "D4", "D5", "A4"),
    ("Alto", "A3", "A4", "F4"),
    ("Tenor", "F3", "D4", "C4"),
    ("Bass", "F2", "Bb3", "F3"),
  ] {
    tab.type("Lowest note for {part}", low)
    tab.type("Highest note for {part}", high)
    tab.type("Starting note for {part}", first)
  }

  tab.press("enter")
  tab
}

pub const organist = "The organist can play"

// With none, it's any key.
pub fn allow(tab: BrowserTab, most: Int?) {
  tab.click("Today’s singers")
  tab.type(organist, match most {
    none => "any key"
    some(1) => "up to 1 sharp or flat"
    some(count) => "up to {count} sharps or flats"
  })
}
