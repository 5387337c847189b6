import json
import test_tabs { BrowserTab, css, open_blank_tab, open_tab }
import ../rules/helpers as rule_helpers { first_plan, service_of }
import ../rules/plan { Plan }
import ../rules/saved_text { read_service }
import ../rules/service { Service }

// Saves a service of this one piece, as another tab would. A frozen tab doesn't hear of that.
pub fn store_plan(tab: BrowserTab, plan: Plan, is_heard: Bool = true) {
  tab.store(:local, "plan", json.encode(service_of(plan)), is_heard: is_heard)
}

pub fn open_with(plan: Plan) -> BrowserTab {
  tab = open_blank_tab()
  store_plan(tab, plan)
  tab.visit("/")
  tab
}

pub fn on_a_phone(height: Int = 900) -> BrowserTab {
  tab = open_blank_tab()
  tab.add_touch_screen()
  tab.resize(390, height)
  tab.visit("/")
  tab
}

pub fn saved_service(tab: BrowserTab) -> Service {
  read_service(tab.stored(:local, "plan") else "") else panic("A service is saved.")
}

pub fn saved_plan(tab: BrowserTab) -> Plan { first_plan(saved_service(tab)) }

// The keynotes in the table of comfortable keys, from the top.
pub fn ranking(tab: BrowserTab) -> Text {
  tab.texts(css(".ranked .row-link")).map(text => "{text.split(' ').list()[1]}").join(" ")
}

// The key that the cue sheet is for, and whether she chose it.
pub fn showing(tab: BrowserTab) -> Text {
  name = tab.texts(css(".cue-sheet h2"))[0].replace("Cue sheet for ", "")
  "{name}, {if tab.count(css(".jumps [aria-pressed='true']")) == 0 { "picked" } else { "suggested" }}"
}

// The summary's rows, with a bar between the things that each one says.
pub fn summary(tab: BrowserTab) -> List<Text> {
  List.filled_by(tab.count(css(".summary .open")), i => {
    tab.texts(css(".summary > :nth-child({i + 1}) .open > *")).join(" | ")
  })
}

pub fn open_piece(tab: BrowserTab, title: Str) { tab.click(css(".open .title", text: title)) }

pub fn open_title(tab: BrowserTab) -> Text { tab.texts(css(".piece"))[0].cut_text(" · ").0 }

// A cue sheet's alerts are the sentences under its heading and its key.
pub fn alerts_in(copied_sheet: Str) -> List<Text> {
  copied_sheet.lines()[2..].filter(line => line.ends_with(".")).map(line => "{line}")
}

// The alerts on the open piece's cue sheet. The copied text has to have them all, and the verdict
// those that aren't about the key. Copy goes first, since it leaves any field that's being typed
// in.
pub fn alerts(tab: BrowserTab, also_printed: Bool = false) -> List<Text> {
  tab.click("Copy")
  shown = tab.texts(css(".cue-sheet .alert"))
  expect alerts_in(tab.copied() else "") == shown
  expect tab.texts(css(".verdict .warning")) == tab.texts(css(".cue-sheet .warning:not(.hard)"))
  if also_printed {
    tab.set_printing(true)
    expect tab.texts(css(".alert")) == shown
    tab.set_printing(false)
  }

  shown
}

// Names a new singer, and leaves the focus in their lowest note.
pub fn add_named_singer(tab: BrowserTab, name: Str, part: Str = "Tenor") {
  tab.click("Add a singer to {part}")
  tab.type("Name of Unnamed singer", name)
  tab.press("tab")
}

pub fn type_parts(tab: BrowserTab, rows: [(Str, Str, Str, Str)]) {
  for (part, low, high, first) in rows {
    tab.type("Lowest note for {part}", low)
    tab.type("Highest note for {part}", high)
    tab.type("Starting note for {part}", first)
  }

  tab.press("enter")
}

// The example and then a hymn, which is open at its music.
pub fn with_hymn() -> BrowserTab {
  tab = open_tab("/")
  tab.click("New piece")
  tab.type("Title", "Hymn")
  tab.type("Original key", "F major (1 flat)")
  type_parts(tab, [
    ("Soprano", "D4", "D5", "A4"),
    ("Alto", "A3", "A4", "F4"),
    ("Tenor", "F3", "D4", "C4"),
    ("Bass", "F2", "Bb3", "F3"),
  ])

  tab
}

pub const organist = "The organist can play"

// With none, it's any key.
pub fn allow(tab: BrowserTab, most: Int?) {
  tab.click("Today’s singers")
  tab.type(organist, match most {
    none => "any key"
    some(1) => "up to 1 sharp or flat"
    some(count) => "up to {count} sharps or flats"
  })
}

pub fn titles(tab: BrowserTab) -> Text { tab.texts(css(".open .title")).join(", ") }

pub fn move_up(tab: BrowserTab, title: Str) {
  tab.press_in("Move {title}", "space")
  tab.press("up")
  tab.press("space")
}
