import json
import random
import test_tabs { BrowserTab, css, open_tab, role }
import ./rules/example { example_service }
import ./rules/helpers as rule_helpers { sunday }
import ./rules/plan { Plan, range }
import ./views/helpers { open_with, ranking, saved_plan, store_plan }

with test_tabs

test "the plan and the picked key outlast a reload" {
  tab = open_tab("/")
  tab.type("Highest note for Ben", "Gb4")
  tab.click("D major, down 5 semitones")
  tab.reload()
  expect tab.value("Highest note for Ben") == "G♭4"
  expect tab.texts(css(".verdict h2, .showing h2")) == ["Sing it in E♭ major", "D major"]
  expect ranking(tab) == "E♭ E F F♯ D D♭"
}

test "Undo and Redo take the fields and the answer with them" {
  tab = open_tab("/")
  tab.type("Highest note for Ben", "f4")
  expect tab.is_disabled("Undo")
  tab.type("Highest note for Ben", "A4")
  tab.click("Undo")
  expect tab.value("Highest note for Ben") == "F4" and tab.is_disabled("Undo")
  expect ranking(tab) == "E♭ E F D D♭"
  tab.click("Redo")
  expect tab.value("Highest note for Ben") == "A4" and tab.is_disabled("Redo")
}

test "Undo and Redo have their usual keys" {
  tab = open_tab("/")
  tab.click("Ben is here")
  tab.press("ctrl+z")
  expect tab.is_checked("Ben is here")
  tab.press("ctrl+shift+z")
  expect not tab.is_checked("Ben is here")
}

test "a removed part comes back with its singers" {
  tab = open_tab("/")
  tab.click("The music")
  tab.click("Remove Tenor")
  tab.click("Undo")
  tab.click("Today’s singers")
  expect tab.is_checked("Ben is here") and not tab.is_checked("Tomás is here")
  expect tab.texts(css(".roll.voice-2 header")) == ["Tenor 2 of 3 here Add"]
}

test "two tabs keep each other's changes, and neither can undo the other's" {
  one = open_tab("/")
  other = open_tab("/")
  one.click("Ben is here")
  other.type("Highest note for Ben", "G4")
  expect one.value("Highest note for Ben") == "G4" and not one.is_checked("Ben is here")
  expect one.is_disabled("Undo")
}

test "a damaged service is reported, and the example stands in" {
  tab = open_tab("/")
  good = json.encode(example_service)
  damaged = each("[", good.replace(`"octave":5`, `"octave":1`), good.replace(`"id":2`, `"id":1`))
  tab.store(:local, "plan", damaged)
  tab.reload()
  expect tab.is_visible("What was saved here couldn’t be read, so this is the example.")
  expect ranking(tab) == "E♭ E F D D♭"
}

test "Undo spares another tab's change, even one that this tab was slow to hear of" {
  tab = open_tab("/")
  store_plan(tab, Plan { ..sunday, title: "Ave" }, is_heard: false)
  tab.click("Ben is here")
  tab.press("ctrl+z")
  tab.reload()
  expect tab.texts(css(".piece")) == ["Ave · Written in G major"]
}

test "a title is kept if the page goes while it's being typed" {
  tab = open_tab("/")
  tab.click("The music")
  tab.type("Title", "Ave verum")
  tab.reload()
  expect tab.texts(css(".piece")) == ["Ave verum · Written in G major"]
}

test "a name is kept if its field goes while it has the focus" {
  tab = open_tab("/")
  tab.type("Name of Ben", "Benedict")

  // This leaves the focus where it is, as a tap can on a phone.
  tab.fire_event("The music", "click")
  tab.click("Today’s singers")
  expect tab.value(css("#singer-6")) == "Benedict"
}

// The screen gives a field as <Title: "Ave verum">.
fn fields_on(tab: BrowserTab) -> List<Text> {
  tab.screen().split('<').list()[1..].map(rest => "{rest.cut(':').0}")
}

fn sample_for(field: Str) -> Text {
  match field.cut(' ').0 {
    "Lowest" => "A1"
    "Highest" => "C7"
    "Starting" => "C4"
    else => "Ave {field.cut_last(' ').1 else "verum"}"
  }
}

test "every text field is saved as it's typed in, and its typing is one step of Undo" {
  set_time_limit(120s)
  tab = open_tab("/")
  topic = each("The music", "Today’s singers")
  tab.click(topic)
  other = open_tab("/")
  other.click(topic)

  // A name is in its row's other labels, so the names go last.
  var typed_in = 0
  for field in fields_on(tab).sorted_by(it => it.starts_with("Name")) {
    tab.focus(field)
    if tab.count(css(".inputs input:focus")) == 0 { continue }
    other.focus(field)
    tab.type(field, sample_for(field))
    expect other.value(css("input:focus")) == sample_for(field)
    typed_in += 1
  }

  expect typed_in >= 17
  for _ in 0..typed_in { tab.click("Undo") }
  expect tab.is_disabled("Undo") and tab.stored(:local, "plan") == json.encode(example_service)
}

test "ticking a singer keeps the range that another tab gave him, even if this one hasn't heard" {
  tab = open_tab("/")
  var newer = copy sunday
  newer.seats[4].singer.range = range("C3", "E4")
  store_plan(tab, newer, is_heard: false)
  tab.click("Tomás is here")
  expect tab.value("Highest note for Tomás") == "E4"
  expect ranking(tab) == "E♭ E F D D♭"
}

type RowEdit = tick | move | singer_name | singer_notes | part_name | part_notes

// A singer's edit saves only once, since his row may then turn out to be in another section.
fn make_in(tab: BrowserTab, row_edit: RowEdit) {
  tab.click(if row_edit is :part_name | :part_notes { "The music" } else { "Today’s singers" })
  match row_edit {
    :tick => tab.click(css("input:has(+ #singer-6)"))
    :move => {
      tab.click(css(".singer:has(#singer-6) .more"))
      tab.click(role(:menuitem, "Move to Bass"))
    }
    :singer_name => tab.type(css("#singer-6"), "B")
    :singer_notes => tab.type(css("#singer-6 + input"), "A2")
    :part_name => tab.type(css("#part-3"), "T1")
    :part_notes => tab.type(css("#part-3 + input"), "G3")
  }
}

test "any two edits of a row give the same plan, whether or not the second tab heard of the first" {
  set_time_limit(120s)
  first = RowEdit.all[each(0..6)]
  second = RowEdit.all.filter(it => it != first)[each(0..5)]
  awake = open_tab("/")
  frozen = open_tab("/", browser: "frozen")
  make_in(awake, first)
  frozen.store(:local, "plan", awake.stored(:local, "plan"), is_heard: false)
  make_in(awake, second)
  make_in(frozen, second)
  expect frozen.stored(:local, "plan") == awake.stored(:local, "plan")
}

test "Undo spares another tab's change that came after this tab's, and hasn't been heard of" {
  tab = open_tab("/")
  tab.click("Ben is here")
  store_plan(tab, Plan { ..sunday, title: "Ave" }, is_heard: false)
  tab.click("Undo")
  expect tab.texts(css(".piece")) == ["Ave · Written in G major"] and tab.is_disabled("Undo")
}

test "a mistake in another tab leaves this one's Undo, though it passed through a good note" {
  one = open_tab("/")
  other = open_tab("/")
  one.click("The music")
  one.click("Remove Alto")
  other.type("Highest note for Ben", "F5")
  expect one.is_disabled("Undo")
  other.press("4")
  expect one.is_enabled("Undo")
  one.click("Undo")
  expect other.value("Highest note for Ruth") == "C5"
}

// A plain model of one tab's history: the plans that it has been through, and which it's at.
type Trail { plans: List<Plan>, at: Int = 0 }

test "however two tabs take turns, Undo and Redo take back all of this one's work and no other" {
  set_time_limit(120s)
  var rng = random.new(u32(each(0..6)))
  var kept = copy sunday
  var trail = Trail { plans: [kept] }
  tab = open_with(kept)

  for _ in 0..40 {
    if rng.below(4) == 0 {
      kept.title = if kept.title == "Ave" { "Gloria" } else { "Ave" }
      store_plan(tab, kept, is_heard: rng.below(2) == 0)
      continue
    }

    is_ours = kept == trail.plans[trail.at]
    if rng.below(3) == 0 {
      at = rng.below(kept.seats.size)
      tab.click("{kept.seats[at].singer.name} is here")
      earlier: List<Plan> = if is_ours { trail.plans[..trail.at + 1] } else { [kept] }
      kept.seats[at].singer.is_here = not kept.seats[at].singer.is_here
      trail = Trail { plans: earlier + [kept], at: earlier.size }
    } else {
      is_redo = rng.below(3) == 0
      tab.press(if is_redo { "ctrl+shift+z" } else { "ctrl+z" })
      wanted = if is_redo { trail.at + 1 } else { trail.at - 1 }
      if is_ours and 0 <= wanted < trail.plans.size {
        trail.at = wanted
        kept = trail.plans[wanted]
      }
    }

    expect saved_plan(tab) == kept
  }
}

test "changes and Undo go on working while the browser has no room to save" {
  tab = open_tab("/")
  tab.click("Ben is here")
  tab.set_storage_full(true)
  for name in ["Mei", "June", "Kofi"] { tab.click("{name} is here") }
  tab.click("Undo")
  expect tab.texts(css(".roll .hint"))
    == ["1 of 2 here", "1 of 2 here", "1 of 3 here", "2 of 2 here"]
  expect tab.has_text(role(:alert), "couldn't be saved")
}

test "undoing any other change leaves the picked key alone" {
  tab = open_tab("/")
  if each(true, false) {
    tab.click("As written")
    tab.click("Ben is here")
  } else {
    tab.click("Ben is here")
    open_tab("/").click("As written")
  }

  tab.click("Undo")
  expect tab.texts(css(".cue-sheet h2")) == ["Cue sheet for G major"]
  expect tab.is_checked("Ben is here")
}
