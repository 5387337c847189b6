// What the browser keeps, through reloads and between tabs.
import test_tabs { BrowserTab, css, open_tab, role }
import ./rules/helpers as rule_helpers { sunday }
import ./rules/plan { range }
import ./views/helpers { ranking, showing, store_plan }

with test_tabs

test "the plan and the picked key outlast a reload" {
  tab = open_tab("/")
  tab.type("Highest note for Ben", "Gb4")
  tab.click("D major, down 5 semitones")
  tab.reload()
  expect tab.value("Highest note for Ben") == "G♭4"
  expect tab.texts(css(".verdict h2, .showing h2")) == ["Sing it in E♭ major", "D major"]
  expect ranking(tab) == "E♭ E F F♯ D D♭"
}

test "two tabs keep each other's changes, and neither can undo the other's" {
  one = open_tab("/")
  other = open_tab("/")
  one.click("Ben is here")
  other.type("Highest note for Ben", "G4")
  expect one.value("Highest note for Ben") == "G4" and not one.is_checked("Ben is here")
  expect one.is_disabled("Undo")
}

test "a damaged service is reported, and the example stands in" {
  tab = open_tab("/")
  good = json.encode(example_service)
  damaged = each("[", good.replace(`"octave":5`, `"octave":1`), good.replace(`"id":2`, `"id":1`))
  tab.store(:local, "plan", damaged)
  tab.reload()
  expect tab.is_visible("What was saved here couldn’t be read, so this is the example.")
  expect ranking(tab) == "E♭ E F D D♭"
}

test "a title is kept if the page goes while it's being typed" {
  tab = open_tab("/")
  tab.click("The music")
  tab.type("Title", "Ave verum")
  tab.reload()
  expect tab.texts(css(".piece")) == ["Ave verum · Written in G major"]
}

test "a name is kept if its field goes while it has the focus" {
  tab = open_tab("/")
  tab.type("Name of Ben", "Benedict")

  // This leaves the focus where it is, as a tap can on a phone.
  tab.fire_event("The music", "click")
  tab.click("Today’s singers")
  expect tab.value(css("#singer-6")) == "Benedict"
}

// The screen gives a field as <Title: "Ave verum">.
fn fields_on(tab: BrowserTab) -> List<Text> {
  tab.screen().split('<').list()[1..].map(rest => "{rest.cut(':').0}")
}

fn sample_for(field: Str) -> Text {
  match field.cut(' ').0 {
    "Lowest" => "A1"
    "Highest" => "C7"
    "Starting" => "C4"
    else => "Ave {field.cut_last(' ').1 else "verum"}"
  }
}

test "every text field is saved as it's typed in, and its typing is one step of Undo" {
  set_time_limit(120s)
  tab = open_tab("/")
  topic = each("The music", "Today’s singers")
  tab.click(topic)
  other = open_tab("/")
  other.click(topic)

  // A name is in its row's other labels, so the names go last.
  var typed_in = 0
  for field in fields_on(tab).sorted_by(it => it.starts_with("Name")) {
    tab.focus(field)
    if tab.count(css(".inputs input:focus")) == 0 { continue }
    other.focus(field)
    tab.type(field, sample_for(field))
    expect other.value(css("input:focus")) == sample_for(field)
    typed_in += 1
  }

  expect typed_in >= 17
  for _ in 0..typed_in { tab.click("Undo") }
  expect tab.is_disabled("Undo") and tab.stored(:local, "plan") == json.encode(example_service)
}

test "ticking a singer keeps the range that another tab gave him, even if this one hasn't heard" {
  tab = open_tab("/")
  var newer = copy sunday
  newer.seats[4].singer.range = range("C3", "E4")
  store_plan(tab, newer, is_heard: false)
  tab.click("Tomás is here")
  expect tab.value("Highest note for Tomás") == "E4"
  expect ranking(tab) == "E♭ E F D D♭"
}

type RowEdit = tick | move | singer_name | singer_notes | part_name | part_notes

// A singer's edit saves only once, since his row may then turn out to be in another section.
fn make_in(tab: BrowserTab, row_edit: RowEdit) {
  tab.click(if row_edit is :part_name | :part_notes { "The music" } else { "Today’s singers" })
  match row_edit {
    :tick => tab.click(css("input:has(+ #singer-6)"))
    :move => {
      tab.click(css(".singer:has(#singer-6) .more"))
      tab.click(role(:menuitem, "Move to Bass"))
    }
    :singer_name => tab.type(css("#singer-6"), "B")
    :singer_notes => tab.type(css("#singer-6 + input"), "A2")
    :part_name => tab.type(css("#part-3"), "T1")
    :part_notes => tab.type(css("#part-3 + input"), "G3")
  }
}

test "any two edits of a row give the same plan, whether or not the second tab heard of the first" {
  set_time_limit(120s)
  first = RowEdit.all[each(0..6)]
  second = RowEdit.all.filter(it => it != first)[each(0..5)]
  awake = open_tab("/")
  frozen = open_tab("/", browser: "frozen")
  make_in(awake, first)
  frozen.store(:local, "plan", awake.stored(:local, "plan"), is_heard: false)
  make_in(awake, second)
  make_in(frozen, second)
  expect frozen.stored(:local, "plan") == awake.stored(:local, "plan")
}

test "a pick that there was no room for is saved with the next new piece" {
  tab = open_tab("/")
  tab.set_storage_full(true)
  tab.click("As written")
  tab.set_storage_full(false)
  tab.click("New piece")
  expect showing(open_tab("/")) == "G major, picked"
}
