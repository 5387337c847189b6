// The copy that's kept of what Start over clears.
import test_tabs { BrowserTab, css, open_tab }
import ./helpers { allow, organist, showing, summary }

with test_tabs

const own_choir = "With my own choir"
const the_example = "With the example"
const bring_back = "Bring back what I had"

fn first_name() -> Text { css(".voice-0 .singer:first-of-type .name") }

fn choose(tab: BrowserTab, item: Str) {
  tab.click("Start over")
  tab.click(item)
  tab.click("Today’s singers")
}

fn has_a_copy(tab: BrowserTab) -> Bool {
  tab.click("Start over")
  is_offered = tab.is_visible(bring_back)
  tab.press("escape")
  is_offered
}

fn with_zoe() -> BrowserTab {
  tab = open_tab("/")
  tab.type(first_name(), "Zoe")
  tab
}

fn has_no_room(tab: BrowserTab) -> Bool { tab.has_text(css(".toast"), "no room for a copy") }

test "what Start over cleared comes back after a reload, with its pieces, picks and settings" {
  set_time_limit(120s)
  tab = with_zoe()
  expect not has_a_copy(tab)
  allow(tab, 3)
  tab.click("F major, down 2 semitones")
  tab.click("New piece")
  tab.type("Title", "Hymn")
  choose(tab, own_choir)
  for _ in 0..2 {
    tab.reload()
    choose(tab, bring_back)
    expect tab.value(first_name()) == "Zoe" and tab.value(organist) == "up_to_3"
    expect summary(tab) == [
      "Sunday’s anthem | F major, down 2 · picked | Comfortable",
      "Hymn | E♭ major, down 4 · suggested | Comfortable",
    ]

    tab.click("Undo")
    expect tab.value(first_name()) == "Sopranos" and tab.count(css(".singer")) == 4
    expect tab.is_disabled("Undo")
  }
}

test "other work takes the copy's place, in any tab, and an untouched start never does" {
  set_time_limit(120s)
  tab = with_zoe()
  choose(tab, the_example)
  tab.click("As written")
  choose(tab, own_choir)
  open_tab("/").type(first_name(), "Yan")
  for name in ["Zoe", "Yan"] {
    choose(tab, bring_back)
    expect tab.value(first_name()) == name
  }

  tab.click("Undo")
  expect tab.value(first_name()) == "Zoe"
  tab.reload()
  choose(tab, bring_back)
  expect tab.value(first_name()) == "Yan"
}

test "with no room for a copy, nothing is cleared, and the page says why" {
  tab = with_zoe()
  tab.click("As written")
  tab.type("Highest note for Ben", "A")
  tab.set_storage_full(true)
  choose(tab, each(own_choir, the_example))
  expect has_no_room(tab) and tab.count(css(".toast")) == 1 and not has_a_copy(tab)
  expect tab.value(first_name()) == "Zoe" and tab.value("Highest note for Ben") == "A"
  tab.reload()
  expect tab.value(first_name()) == "Zoe" and showing(tab) == "G major, picked"
}
