import random
import test_tabs { css, open_tab }
import ./helpers { add_named_singer, alerts, ranking }

with test_tabs

const about_ben = "There’s a mistake in the notes for Ben. Still using C3 to F4."
const about_lev = "Lev isn’t counted yet, as no range has been given."

test "a singer's mistake is warned of while he's ticked, until it's mended" {
  tab = open_tab("/")
  expect alerts(tab).is_empty()
  tab.type("Highest note for Ben", "D")
  expect tab.count(css(".alert.warning")) == 0
  tab.press("enter")
  expect tab.texts(css(".verdict h2")) == ["Sing it in E♭ major"]
  expect alerts(tab) == [about_ben]
  tab.click("Ben is here")
  expect alerts(tab).is_empty() and tab.count(css(".mistake")) == 1
  tab.click("Ben is here")
  expect alerts(tab) == [about_ben]
  tab.type("Highest note for Ben", "D4")
  expect alerts(tab).is_empty() and ranking(tab) == "E♭ D D♭"
}

test "a mistake is warned of only in the tab where it was typed, and only until a reload" {
  tab = open_tab("/")
  tab.type("Highest note for Ben", "C")
  tab.press("enter")
  expect alerts(tab) == [about_ben]
  other = open_tab("/")
  expect other.value("Highest note for Ben") == "F4" and alerts(other).is_empty()
  tab.reload()
  expect tab.value("Highest note for Ben") == "F4" and alerts(tab).is_empty()
}

test "a ticked singer is warned of until both notes are given" {
  tab = open_tab("/")
  add_named_singer(tab, "Lev")
  expect alerts(tab) == [about_lev]
  tab.reload()
  expect alerts(tab) == [about_lev]
  tab.click("Lev is here")
  expect alerts(tab).is_empty()
  tab.click("Lev is here")
  tab.type("Lowest note for Lev", "C3")
  expect alerts(tab) == [about_lev]
  tab.type("Highest note for Lev", "G")
  expect alerts(tab) == ["There’s a mistake in the notes for Lev. No range is in use.", about_lev]
  tab.type("Highest note for Lev", "G4")
  expect alerts(tab).is_empty()
}

test "every uncounted singer is named, however many, and even when no key fits" {
  tab = open_tab("/")
  for name in ["Lev", "Max", "Ned", "Oli", "Pat"] { add_named_singer(tab, name) }
  tab.click("Ben is here")
  tab.click("Idris is here")
  expect tab.texts(css(".verdict h2")) == ["No key fits every part"]
  expect alerts(tab) == [
    "This key is out of range. Tenor has nobody to sing it.",
    "Lev, Max, Ned, Oli and Pat aren’t counted yet, as no range has been given.",
  ]
}

test "a part's mistake is warned of with all its notes, even when Copy is what leaves the field" {
  tab = open_tab("/")
  tab.click("The music")
  tab.type("Starting note for Tenor", "D5")
  tab.click("Copy")
  expect (tab.copied() else "").lines()[2]
    == "There’s a mistake in the notes for Tenor. Still using F♯3 to G4, starting on D4, in the original key."
  tab.press_in("Starting note for Tenor", "escape")
  tab.type("Starting note for Tenor", "")
  tab.type("Highest note for Tenor", "G")
  tab.click("Today’s singers")
  expect alerts(tab)
    == ["There’s a mistake in the notes for Tenor. Still using F♯3 to G4 in the original key."]
}

test "a printout has the warnings, above the notes" {
  tab = open_tab("/")
  add_named_singer(tab, "Lev")
  tab.type("Highest note for Ben", "D")
  tab.click("Print")
  tab.resize(720, 1040)
  tab.set_printing(true)
  expect tab.screen().lines()[2..4] == [about_ben, about_lev]
  for box in tab.bounding_boxes(css(".cue-sheet .warning")) {
    expect box.height >= 16.0 and box.y + box.height <= tab.bounding_box(css(".starts")).y
  }
}

test "whatever is typed, ticked or undone, the warnings are just those that the roll calls for" {
  set_time_limit(5m)
  var rng = random.new(u32(each(0..3)))
  tab = open_tab("/")
  add_named_singer(tab, "Lev")
  tab.reload()
  singers = [(6, "Ben"), (10, "Lev")]
  for _ in 0..25 {
    name = singers[rng.below(2)].1
    field = "{["Lowest", "Highest"][rng.below(2)]} note for {name}"
    match rng.below(8) {
      0 => tab.click("{name} is here")
      1 => tab.press_in(field, "escape")
      2 => tab.press("ctrl+z")
      else => tab.type(field, ["", "D", "C3", "E4", "F54"][rng.below(5)])
    }

    said = alerts(tab)
    for (id, who) in singers {
      row = ".singer:has(#singer-{id})"
      is_here = tab.is_checked("{who} is here")
      expect said.any(it => it.contains("mistake in the notes for {who}."))
        == (is_here and tab.count(css("{row} .mistake")) == 1)
      expect said.any(it => it.starts_with("{who} isn’t counted"))
        == (is_here and tab.count(css("{row} .uncounted")) == 1)
    }
  }
}
