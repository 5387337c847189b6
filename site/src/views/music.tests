import test_tabs { css, open_tab }
import ./helpers { showing }

with test_tabs

test "a low bass note leaves no key, and the two parts are named" {
  tab = open_tab("/")
  tab.click("The music")
  tab.type("Lowest note for Bass", "F2")
  expect tab.texts(css(".verdict h2, .reason")) == [
    "No key fits every part",
    "Tenor and Bass conflict. Tenor fits from −8 to −2. Bass fits from −1 to +4.",
  ]
  expect tab.texts(css(".showing h2, .stepper .badge")) == ["F♯ major", "Out of range"]
}

test "the original key names the new one, and leaves the pitches alone" {
  tab = open_tab("/")
  tab.click("The music")
  tab.type("Title", "Ave verum")
  tab.type("Original key", "B minor (2 sharps)")
  expect tab.texts(css(".piece, .verdict h2"))
    == ["Ave verum · Written in B minor", "Sing it in G minor"]
  expect tab.texts(css(".bar b")).join(" ") == "C4 E♭5 G3 A♭4 D3 E♭4 G2 A♭3"
}

test "a pick is a move, so correcting the original key renames the picked key" {
  tab = open_tab("/")
  tab.click("F major, down 2 semitones")
  tab.click("The music")
  tab.type("Original key", "A major (3 sharps)")
  expect showing(tab) == "G major, picked"
  expect tab.texts(css(".cue-sheet header p")) == ["Sunday’s anthem, down 2 semitones from A major"]
  expect tab.texts(css(".cue strong")) == ["A4", "F4", "C4", "F3", "A major", "No capo, G shapes"]
  tab.click("Undo")
  expect showing(tab) == "F major, picked"
}

test "a starting note has to be within its part, and may be left out" {
  tab = open_tab("/")
  tab.click("The music")
  tab.type("Starting note for Tenor", "D5")
  tab.press("enter")
  expect tab.has_text(css(".mistake"), "The starting note, D5, is outside F♯3 to G4.")
  expect tab.count(css(".keyboard i")) == 4
  tab.type("Starting note for Tenor", "")
  expect tab.count(css(".mistake")) == 0 and tab.count(css(".keyboard i")) == 3
}

test "a new part needs a singer before any key is comfortable" {
  tab = open_tab("/")
  tab.click("The music")
  tab.click("Add a part")
  tab.type("Name of Unnamed part", "Descant")
  tab.type("Lowest note for Descant", "G4")
  tab.type("Highest note for Descant", "A5")
  expect tab.texts(css(".reason")) == ["Descant has nobody to sing it."]
  tab.click("Today’s singers")
  tab.click("Add a singer to Descant")
  expect tab.texts(css(".reason")) == ["Descant has nobody to sing it."]
  tab.type("Lowest note for Unnamed singer", "C4")
  tab.type("Highest note for Unnamed singer", "G5")
  expect tab.texts(css(".lane.voice-4 b")) == ["E♭4", "F5"]
  expect tab.texts(css(".stepper .badge")) == ["Comfortable"]
}

test "every part but the last can be removed" {
  tab = open_tab("/")
  tab.click("The music")
  for name in ["Tenor", "Soprano", "Bass"] { tab.click("Remove {name}") }
  expect tab.texts(css(".lane .name")) == ["Alto"]
  expect tab.value("Highest note for Alto") == "C5"
  expect tab.is_disabled("Remove Alto")
}
