import test_tabs { BrowserTab, css, open_tab }
import ./helpers { add_named_singer, ranking }

with test_tabs

test "when the best tenor is back, the original key works, but E♭ stretches nobody" {
  tab = open_tab("/")
  expect tab.texts(css(".roll.voice-2 .hint")) == ["2 of 3 here"]
  tab.click("Tomás is here")
  expect tab.texts(css(".roll.voice-2 .hint")) == ["3 of 3 here"]
  expect tab.texts(css(".verdict h2, .reason, .showing h2")) == [
    "Sing it in E♭ major",
    "That’s down 4 semitones, and the best of 9 comfortable keys. G major works too, but is a stretch for June, Ben and Idris.",
    "E♭ major",
  ]
  expect ranking(tab) == "E♭ F E G F♯ D D♭ A♭ A"
}

test "a key that was picked stays, and is judged again" {
  tab = open_tab("/")
  tab.click("F major, down 2 semitones")
  tab.click("Ben is here")
  expect tab.texts(css(".showing h2, .stepper .badge")) == ["F major", "Out of range"]
  expect tab.texts(css(".verdict h2")) == ["Sing it in E♭ major"] and ranking(tab) == "E♭ D D♭"
}

test "a part with nobody here is named, and no key is called comfortable" {
  tab = open_tab("/")
  tab.click("Ben is here")
  tab.click("Idris is here")
  expect tab.texts(css(".verdict h2, .reason"))
    == ["No key fits every part", "Tenor has nobody to sing it."]
  expect tab.texts(css(".stepper .badge")) == ["Out of range"]
  expect tab.count(css(".shift.comfortable")) == 0
  expect tab.is_visible("Nearest miss")
}

test "asking that everyone reach every note leaves one key" {
  tab = open_tab("/")
  tab.type("A note is in reach when", "everyone on the part can sing it")
  expect tab.texts(css(".shift.comfortable b")) == ["E♭"]
  expect tab.has_text(css(".reason"), "the only comfortable key")
}

test "an alto can help the tenors out" {
  tab = open_tab("/")
  tab.click("More for Ruth")
  tab.click("Move to Tenor")
  expect tab.texts(css(".roll .hint"))
    == ["2 of 2 here", "1 of 1 here", "3 of 4 here", "2 of 2 here"]
  expect tab.texts(css(".verdict h2")) == ["Sing it in E♭ major"]
  expect ranking(tab) == "E♭ F E G F♯ A♭ A"
}

test "a singer is added, named and removed" {
  tab = open_tab("/")
  tab.click("Add a singer to Tenor")
  expect tab.is_focused("Name of Unnamed singer")
  tab.type("Name of Unnamed singer", "Lev")
  tab.type("Lowest note for Lev", "C3")
  tab.type("Highest note for Lev", "G4")
  tab.press("enter")
  expect ranking(tab) == "E♭ F E F♯ D G D♭"
  tab.click("More for Lev")
  tab.click("Remove Lev from every piece")
  expect ranking(tab) == "E♭ E F D D♭"
}

test "a name that's just been typed survives a click on its checkbox" {
  tab = open_tab("/")
  tab.type("Name of Ben", "Benedict")
  tab.click(css("input:has(+ #singer-6)"))
  expect not tab.is_checked("Benedict is here")
}

test "a tenor who has given no range doesn't make G major work" {
  tab = open_tab("/")
  tab.click("Add a singer to Tenor")
  expect tab.texts(css(".reason")) == [
    "That’s down 4 semitones, and the best of 5 comfortable keys. In G major, Tenor goes 2 semitones too high.",
  ]
  expect ranking(tab) == "E♭ E F D D♭"
}

fn notes_of_lev(tab: BrowserTab) -> List<Text> {
  [tab.value("Lowest note for Lev"), tab.value("Highest note for Lev")]
}

fn expect_lev_uncounted(tab: BrowserTab) {
  expect tab.texts(css(".singer:has(#singer-10) .hint")) == ["Not counted yet. Give both notes."]
  expect ranking(tab) == "E♭ E F D D♭" and tab.count(css(".lane.voice-2 .voice")) == 3
}

test "a new singer counts for nothing until both notes are good, even after a reload" {
  tab = open_tab("/")
  add_named_singer(tab, "Lev")
  tab.press("tab")
  expect notes_of_lev(tab) == ["", ""] and tab.count(css(".mistake")) == 0
  expect_lev_uncounted(tab)
  tab.reload()
  expect_lev_uncounted(tab)

  tab.type("Lowest note for Lev", "C3")
  tab.press("tab")
  expect tab.count(css(".mistake")) == 0
  expect_lev_uncounted(tab)
  tab.reload()
  expect notes_of_lev(tab) == ["C3", ""]
  expect_lev_uncounted(tab)

  tab.type("Highest note for Lev", "G4")
  expect ranking(tab) == "E♭ F E F♯ D G D♭"
  expect tab.count(css(".uncounted")) == 0 and tab.count(css(".lane.voice-2 .voice")) == 4
  tab.click("Undo")
  expect notes_of_lev(tab) == ["C3", ""]
  expect_lev_uncounted(tab)
}

test "a new singer's mistake takes back a range that was only passed through" {
  tab = open_tab("/")
  add_named_singer(tab, "Lev")
  tab.type("Highest note for Lev", "G4")
  tab.type("Lowest note for Lev", "C33")
  tab.press("enter")
  expect tab.texts(css(".mistake"))
    == ["Give a note on the piano with its octave, such as C4, F#3 or Bb2."]
  expect_lev_uncounted(tab)
  tab.type("Lowest note for Lev", "")
  tab.press("enter")
  expect notes_of_lev(tab) == ["", "G4"] and tab.count(css(".mistake")) == 0
}

test "once a new singer has a range, emptying a field is a mistake" {
  tab = open_tab("/")
  add_named_singer(tab, "Lev")
  tab.type("Lowest note for Lev", "C3")
  tab.type("Highest note for Lev", "G4")
  tab.press("enter")
  tab.type(each("Lowest note for Lev", "Highest note for Lev"), "")
  tab.press("enter")
  expect tab.has_text(css(".mistake"), "Still using C3 to G4.")
  expect ranking(tab) == "E♭ F E F♯ D G D♭"
}

test "a singer with no range neither holds everyone back, nor sings a part alone" {
  tab = open_tab("/")
  add_named_singer(tab, "Lev")
  tab.type("A note is in reach when", "everyone on the part can sing it")
  expect ranking(tab) == "E♭"
  tab.click("Ben is here")
  tab.click("Idris is here")
  tab.type("A note is in reach when", "{each("someone", "everyone")} on the part can sing it")
  expect tab.texts(css(".verdict h2, .reason"))
    == ["No key fits every part", "Tenor has nobody to sing it."]
}

test "a singer who sits the piece out counts for nothing, and can be ticked, edited and moved" {
  tab = open_tab("/")
  expect tab.count(css(".sitting-out")) == 0
  tab.click("More for Ben")
  tab.click("Sit this piece out")
  expect tab.texts(css(".sitting-out h3")) == ["Not singing this piece"]
  expect tab.value(css(".sitting-out .name")) == "Ben" and ranking(tab) == "E♭ D D♭"
  expect tab.count(css(".lane.voice-2 .voice")) == 2

  tab.type("Highest note for Ben", "G")
  tab.click("Ben is here")
  expect not tab.is_checked("Ben is here")
  tab.click("Ben is here")
  expect tab.count(css(".mistake")) == 1 and tab.count(css(".alert.warning")) == 0
  tab.type("Highest note for Ben", "F#4")
  tab.click("More for Ben")
  expect tab.texts(css("[role='menuitem']")) == [
    "Move to Soprano",
    "Move to Alto",
    "Move to Tenor",
    "Move to Bass",
    "Remove Ben from every piece",
  ]
  tab.click("Move to Tenor")
  expect tab.count(css(".sitting-out")) == 0 and ranking(tab) == "E♭ E F F♯ D D♭"
}

test "a removed part's singers sit the piece out, and aren't handed to a new part" {
  tab = open_tab("/")
  tab.click("The music")
  tab.click("Remove Bass")
  tab.click("Add a part")
  tab.click("Today’s singers")
  expect tab.count(css(".singer")) == 9 and tab.count(css(".sitting-out .singer")) == 2
  expect tab.texts(css(".reason")) == ["Unnamed part has nobody to sing it."]
}
