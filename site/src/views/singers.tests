import test_tabs { css, open_tab }
import ./helpers { ranking }

with test_tabs

test "when the best tenor is back, the original key works, but E♭ stretches nobody" {
  tab = open_tab("/")
  expect tab.texts(css(".roll.voice-2 .hint")) == ["2 of 3 here"]
  tab.click("Tomás is here")
  expect tab.texts(css(".roll.voice-2 .hint")) == ["3 of 3 here"]
  expect tab.texts(css(".verdict h2, .reason, .showing h2")) == [
    "Sing it in E♭ major",
    "That’s down 4 semitones, and the best of 9 comfortable keys. G major works too, but is a stretch for June, Ben and Idris.",
    "E♭ major",
  ]
  expect ranking(tab) == "E♭ F E G F♯ D D♭ A♭ A"
}

test "a key that was picked stays, and is judged again" {
  tab = open_tab("/")
  tab.click("F major, down 2 semitones")
  tab.click("Ben is here")
  expect tab.texts(css(".showing h2, .stepper .badge")) == ["F major", "Out of range"]
  expect tab.texts(css(".verdict h2")) == ["Sing it in E♭ major"] and ranking(tab) == "E♭ D D♭"
}

test "a part with nobody here is named, and no key is called comfortable" {
  tab = open_tab("/")
  tab.click("Ben is here")
  tab.click("Idris is here")
  expect tab.texts(css(".verdict h2, .reason"))
    == ["No key fits every part", "Tenor has nobody to sing it."]
  expect tab.texts(css(".stepper .badge")) == ["Out of range"]
  expect tab.count(css(".shift.comfortable")) == 0
  expect tab.is_visible("Nearest miss")
}

test "asking that everyone reach every note leaves one key" {
  tab = open_tab("/")
  tab.type("A note is in reach when", "everyone on the part can sing it")
  expect tab.texts(css(".shift.comfortable b")) == ["E♭"]
  expect tab.has_text(css(".reason"), "the only comfortable key")
}

test "an alto can help the tenors out" {
  tab = open_tab("/")
  tab.click("More for Ruth")
  tab.click("Move to Tenor")
  expect tab.texts(css(".roll .hint"))
    == ["2 of 2 here", "1 of 1 here", "3 of 4 here", "2 of 2 here"]
  expect tab.texts(css(".verdict h2")) == ["Sing it in E♭ major"]
  expect ranking(tab) == "E♭ F E G F♯ A♭ A"
}

test "a singer is added, named and removed" {
  tab = open_tab("/")
  tab.click("Add a singer to Tenor")
  expect tab.is_focused("Name of Unnamed singer")
  tab.type("Name of Unnamed singer", "Lev")
  tab.press("enter")
  expect ranking(tab) == "E♭ F E F♯ D G D♭"
  tab.click("More for Lev")
  tab.click("Remove Lev")
  expect ranking(tab) == "E♭ E F D D♭"
}

test "a name that's just been typed survives a click on its checkbox" {
  tab = open_tab("/")
  tab.type("Name of Ben", "Benedict")
  tab.click(css("input:has(+ #singer-6)"))
  expect not tab.is_checked("Benedict is here")
}

test "a tenor who has given no range doesn't make G major work" {
  tab = open_tab("/")
  tab.click("Add a singer to Tenor")
  expect tab.texts(css(".reason")) == [
    "That’s down 4 semitones, and the best of 5 comfortable keys. In G major, Tenor goes 2 semitones too high.",
  ]
  expect ranking(tab) == "E♭ E F D D♭"
}
