import test_tabs { css, open_tab }
import ./helpers { move_up, open_piece, open_title, ranking, summary, titles, with_hymn }

with test_tabs

const anthem = "Sunday’s anthem | E♭ major, down 4 · suggested | Comfortable"
const hymn = "Hymn | G♭ major, up 1 · suggested | Comfortable"

test "a new piece opens at its title, with the open one's ranges and singers" {
  tab = open_tab("/")
  expect summary(tab).is_empty()
  tab.click("As written")
  tab.press_in("New piece", "enter")
  expect tab.is_focused("Title") and tab.value("Title") == ""
  expect tab.texts(css(".piece")) == ["Untitled piece 2 · Written in G major"]
  expect ranking(tab) == "E♭ E F D D♭" and tab.count(css(".start strong")) == 0
  open_piece(tab, "Sunday’s anthem")
  tab.click("Best key")
  tab.click("New piece")
  expect summary(tab) == [
    anthem,
    anthem.replace("Sunday’s anthem", "Untitled piece 2"),
    anthem.replace("Sunday’s anthem", "Untitled piece 3"),
  ]
}

test "each piece has its own answer, and its row opens it" {
  tab = with_hymn()
  expect ranking(tab) == "G♭ F G E A♭" and summary(tab) == [anthem, hymn]
  tab.press_in(css(".open", showing: "Sunday’s anthem"), "enter")
  expect tab.texts(css(".open[aria-current] .title")) == ["Sunday’s anthem"]
  expect ranking(tab) == "E♭ E F D D♭" and tab.value("Highest note for Tenor") == "G4"
}

test "a pick stands when a singer is away, and its row names the best key" {
  tab = with_hymn()
  open_piece(tab, "Sunday’s anthem")
  tab.click("Show F major, ranked 3")
  open_piece(tab, "Hymn")
  tab.click("Today’s singers")
  tab.click("Ben is here")
  expect summary(tab) == [
    "Sunday’s anthem | F major, down 2 · picked | Out of range. Best: E♭ major",
    "Hymn | F major, as written · suggested | Comfortable",
  ]
  expect tab.texts(css(".troubled .title")) == ["Sunday’s anthem"]
  tab.click("Ben is here")
  expect summary(tab) == ["Sunday’s anthem | F major, down 2 · picked | Comfortable", hymn]
}

test "who sings what in one piece is nothing to another" {
  tab = with_hymn()
  tab.click("Remove Tenor")
  tab.click("Today’s singers")
  expect [2, 3, 4].map(i => tab.value(css(".sitting-out > :nth-child({i}) .name")))
    == ["Tomás", "Ben", "Idris"]
  expect ranking(tab) == "G G♭ A♭ F E A B♭"
  tab.click("More for Idris")
  tab.click("Move to Bass")
  expect ranking(tab) == "G G♭ A♭ F E B♭ A"
  expect tab.texts(css(".ranked tbody tr:first-child td:nth-child(4)")) == ["Idris"]

  open_piece(tab, "Sunday’s anthem")
  expect tab.value(css(".roll.voice-2 #singer-7")) == "Idris" and ranking(tab) == "E♭ E F D D♭"
  tab.click("Ben is here")
  tab.click("Idris is here")
  expect summary(tab)[0].ends_with("| Out of range. No key fits: Tenor")
  expect summary(tab)[1] == "Hymn | G major, up 2 · suggested | Comfortable"
}

test "a part's mistake waits in its own piece, whose row shows that it has a warning" {
  tab = with_hymn()
  tab.type("Highest note for Alto", "A")
  if each(true, false) {
    tab.press("enter")
    open_piece(tab, "Sunday’s anthem")
  } else {
    // This leaves the focus where it is, as a tap can on a phone.
    tab.fire_event(css(".open", showing: "Sunday’s anthem"), "click")
  }

  expect tab.value("Lowest note for Alto") == "B3" and tab.value("Highest note for Alto") == "C5"
  expect tab.count(css(".alert.warning, .mistake")) == 0
  expect summary(tab) == [anthem, "{hymn} | Warning"]
  open_piece(tab, "Hymn")
  expect tab.value("Highest note for Alto") == "A"
  expect tab.has_text(css(".mistake"), "Still using A3 to A4.")
  expect tab.count(css(".alert.warning")) == 2

  // This one's Alto has the very same notes.
  tab.click("New piece")
  expect tab.value("Highest note for Alto") == "A4" and tab.count(css(".mistake")) == 0
}

test "a singer's mistake is warned of in just the pieces that they sing" {
  tab = with_hymn()
  tab.click("Remove Tenor")
  tab.click("Today’s singers")
  tab.type("Highest note for Ben", "A")
  tab.press("enter")
  expect summary(tab).map(row => row.ends_with("Warning")) == [true, false]
  expect tab.count(css(".mistake")) == 1 and tab.count(css(".alert.warning")) == 0
}

test "two tabs keep their own pieces open, and share the rest" {
  one = with_hymn()
  other = open_tab("/")
  open_piece(one, "Sunday’s anthem")
  open_piece(other, "Hymn")
  one.type("Highest note for Tenor", "F4")
  other.click("G major, up 2 semitones")
  for (tab, title) in [(one, "Sunday’s anthem"), (other, "Hymn")] {
    if each(false, true) { tab.reload() }
    expect tab.texts(css(".open[aria-current] .title")) == [title]
    expect summary(tab) == [
      "Sunday’s anthem | F major, down 2 · suggested | Comfortable",
      "Hymn | G major, up 2 · picked | Comfortable",
    ]
  }
}

test "a piece keeps its place and its pick through a reload, and through being removed" {
  tab = with_hymn()
  tab.click("G major, up 2 semitones")
  move_up(tab, "Hymn")
  tab.reload()
  rows: List<Text> = ["Hymn | G major, up 2 · picked | Comfortable", anthem]
  expect open_title(tab) == "Hymn" and summary(tab) == rows
  tab.click("Remove the piece Hymn")
  expect open_title(tab) == "Sunday’s anthem" and tab.count(css(".singer")) == 9
  expect tab.count(css("[aria-label^='Remove the piece']")) == 0
  expect tab.is_focused(css(".service"))
  tab.click("Undo")
  expect open_title(tab) == "Hymn" and summary(tab) == rows
}

test "a piece can be moved by dragging, or by two taps" {
  tab = open_tab("/")
  tab.resize(390, 800)
  tab.click("New piece")
  if each(true, false) {
    tab.drag("Move Untitled piece 2", "Move Sunday’s anthem")
  } else {
    tab.tap("Move Untitled piece 2")
    tab.tap("Move Sunday’s anthem")
  }

  expect titles(tab) == "Untitled piece 2, Sunday’s anthem"
    and open_title(tab) == "Untitled piece 2"
}

test "the next piece opens in place of one that's removed, or else the one before" {
  tab = open_tab("/")
  for _ in 0..4 { tab.click("New piece") }
  open_piece(tab, "Untitled piece 3")
  for (removed, next) in [(2, 3), (3, 4), (5, 4)] {
    tab.click("Remove the piece Untitled piece {removed}")
    expect open_title(tab) == "Untitled piece {next}"
  }

  tab.click("New piece")
  tab.click("Remove the piece Untitled piece 5")
  expect open_title(tab) == "Untitled piece 4"
}

test "a new piece has no pick from one that was removed, and each comes back with its own" {
  tab = with_hymn()
  tab.click("G major, up 2 semitones")
  tab.click("Remove the piece Hymn")
  tab.click("New piece")
  expect summary(tab)[1] == anthem.replace("Sunday’s anthem", "Untitled piece 2")
  tab.click("Show F major, ranked 3")
  for _ in 0..2 { tab.click("Undo") }
  open_tab("/").click("As written")
  tab.click("Undo")
  picked = "Sunday’s anthem | G major, as written · picked | Out of range. Best: E♭ major"
  expect summary(tab) == [picked, "Hymn | G major, up 2 · picked | Comfortable"]
  for _ in 0..3 { tab.click("Redo") }
  expect summary(tab) == [picked, "Untitled piece 2 | F major, down 2 · picked | Comfortable"]
  expect open_title(tab) == "Untitled piece 2"
}

test "a half-typed note is warned of when Undo opens another piece from under it" {
  tab = with_hymn()
  open_piece(tab, "Sunday’s anthem")
  tab.click("Remove Bass")
  open_piece(tab, "Hymn")
  tab.type("Highest note for Alto", "A")
  tab.fire_event("Undo", "click")
  expect open_title(tab) == "Sunday’s anthem" and tab.value("Highest note for Alto") == "C5"
  expect summary(tab) == [anthem, "{hymn} | Warning"]
}

test "a tab keeps its piece when another moves it, and turns to the first when it's removed" {
  one = with_hymn()
  other = open_tab("/")
  move_up(one, "Hymn")
  expect open_title(other) == "Sunday’s anthem"
  one.click("Remove the piece Sunday’s anthem")
  expect open_title(other) == "Hymn"
  one.click("Undo")
  expect open_title(one) == "Sunday’s anthem" and open_title(other) == "Hymn"
}

test "a pick spares one that another tab made in another piece, even if it wasn't heard of" {
  tab = with_hymn()
  tab.store(:local, "pick", `{"stet_version":2,"shifts":[[1,-2]]}`, is_heard: false)
  tab.click("G major, up 2 semitones")
  expect tab.texts(css(".open .key")) == ["F major, down 2 · picked", "G major, up 2 · picked"]
}
