import test_tabs { BrowserTab, css }
import ./helpers { add_named_singer, alerts_in, allow, open_piece, summary, with_hymn }

with test_tabs

// What's printed for each piece. The copied text has to have the same alerts, under the same ones.
fn alerts_by_piece(tab: BrowserTab) -> List<List<Text>> {
  tab.click("Copy the service")
  copied = (tab.copied() else "").split_text("\n\n").map(piece => "{piece}")
  tab.click("Print the service")
  tab.set_printing(true)
  printed = List.filled_by(copied.size, i => {
    tab.texts(css(".service-sheet > :nth-child({i + 1}) .alert"))
  })

  tab.set_printing(false)
  expect copied.map(piece => alerts_in(piece)) == printed
  printed
}

test "the copied service sheet gives every piece in order" {
  tab = with_hymn()
  tab.click("Copy the service")
  expect tab.copied() == """
    Sunday’s anthem, down 4 semitones from G major
    Key: E♭ major
    Soprano starts on G4
    Alto starts on E♭4
    Tenor starts on B♭3
    Bass starts on E♭3
    Trumpet in B♭ reads in F major
    Guitar: Capo 1, D shapes

    Hymn, up 1 semitone from F major
    Key: G♭ major
    Soprano starts on B♭4
    Alto starts on G♭4
    Tenor starts on D♭4
    Bass starts on G♭3
    Trumpet in B♭ reads in A♭ major
    Guitar: Capo 2, E shapes
    """
}

fn printout(tab: BrowserTab) -> Text {
  tab.set_printing(true)
  printed = tab.screen().lines()[1..].join(" ")
  tab.set_printing(false)
  printed
}

test "the printed service is each piece's own printout, and the open piece can be printed alone" {
  set_time_limit(120s)
  tab = with_hymn()
  tab.click("As written")
  tab.click("Print")
  hymn = printout(tab)
  open_piece(tab, "Sunday’s anthem")
  tab.click("Print")
  anthem = printout(tab)
  expect hymn.starts_with("Cue sheet for F major Hymn, as written") and not hymn.contains("anthem")

  on_screen = tab.screen()
  tab.press_in("Print the service", "enter")
  expect tab.screen() == on_screen
  expect printout(tab) == "1. Sunday’s anthem {anthem} 2. Hymn {hymn}"

  // The browser's own Print is for the open piece again, as is the cue sheet's by any kind of
  // press.
  match each(0..3) {
    0 => tab.press("ctrl+p")
    1 => tab.click("Print")
    else => tab.fire_event("Print", "click")
  }

  expect printout(tab) == anthem
}

test "a pick that's out of range is said to be under its own piece alone" {
  set_time_limit(120s)
  tab = with_hymn()
  open_piece(tab, "Sunday’s anthem")
  tab.click("Show F major, ranked 3")
  open_piece(tab, "Hymn")
  tab.click("Today’s singers")
  tab.click("Ben is here")
  expect alerts_by_piece(tab)
    == [["This key is out of range. Tenor goes 2 semitones too high."], []]
}

test "a hard key is said to be so under its own piece alone, printed and copied" {
  set_time_limit(120s)
  tab = with_hymn()
  tab.click("G♭ major, up 1 semitone")
  allow(tab, 4)
  open_piece(tab, each("Hymn", "Sunday’s anthem"))
  expect alerts_by_piece(tab) == [[], ["This key is hard for the organist, with 6 flats."]]
  open_piece(tab, "Hymn")
  tab.click("Best key")
  expect alerts_by_piece(tab) == [[], []]
}

test "an uncounted singer is named under just the pieces that they sing" {
  set_time_limit(120s)
  tab = with_hymn()
  tab.click("Remove Tenor")
  tab.type("Name of Alto", " alto")
  open_piece(tab, "Sunday’s anthem")
  tab.click("Today’s singers")
  add_named_singer(tab, "Lev")
  add_named_singer(tab, "Noor", part: "Alto")
  open_piece(tab, "Hymn")
  expect tab.value(css(".roll.voice-1 #singer-11")) == "Noor"
  expect tab.value(css(".sitting-out #singer-10")) == "Lev"
  both = "Lev and Noor aren’t counted yet, as no range has been given."
  expect alerts_by_piece(tab) == [[both], ["Noor isn’t counted yet, as no range has been given."]]
  tab.click("More for Noor")
  tab.click("Sit this piece out")
  expect alerts_by_piece(tab) == [[both], []]
  expect summary(tab).map(row => row.ends_with("Warning")) == [true, false]
}

const about_alto = "There’s a mistake in the notes for Alto. Still using A3 to A4, starting on F4, in the original key."

test "a part's mistake is named under its piece, while another is open" {
  set_time_limit(120s)
  tab = with_hymn()
  tab.type("Highest note for Alto", "A")
  tab.press("enter")
  open_piece(tab, "Sunday’s anthem")
  expect alerts_by_piece(tab) == [[], [about_alto]]
}

test "the service sheet names a mistake even when Copy or Print is what leaves the field" {
  set_time_limit(120s)
  tab = with_hymn()
  tab.type("Highest note for Alto", "A")
  if each(true, false) {
    tab.click("Copy the service")
    expect (tab.copied() else "").contains(about_alto)
  } else {
    tab.click("Print the service")
    expect printout(tab).contains(about_alto)
  }
}
