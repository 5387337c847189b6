import test_tabs { css, open_tab }
import ../rules/instruments { Instrument }

with test_tabs

test "the cue sheet has the starting notes, the trumpet's key and the capo" {
  tab = open_tab("/")
  expect tab.texts(css(".cue-sheet header p")) == ["Sunday’s anthem, down 4 semitones from G major"]
  expect tab.texts(css(".start strong")) == ["G4", "E♭4", "B♭3", "E♭3"]
  expect tab.texts(css(".instrument :is(h3, strong, p)"))
    == ["Trumpet in B♭ reads in", "F major", "Written a major second higher, with 1 flat"]
  expect tab.texts(css(".guitar :is(strong, p)")) == [
    "Capo 1, D shapes",
    "Play D, G, A, Bm to sound E♭, A♭, B♭, Cm",
    "Or: Capo 3, C shapes · Capo 6, A shapes",
  ]
  expect tab.count(css(".cue-sheet .alert")) == 0
}

test "the cue sheet follows the key that's showing, and warns if that's out of range" {
  tab = open_tab("/")
  tab.click("F♯ major, down 1 semitone")
  expect tab.texts(css(".cue strong"))
    == ["A♯4", "F♯4", "C♯4", "F♯3", "A♭ major", "Capo 2, E shapes"]
  expect tab.texts(css(".cue-sheet .alert"))
    == ["This key is out of range. Tenor goes 1 semitone too high."]
}

test "a minor key gets minor shapes, and a part with no starting note asks for one" {
  tab = open_tab("/")
  tab.click("The music")
  tab.type("Original key", "E minor (1 sharp)")
  tab.type("Starting note for Alto", "")
  expect tab.texts(css(".cue strong")) == ["G4", "B♭3", "E♭3", "D minor", "Capo 3, Am shapes"]
  expect tab.texts(css(".start.voice-1 p")) == ["Give its starting note under “The music”."]
}

test "another instrument can be added, and is remembered" {
  tab = open_tab("/")
  tab.type("Who else is playing?", "horn")
  tab.click("Horn in F")
  tab.reload()
  expect tab.texts(css(".instrument strong")) == ["F major", "B♭ major"]
}

test "a flat in an instrument's name can be typed as it is in a note" {
  tab = open_tab("/")
  tab.type("Who else is playing?", "clarinet in Bb")
  tab.click("Clarinet in B♭")
  expect tab.texts(css(".instrument h3")) == ["Trumpet in B♭ reads in", "Clarinet in B♭ reads in"]
}

test "every instrument is found by its whole name, with either way of writing a flat" {
  set_time_limit(120s)
  tab = open_tab("/")
  tab.click("Remove: Trumpet in B♭")
  flat = each("♭", "b")
  for instrument in Instrument.all {
    tab.type("Who else is playing?", instrument.title.replace("♭", flat))
    expect tab.texts(css(".picker [role='option']")) == [instrument.title]
  }
}

test "each staff has its clef, its key signature and its note" {
  tab = open_tab("/")
  clefs = [0, 1, 2, 3].map(i => tab.attribute(css(".start.voice-{i} .clef"), "data-clef") else "")
  expect clefs == ["treble", "treble", "octave_treble", "bass"]

  // G4 is on the second line, E♭4 on the first, B♭3 on the third, and E♭3 just above that.
  for i, y in [8, 16, 0, -4] {
    expect tab.attribute(css(".start.voice-{i} .note"), "transform") == "translate(122 {y})"
  }

  expect tab.count(css(".start.voice-3 .signature [data-sign='-1']")) == 3
  expect tab.count(css(".instrument .signature [data-sign='-1']")) == 1
  expect tab.count(css(".note [data-sign]")) == 0
  tab.click("As written")
  expect tab.count(css(".start.voice-3 .signature [data-sign='1']")) == 1
  expect tab.count(css(".instrument .signature [data-sign='1']")) == 3
}

test "a starting note from outside the key gets its accidental" {
  tab = open_tab("/")
  tab.click("The music")
  tab.type("Starting note for Soprano", "C#5")
  expect tab.texts(css(".start.voice-0 strong")) == ["A4"]
  expect tab.attribute(css(".note [data-sign]"), "data-sign") == "0"
}

test "a keynote that was typed by its other name is still the new key's keynote" {
  tab = open_tab("/")
  tab.click("The music")
  tab.type("Original key", "E♭ major (3 flats)")
  tab.type("Starting note for Tenor", "D#4")
  tab.click("E major, up 1 semitone")
  expect tab.texts(css(".start.voice-2 :is(strong, p)")) == ["E4", "D♯4 in the original"]
}

test "the capo is drawn behind its fret, and the fingers count from there" {
  tab = open_tab("/")
  tab.click("B major, up 4 semitones")

  // The second fret is at 82, and the fourth at 150.
  expect tab.attribute(css(".capo"), "x") == "67"
  expect tab.count(css(".finger[cx='138']")) == 3
  tab.click("As written")
  expect tab.count(css(".capo")) == 0
}

test "Copy gives the cue sheet as text, with its warning if it has one" {
  tab = open_tab("/")
  tab.click("Copy")
  expect tab.copied() == """
    Sunday’s anthem, down 4 semitones from G major
    Key: E♭ major
    Soprano starts on G4
    Alto starts on E♭4
    Tenor starts on B♭3
    Bass starts on E♭3
    Trumpet in B♭ reads in F major
    Guitar: Capo 1, D shapes
    """
  tab.click("As written")
  tab.click("Copy")
  expect (tab.copied() else "").lines()[2]
    == "This key is out of range. Tenor goes 2 semitones too high."
}

test "a printout is the cue sheet, and nothing else" {
  tab = open_tab("/")
  tab.click("Copy")
  tab.click("Print")
  tab.set_printing(true)

  // The 8 is under the tenors' clef.
  expect tab.screen() == """
    at /
    Cue sheet for E♭ major Sunday’s anthem, down 4 semitones from G major
    Soprano starts on G4 B4 in the original
    Alto starts on E♭4 G4 in the original
    Tenor starts on B♭3 8 D4 in the original
    Bass starts on E♭3 G3 in the original
    Trumpet in B♭ reads in F major Written a major second higher, with 1 flat
    Guitar Capo 1, D shapes Play D, G, A, Bm to sound E♭, A♭, B♭, Cm Or: Capo 3, C shapes · Capo 6, A shapes
    """
  expect tab.bounding_boxes(css(".cue > svg")).size == 6
}

test "a printout keeps its warning, on the paper and above the notes" {
  tab = open_tab("/")
  tab.click("As written")

  // This is about the width of A4, inside its margins.
  tab.resize(720, 1040)
  tab.set_printing(true)
  expect tab.screen().lines()[2] == "This key is out of range. Tenor goes 2 semitones too high."
  warning = tab.bounding_box(css(".cue-sheet .alert"))
  expect warning.x >= 0.0 and warning.y >= 0.0 and warning.height >= 16.0
  expect warning.y + warning.height <= tab.bounding_box(css(".starts")).y
  expect not tab.overflows_horizontally(css("html"))
}

test "a trumpet's card says which key it stands for, when its interval spells another" {
  tab = open_tab("/")
  card = css(".instrument :is(strong, p)")
  tab.click("B major, up 4 semitones")
  expect tab.texts(card)
    == ["D♭ major", "This stands for C♯ major, a major second higher, respelled with 5 flats"]
  tab.click("F♯ major, down 1 semitone")
  expect tab.texts(card)
    == ["A♭ major", "This stands for G♯ major, a major second higher, respelled with 4 flats"]
  tab.click("E major, down 3 semitones")
  expect tab.texts(card) == ["F♯ major", "Written a major second higher, with 6 sharps"]

  tab.click("Remove: Trumpet in B♭")
  tab.type("Who else is playing?", "trumpet in d")
  tab.click("Trumpet in D")
  tab.click("D♭ major, down 6 semitones")
  expect tab.texts(card)
    == ["B major", "This stands for C♭ major, a major second lower, respelled with 5 sharps"]
}
