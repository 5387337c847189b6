import ./notes { note_named }
import ./plan { range }

test "a range may be one note, and a part may start on either end" {
  expect read_notes(["F#3", "Gb3", " "]) == :valid(:given(Notes { range: range("F#3", "Gb3") }))
  expect read_notes(["C3", "G4", each("C3", "G4")]) is :valid(_)
}

test "a mistake is laid at the right field" {
  expect read_notes(["", "G4", ""]) is :mistake(:low, _)
  expect read_notes(["C3", each("G", "B2"), ""]) is :mistake(:high, _)
  expect read_notes(["C3", "G4", each("D", "B2", "G#4")]) is :mistake(:first, _)
}

test "until a row has had a range, only what's in a field can be a mistake" {
  expect read_notes(["", " ", ""], has_had_range: false) == :valid(:awaited(none))
  expect read_notes(["", "G4", ""], has_had_range: false)
    == :valid(:awaited(some(:high(note_named("G4")))))
  expect read_notes(["C", each("", "G4"), ""], has_had_range: false) is :mistake(:low, _)
  expect read_notes([each("", "C3"), "G", ""], has_had_range: false) is :mistake(:high, _)
  expect read_notes(["C3", "B2", ""], has_had_range: false) is :mistake(:high, _)
}
