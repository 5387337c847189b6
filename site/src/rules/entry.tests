import ./plan { range }

test "a range may be one note, and a part may start on either end" {
  expect read_notes(["F#3", "Gb3", " "]) == :valid(Notes { range: range("F#3", "Gb3") })
  expect read_notes(["C3", "G4", each("C3", "G4")]) is :valid(_)
}

test "a mistake is laid at the right field" {
  expect read_notes(["", "G4", ""]) is :mistake(:low, _)
  expect read_notes(["C3", each("G", "B2"), ""]) is :mistake(:high, _)
  expect read_notes(["C3", "G4", each("D", "B2", "G#4")]) is :mistake(:first, _)
}
