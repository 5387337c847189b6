fn pitch_of(typed: Str) -> Int? { parse_note(typed)?.pitch() }

test "a note can be typed in several ways" {
  expect pitch_of("C4") == 60
  expect pitch_of(each("Bb3", "bb3", "B♭3", " b flat 3 ", "A#3", "a♯3", "A sharp 3", "Cbb4")) == 58
  expect pitch_of(each("Fx4", "F##4", "G♮4")) == 67
  expect pitch_of("b3") == 59
}

test "the octave goes with the letter, and not with the sound" {
  expect pitch_of("Cb4") == 59
  expect pitch_of("B#3") == 60
}

test "only the piano's notes are taken" {
  expect pitch_of("A0") == 21 and pitch_of("C8") == 108
  expect parse_note(each("Ab0", "C#8", "C9", "C10", "C-1")) is none
}

test "text that isn't one note with its octave is refused" {
  expect parse_note(each("", "C", "4", "H4", "C#", "C#b4", "C###4", "♭4", "C4♭", "C4 G5")) is none
}

test "no text makes the reader panic" (typed: Text) { _ = parse_note(typed) }

test "a note's label reads back as that note" {
  note = Note { ..natural_at(each(7..54)), accidental: each(-2..=2) }
  expect parse_note(note.label()) == note
}
