import ./helpers { named }
import ./model
import ./notes { note_named }

fn moved(label: Str, from: Str, shift: Shift) -> Text {
  named(from).transpose(note_named(label), shift).label()
}

fn tonics(mode: Mode) -> Text { all_keys(mode).map(found => found.tonic().name()).join(" ") }

test "the keys go round the circle of fifths" {
  expect tonics(:major) == "C♭ G♭ D♭ A♭ E♭ B♭ F C G D A E B F♯ C♯"
  expect tonics(:minor) == "A♭ E♭ B♭ F C G D A E B F♯ C♯ G♯ D♯ A♯"
}

test "a new key takes its simpler name" {
  expect named("C major").shifted(1).name() == "D♭ major"
  expect named("C major").shifted(-1).name() == "B major"
  expect named("C minor").shifted(1).name() == "C♯ minor"
  expect named("A minor").shifted(1).name() == "B♭ minor"
}

test "between six sharps and six flats, only a sharp key takes the sharps" {
  expect named("G major").shifted(-1).name() == "F♯ major"
  expect named("F major").shifted(1).name() == "G♭ major"
  expect named("C major").shifted(6).name() == "G♭ major"
}

test "the composer's own name for the key is kept" {
  expect named("C♯ major").shifted(each(-12, 0, 12)).name() == "C♯ major"
}

test "one pitch is spelled differently in different keys" {
  expect moved("E4", "C major", 2) == "F♯4"
  expect moved("F4", "C major", 1) == "G♭4"
}

test "a white key may need a sharp or a flat, even across an octave's edge" {
  expect moved("Bb4", "F major", 1) == "C♭5"
  expect moved("F#4", "G major", -1) == "E♯4"
  expect moved("C#4", "D minor", -1) == "B♯3"
}

test "a leading note stays a leading note" { expect moved("G#4", "A minor", -1) == "F♯♯4" }

test "a note that would need three sharps takes its usual name" {
  expect moved("A#4", "C major", 4) == "C♯♯5"
  expect moved("E##4", "C major", 2) == "A♭4"
}

test "a pitch of the new scale takes that scale's name, unless the piece stays as written" {
  expect moved("F##4", "C major", 4) == "B4"
  expect moved("G##4", "C major", -1) == "G♯4"
  expect moved("A#3", "F major", 12) == "B♭4"
  expect moved("A#3", "F major", 0) == "A♯3"
}

test "every note is spelled as the plain model spells it, in every key and at every shift" {
  for from in Mode.all.flat_map(all_keys) {
    for shift in -12..=12 {
      expect from.shifted(shift).name() == model.key_name(model.moved_key(from, shift))
      for letter in Letter.all {
        for accidental in -2..=2 {
          note = Note { letter, accidental, octave: 4 }
          expect from.transpose(note, shift).label() == model.moved_note(note, from, shift)
        }
      }
    }
  }
}
