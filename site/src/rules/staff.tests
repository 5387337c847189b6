import ./keys { all_keys }
import ./notes { note_named }

test "middle C is in its place on each clef" {
  expect Clef.all.map(clef => clef.height_of(note_named("C4"))) == [-6, 1, 6]
}

test "a key signature's signs sit on just the letters that it alters" {
  clef = each(Clef.treble, Clef.octave_treble, Clef.bass)
  for in_key in all_keys(:major) {
    marked = clef.signature_heights(in_key).map(height => in_key.note_at(clef.middle_step + height))
    expect marked.all(note => note.accidental != 0)
    expect Set.of(marked.map(note => note.letter)).size == in_key.signature.abs()
  }
}

expect ledger_heights(5).is_empty()
expect ledger_heights(6) == [6]
expect ledger_heights(-9) == [-6, -8]
