// Where things go on a staff. A *height* counts lines and spaces up from the middle line.
import ./keys { MusicKey }
import ./notes { Note }

// Tenors read the treble clef, and sound an octave below it. The middle lines are B4, B3 and D3.
pub table Clef  | middle_step: Int {
  treble        | 34
  octave_treble | 27
  bass          | 22
}

pub fn Clef.height_of(self, note: Note) -> Int { note.step() - @middle_step }

pub fn Clef.signature_heights(self, in_key: MusicKey) -> List<Int> {
  on_treble = if in_key.signature > 0 { [4, 1, 5, 2, -1, 3, 0] } else { [0, 3, -1, 2, -2, 1, -3] }
  drop = if self == :bass { 2 } else { 0 }
  on_treble[..in_key.signature.abs()].map(height => height - drop)
}

pub fn ledger_heights(note_height: Int) -> List<Int> {
  var heights = List<Int>()
  for distance in 6..=note_height.abs() by 2 {
    heights.push(if note_height > 0 { distance } else { -distance })
  }

  heights
}
