// The usual voices, which give a fresh start its rows, and a part its clef.
import ./keys { MusicKey }
import ./plan { NoteRange, Part, Singer, range }
import ./service { Piece, Service, first_piece_id }
import ./staff { Clef }

// `part` is what such a voice might be given to sing, and `singer` what an amateur can reach.
pub table Voice | title: Str | plural: Str | clef: Clef     | part: NoteRange   | singer: NoteRange {
  soprano       | "Soprano"  | "Sopranos"  | :treble        | range("E4", "E5") | range("C4", "G5")
  alto          | "Alto"     | "Altos"     | :treble        | range("B3", "B4") | range("G3", "D5")
  tenor         | "Tenor"    | "Tenors"    | :octave_treble | range("E3", "E4") | range("C3", "G4")
  bass          | "Bass"     | "Basses"    | :bass          | range("G2", "C4") | range("F2", "D4")
}

// The voice that's in a part's name, or else the one that lies nearest to its notes.
pub fn voice_of(part: Part) -> Voice {
  named = Voice.all.first_where(voice => part.name.lower_ascii().contains(voice.name))
  named else Voice.all.sorted_by(voice => distance(voice.singer, part.range))[0]
}

fn distance(one: NoteRange, other: NoteRange) -> Int {
  (one.low.pitch() - other.low.pitch()).abs() + (one.high.pitch() - other.high.pitch()).abs()
}

// Four parts in C major, where one row of singers stands for each whole section.
pub fn fresh_service() -> Service {
  var parts = List<Part>(), singers = List<Singer>(), seats = Map<Int, Int>()
  for id, voice in Voice.all {
    parts.push(Part { id, name: voice.title, range: voice.part })
    singers.push(Singer { id, name: voice.plural, range: voice.singer })
    seats[id] = id
  }

  piece = Piece {
    id: first_piece_id,
    title: "",
    original_key: MusicKey { signature: 0, mode: :major },
    parts,
    instruments: [:trumpet_b_flat],
    seats,
  }

  Service { pieces: [piece], singers, coverage: :someone }
}
