// The service that a first visit opens with. The best tenor is away, and the others can't reach the
// G.
import ./keys { MusicKey }
import ./notes { note_named }
import ./plan { Part, Singer, range }
import ./service { Piece, Service, first_piece_id }

const anthem = Piece {
  id: first_piece_id,
  title: "Sunday’s anthem",
  original_key: MusicKey { signature: 1, mode: :major },
  parts: [
    Part { id: 1, name: "Soprano", range: range("E4", "G5"), first_note: note_named("B4") },
    Part { id: 2, name: "Alto", range: range("B3", "C5"), first_note: note_named("G4") },
    Part { id: 3, name: "Tenor", range: range("F#3", "G4"), first_note: note_named("D4") },
    Part { id: 4, name: "Bass", range: range("B2", "C4"), first_note: note_named("G3") },
  ],
  instruments: [:trumpet_b_flat],
  seats: Map.of([(1, 1), (2, 1), (3, 2), (4, 2), (5, 3), (6, 3), (7, 3), (8, 4), (9, 4)], it => it),
}

pub const example_service = Service {
  pieces: [anthem],
  singers: [
    Singer { id: 1, name: "Amara", range: range("C4", "A5") },
    Singer { id: 2, name: "June", range: range("A3", "F5") },
    Singer { id: 3, name: "Ruth", range: range("F3", "C5") },
    Singer { id: 4, name: "Mei", range: range("G3", "D5") },
    Singer { id: 5, name: "Tomás", range: range("C3", "A4"), is_here: false },
    Singer { id: 6, name: "Ben", range: range("C3", "F4") },
    Singer { id: 7, name: "Idris", range: range("Bb2", "Eb4") },
    Singer { id: 8, name: "Walter", range: range("E2", "C4") },
    Singer { id: 9, name: "Kofi", range: range("G2", "E4") },
  ],
  coverage: :someone,
}
