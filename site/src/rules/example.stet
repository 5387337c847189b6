// The plan that a first visit opens with. The best tenor is away, and the others can't reach the G.
import ./keys { MusicKey }
import ./notes { note_named }
import ./plan { Part, Plan, Singer, range }

pub const sunday = Plan {
  title: "Sunday’s anthem",
  original_key: MusicKey { signature: 1, mode: :major },
  parts: [
    Part { id: 1, name: "Soprano", range: range("E4", "G5"), first_note: note_named("B4") },
    Part { id: 2, name: "Alto", range: range("B3", "C5"), first_note: note_named("G4") },
    Part { id: 3, name: "Tenor", range: range("F#3", "G4"), first_note: note_named("D4") },
    Part { id: 4, name: "Bass", range: range("B2", "C4"), first_note: note_named("G3") },
  ],
  singers: [
    Singer { id: 1, name: "Amara", part_id: 1, range: range("C4", "A5") },
    Singer { id: 2, name: "June", part_id: 1, range: range("A3", "F5") },
    Singer { id: 3, name: "Ruth", part_id: 2, range: range("F3", "C5") },
    Singer { id: 4, name: "Mei", part_id: 2, range: range("G3", "D5") },
    Singer { id: 5, name: "Tomás", part_id: 3, range: range("C3", "A4"), is_here: false },
    Singer { id: 6, name: "Ben", part_id: 3, range: range("C3", "F4") },
    Singer { id: 7, name: "Idris", part_id: 3, range: range("Bb2", "Eb4") },
    Singer { id: 8, name: "Walter", part_id: 4, range: range("E2", "C4") },
    Singer { id: 9, name: "Kofi", part_id: 4, range: range("G2", "E4") },
  ],
}
