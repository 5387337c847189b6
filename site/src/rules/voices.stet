// The usual voices, which give a new part or singer something to start from.
import ./keys { MusicKey }
import ./plan { NoteRange, Part, Plan, Singer, range }

data Voice { name: Text, plural: Text, part: NoteRange, singer: NoteRange }

const voices: List<Voice> = [
  Voice { name: "Soprano", plural: "Sopranos", part: range("E4", "E5"), singer: range("C4", "G5") },
  Voice { name: "Alto", plural: "Altos", part: range("B3", "B4"), singer: range("G3", "D5") },
  Voice { name: "Tenor", plural: "Tenors", part: range("E3", "E4"), singer: range("C3", "G4") },
  Voice { name: "Bass", plural: "Basses", part: range("G2", "C4"), singer: range("F2", "D4") },
]

// The range of the voice that's in a part's name, or else of the one that lies nearest to its
// notes.
pub fn usual_range_for(part: Part) -> NoteRange {
  named = voices.first_where(voice => part.name.lower_ascii().contains(voice.name.lower_ascii()))
  named?.singer else voices.sorted_by(voice => distance(voice.singer, part.range))[0].singer
}

fn distance(one: NoteRange, other: NoteRange) -> Int {
  (one.low.pitch() - other.low.pitch()).abs() + (one.high.pitch() - other.high.pitch()).abs()
}

// Four parts in C major, where one row of singers stands for each whole section.
pub fn fresh_plan() -> Plan {
  var parts = List<Part>(), singers = List<Singer>()
  for id, voice in voices {
    parts.push(Part { id, name: voice.name, range: voice.part })
    singers.push(Singer { id, name: voice.plural, part_id: id, range: voice.singer })
  }

  Plan { title: "", original_key: MusicKey { signature: 0, mode: :major }, parts, singers }
}
