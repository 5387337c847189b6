// Reads the notes that are typed for a part or a singer. They're read together, so that the two
// ends of a range can be changed in either order.
import ./notes { PianoNote, parse_note }
import ./plan { NoteRange, Plan }

pub table NoteField | label: Str {
  low               | "Lowest"
  high              | "Highest"
  first             | "Starting"
}

pub data Notes { range: NoteRange, first_note: PianoNote? = none } where range.holds(first_note)

// Whose notes they are.
pub type Row = part(id: Int) | singer(id: Int)

pub fn Row.notes_in(self, plan: Plan) -> Notes? {
  match self {
    :part(id) => {
      part = try plan.parts.first_where(it => it.id == id)
      Notes { range: part.range, first_note: part.first_note }
    }
    :singer(id) => Notes { range: (try plan.singers.first_where(it => it.id == id)).range }
  }
}

// What's in each field, in the order of NoteField.
pub type Typed = [Text; 3]

pub type Reading = valid(Notes) | mistake(field: NoteField, message: Text)

pub fn Notes.typed(self) -> Typed {
  [@range.low.label(), @range.high.label(), @first_note?.label() else ""]
}

pub fn read_notes(typed: Typed) -> Reading {
  // No note is swapped, made up or dropped.
  claim if result is :valid(notes) {
    parse_note(typed[0]) == notes.range.low
      and parse_note(typed[1]) == notes.range.high
      and (notes.first_note is none) == typed[2].is_blank()
      and (typed[2].is_blank() or parse_note(typed[2]) == notes.first_note)
  }

  low = parse_note(typed[0]) else return not_a_note(:low)
  high = parse_note(typed[1]) else return not_a_note(:high)
  if high.pitch() < low.pitch() {
    return :mistake(:high, "The highest note, {high.label()}, is below the lowest, {low.label()}.")
  }

  range = NoteRange { low, high }
  if typed[2].is_blank() { return :valid(Notes { range }) }
  first = parse_note(typed[2]) else return not_a_note(:first)
  if not range.holds(first) {
    return :mistake(:first, "The starting note, {first.label()}, is outside {range.label()}.")
  }

  :valid(Notes { range, first_note: first })
}

fn not_a_note(field: NoteField) -> Reading {
  :mistake(field, "Give a note on the piano with its octave, such as C4, F#3 or Bb2.")
}
