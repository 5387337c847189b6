// Reads the notes that are typed for a part or a singer. They're read together, so that the two
// ends of a range can be changed in either order.
import ./notes { PianoNote, parse_note }
import ./plan { LoneNote, NoteRange, Part, Singer }
import ./service { Service }

pub table NoteField | label: Str {
  low               | "Lowest"
  high              | "Highest"
  first             | "Starting"
}

pub data Notes { range: NoteRange, first_note: PianoNote? = none } where range.holds(first_note)

// What a row holds. Only a new singer's can be waiting for its range.
pub type Entry = given(Notes) | awaited(LoneNote?)

pub fn part_entry(part: Part) -> Entry {
  :given(Notes { range: part.range, first_note: part.first_note })
}

pub fn singer_entry(singer: Singer) -> Entry {
  if singer.range is some(range) { :given(Notes { range }) } else { :awaited(singer.lone_note) }
}

// Whose notes they are.
pub type Row = part(piece_id: Int, id: Int) | singer(id: Int)

pub fn Row.entry_in(self, service: Service) -> Entry? {
  match self {
    :part(piece_id, id) =>
      part_entry(try (try service.piece(piece_id)).parts.first_where(it => it.id == id))
    :singer(id) => singer_entry(try service.singers.first_where(it => it.id == id))
  }
}

// What's in each field, in the order of NoteField.
pub type Typed = [Text; 3]

pub type Reading = valid(Entry) | mistake(field: NoteField, message: Text)

pub fn Entry.typed(self) -> Typed {
  match self {
    :given(notes) => [
      notes.range.low.label(),
      notes.range.high.label(),
      notes.first_note?.label() else "",
    ]
    :awaited(some(:low(note))) => [note.label(), "", ""]
    :awaited(some(:high(note))) => ["", note.label(), ""]
    :awaited(none) => ["", "", ""]
  }
}

// Until a row has had a range, an empty field is no mistake.
pub fn read_notes(typed: Typed, has_had_range: Bool = true) -> Reading {
  // No note is swapped, made up or dropped.
  claim if result is :valid(:given(notes)) {
    parse_note(typed[0]) == notes.range.low
      and parse_note(typed[1]) == notes.range.high
      and (notes.first_note is none) == typed[2].is_blank()
      and (typed[2].is_blank() or parse_note(typed[2]) == notes.first_note)
  }

  claim if result is :valid(:awaited(lone_note)) {
    not has_had_range and match lone_note {
      some(:low(note)) => parse_note(typed[0]) == note and typed[1].is_blank()
      some(:high(note)) => typed[0].is_blank() and parse_note(typed[1]) == note
      none => typed[0].is_blank() and typed[1].is_blank()
    }
  }

  claim if result is :mistake(field, _) { has_had_range or not typed[Int(field)].is_blank() }

  if not has_had_range and (typed[0].is_blank() or typed[1].is_blank()) {
    return read_lone_note(typed)
  }

  low = parse_note(typed[0]) else return not_a_note(:low)
  high = parse_note(typed[1]) else return not_a_note(:high)
  if high.pitch() < low.pitch() {
    return :mistake(:high, "The highest note, {high.label()}, is below the lowest, {low.label()}.")
  }

  range = NoteRange { low, high }
  if typed[2].is_blank() { return :valid(:given(Notes { range })) }
  first = parse_note(typed[2]) else return not_a_note(:first)
  if not range.holds(first) {
    return :mistake(:first, "The starting note, {first.label()}, is outside {range.label()}.")
  }

  :valid(:given(Notes { range, first_note: first }))
}

// At least one of the range's two fields is empty.
fn read_lone_note(typed: Typed) -> Reading {
  if typed[0].is_blank() and typed[1].is_blank() { return :valid(:awaited(none)) }
  field: NoteField = if typed[0].is_blank() { :high } else { :low }
  note = parse_note(typed[Int(field)]) else return not_a_note(field)
  :valid(:awaited(some(if field == :low { :low(note) } else { :high(note) })))
}

fn not_a_note(field: NoteField) -> Reading {
  :mistake(field, "Give a note on the piano with its octave, such as C4, F#3 or Bb2.")
}
