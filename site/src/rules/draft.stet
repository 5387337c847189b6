// A row of notes while it's being typed. A good note counts at once, but it may be only the start
// of a mistake, as F5 is of F54. So a draft remembers the notes to go back to.
import ./entry { Entry, NoteField, Reading, Typed, read_notes }

pub type Draft {
  pub readonly before: Entry,
  pub readonly typed: Typed,

  // A note that's half typed isn't called a mistake until its field is left.
  pub readonly shows_mistake: Bool = false,
}

pub fn Draft.new(entry: Entry) -> Draft {
  claim result.before == entry

  Draft { before: entry, typed: entry.typed() }
}

fn Draft.reading(self) -> Reading { read_notes(@typed, has_had_range: @before is :given(_)) }

pub fn Draft.has_mistake(self) -> Bool { @reading() is :mistake(_, _) }

// The notes that the plan should have.
pub fn Draft.in_use(self) -> Entry {
  claim if @reading() is :valid(entered) { result == entered }

  // No typing takes a range away once it has been given.
  claim if @before is :given(_) { result is :given(_) }

  if @reading() is :valid(entered) { entered } else { @before }
}

pub fn Draft.type_in(edit self, field: NoteField, text: Str) {
  claim every i, shown in @typed {
    shown == if i == Int(field) { text } else { old @typed[i] }
  }

  // A mistake changes nothing, whatever was typed on the way to it.
  claim @before == old @before
  claim if @reading() is :mistake(_, _) { @in_use() == old @before }

  @typed[Int(field)] = text
  if not @has_mistake() { @shows_mistake = false }
}

pub fn Draft.show_mistake(edit self) {
  claim @before == old @before and @typed == old @typed
  claim (@complaint() is none) == (@reading() is :valid(_))

  @shows_mistake = true
}

pub data Complaint { field: NoteField, message: Text }

pub fn Draft.complaint(self) -> Complaint? {
  // A new singer's field that's still empty is no mistake.
  claim if result is some(complaint) and @before is :awaited(_) {
    not @typed[Int(complaint.field)].is_blank()
  }

  if not @shows_mistake { return none }
  :mistake(field, message) = @reading() else return none
  :given(notes) = @in_use() else return Complaint { field, message }
  Complaint { field, message: "{message} Still using {notes.range.label()}." }
}
