// The rows of notes that are being typed, or were left with a mistake. They're kept here and not in
// their views, which go when the other topic is opened or a singer moves to another part.
import ./rules/draft { Draft }
import ./rules/entry { NoteField, Notes, Row }
import ./session

var drafts = Map<Row, Draft>()

// A row's notes can also be changed from elsewhere, as by Undo, or the row can be removed.
task drop_the_overtaken {
  restart on session.plan

  @drafts.retain((row, kept) => row.notes_in(session.plan) == kept.in_use())
}

pub fn of(row: Row) -> Draft? { @drafts.get(row) }

// Returns the notes that the row should have in place of `notes`, if they've changed.
pub fn type_in(row: Row, notes: Notes, field: NoteField, text: Str) -> Notes? {
  var changed = of(row) else Draft(notes)
  used = changed.in_use()
  changed.type_in(field, text)
  @drafts[row] = changed
  if changed.in_use() == used { none } else { changed.in_use() }
}

// Good notes stand once their field is left, and mistakes are pointed out.
pub fn finish() {
  @drafts.retain((_, kept) => kept.has_mistake())
  for _, edit kept in @drafts { kept.show_mistake() }
  session.end_step()
}

pub fn discard(row: Row) {
  @drafts.retain((other, _) => other != row)
  session.end_step()
}

pub fn discard_all() { @drafts.clear() }
