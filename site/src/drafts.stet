// The rows of notes that are being typed, or were left with a mistake. They're kept here and not in
// their views, which go when another topic or piece is opened, or a singer moves to another part.
import ./current
import ./rules/draft { Draft }
import ./rules/entry { Entry, NoteField, Row }
import ./session
import ./store

var drafts = Map<Row, Draft>()

// A row's notes can also be changed from elsewhere, as by Undo, or the row can be removed.
task drop_the_overtaken {
  restart on store.service

  @drafts.retain((row, kept) => row.entry_in(store.service) == kept.in_use())
}

// The pieces on either side of a fresh start are different ones, even if their ids and notes match.
// Starting over or bringing back drops the singers' mistakes too, while Undo and Redo drop one only
// by changing its row.
task drop_the_replaced {
  restart on session.last_replacement

  keeps_singers = session.last_replacement.is_undo_or_redo
  @drafts.retain((row, _) => keeps_singers and row is :singer(_))
}

// A field that goes with its piece, while it has the focus, never hears that it was left.
task finish_on_opening_a_piece {
  restart on current.piece.id

  finish()
}

// The rows whose message is showing.
pub live mistaken = @drafts.keys().filter(row => of(row)?.complaint() is not none)

pub fn of(row: Row) -> Draft? { @drafts.get(row) }

// Returns what the row should hold in place of `entry`, if that has changed.
pub fn type_in(row: Row, entry: Entry, field: NoteField, text: Str) -> Entry? {
  var changed = of(row) else Draft(entry)
  used = changed.in_use()
  changed.type_in(field, text)
  @drafts[row] = changed
  if changed.in_use() == used { none } else { changed.in_use() }
}

// Good notes stand once their field is left, and mistakes are pointed out.
pub fn finish() {
  @drafts.retain((_, kept) => kept.has_mistake())
  if @press == :released { show_mistakes() } else { @press = :holding_back_mistakes }
  session.end_step()
}

fn show_mistakes() {
  for _, edit kept in @drafts { kept.show_mistake() }
}

// A message that appeared during a press would push the control from under the pointer, and the
// click would miss it.
type Press = released | held | holding_back_mistakes

var press = Press.released

pub fn begin_press() {
  if @press == :released { @press = :held }
}

pub fn end_press() {
  if @press == :holding_back_mistakes { show_mistakes() }
  @press = :released
}

// The page may never hear the release, as when the press opens one of the browser's own menus.
task give_up_on_the_release {
  run while @press != :released

  await sleep(1s)
  end_press()
}

pub fn discard(row: Row) {
  @drafts.retain((other, _) => other != row)
  session.end_step()
}
