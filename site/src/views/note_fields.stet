// The fields for a range, and perhaps a starting note. They're laid out by the row that they're in.
import ../drafts
import ../rules/draft { Draft }
import ../rules/entry { Entry, NoteField, Row }

pub view NoteFields(row: Row, owner: Str, entry: Entry, fields: List<NoteField>, on.change: Entry) {
  live draft = drafts.of(row) else Draft(entry)
  live complaint = @draft.complaint()

  for field in fields {
    <input
      aria-label="{field.label} note for {owner}"
      aria-invalid={@complaint?.field == field}
      autocomplete="off"
      spellcheck="false"
      value={@draft.typed[Int(field)]}
      on.input={if drafts.type_in(row, entry, field, value) is some(changed) { on.change(changed) }}
      on.blur={drafts.finish()}
      on.keydown.enter={drafts.finish()}
      on.keydown.escape={drafts.discard(row)}
    />
  }
  if @complaint is some(complaint) { <p class="mistake" role="alert">{complaint.message}</p> }
}
