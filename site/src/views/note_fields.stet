// The fields for a range, and perhaps a starting note. They're laid out by the row that they're in.
import ../rules/draft { Draft }
import ../rules/entry { NoteField, Notes }
import ../session

pub view NoteFields(owner: Str, notes: Notes, fields: List<NoteField>, on.change: Notes) {
  var draft = Draft(notes)
  live complaint = @draft.complaint()

  // The notes can also be changed from elsewhere, as by Undo.
  task follow_notes {
    restart on notes

    if @draft.in_use() != notes { @draft = Draft(notes) }
  }

  fn type_in(field: NoteField, text: Str) {
    @draft.type_in(field, text)
    on.change(@draft.in_use())
  }

  fn tidy() {
    @draft = Draft(@draft.in_use())
    session.end_step()
  }

  fn finish() {
    if @draft.has_mistake() { @draft.show_mistake() } else { tidy() }
  }

  for field in fields {
    <input
      aria-label="{field.label} note for {owner}"
      aria-invalid={@complaint?.field == field}
      autocomplete="off"
      spellcheck="false"
      value={@draft.typed[Int(field)]}
      on.input={type_in(field, value)}
      on.blur={finish()}
      on.keydown.enter={finish()}
      on.keydown.escape={tidy()}
    />
  }
  if @complaint is some(complaint) { <p class="mistake" role="alert">{complaint.message}</p> }
}
