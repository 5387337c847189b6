// The fields for a range, and perhaps a starting note. They're laid out by the row that they're in.
import ../rules/entry { NoteField, Notes, read_notes }

pub view NoteFields(owner: Str, notes: Notes, fields: List<NoteField>, on.change: Notes) {
  var typed = notes.typed()

  // A note that's half typed isn't a mistake until its field is left.
  var shows_mistake = false
  live reading = read_notes(@typed)
  live at_fault: NoteField? = if @shows_mistake and @reading is :mistake(field, _) {
    field
  } else {
    none
  }

  // The notes can also be changed from elsewhere, as by Undo.
  task follow_notes {
    restart on notes

    if @reading != :valid(notes) { show(notes) }
  }

  fn show(shown: Notes) {
    @typed = shown.typed()
    @shows_mistake = false
  }

  fn type_in(field: NoteField, text: Str) {
    @typed[Int(field)] = text
    :valid(entered) = read_notes(@typed) else return
    @shows_mistake = false
    on.change(entered)
  }

  fn finish() {
    if read_notes(@typed) is :valid(entered) { show(entered) } else { @shows_mistake = true }
  }

  for field in fields {
    <input
      aria-label="{field.label} note for {owner}"
      aria-invalid={@at_fault == field}
      autocomplete="off"
      spellcheck="false"
      value={@typed[Int(field)]}
      on.input={type_in(field, value)}
      on.blur={finish()}
      on.keydown.enter={finish()}
      on.keydown.escape={show(notes)}
    />
  }
  if @shows_mistake and @reading is :mistake(_, message) {
    <p class="mistake" role="alert">"{message} Still using {notes.range.label()}."</p>
  }
}
