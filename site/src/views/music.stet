// The piece as it's written: its key, and each part's notes.
import icons { Icon }
import ./colors { color_of }
import ./name_field { NameField }
import ./note_fields { NoteFields }
import ../current
import ../rules/entry { NoteField, part_entry }
import ../rules/keys { Mode, all_keys, key_named }
import ../rules/plan { Part }
import ../rules/wording { sharps_or_flats }
import ../session

pub view Music() {
  <label>
    "Title"
    <NameField
      id="title"
      label="Title"
      name={current.piece.title}
      on.change={session.add_to_step(session.in_piece(:set_title(value)))}
    />
  </label>
  <KeyField/>
  <p class="hint">
    "Give each part’s notes in the original key, at the pitch that they’re sung. Middle C is C4, and tenors sound an octave below their treble clef."
  </p>
  <div class="parts" tabindex="-1">
    <div class="headings hint" aria-hidden="true">
      <span>"Part"</span>
      for field in NoteField.all { <span>{field.label}</span> }
    </div>
    for part in current.plan.parts { <PartRow part={part}/> }
  </div>
  <button on.click={add_part()}><Icon name={icons.plus}/>"Add a part"</button>
}

view KeyField() {
  <label>
    "Original key"
    <select
      value={current.plan.original_key.name()}
      on.change={
        if key_named(value) is some(chosen) { session.make(session.in_piece(:set_key(chosen))) }
      }
    >
      for mode in Mode.all {
        <optgroup label={mode.name}>
          for offered in all_keys(mode) key offered.signature {
            <option value={offered.name()}>"{offered.name()} ({sharps_or_flats(offered)})"</option>
          }
        </optgroup>
      }
    </select>
  </label>
}

fn add_part() {
  session.make(session.in_piece(:add_part))
  if current.plan.parts.last() is some(added) { Window.focus("part-{added.id}") }
}

view PartRow(part: Part) {
  <div class="part voice-{color_of(part)}">
    <NameField
      id="part-{part.id}"
      label="Name of {part.title()}"
      placeholder="Name"
      name={part.name}
      on.change={session.add_to_step(session.in_piece(:update_part(part.id, :name(value))))}
    />
    <NoteFields
      row={:part(current.piece.id, part.id)}
      owner={part.title()}
      entry={part_entry(part)}
      fields={[:low, :high, :first]}
      on.change={
        if value is :given(notes) {
          session.add_to_step(session.in_piece(:update_part(part.id, :notes(notes))))
        }
      }
    />
    <button
      class="ghost icon small"
      aria-label="Remove {part.title()}"
      data-tip="Remove this part. Its singers sit the piece out."
      disabled={current.plan.parts.size == 1}
      on.click={session.make(session.in_piece(:remove_part(part.id)))}
    >
      <Icon name={icons.x}/>
    </button>
  </div>
}
