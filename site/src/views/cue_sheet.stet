// What to tell the singers and the players, for the key that's showing.
import icons { Icon }
import ./colors { color_at }
import ./handouts
import ./notation { Staff }
import ./players { InstrumentPicker, Players }
import ./warnings { Warnings }
import ../choice
import ../current
import ../pitch_pipe
import ../rules/cue_text { cue_text }
import ../rules/plan { Part }
import ../rules/sheets { Sheet }
import ../rules/voices { voice_of }
import ../rules/wording { provenance }

pub view CueSheet() {
  <section class="panel cue-sheet">
    <Cues sheet={choice.sheet}>
      <div class="actions">
        <button
          class="primary"
          disabled={pitch_pipe.starting_pitches.is_empty()}
          on.click={pitch_pipe.play(pitch_pipe.starting_pitches)}
        >
          <Icon name={icons.play}/>
          "Give the notes"
        </button>
        <button
          class="ghost"
          on.click={handouts.copy_text(cue_text(choice.sheet), "The cue sheet")}
        >
          <Icon name={icons.clipboard}/>"Copy"
        </button>
        <button class="ghost" on.click={handouts.print_piece()}>
          <Icon name={icons.printer}/>"Print"
        </button>
      </div>
    </Cues>
    <InstrumentPicker key={current.piece.id}/>
  </section>
}

// All that's said of one piece. Any children go beside its heading.
pub view Cues(sheet: Sheet, children: view() = view() {}) {
  <header>
    <div>
      <h2>"Cue sheet for {sheet.new_key().name()}"</h2>
      <p class="hint">{provenance(sheet.plan, sheet.shift)}</p>
    </div>
    children()
  </header>
  if sheet.out_of_range_notice() is some(notice) { <p class="alert danger">{notice}</p> }
  if sheet.hard_key_notice() is some(notice) { <p class="alert warning hard">{notice}</p> }
  <Warnings warnings={sheet.warnings}/>
  <div class="starts">
    for i, part in sheet.plan.parts {
      <StartingNote sheet={sheet} part={part} color={color_at(i)}/>
    }
  </div>
  <Players instruments={sheet.plan.instruments} concert={sheet.new_key()}/>
}

view StartingNote(sheet: Sheet, part: Part, color: Int) {
  live is_sounding =
    part.first_note is some(first) and pitch_pipe.sounding.has(sheet.transposed(first).pitch())

  <article class="cue start voice-{color}" class.sounding={@is_sounding}>
    if part.first_note is some(first) {
      moved = sheet.transposed(first)
      <h3>"{part.title()} starts on"</h3>
      <strong>{moved.label()}</strong>
      <button
        class="ghost icon small"
        aria-label="Hear {part.title()}’s note"
        on.click={pitch_pipe.play([moved.pitch()])}
      >
        <Icon name={icons.volume_2}/>
      </button>
      <Staff clef={voice_of(part).clef} in_key={sheet.new_key()} note={moved}/>
      <p class="hint">"{first.label()} in the original"</p>
    } else {
      <h3>{part.title()}</h3>
      <p class="hint">"Give its starting note under “The music”."</p>
    }
  </article>
}
