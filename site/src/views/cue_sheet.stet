// What to tell the singers and the players, for the key that's showing.
import icons { Icon }
import widgets/toasts
import ./colors { color_of }
import ./notation { Staff }
import ./players { Players }
import ./warnings { Warnings }
import ../choice
import ../drafts
import ../pitch_pipe
import ../rules/cue_text { cue_text }
import ../rules/plan { Part }
import ../rules/voices { voice_of }
import ../rules/wording { provenance, remark }
import ../session

pub view CueSheet() {
  <section class="panel cue-sheet">
    <header>
      <div>
        <h2>"Cue sheet for {choice.new_key.name()}"</h2>
        <p class="hint">{provenance(session.plan, choice.shift)}</p>
      </div>
      <div class="actions">
        <button
          class="primary"
          disabled={pitch_pipe.starting_pitches.is_empty()}
          on.click={pitch_pipe.play(pitch_pipe.starting_pitches)}
        >
          <Icon name={icons.play}/>
          "Give the notes"
        </button>
        <button class="ghost" on.click={copy_cues()}><Icon name={icons.clipboard}/>"Copy"</button>
        <button class="ghost" on.click={print_cues()}><Icon name={icons.printer}/>"Print"</button>
      </div>
    </header>
    if not choice.is_comfortable {
      <p class="alert danger">"This key is out of range. {remark(session.plan, choice.shift)}"</p>
    }
    <Warnings/>
    <div class="starts">
      for part in session.plan.parts { <StartingNote part={part}/> }
    </div>
    <Players/>
  </section>
}

// The press on Print may be what leaves a mistyped field, and its warning has to be on the sheet.
action print_cues() {
  skip if running

  await next_draw()
  Window.print()
}

action copy_cues() {
  skip if running

  if await Clipboard.write(
    cue_text(session.plan, session.piece.id, choice.shift, drafts.mistaken)
  ) {
    toasts.show("The cue sheet is copied.", kind: :success)
  } else {
    toasts.show("This browser wouldn’t copy it.", kind: :error)
  }
}

view StartingNote(part: Part) {
  live is_sounding =
    part.first_note is some(first) and pitch_pipe.sounding.has(choice.transposed(first).pitch())

  <article class="cue start voice-{color_of(part)}" class.sounding={@is_sounding}>
    if part.first_note is some(first) {
      moved = choice.transposed(first)
      <h3>"{part.title()} starts on"</h3>
      <strong>{moved.label()}</strong>
      <button
        class="ghost icon small"
        aria-label="Hear {part.title()}’s note"
        on.click={pitch_pipe.play([moved.pitch()])}
      >
        <Icon name={icons.volume_2}/>
      </button>
      <Staff clef={voice_of(part).clef} in_key={choice.new_key} note={moved}/>
      <p class="hint">"{first.label()} in the original"</p>
    } else {
      <h3>{part.title()}</h3>
      <p class="hint">"Give its starting note under “The music”."</p>
    }
  </article>
}
