// What to tell the singers and the players, for the key that's showing.
import ./colors { color_of }
import ./notation { Staff }
import ./players { Players }
import ../choice
import ../rules/plan { Part }
import ../rules/voices { voice_of }
import ../rules/wording { provenance, remark }
import ../session

pub view CueSheet() {
  <section class="panel cue-sheet">
    <header>
      <div>
        <h2>"Cue sheet for {choice.new_key.name()}"</h2>
        <p class="hint">{provenance(session.plan, choice.shift)}</p>
      </div>
    </header>
    if not choice.is_comfortable {
      <p class="alert danger">"This key is out of range. {remark(session.plan, choice.shift)}"</p>
    }
    <div class="starts">
      for part in session.plan.parts { <StartingNote part={part}/> }
    </div>
    <Players/>
  </section>
}

view StartingNote(part: Part) {
  <article class="cue start voice-{color_of(part)}">
    if part.first_note is some(first) {
      <h3>"{part.title()} starts on"</h3>
      <strong>{choice.transposed(first).label()}</strong>
      <Staff clef={voice_of(part).clef} in_key={choice.new_key} note={choice.transposed(first)}/>
      <p class="hint">"{first.label()} in the original"</p>
    } else {
      <h3>{part.title()}</h3>
      <p class="hint">"Give its starting note under “The music”."</p>
    }
  </article>
}
