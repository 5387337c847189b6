// Each accompanying instrument's key, and the guitar's capo.
import widgets/combobox
import ./fretboard { Fretboard }
import ./notation { Staff }
import ../current
import ../rules/guitar { capos, main_chords }
import ../rules/instruments { Instrument }
import ../rules/keys { MusicKey }
import ../rules/wording { sharps_or_flats }
import ../session

pub view Players(instruments: List<Instrument>, concert: MusicKey) {
  <div class="players">
    for instrument in instruments { <WrittenKey instrument={instrument} concert={concert}/> }
    <Guitar concert={concert}/>
  </div>
}

view WrittenKey(instrument: Instrument, concert: MusicKey) {
  live written = instrument.written_key(concert)

  <article class="cue instrument">
    <h3>"{instrument.title} reads in"</h3>
    <strong>{@written.name()}</strong>
    <Staff clef={:treble} in_key={@written}/>
    <p class="hint">
      if instrument.stands_for(concert) is some(keynote) {
        "This stands for {keynote.name()} {@written.mode.name}, {instrument.written}, respelled"
      } else {
        "Written {instrument.written},"
      }
      " with {sharps_or_flats(@written)}"
    </p>
  </article>
}

view Guitar(concert: MusicKey) {
  live positions = capos(concert)
  live capo = @positions[0]

  <article class="cue guitar">
    <h3>"Guitar"</h3>
    <strong>{@capo.label()}</strong>
    <Fretboard capo={@capo}/>
    <p>
      "Play {main_chords(@capo.shapes).join(", ")}"
      if @capo.fret > 0 { " to sound {main_chords(concert).join(", ")}" }
    </p>
    if @positions.size > 1 {
      <p class="hint">"Or: {@positions[1..].map(other => other.label()).join(" · ")}"</p>
    }
  </article>
}

fn as_option(instrument: Instrument) -> combobox.Option {
  combobox.Option { value: instrument.name, label: instrument.title }
}

fn as_typed(text: Str) -> Text { text.lower_ascii().replace("♭", "b") }

pub view InstrumentPicker() {
  var search = ""
  live matches = Instrument.all.filter(it => as_typed(it.title).contains(as_typed(@search)))

  <div class="picker">
    <label for="instruments">"Who else is playing?"</label>
    <combobox.MultiSelect
      id="instruments"
      placeholder="Add an instrument"
      chosen={current.plan.instruments.map(as_option)}
      options={@matches.map(as_option)}
      on.search={@search = value}
      on.change={session.make(
        session.in_piece(:set_instruments(value.filter_map(it => Instrument.from_name(it.value))))
      )}
    />
  </div>
}
