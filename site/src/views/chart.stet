// A lane for each part, above a keyboard.
import icons { Icon }
import ./colors { color_of }
import ../choice
import ../current
import ../drag
import ../pitch_pipe
import ../rules/keyboard { Margin, is_black, key_place, margin_above, margin_below, place }
import ../rules/keys { max_shift }
import ../rules/notes { usual_note }
import ../rules/plan { Part }
import ../rules/sections { Span, runs }
import ../rules/wording { movement, remark }

// A margin's words take about this many semitones, so they're left out nearer to the edge.
const label_width = 6

live compass = keyboard.compass(choice.choir)

pub view Chart() {
  <div class="chart">
    <Lanes/>
    <Keyboard/>
  </div>
  <p class="remark" class.danger={not choice.is_comfortable}>
    {remark(current.plan, choice.shift)}
  </p>
  <Legend/>
}

// The lanes are one slider, since no part can move without the others.
view Lanes() {
  <div
    class="lanes"
    class.held={drag.is_held}
    role="slider"
    tabindex="0"
    aria-label="Transposition"
    aria-valuemin={-max_shift}
    aria-valuemax={max_shift}
    aria-valuenow={choice.shift}
    aria-valuetext="{choice.new_key.name()}, {movement(choice.shift)}"
    on.pointerdown={drag.grab(event, choice.shift)}
    on.pointermove={drag.slide(event, choice.shift, @compass.size())}
    on.pointerup={if drag.release() is some(dragged) { choice.pick(dragged) }}
    on.pointercancel={drag.abandon()}
    on.keydown={if take_arrow(event) is some(step) { choice.pick(choice.shift + step) }}
  >
    for part in current.plan.parts { <Lane part={part}/> }
  </div>
}

// The semitones that an arrow key asks for. The browser is kept from scrolling by it too.
fn take_arrow(event: KeyEvent) -> Int? {
  if event.alt or event.meta { return none }
  step = match event.key {
    "ArrowLeft" | "ArrowDown" => -1
    "ArrowRight" | "ArrowUp" => 1
    else => return none
  }

  event.prevent_default()
  step
}

// A box that lies over the pitches of `span`, in a parent that's as wide as `whole`.
view Over(span: Span, whole: Span, children: view(), ...div) {
  live at = place(whole, span)

  <div style.position="absolute" style.left="{@at.left}%" style.width="{@at.width}%" ...>
    children()
  </div>
}

view Lane(part: Part) {
  live section = current.plan.section(part)
  live sung = @section.written.moved(choice.shift)

  <div class="lane voice-{color_of(part)}">
    <span class="name">{part.title()}</span>
    for i, run in @section.reach() key i { <Over class="reach" span={run} whole={@compass}/> }
    <div class="voices">
      for seat in current.plan.seats_of(part) key seat.singer.id {
        given = seat.singer.range else continue
        <div class.away={not seat.singer.is_here}>
          <Over class="voice" span={given.span()} whole={@compass}/>
        </div>
      }
    </div>
    <Over class="bar" span={@sung} whole={@compass}>
      <div class="fill">
        for i, run in runs(@section.missed(choice.shift)) key i {
          <Over class="missed" span={run} whole={@sung}/>
        }
      </div>
      <div class="labels">
        <MarginLabel
          class="below"
          margin={margin_below(@section, choice.shift)}
          excess="too low"
          class.terse={@sung.low - @compass.low < label_width}
        />
        <b>{choice.sheet.transposed(part.range.low).label()}</b>
        <b>{choice.sheet.transposed(part.range.high).label()}</b>
        <MarginLabel
          class="above"
          margin={margin_above(@section, choice.shift)}
          excess="too high"
          class.terse={@compass.high - @sung.high < label_width}
        />
      </div>
    </Over>
  </div>
}

view MarginLabel(margin: Margin, excess: Str, ...span) {
  <span class="margin" class.beyond={margin is :beyond(_)} ...>
    match margin {
      :spare(count) => { "{count}" <span class="wide-only">" spare"</span> }
      :beyond(count) => { "{count}" <span class="wide-only">" {excess}"</span> }
      :unreached => {}
    }
  </span>
}

// The first part that starts on this pitch.
fn starter_on(pitch: Int) -> Part? {
  current.plan.parts.first_where(part => part.first_note?.pitch() == pitch - choice.shift)
}

view Keyboard() {
  // This starts on middle C. The compass may shrink, and leave it behind.
  var wanted = 60
  live chosen = @wanted.clamp(@compass.low, @compass.high)

  <div
    class="keyboard"
    role="slider"
    tabindex="0"
    aria-label="Piano key, which Enter plays"
    aria-valuemin={@compass.low}
    aria-valuemax={@compass.high}
    aria-valuenow={@chosen}
    aria-valuetext={usual_note(@chosen).label()}
    on.keydown={if take_arrow(event) is some(step) { @wanted = @chosen + step }}
    on.keydown.enter={pitch_pipe.play([@chosen])}
    on.keydown.space.prevent={pitch_pipe.play([@chosen])}
  >
    for pitch in @compass.low..=@compass.high {
      at = key_place(@compass, pitch)
      <div
        class={if is_black(pitch) { "black" } else { "white" }}
        class.sounding={pitch_pipe.sounding.has(pitch)}
        class.chosen={pitch == @chosen}
        role="presentation"
        data-pitch={pitch}
        on.click={
          @wanted = pitch
          pitch_pipe.play([pitch])
        }
        style.left="{at.left}%"
        style.width="{at.width}%"
      >
        if starter_on(pitch) is some(part) { <i class="voice-{color_of(part)}"></i> }
        if not is_black(pitch) {
          <span>
            if pitch % 12 == 0 { {usual_note(pitch).label()} }
          </span>
        }
      </div>
    }
  </div>
}

view Legend() {
  <ul class="legend hint voice-5">
    <li><span class="swatch part"></span>"The part"</li>
    <li><span class="swatch reach"></span>"In reach today"</li>
    <li><span class="swatch missed"></span>"Out of reach"</li>
    <li><span class="swatch voice"></span>"A singer"</li>
    <li class="away"><span class="swatch voice"></span>"Away"</li>
    <li><i></i>"Starting note"</li>
    <li><Icon name={icons.move_horizontal}/>"Drag to transpose"</li>
  </ul>
}
