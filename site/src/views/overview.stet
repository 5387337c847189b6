// Every shift side by side, with the room that each part has in it.
import browser
import ./colors { color_of }
import ../choice
import ../current
import ../rules/keys { Shift }
import ../rules/ranking { ample_room }
import ../rules/sections { all_shifts, is_comfortable }
import ../rules/wording { movement, remark, signed }

// A window that's narrower than this, in pixels, may have room for only some of the columns.
const roomy_width = 1280

pub view Overview() {
  task keep_choice_in_view {
    restart on choice.shift

    if Window.size().0 >= roomy_width { return }
    await next_draw()
    scroller = document.element("div#shifts")
    column = document.element("button.shift[aria-pressed='true']")
    scroller.scroll_left = F64(column.offset_left - scroller.client_width / 2)
  }

  <section class="panel overview">
    <header>
      <h2>"Every key at a glance"</h2>
      <p class="hint">
        "The semitones that each part has to spare, at its tighter end"
        if current.plan.organist != :any_key { ", and the keys that are hard for the organist" }
      </p>
    </header>
    <div id="shifts" class="scroller">
      <div class="names" aria-hidden="true">
        for part in current.plan.parts {
          <span class="voice-{color_of(part)}">{part.title()}</span>
        }
      </div>
      for shift in all_shifts() { <ShiftColumn shift={shift}/> }
    </div>
  </section>
}

view ShiftColumn(shift: Shift) {
  live new_key = current.plan.original_key.shifted(shift)
  live is_hard = current.plan.is_hard(shift)

  <button
    class="plain shift"
    class.comfortable={is_comfortable(choice.choir, shift)}
    aria-pressed={shift == choice.shift}
    aria-label="{@new_key.name()}, {movement(shift)}{if @is_hard { ", hard for the organist" } else { "" }}"
    data-tip={remark(current.plan, shift, is_brief: true)}
    on.click={choice.pick(shift)}
  >
    <b>{@new_key.tonic().name()}</b>
    for part in current.plan.parts {
      room = current.plan.section(part).room(shift)
      <span
        class="room voice-{color_of(part)}"
        class.fits={room >= 0}
        class.ample={room >= ample_room}
      >
        if room >= 0 { "{room}" } else { "×" }
      </span>
    }
    <small>{signed(shift)}</small>
    if @is_hard { <span class="hard">"hard"</span> }
  </button>
}
