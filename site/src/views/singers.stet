// The roll call: who is here today, and what each of them can reach.
import icons { Icon }
import widgets/menus
import ./colors { color_of }
import ./name_field { NameField }
import ./note_fields { NoteFields }
import ../current
import ../rules/changes { SingerDetail }
import ../rules/entry { Entry, singer_entry }
import ../rules/organist { Organist }
import ../rules/plan { Part, Singer }
import ../rules/sections { Coverage }
import ../session
import ../store

pub view Singers() {
  <p class="hint">
    "Tick who’s here, and give their lowest and highest easy notes. Middle C is C4."
  </p>
  for part in current.plan.parts { <SectionRoll part={part}/> }
  <SittingOut/>
  <label>
    "A note is in reach when"
    <select value={current.plan.coverage} on.change={session.make(:set_coverage(value))}>
      <option value={Coverage.someone.name}>"someone on the part can sing it"</option>
      <option value={Coverage.everyone.name}>"everyone on the part can sing it"</option>
    </select>
  </label>
  <label>
    "The organist can play"
    <select value={current.plan.organist} on.change={session.make(:set_organist(value))}>
      for organist in Organist.all { <option value={organist.name}>{organist.label}</option> }
    </select>
  </label>
}

fn add_singer(part: Part) {
  session.make(:add_singer(current.piece.id, part.id))
  if store.service.singers.last() is some(added) { Window.focus("singer-{added.id}") }
}

view SectionRoll(part: Part) {
  live singers = store.service.seated(current.piece, part.id)

  <section class="roll voice-{color_of(part)}" tabindex="-1">
    <header>
      <h3>{part.title()}</h3>
      <span class="hint">
        if @singers.is_empty() {
          "no singers yet"
        } else {
          "{current.plan.singing(part).size} of {@singers.size} here"
        }
      </span>
      <button
        class="ghost small"
        aria-label="Add a singer to {part.title()}"
        on.click={add_singer(part)}
      >
        <Icon name={icons.plus}/>
        "Add"
      </button>
    </header>
    for singer in @singers { <SingerRow singer={singer}/> }
  </section>
}

view SittingOut() {
  live singers = store.service.seated(current.piece, none)

  if not @singers.is_empty() {
    <section class="roll sitting-out" tabindex="-1">
      <h3>"Not singing this piece"</h3>
      for singer in @singers { <SingerRow singer={singer}/> }
    </section>
  }
}

fn as_detail(entry: Entry) -> SingerDetail {
  match entry {
    :given(notes) => :range(notes.range)
    :awaited(lone_note) => :no_range(lone_note)
  }
}

view SingerRow(singer: Singer) {
  <div class="singer" class.away={not singer.is_here}>
    <input
      type="checkbox"
      aria-label="{singer.title()} is here"
      checked={singer.is_here}
      on.change={session.make(:update_singer(singer.id, :is_here(checked)))}
    />
    <NameField
      id="singer-{singer.id}"
      class="name"
      label="Name of {singer.title()}"
      placeholder="Name"
      name={singer.name}
      on.change={session.add_to_step(:update_singer(singer.id, :name(value)))}
    />
    <NoteFields
      row={:singer(singer.id)}
      owner={singer.title()}
      entry={singer_entry(singer)}
      fields={[:low, :high]}
      on.change={session.add_to_step(:update_singer(singer.id, as_detail(value)))}
    />
    <SingerMenu singer={singer}/>
    if singer.range is none {
      <p class="hint uncounted">"Not counted yet. Give both notes."</p>
    }
  </div>
}

view SingerMenu(singer: Singer) {
  live part_id = current.piece.seats.get(singer.id)

  fn seat(on_part: Int?) { session.make(session.in_piece(:seat(singer.id, on_part))) }

  <menus.Menu class="ghost icon small more" aria-label="More for {singer.title()}">
    view label() { <Icon name={icons.ellipsis_vertical}/> }
    for part in current.plan.parts {
      if @part_id == part.id { continue }
      <menus.MenuItem on.click={seat(part.id)}>"Move to {part.title()}"</menus.MenuItem>
    }
    if @part_id is not none {
      <menus.MenuItem on.click={seat(none)}>"Sit this piece out"</menus.MenuItem>
    }
    <menus.MenuItem on.click={session.make(:remove_singer(singer.id))}>
      "Remove {singer.title()} from every piece"
    </menus.MenuItem>
  </menus.Menu>
}
