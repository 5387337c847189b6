// The service at a glance, with a row for each piece, and the way to add another.
import icons { Icon }
import extra/sortable { Sortable }
import ./handouts { print_service }
import ./inputs
import ./second_press
import ./service_sheet { copy_service }
import ../choice
import ../current
import ../drafts
import ../rules/service { Piece }
import ../rules/sheets { sheet_of }
import ../rules/summary { summary_of }
import ../rules/wording { movement, sharps_or_flats }
import ../session
import ../store

// The windows in which app.css leaves the page in one column. The two widths have to match.
const one_column = "(width < 66rem)"

pub view Pieces() {
  live has_several = store.service.pieces.size > 1

  <section class="service" aria-label="The service" tabindex="-1">
    <header>
      if @has_several {
        <h2>"The service"</h2>
      } else {
        <p class="hint">"Singing more than one piece? They can share the roll call."</p>
      }
      <div class="actions">
        if @has_several {
          <button class="ghost small" aria-label="Copy the service" on.click={copy_service()}>
            <Icon name={icons.clipboard}/>
            <span>"Copy" <span class="wide-only">" the service"</span></span>
          </button>
          <button class="ghost small" aria-label="Print the service" on.click={print_service()}>
            <Icon name={icons.printer}/>
            <span>"Print" <span class="wide-only">" the service"</span></span>
          </button>
        }
        <button id="new-piece" class="small" on.click={add_piece(event)}>
          <Icon name={icons.plus}/>"New piece"
        </button>
      </div>
    </header>
    if @has_several {
      <div class="panel">
        <Sortable
          class="summary"
          label="Pieces, in order"
          items={store.service.pieces}
          id={piece => piece.id}
          name={piece => store.service.title_of(piece)}
          by_handle_only
          on.move={session.make(:move_piece(value.id, value.before))}
        >
          view row(piece) { <PieceRow piece={piece}/> }
        </Sortable>
      </div>
    }
  </section>
}

fn add_piece(event: PointerEvent) {
  session.add_piece()
  inputs.show_music()
  Window.focus("title")

  // In one column the page scrolls away to the title, and brings something else under the pointer.
  if Window.matches_media(one_column) { second_press.ignore_after(event, "#new-piece") }
}

view PieceRow(piece: Piece) {
  live summary = summary_of(sheet_of(store.service, piece, choice.picks, drafts.mistaken))

  <div class="entry" class.troubled={@summary.advice is not none}>
    <button
      class="plain open"
      class.may-be-hard={store.service.organist != :any_key}
      aria-current={if piece.id == current.piece.id { "true" } else { none }}
      on.click={session.open(piece.id)}
    >
      <b class="title">{@summary.title}</b>
      <span class="key">
        <b>{@summary.new_key.name()}</b>
        ", {movement(@summary.shift, is_brief: true)} · "
        if @summary.is_picked { <b>"picked"</b> } else { "suggested" }
      </span>
      <span class="fit">
        if @summary.advice is some(advice) {
          <Icon name={icons.octagon_x}/> <span>{advice.sentence}</span>
        } else {
          <Icon name={icons.check}/> <span>"Comfortable"</span>
        }
      </span>
      if @summary.is_hard {
        <span class="hard">
          <Icon name={icons.piano}/>
          <span>"Hard for the organist: {sharps_or_flats(@summary.new_key)}"</span>
        </span>
      }
      if @summary.has_warning {
        <span class="badge warning"><Icon name={icons.triangle_alert}/>"Warning"</span>
      }
    </button>
    <button
      class="ghost icon small"
      aria-label="Remove the piece {@summary.title}"
      data-tip="Remove this piece"
      on.click={session.remove_piece(piece.id)}
    >
      <Icon name={icons.x}/>
    </button>
  </div>
}
