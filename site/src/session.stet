// The service that's being worked on, and its picks. The browser keeps them, and every change can
// be undone.
import storage
import extra/undo
import ./drag
import ./rules/changes { Change, PieceChange }
import ./rules/example
import ./rules/keys { Shift }
import ./rules/picks { Picks }
import ./rules/plan { Plan }
import ./rules/service { Service, read_service, service_of }
import ./rules/steps { Step }
import ./rules/work { Work, work_of }

// A place in the history, with the steps that Undo and Redo would take from it. The piece that was
// open there comes back only in place of one that goes.
type Place { back: Frozen<Step>? = none, forward: Frozen<Step>? = none, opened: Int? = none }

var history = undo.History<Place>.new()
var place = Place {}

// How often all the pieces have been replaced, in either direction.
pub var fresh_starts = 0

// The changes that aren't in the history yet.
var step: Step? = none

// The service as this tab last left it. If another tab changes that, the next step here begins a
// new history.
var left: Service? = none

live saved = storage.slot("plan", service_of(example.sunday), from_text: read_service)
live saved_picks = storage.slot("pick", Picks {})

pub live service = @saved.value
pub live picks = @saved_picks.value
pub live is_unreadable = @saved.is_unreadable
live work = work_of(@service, @picks)
live is_mid_step = @step is some(begun) and not begun.is_empty()

pub live can_undo = if @is_mid_step {
  @step is some(begun) and begun.reversed().can_start_from(@work)
} else {
  @history.can_undo() and is_possible(@place.back)
}

pub live can_redo = not @is_mid_step and is_possible(@place.forward)

fn is_possible(wanted: Frozen<Step>?) -> Bool {
  wanted is some(next) and next.value.can_start_from(@work)
}

// Each tab has its own open piece.
live opened = storage.slot<Int?>("open", none, area: :session, shows_notice: false)

pub live piece = @service.pieces.first_where(it => @opened.value == it.id) else @service.pieces[0]
pub live plan = @service.plan_of(@piece)

// A piece that's open for want of any other stays open, even if another tab moves it.
task keep_it_open {
  restart on @piece.id, @opened.value

  if @opened.value != @piece.id { @opened.set(@piece.id) }
}

pub fn open(piece_id: Int) {
  end_step()
  @opened.set(piece_id)
}

pub fn add_piece() {
  // A tab that was frozen may find that the piece to copy has gone.
  @saved.read_again()
  make(:add_piece(@piece.id))
  added = @service.pieces[@service.pieces.size - 1].id

  // A piece that was removed may have left a pick under the same id.
  @saved_picks.change(it => it.set(added, none))
  open(added)
}

pub fn remove_piece(id: Int) {
  position = @service.pieces.find_where(it => it.id == id) else return
  was_open = id == @piece.id
  make(:remove_piece(id))
  if was_open {
    open(@service.pieces[min(position, @service.pieces.size - 1)].id)
  }
}

// A tab that was frozen hasn't heard what the others saved meanwhile.
fn catch_up() {
  @saved.read_again()
  @saved_picks.read_again()
}

// Returns the work that a new step starts from.
fn prepare() -> Work {
  catch_up()
  if @service != @left {
    @history.clear()
    @place = Place {}
    @step = none
    @left = @service
  }

  @work
}

fn record(take made: Step) {
  if made.is_empty() { return }
  back = Frozen.of(made.reversed())
  @history.record(Place { ..@place, forward: Frozen.of(made), opened: @opened.value })
  @place = Place { back }
}

// With none, the open piece follows the suggestion.
pub fn pick(shift: Shift?) {
  drag.abandon()
  end_step()
  id = @piece.id
  catch_up()
  if @service.piece(id) is none or @picks.of(id) == shift { return }
  before = prepare()
  @saved_picks.change(it => it.set(id, shift))
  var after = copy before
  after.picks.set(id, shift)
  record(Step { before, after, changed: id })
}

pub fn start_over(with_plan: Plan) {
  end_step()
  before = prepare()
  after = Work { service: service_of(with_plan), picks: Picks {} }
  @saved.change(it => changes.apply(edit it, :start_over(after.service)))
  @saved_picks.set(after.picks)
  @left = @service
  @fresh_starts += 1
  record(Step { before, after, replaces_all: true })
}

pub fn in_piece(change: PieceChange) -> Change { :update_piece(@piece.id, change) }

pub fn make(change: Change) {
  end_step()
  add_to_step(change)
  end_step()
}

// All the typing in a field is one step, so Undo never stops at a note that was only passed
// through.
pub fn add_to_step(change: Change) {
  present = prepare()
  before = @step.take()?.before else present
  @saved.change(it => changes.apply(edit it, change))
  @left = @service

  // What another tab picks during the typing is no part of the step.
  after = work_of(@service, before.picks)
  @step = Step { before, after, changed: changes.piece_changed(change, @service) }
}

pub fn end_step() { record(@step.take() else return) }

// A drag that's under way is her latest change.
pub fn undo_change() {
  if drag.shift is none { travel(:back) } else { drag.abandon() }
}

pub fn redo_change() { travel(:forward) }

type Direction = back | forward

fn travel(direction: Direction) {
  drag.abandon()
  end_step()
  catch_up()
  if not (if direction == :back { @can_undo } else { @can_redo }) { return }
  next = (if direction == :back { @place.back } else { @place.forward })
    else panic("There's a step to take.")
  arrived = next.value.taken_from(@work) else panic("The step is possible.")
  was_open = @piece.id
  @place.opened = was_open
  save(arrived)
  match direction {
    :back => @history.undo(edit @place)
    :forward => @history.redo(edit @place)
  }

  if next.replaces_all { @fresh_starts += 1 }
  if next.replaces_all or @service.piece(was_open) is none { @opened.set(@place.opened) }
  if next.changed is some(id) and @service.piece(id) is not none { @opened.set(id) }
}

fn save(arrived: Work) {
  if arrived.picks != @picks { @saved_picks.change(it => it = arrived.picks) }
  if arrived.service != @service { @saved.change(it => it = arrived.service) }
  @left = @service
}
