// Every change to the service or its picks, as a step that can be undone.
import storage
import extra/undo
import widgets/toasts
import ./drag
import ./rules/changes { Change, PieceChange }
import ./rules/keys { Shift }
import ./rules/picks { Picks }
import ./rules/plan { Plan }
import ./rules/service { Service, service_of }
import ./rules/steps { Step, changing, picking, replacing }
import ./rules/work { Work, work_of }
import ./store

// A place in the history, with the steps that Undo and Redo would take from it. The piece that was
// open there comes back only in place of one that goes.
type Place { back: Frozen<Step>? = none, forward: Frozen<Step>? = none, opened: Int? = none }

var history = undo.History<Place>.new()
var place = Place {}

// How often all the pieces have been replaced, in either direction.
pub var fresh_starts = 0

// The changes that aren't in the history yet.
var step: Step? = none

// The service as this tab last left it. If another tab changes that, the next step here begins a
// new history.
var left: Service? = none

live is_mid_step = @step is some(begun) and not begun.is_empty()

pub live can_undo = if @is_mid_step {
  @step is some(begun) and begun.reversed().can_start_from(store.work, store.kept_copy)
} else {
  @history.can_undo() and is_possible(@place.back)
}

pub live can_redo = not @is_mid_step and is_possible(@place.forward)

fn is_possible(wanted: Frozen<Step>?) -> Bool {
  wanted is some(next) and next.value.can_start_from(store.work, store.kept_copy)
}

// Each tab has its own open piece.
live opened = storage.slot<Int?>("open", none, area: :session, shows_notice: false)

pub live piece =
  store.service.pieces.first_where(it => @opened.value == it.id) else store.service.pieces[0]

pub live plan = store.service.plan_of(@piece)

// A piece that's open for want of any other stays open, even if another tab moves it.
task keep_it_open {
  restart on @piece.id, @opened.value

  if @opened.value != @piece.id { @opened.set(@piece.id) }
}

pub fn open(piece_id: Int) {
  end_step()
  @opened.set(piece_id)
}

pub fn add_piece() {
  // A tab that was frozen may find that the piece to copy has gone.
  store.catch_up()
  make(:add_piece(@piece.id))
  open(store.service.pieces[store.service.pieces.size - 1].id)
}

pub fn remove_piece(id: Int) {
  position = store.service.pieces.find_where(it => it.id == id) else return
  was_open = id == @piece.id
  make(:remove_piece(id))
  if was_open {
    open(store.service.pieces[min(position, store.service.pieces.size - 1)].id)
  }
}

// Returns the work that a new step starts from.
fn prepare() -> Work {
  store.catch_up()
  if store.service != @left {
    @history.clear()
    @place = Place {}
    @step = none
    @left = store.service
  }

  store.work
}

fn record(take made: Step) {
  if made.is_empty() { return }
  back = Frozen.of(made.reversed())
  @history.record(Place { ..@place, forward: Frozen.of(made), opened: @opened.value })
  @place = Place { back }
}

// With none, the open piece follows the suggestion.
pub fn pick(shift: Shift?) {
  drag.abandon()
  end_step()
  id = @piece.id
  store.catch_up()
  if store.service.piece(id) is none or store.picks.of(id) == shift { return }
  made = picking(prepare(), id, shift)
  store.save(made)
  record(made)
}

// These two return false if they did nothing.
pub fn start_over(with_plan: Plan) -> Bool {
  replace_all(Work { service: service_of(with_plan), picks: Picks {} })
}

pub fn bring_back() -> Bool {
  store.catch_up()
  replace_all(copy (store.kept_copy else return false))
}

fn replace_all(replacement: Work) -> Bool {
  end_step()
  made = replacing(prepare(), replacement, store.kept_copy)
  if not replace_by(made) { return false }
  record(made)
  @opened.set(replacement.service.pieces[0].id)
  true
}

pub fn in_piece(change: PieceChange) -> Change { :update_piece(@piece.id, change) }

pub fn make(change: Change) {
  end_step()
  add_to_step(change)
  end_step()
}

// All the typing in a field is one step, so Undo never stops at a note that was only passed
// through.
pub fn add_to_step(change: Change) {
  made = changing(prepare(), change)
  store.save(made)
  @left = store.service

  // What another tab picks during the typing is no part of the step.
  before = @step.take()?.before else made.before
  @step = Step { before, after: work_of(store.service, before.picks), changed: made.changed }
}

pub fn end_step() { record(@step.take() else return) }

// A drag that's under way is her latest change.
pub fn undo_change() {
  if drag.shift is none { travel(:back) } else { drag.abandon() }
}

pub fn redo_change() { travel(:forward) }

type Direction = back | forward

fn travel(direction: Direction) {
  drag.abandon()
  end_step()
  store.catch_up()
  if not (if direction == :back { @can_undo } else { @can_redo }) { return }
  next = (if direction == :back { @place.back } else { @place.forward })
    else panic("There's a step to take.")
  was_open = @piece.id
  if not replace_by(next.value) { return }
  @place.opened = was_open
  match direction {
    :back => @history.undo(edit @place)
    :forward => @history.redo(edit @place)
  }

  if next.value.replaces_all() or store.service.piece(was_open) is none {
    @opened.set(@place.opened)
  }

  if next.changed is some(id) and store.service.piece(id) is not none { @opened.set(id) }
}

// Saves a step that puts a whole service in place. If that fails, the page says why.
fn replace_by(taken: Step) -> Bool {
  // It's only proved of a Change that it leaves the service sound.
  arriving = taken.after.service
  if arriving != store.service and not arriving.is_sound() { panic("That service isn't sound.") }

  if not store.save(taken) {
    toasts.show(
      "There’s no room for a copy, so nothing was cleared or changed. This browser’s storage is full or blocked.",
      kind: :error,
      duration: 10s,
    )
    return false
  }

  if taken.replaces_all() { @fresh_starts += 1 }
  @left = store.service
  true
}
