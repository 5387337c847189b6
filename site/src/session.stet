// What the director can do to the service and its picks. Each command makes a Step, has the store
// save it, and records it in this tab's history.
import widgets/toasts
import ./current
import ./drag
import ./rules/changes { Change, PieceChange }
import ./rules/history { Direction, History }
import ./rules/keys { Shift }
import ./rules/picks { Picks }
import ./rules/service { Service }
import ./rules/steps { Step, changing, picking, replacing }
import ./rules/work { Work }
import ./store

var history = History()

pub live can_undo = @history.can_go(:back, store.work, store.kept_copy)
pub live can_redo = @history.can_go(:forward, store.work, store.kept_copy)

// Starting over and bringing back replace every piece, and so does an Undo or a Redo of either.
// Each time has a number of its own, so that a task can hear of it.
pub data Replacement { number: Int, is_undo_or_redo: Bool }

pub var last_replacement = Replacement { number: 0, is_undo_or_redo: false }

// Returns the work that a new step starts from. If another tab has changed the service, that step
// begins a new history.
fn prepare() -> Work {
  store.catch_up()
  if not @history.leads_to(store.service) { @history = History() }
  store.work
}

pub fn in_piece(change: PieceChange) -> Change { :update_piece(current.piece.id, change) }

pub fn make(change: Change) {
  end_step()
  add_to_step(change)
  end_step()
}

// All the typing in a field is one step, so Undo never stops at a note that was only passed
// through.
pub fn add_to_step(change: Change) {
  step = changing(prepare(), change)
  store.save(step)
  @history.add_to_unfinished(step)
}

pub fn end_step() { @history.finish_step(current.opened_id) }

pub fn open(piece_id: Int) {
  end_step()
  current.open(piece_id)
}

pub fn add_piece() {
  // A tab that was frozen may find that the piece to copy has gone.
  store.catch_up()
  make(:add_piece(current.piece.id))
  open(store.service.pieces[store.service.pieces.size - 1].id)
}

pub fn remove_piece(id: Int) {
  position = store.service.pieces.find_where(it => it.id == id) else return
  was_open = id == current.piece.id
  make(:remove_piece(id))
  if was_open {
    open(store.service.pieces[min(position, store.service.pieces.size - 1)].id)
  }
}

// With none, the open piece follows the suggestion.
pub fn pick(shift: Shift?) {
  drag.abandon()
  end_step()
  id = current.piece.id
  store.catch_up()
  if store.service.piece(id) is none or store.picks.of(id) == shift { return }
  step = picking(prepare(), id, shift)
  store.save(step)
  @history.record(step, current.opened_id)
}

// These two return false if they did nothing.
pub fn start_over(service: Service) -> Bool { replace_all(Work { service, picks: Picks {} }) }

pub fn bring_back() -> Bool {
  store.catch_up()
  replace_all(copy (store.kept_copy else return false))
}

fn replace_all(replacement: Work) -> Bool {
  end_step()
  step = replacing(prepare(), replacement, store.kept_copy)
  if not save_or_say_why(step) { return false }
  @history.record(step, current.opened_id)
  current.open(replacement.service.pieces[0].id)
  announce_replacement(is_undo_or_redo: false)
  true
}

// A drag that's under way is her latest change.
pub fn undo_change() {
  if drag.shift is none { travel(:back) } else { drag.abandon() }
}

pub fn redo_change() { travel(:forward) }

fn travel(direction: Direction) {
  drag.abandon()
  end_step()
  store.catch_up()
  leg = @history.next(direction) else return
  if not leg.step.can_start_from(store.work, store.kept_copy) { return }
  left_id = current.piece.id
  if not save_or_say_why(leg.step) { return }
  @history.go(direction, left_id)
  current.open(leg.piece_to_open(left_id))
  if leg.step.replaces_all() { announce_replacement(is_undo_or_redo: true) }
}

fn announce_replacement(is_undo_or_redo: Bool) {
  @last_replacement = Replacement { number: @last_replacement.number + 1, is_undo_or_redo }
}

// For a step that puts a whole service in place, and may need room for a copy.
fn save_or_say_why(step: Step) -> Bool {
  // Only a Change is proved to leave the service sound.
  arriving = step.after.service
  if arriving != store.service and not arriving.is_sound() { panic("That service isn't sound.") }
  if store.save(step) { return true }
  toasts.show(
    "There’s no room for a copy, so nothing was cleared or changed. This browser’s storage is full or blocked.",
    kind: :error,
    duration: 10s,
  )

  false
}
