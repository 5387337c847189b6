// The service that's being worked on, and its picks. The browser keeps them, and every change can
// be undone.
import json
import storage
import extra/undo
import widgets/toasts
import ./drag
import ./rules/changes { Change, PieceChange }
import ./rules/example
import ./rules/keys { Shift }
import ./rules/picks { Picks }
import ./rules/plan { Plan }
import ./rules/service { Service, read_service, service_of }
import ./rules/steps { Step, replacing }
import ./rules/work { Work, read_work, work_of }

// A place in the history, with the steps that Undo and Redo would take from it. The piece that was
// open there comes back only in place of one that goes.
type Place { back: Frozen<Step>? = none, forward: Frozen<Step>? = none, opened: Int? = none }

var history = undo.History<Place>.new()
var place = Place {}

// How often all the pieces have been replaced, in either direction.
pub var fresh_starts = 0

// The changes that aren't in the history yet.
var step: Step? = none

// The service as this tab last left it. If another tab changes that, the next step here begins a
// new history.
var left: Service? = none

live saved = storage.slot("plan", service_of(example.sunday), from_text: read_service)
live saved_picks = storage.slot("pick", Picks {})
live saved_copy = storage.slot<Work?>(copy_key, none, from_text: read_copy)

const copy_key = "cleared"

fn read_copy(text: Str) -> Work?? { some(read_work(text)) }

// The one copy of what Start over last cleared.
pub live cleared = @saved_copy.value
pub live service = @saved.value
pub live picks = @saved_picks.value
pub live is_unreadable = @saved.is_unreadable
live work = work_of(@service, @picks)
live is_mid_step = @step is some(begun) and not begun.is_empty()

pub live can_undo = if @is_mid_step {
  @step is some(begun) and begun.reversed().can_start_from(@work, @cleared)
} else {
  @history.can_undo() and is_possible(@place.back)
}

pub live can_redo = not @is_mid_step and is_possible(@place.forward)

fn is_possible(wanted: Frozen<Step>?) -> Bool {
  wanted is some(next) and next.value.can_start_from(@work, @cleared)
}

// Each tab has its own open piece.
live opened = storage.slot<Int?>("open", none, area: :session, shows_notice: false)

pub live piece = @service.pieces.first_where(it => @opened.value == it.id) else @service.pieces[0]
pub live plan = @service.plan_of(@piece)

// A piece that's open for want of any other stays open, even if another tab moves it.
task keep_it_open {
  restart on @piece.id, @opened.value

  if @opened.value != @piece.id { @opened.set(@piece.id) }
}

pub fn open(piece_id: Int) {
  end_step()
  @opened.set(piece_id)
}

pub fn add_piece() {
  // A tab that was frozen may find that the piece to copy has gone.
  @saved.read_again()
  make(:add_piece(@piece.id))
  added = @service.pieces[@service.pieces.size - 1].id

  // A piece that was removed may have left a pick under the same id.
  @saved_picks.change(it => it.set(added, none))
  open(added)
}

pub fn remove_piece(id: Int) {
  position = @service.pieces.find_where(it => it.id == id) else return
  was_open = id == @piece.id
  make(:remove_piece(id))
  if was_open {
    open(@service.pieces[min(position, @service.pieces.size - 1)].id)
  }
}

// A tab that was frozen hasn't heard what the others saved meanwhile.
fn catch_up() {
  @saved.read_again()
  @saved_picks.read_again()
  @saved_copy.read_again()
}

// Returns the work that a new step starts from.
fn prepare() -> Work {
  catch_up()
  if @service != @left {
    @history.clear()
    @place = Place {}
    @step = none
    @left = @service
  }

  @work
}

fn record(take made: Step) {
  if made.is_empty() { return }
  back = Frozen.of(made.reversed())
  @history.record(Place { ..@place, forward: Frozen.of(made), opened: @opened.value })
  @place = Place { back }
}

// With none, the open piece follows the suggestion.
pub fn pick(shift: Shift?) {
  drag.abandon()
  end_step()
  id = @piece.id
  catch_up()
  if @service.piece(id) is none or @picks.of(id) == shift { return }
  before = prepare()
  @saved_picks.change(it => it.set(id, shift))
  var after = copy before
  after.picks.set(id, shift)
  record(Step { before, after, changed: id })
}

// These two return false if they did nothing.
pub fn start_over(with_plan: Plan) -> Bool {
  replace_all(Work { service: service_of(with_plan), picks: Picks {} })
}

pub fn bring_back() -> Bool {
  catch_up()
  replace_all(copy (@cleared else return false))
}

fn replace_all(replacement: Work) -> Bool {
  end_step()
  made = replacing(prepare(), replacement, @cleared)
  if not save(made, replacement) { return false }
  record(made)
  @opened.set(replacement.service.pieces[0].id)
  true
}

pub fn in_piece(change: PieceChange) -> Change { :update_piece(@piece.id, change) }

pub fn make(change: Change) {
  end_step()
  add_to_step(change)
  end_step()
}

// All the typing in a field is one step, so Undo never stops at a note that was only passed
// through.
pub fn add_to_step(change: Change) {
  present = prepare()
  before = @step.take()?.before else present
  @saved.change(it => changes.apply(edit it, change))
  @left = @service

  // What another tab picks during the typing is no part of the step.
  after = work_of(@service, before.picks)
  @step = Step { before, after, changed: changes.piece_changed(change, @service) }
}

pub fn end_step() { record(@step.take() else return) }

// A drag that's under way is her latest change.
pub fn undo_change() {
  if drag.shift is none { travel(:back) } else { drag.abandon() }
}

pub fn redo_change() { travel(:forward) }

type Direction = back | forward

fn travel(direction: Direction) {
  drag.abandon()
  end_step()
  catch_up()
  if not (if direction == :back { @can_undo } else { @can_redo }) { return }
  next = (if direction == :back { @place.back } else { @place.forward })
    else panic("There's a step to take.")
  arrived = next.value.taken_from(@work, @cleared) else panic("The step is possible.")
  was_open = @piece.id
  if not save(next.value, arrived) { return }
  @place.opened = was_open
  match direction {
    :back => @history.undo(edit @place)
    :forward => @history.redo(edit @place)
  }

  if next.value.replaces_all() or @service.piece(was_open) is none { @opened.set(@place.opened) }
  if next.changed is some(id) and @service.piece(id) is not none { @opened.set(id) }
}

// Saves the work that a step arrives at. Returns false, with nothing changed, if the step changes
// the copy and there's no room for that.
fn save(taken: Step, arrived: Work) -> Bool {
  if taken.copies is some(copies) and copies.after != copies.before {
    if not save_with_copy(arrived, copies.after) {
      toasts.show(
        "There’s no room for a copy, so nothing was cleared or changed. This browser’s storage is full or blocked.",
        kind: :error,
        duration: 10s,
      )
      return false
    }
  } else {
    if taken.replaces_all() or arrived.picks != @picks { save_picks(arrived.picks) }
    if taken.replaces_all() or arrived.service != @service { save_service(arrived.service) }
  }

  if taken.replaces_all() { @fresh_starts += 1 }
  @left = @service
  true
}

// This is all or nothing, since the work that's arriving may be the copy that it overwrites. Each
// thing is put back in reverse order, so there's room for it.
fn save_with_copy(arrived: Work, new_copy: Work?) -> Bool {
  (old_work, old_copy) = (copy @work, copy @cleared)
  if not save_copy(new_copy) { return false }
  save_picks(arrived.picks)
  if not @saved_picks.has_failed {
    save_service(arrived.service)
    if not @saved.has_failed { return true }
    save_service(old_work.service)
  }

  save_picks(old_work.picks)
  _ = save_copy(old_copy)
  false
}

fn save_picks(replacement: Picks) { @saved_picks.change(it => it = replacement) }

fn save_service(replacement: Service) {
  @saved.change(it => changes.apply(edit it, :start_over(replacement)))
}

// The slot isn't asked to save it, because a slot goes on showing what it failed to save.
fn save_copy(new_copy: Work?) -> Bool {
  is_saved = Storage.set(:local, copy_key, json.encode(new_copy))
  @saved_copy.read_again()
  is_saved
}
