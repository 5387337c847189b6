// The service that's being worked on. The browser keeps it, and every change can be undone.
import storage
import extra/undo
import ./choice
import ./rules/changes { Change, PieceChange }
import ./rules/example
import ./rules/picks { Picks }
import ./rules/plan { Plan }
import ./rules/service { Service, read_service, service_of }

// Picking a key isn't a step, but Start over drops the pick. So a version's pick comes back only
// when there's a fresh start between it and the present.
type Version { service: Service, picks: Picks, fresh_starts: Int }

var history = undo.History<Version>.new()
var fresh_starts = 0

// The service as it was before the changes that aren't in the history yet.
var step_began: Service? = none

// The service as this tab last left it. The history only applies while that's the one that's saved,
// or Undo would erase another tab's work.
var left: Service? = none

live saved = storage.slot("plan", service_of(example.sunday), from_text: read_service)

pub live service = @saved.value
pub live is_unreadable = @saved.is_unreadable
live is_mid_step = @step_began is some(before) and before != @left
pub live can_undo = @service == @left and (@is_mid_step or @history.can_undo())
pub live can_redo = @service == @left and not @is_mid_step and @history.can_redo()

// Each tab has its own open piece.
live opened = storage.slot<Int?>("open", none, area: :session, shows_notice: false)

pub live piece = @service.pieces.first_where(it => @opened.value == it.id) else @service.pieces[0]
pub live plan = @service.plan_of(@piece)

// A piece that's open for want of any other stays open, even if another tab moves it.
task keep_it_open {
  restart on @piece.id, @opened.value

  if @opened.value != @piece.id { @opened.set(@piece.id) }
}

pub fn open(piece_id: Int) {
  end_step()
  @opened.set(piece_id)
}

pub fn add_piece() {
  // A tab that was frozen may find that the piece to copy has gone.
  @saved.read_again()
  make(:add_piece(@piece.id))
  added = @service.pieces[@service.pieces.size - 1].id

  // A piece that was removed may have left a pick under the same id.
  choice.set_pick(added, none)
  open(added)
}

fn version_of(of: Service) -> Version {
  Version { service: of, picks: choice.picks, fresh_starts: @fresh_starts }
}

pub fn start_over(with_plan: Plan) {
  replacement = service_of(with_plan)
  end_step()
  add_to_step(:start_over(replacement))
  before = @step_began.take() else panic("A step has just begun.")
  if before == replacement and not choice.is_picked { return }
  @history.record(version_of(before))
  @fresh_starts += 1
  choice.replace_picks(Picks {})
}

pub fn in_piece(change: PieceChange) -> Change { :update_piece(@piece.id, change) }

pub fn make(change: Change) {
  end_step()
  add_to_step(change)
  end_step()
}

// All the typing in a field is one step, so Undo never stops at a note that was only passed
// through.
pub fn add_to_step(change: Change) {
  @saved.read_again()
  if @service != @left {
    @history.clear()
    @step_began = none
  }

  if @step_began is none { @step_began = @service }
  @saved.change(it => changes.apply(edit it, change))
  @left = @service
}

pub fn end_step() {
  before = @step_began.take() else return
  if before != @left { @history.record(version_of(before)) }
}

pub fn undo_change() { travel(:back) }

pub fn redo_change() { travel(:forward) }

type Direction = back | forward

fn travel(direction: Direction) {
  end_step()

  // A tab that was frozen hasn't heard what the others saved meanwhile.
  @saved.read_again()
  if @service != @left { return }
  var restored = version_of(@service)
  has_moved = match direction {
    :back => @history.undo(edit restored)
    :forward => @history.redo(edit restored)
  }

  if not has_moved { return }
  @saved.set(restored.service)
  @left = restored.service
  if restored.fresh_starts != @fresh_starts { choice.replace_picks(restored.picks) }
  @fresh_starts = restored.fresh_starts
}
