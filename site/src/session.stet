// The service that's being worked on. The browser keeps it, and every change can be undone.
import storage
import extra/undo
import ./choice
import ./rules/changes { Change, PieceChange }
import ./rules/example
import ./rules/picks { Picks }
import ./rules/plan { Plan }
import ./rules/service { Service, read_service, service_of }

// Neither picking a key nor opening a piece is a step. So a version's picks come back only with
// their pieces, and its open piece only in place of one that goes. A fresh start replaces them all.
type Version {
  service: Service,
  picks: Picks,
  opened: Int?,
  fresh_starts: Int,

  // The piece that was changed by the step that led here.
  changed: Int?,
}

var history = undo.History<Version>.new()
pub var fresh_starts = 0
var last_changed: Int? = none

// The changes that aren't in the history yet: the service before them, and the piece that they
// changed.
type Step { before: Service, changed: Int? }

var step: Step? = none

// The service as this tab last left it. The history only applies while that's the one that's saved,
// or Undo would erase another tab's work.
var left: Service? = none

live saved = storage.slot("plan", service_of(example.sunday), from_text: read_service)

pub live service = @saved.value
pub live is_unreadable = @saved.is_unreadable
live is_mid_step = @step is some(begun) and begun.before != @left
pub live can_undo = @service == @left and (@is_mid_step or @history.can_undo())
pub live can_redo = @service == @left and not @is_mid_step and @history.can_redo()

// Each tab has its own open piece.
live opened = storage.slot<Int?>("open", none, area: :session, shows_notice: false)

pub live piece = @service.pieces.first_where(it => @opened.value == it.id) else @service.pieces[0]
pub live plan = @service.plan_of(@piece)

// A piece that's open for want of any other stays open, even if another tab moves it.
task keep_it_open {
  restart on @piece.id, @opened.value

  if @opened.value != @piece.id { @opened.set(@piece.id) }
}

pub fn open(piece_id: Int) {
  end_step()
  @opened.set(piece_id)
}

pub fn add_piece() {
  // A tab that was frozen may find that the piece to copy has gone.
  @saved.read_again()
  make(:add_piece(@piece.id))
  added = @service.pieces[@service.pieces.size - 1].id

  // A piece that was removed may have left a pick under the same id.
  choice.set_pick(added, none)
  open(added)
}

pub fn remove_piece(id: Int) {
  position = @service.pieces.find_where(it => it.id == id) else return
  was_open = id == @piece.id
  make(:remove_piece(id))
  if was_open {
    open(@service.pieces[min(position, @service.pieces.size - 1)].id)
  }
}

fn version_of(of: Service) -> Version {
  Version {
    service: of,
    picks: choice.newest_picks(),
    opened: @opened.value,
    fresh_starts: @fresh_starts,
    changed: @last_changed,
  }
}

fn record(ended: Step) {
  @history.record(version_of(ended.before))
  @last_changed = ended.changed
}

pub fn start_over(with_plan: Plan) {
  replacement = service_of(with_plan)
  end_step()
  add_to_step(:start_over(replacement))
  ended = @step.take() else panic("A step has just begun.")
  if ended.before == replacement and not choice.is_picked { return }
  record(ended)
  @fresh_starts += 1
  choice.replace_picks(Picks {})
}

pub fn in_piece(change: PieceChange) -> Change { :update_piece(@piece.id, change) }

pub fn make(change: Change) {
  end_step()
  add_to_step(change)
  end_step()
}

// All the typing in a field is one step, so Undo never stops at a note that was only passed
// through.
pub fn add_to_step(change: Change) {
  @saved.read_again()
  if @service != @left {
    @history.clear()
    @step = none
  }

  before = @step.take()?.before else copy @service
  @saved.change(it => changes.apply(edit it, change))
  @step = Step { before, changed: changes.piece_changed(change, @service) }
  @left = @service
}

pub fn end_step() {
  ended = @step.take() else return
  if ended.before != @left { record(ended) }
}

pub fn undo_change() { travel(:back) }

pub fn redo_change() { travel(:forward) }

type Direction = back | forward

fn travel(direction: Direction) {
  end_step()

  // A tab that was frozen hasn't heard what the others saved meanwhile.
  @saved.read_again()
  if @service != @left { return }
  present = version_of(@service)
  var restored = copy present
  has_moved = match direction {
    :back => @history.undo(edit restored)
    :forward => @history.redo(edit restored)
  }

  if not has_moved { return }
  restore(restored, present)
  changed = if direction == :back { present.changed } else { restored.changed }
  if changed is some(id) and restored.service.piece(id) is not none { @opened.set(id) }
}

fn restore(version: Version, present: Version) {
  is_another_start = version.fresh_starts != present.fresh_starts
  if is_another_start or version.service.piece(@piece.id) is none { @opened.set(version.opened) }
  @saved.set(version.service)
  @left = version.service
  @fresh_starts = version.fresh_starts
  @last_changed = version.changed

  if is_another_start { return choice.replace_picks(version.picks) }
  for returning in version.service.pieces.filter(it => present.service.piece(it.id) is none) {
    choice.set_pick(returning.id, version.picks.of(returning.id))
  }
}
