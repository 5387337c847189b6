// The plan that's being worked on. The browser keeps it, and every change can be undone.
import storage
import extra/undo
import ./choice { Pick }
import ./rules/changes { Change }
import ./rules/example
import ./rules/plan { Plan, read_plan }

// Picking a key isn't a step, but Start over drops the pick. So a version's pick comes back only
// when there's a fresh start between it and the present.
type Version { plan: Plan, pick: Pick, fresh_starts: Int }

var history = undo.History<Version>.new()
var fresh_starts = 0

// The plan as it was before the changes that aren't in the history yet.
var step_began: Plan? = none

// The plan as this tab last left it. The history only applies while that's the one that's saved,
// or Undo would erase another tab's work.
var left: Plan? = none

live saved = storage.slot("plan", example.sunday, from_text: read_plan)

pub live plan = @saved.value
pub live is_unreadable = @saved.is_unreadable
live is_mid_step = @step_began is some(before) and before != @left
pub live can_undo = @plan == @left and (@is_mid_step or @history.can_undo())
pub live can_redo = @plan == @left and not @is_mid_step and @history.can_redo()

fn version_of(of: Plan) -> Version {
  Version { plan: of, pick: choice.picked, fresh_starts: @fresh_starts }
}

pub fn start_over(replacement: Plan) {
  end_step()
  add_to_step(:start_over(replacement))
  before = @step_began.take() else panic("A step has just begun.")
  if before == replacement and not choice.is_picked { return }
  @history.record(version_of(before))
  @fresh_starts += 1
  choice.follow_suggestion()
}

pub fn make(change: Change) {
  end_step()
  add_to_step(change)
  end_step()
}

// All the typing in a field is one step, so Undo never stops at a note that was only passed
// through.
pub fn add_to_step(change: Change) {
  @saved.read_again()
  if @plan != @left {
    @history.clear()
    @step_began = none
  }

  if @step_began is none { @step_began = @plan }
  @saved.change(it => changes.apply(edit it, change))
  @left = @plan
}

pub fn end_step() {
  before = @step_began.take() else return
  if before != @left { @history.record(version_of(before)) }
}

pub fn undo_change() { travel(:back) }

pub fn redo_change() { travel(:forward) }

type Direction = back | forward

fn travel(direction: Direction) {
  end_step()

  // A tab that was frozen hasn't heard what the others saved meanwhile.
  @saved.read_again()
  if @plan != @left { return }
  var restored = version_of(@plan)
  has_moved = match direction {
    :back => @history.undo(edit restored)
    :forward => @history.redo(edit restored)
  }

  if not has_moved { return }
  @saved.set(restored.plan)
  @left = restored.plan
  if restored.fresh_starts != @fresh_starts { choice.restore(restored.pick) }
  @fresh_starts = restored.fresh_starts
}
