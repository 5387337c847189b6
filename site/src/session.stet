// The plan that's being worked on. The browser keeps it, and every change can be undone.
import storage
import extra/undo
import ./rules/changes { Change }
import ./rules/example
import ./rules/plan { Plan, read_plan }

var history = undo.History<Plan>.new()

// The plan as it was before the changes that aren't in the history yet.
var step_began: Plan? = none

// Undo would erase another tab's work, so a change from there ends the history.
live saved =
  storage.slot("plan", example.sunday, from_text: read_plan, on.outside_change: forget_history())

pub live plan = @saved.value
pub live is_unreadable = @saved.is_unreadable
live is_mid_step = @step_began is some(before) and before != @plan
pub live can_undo = @is_mid_step or @history.can_undo()
pub live can_redo = not @is_mid_step and @history.can_redo()

fn forget_history() {
  @history.clear()
  @step_began = none
}

pub fn make(change: Change) {
  end_step()
  add_to_step(change)
  end_step()
}

// All the typing in a field is one step, so Undo never stops at a note that was only passed
// through.
pub fn add_to_step(change: Change) {
  if @step_began is none { @step_began = @plan }
  @saved.change(it => changes.apply(edit it, change))
}

pub fn end_step() {
  before = @step_began.take() else return
  if @plan != before { @history.record(before) }
}

pub fn undo_change() {
  end_step()
  var restored = copy @plan
  if @history.undo(edit restored) { @saved.set(restored) }
}

pub fn redo_change() {
  end_step()
  var restored = copy @plan
  if @history.redo(edit restored) { @saved.set(restored) }
}
