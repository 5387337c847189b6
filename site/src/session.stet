// The plan that's being worked on. The browser keeps it, and every change can be undone.
import json
import storage
import extra/undo
import ./rules/changes { Change }
import ./rules/example
import ./rules/plan { Plan }

var history = undo.History<Plan>.new()

// Undo would erase another tab's work, so a change from there ends the history.
live saved =
  storage.slot("plan", example.sunday, from_text: read_plan, on.outside_change: @history.clear())

pub live plan = @saved.value
pub live is_unreadable = @saved.is_unreadable
pub live can_undo = @history.can_undo()
pub live can_redo = @history.can_redo()

fn read_plan(text: Str) -> Plan? {
  found = try json.try_decode<Plan>(text)
  if found.is_sound() { found } else { none }
}

pub fn make(change: Change) {
  before = copy @plan
  @saved.change(it => changes.apply(edit it, change))
  if @plan != before { @history.record(before) }
}

pub fn undo_change() {
  var restored = copy @plan
  if @history.undo(edit restored) { @saved.set(restored) }
}

pub fn redo_change() {
  var restored = copy @plan
  if @history.redo(edit restored) { @saved.set(restored) }
}
