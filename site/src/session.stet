// The plan that's being worked on.
import ./rules/changes { Change }
import ./rules/example

pub var plan = example.sunday

pub fn make(change: Change) { changes.apply(edit @plan, change) }
