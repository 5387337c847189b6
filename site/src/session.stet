// The plan that's being worked on.
import ./rules/example

pub var plan = example.sunday
