import ./changes { Change }
import ./example { example_service }
import ./picks { Picks }
import ./steps { changing }

fn renaming(before: Work, name: Str) -> Step {
  changing(before, Change.update_singer(1, :name(name)))
}

const start = Work { service: example_service, picks: Picks {} }

test "a history leads to the service that its latest change, Undo or Redo left, and to no other" {
  step = renaming(start, "Zoe")
  var history = History()
  history.add_to_unfinished(step)
  expect history.leads_to(step.after.service) and not history.leads_to(start.service)
  history.finish_step(1)
  expect history.leads_to(step.after.service) and not history.leads_to(start.service)
  history.go(:back, 1)
  expect history.leads_to(start.service) and not history.leads_to(step.after.service)
  history.go(:forward, 1)
  expect history.leads_to(step.after.service) and not history.leads_to(start.service)
}

test "typing that ends where it began is no step, and leaves Redo as it was" {
  var history = History()
  history.record(renaming(start, "Zoe"), 1)
  history.go(:back, 1)
  halfway = renaming(start, "Amar")
  history.add_to_unfinished(halfway)
  expect history.can_go(:back, halfway.after, none)
  history.add_to_unfinished(renaming(halfway.after, "Amara"))
  history.finish_step(1)
  expect history.can_go(:forward, start, none) and not history.can_go(:back, start, none)
}
