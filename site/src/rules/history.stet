// One tab's steps, for Undo and Redo.
import ./service { Service }
import ./steps { Step }
import ./work { Work, work_of }

const max_steps = 1000

pub type Direction = back | forward

// A step as Undo or Redo would take it, and the piece that was last open where it leads.
pub data Leg { step: Step, was_open: Int? }

// The piece that the step changes, if it's there. Otherwise the open piece stays open, unless the
// step takes it away.
pub fn Leg.piece_to_open(self, open_id: Int) -> Int? {
  arrived = @step.after.service
  if @step.changed is some(id) and arrived.piece(id) is not none { return id }
  if @step.replaces_all() or arrived.piece(open_id) is none { @was_open } else { open_id }
}

// The next leg in each direction is last in its list. `unfinished` has the changes that will be one
// step, such as the keys that have been typed so far in a field.
pub type History {
  back: List<Frozen<Leg>> = [],
  forward: List<Frozen<Leg>> = [],
  unfinished: Step? = none,
}

pub fn History.new() -> History { History {} }

// Adds a step, after which there's nothing to redo. One that changed nothing is no step.
pub fn History.record(edit self, step: Step, open_id: Int?) {
  if step.is_empty() { return }
  @back.push(Frozen.of(Leg { step: step.reversed(), was_open: open_id }))
  if @back.size > max_steps { _ = @back.remove(0) }
  @forward.clear()
}

pub fn History.add_to_unfinished(edit self, step: Step) {
  before = @unfinished.take()?.before else step.before

  // What another tab picks during the typing is no part of the step.
  after = work_of(step.after.service, before.picks)
  @unfinished = Step { before, after, changed: step.changed }
}

pub fn History.finish_step(edit self, open_id: Int?) {
  @record(@unfinished.take() else return, open_id)
}

// Whether the service is as the latest change, Undo or Redo left it. If it isn't, another tab has
// changed it, and no new step can follow on from these.
pub fn History.leads_to(self, service: Service) -> Bool {
  if @unfinished is some(begun) { return begun.after.service == service }
  (@next(:back) else @next(:forward)) is some(leg) and leg.step.before.service == service
}

pub fn History.next(self, direction: Direction) -> Frozen<Leg>? {
  if direction == :back { @back.last() } else { @forward.last() }
}

// An unfinished step counts as it will once it's finished.
pub fn History.can_go(self, direction: Direction, present: Work, kept_copy: Work?) -> Bool {
  if @unfinished is some(begun) and not begun.is_empty() {
    return direction == :back and begun.reversed().can_start_from(present, kept_copy)
  }

  @next(direction) is some(leg) and leg.step.can_start_from(present, kept_copy)
}

// Once the next leg has been taken, its reverse is the next one in the other direction.
pub fn History.go(edit self, direction: Direction, open_id: Int?) {
  taken = (if direction == :back { @back.pop() } else { @forward.pop() })
    else panic("There's a leg to take.")
  way_back = Frozen.of(Leg { step: taken.step.reversed(), was_open: open_id })
  if direction == :back { @forward.push(way_back) } else { @back.push(way_back) }
}
