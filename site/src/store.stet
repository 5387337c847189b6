// What the browser keeps for every tab: the service, its picks, and the copy of what Start over
// last cleared. All three are changed only by `save`.
import json
import storage
import ./rules/example { example_service }
import ./rules/picks { Picks }
import ./rules/saved_text { read_service, read_work }
import ./rules/service { Service }
import ./rules/steps { Step }
import ./rules/work { Work, work_of }

// These keys are older than the names here, and browsers have work saved under them.
live service_slot = storage.slot("plan", example_service, from_text: read_service)
live picks_slot = storage.slot("pick", Picks {})
live copy_slot = storage.slot<Work?>(copy_key, none, from_text: read_copy)

const copy_key = "cleared"

fn read_copy(text: Str) -> Work?? { some(read_work(text)) }

pub live service = @service_slot.value
pub live is_unreadable = @service_slot.is_unreadable
pub live picks = @picks_slot.value
pub live work = work_of(@service, @picks)
pub live kept_copy = @copy_slot.value

// A tab that was frozen hasn't heard what the others saved meanwhile.
pub fn catch_up() {
  @service_slot.read_again()
  @picks_slot.read_again()
  @copy_slot.read_again()
}

// Saves the work that a step arrives at. Returns false, with nothing changed, if the step changes
// the copy and there's no room for that.
pub fn save(step: Step) -> ignorable Bool {
  arrived = step.taken_from(@work, @kept_copy) else panic("Only a possible step is saved.")
  if step.copies is some(copies) and copies.after != copies.before {
    return save_with_copy(arrived, copies.after)
  }

  // A piece that goes leaves its pick behind, and one that's added may find that under its id.
  adds_a_piece = arrived.service.pieces.size > @service.pieces.size
  changes_a_pick = arrived.picks != work_of(arrived.service, @picks).picks
  if step.replaces_all() or adds_a_piece or changes_a_pick { save_picks(arrived.picks) }
  if step.replaces_all() or arrived.service != @service { save_service(arrived.service) }
  true
}

// This is all or nothing, since the work that's arriving may be the copy that it overwrites. Each
// thing is put back in reverse order, so there's room for it.
fn save_with_copy(arrived: Work, new_copy: Work?) -> Bool {
  (old_work, old_copy) = (copy @work, copy @kept_copy)
  if not save_copy(new_copy) { return false }
  save_picks(arrived.picks)
  if not @picks_slot.has_failed {
    save_service(arrived.service)
    if not @service_slot.has_failed { return true }
    save_service(old_work.service)
  }

  save_picks(old_work.picks)
  _ = save_copy(old_copy)
  false
}

fn save_picks(replacement: Picks) { @picks_slot.change(it => it = replacement) }

fn save_service(replacement: Service) { @service_slot.change(it => it = replacement) }

// The slot isn't asked to save it, because a slot goes on showing what it failed to save.
fn save_copy(new_copy: Work?) -> Bool {
  is_saved = Storage.set(:local, copy_key, json.encode(new_copy))
  @copy_slot.read_again()
  is_saved
}
