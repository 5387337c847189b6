// The keys that the open piece allows, and the one that's being looked at.
import ./current
import ./drafts
import ./drag
import ./rules/keys { Shift, max_shift }
import ./rules/picks { Picks }
import ./rules/ranking
import ./rules/sheets { sheet_of }
import ./session
import ./store

pub live picks = with_drag(store.picks)
pub live sheet = sheet_of(store.service, current.piece, @picks, drafts.mistaken)
pub live choir = current.plan.choir()
pub live finding = ranking.finding(current.plan)
pub live shift = @sheet.shift
pub live new_key = @sheet.new_key()
pub live is_comfortable = @sheet.is_comfortable()
pub live is_picked = @sheet.is_picked

fn with_drag(take shown: Picks) -> Picks {
  if drag.shift is some(dragged) { shown.set(current.piece.id, dragged) }
  shown
}

// A key press can ask for more than an octave, and stops at the end.
pub fn pick(wanted: Int) { session.pick(Shift(wanted.clamp(-max_shift, max_shift))) }

pub fn follow_suggestion() { session.pick(none) }
