// The keys that the open piece allows, and the one that's being looked at.
import storage
import ./drafts
import ./rules/keys { Shift, max_shift }
import ./rules/notes { Note }
import ./rules/picks { Picks }
import ./rules/ranking { left_out, ranked_shifts }
import ./rules/sheets { sheet_of }
import ./session

live saved = storage.slot("pick", Picks {})

pub live picks = @saved.value
pub live sheet = sheet_of(session.service, session.piece, @picks, drafts.mistaken)
pub live choir = session.plan.choir()
pub live ranked = ranked_shifts(session.plan)
pub live has_only_hard_keys = @ranked.is_empty() and not left_out(session.plan).is_empty()
pub live shift = @sheet.shift
pub live new_key = @sheet.new_key()
pub live is_comfortable = @sheet.is_comfortable()
pub live is_picked = @sheet.is_picked

// A drag or a key press can ask for more than an octave, and stops at the end.
pub fn pick(wanted: Int) {
  set_pick(session.piece.id, Shift(wanted.clamp(-max_shift, max_shift)))
}

pub fn follow_suggestion() { set_pick(session.piece.id, none) }

pub fn set_pick(piece_id: Int, to: Shift?) { @saved.change(it => it.set(piece_id, to)) }

// A tab that was frozen hasn't heard what the others picked meanwhile.
pub fn newest_picks() -> Picks {
  @saved.read_again()
  @picks
}

pub fn replace_picks(replacement: Picks) { @saved.set(replacement) }

pub fn transposed(note: Note) -> Note { session.plan.original_key.transpose(note, @shift) }
