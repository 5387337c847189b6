// The keys that the plan allows, and the one that's being looked at.
import storage
import ./rules/keys { Shift, max_shift }
import ./rules/notes { Note }
import ./rules/picks { Pick }
import ./rules/ranking { ranked_shifts, suggested_shift }
import ./rules/sections
import ./session

live saved = storage.slot("pick", Pick {})

pub live picked = @saved.value
pub live choir = session.plan.choir()
pub live ranked = ranked_shifts(@choir)
pub live suggested = suggested_shift(@choir)
pub live shift: Shift = @picked.shift else @suggested
pub live new_key = session.plan.original_key.shifted(@shift)
pub live is_comfortable = sections.is_comfortable(@choir, @shift)
pub live is_picked = @picked.shift is not none

// A drag or a key press can ask for more than an octave, and stops at the end.
pub fn pick(wanted: Int) {
  @saved.set(Pick { shift: Shift(wanted.clamp(-max_shift, max_shift)) })
}

pub fn follow_suggestion() { @saved.set(Pick {}) }

pub fn restore(earlier: Pick) { @saved.set(earlier) }

pub fn transposed(note: Note) -> Note { session.plan.original_key.transpose(note, @shift) }
