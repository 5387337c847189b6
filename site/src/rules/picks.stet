// The moves that the director has picked, by piece. They're saved apart from the service, so no
// change to the music or the roll can alter one.
import json { Json }
import ./keys { Shift }
import ./service { first_piece_id }

// A piece that has no pick follows the page's suggestion.
pub data Picks { shifts: Map<Int, Shift> = Map() }

pub Picks is Json {
  is_saved = true
  version = 2

  fn upgrade(take pick: Pick) -> Picks {
    var picks = Picks {}
    picks.set(first_piece_id, pick.shift)
    picks
  }
}

// What the browser kept before there were pieces.
pub data Pick is Json { shift: Shift? = none }

pub fn Picks.of(self, piece_id: Int) -> Shift? { @shifts.get(piece_id) }

pub fn Picks.set(edit self, piece_id: Int, pick: Shift?) {
  claim @of(piece_id) == pick
  claim every other: Int { other == piece_id or @of(other) == old @of(other) }

  if pick is some(shift) { @shifts[piece_id] = shift } else { _ = @shifts.swap_remove(piece_id) }
}
