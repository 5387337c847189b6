// A piece in the key that it's to be sung in. Whatever gives that key or its cues is drawn from
// this.
import ./entry { Row }
import ./keys { MusicKey, Shift }
import ./notes { Note }
import ./picks { Picks }
import ./plan { Plan, Singer }
import ./ranking { suggested_shift }
import ./sections
import ./service { Piece, Service }
import ./warnings { warnings }
import ./wording { remark, sharps_or_flats }

pub data Sheet {
  key piece_id: Int,
  plan: Plan,
  shift: Shift,
  is_picked: Bool,
  warnings: List<Text>,
}

// `mistaken` has the rows whose message is showing, in any piece.
pub fn sheet_of(service: Service, piece: Piece, picks: Picks, mistaken: [Row]) -> Sheet {
  claim result.piece_id == piece.id and result.plan == service.plan_of(piece)
  claim result.warnings == warnings(result.plan, piece.id, mistaken)

  // A pick stands, whoever is here.
  claim result.is_picked == (picks.of(piece.id) is not none)
  claim result.shift == (picks.of(piece.id) else suggested_shift(result.plan))

  plan = service.plan_of(piece)
  pick = picks.of(piece.id)
  Sheet {
    piece_id: piece.id,
    shift: pick else suggested_shift(plan),
    is_picked: pick is not none,
    warnings: warnings(plan, piece.id, mistaken),
    plan,
  }
}

// The service sheet has each piece's own, in order.
pub fn sheets_of(service: Service, picks: Picks, mistaken: [Row]) -> List<Sheet> {
  claim result.size == service.pieces.size
  claim every i, piece in service.pieces { result[i] == sheet_of(service, piece, picks, mistaken) }

  service.pieces.map(piece => sheet_of(service, piece, picks, mistaken))
}

pub fn Sheet.new_key(self) -> MusicKey { @plan.original_key.shifted(@shift) }

pub fn Sheet.transposed(self, note: Note) -> Note { @plan.original_key.transpose(note, @shift) }

pub fn Sheet.is_comfortable(self) -> Bool { sections.is_comfortable(@plan.choir(), @shift) }

// These two go by the key to be sung, so unlike a warning, they have no place in the verdict.
pub fn Sheet.out_of_range_notice(self) -> Text? {
  claim (result is none) == @is_comfortable()

  if @is_comfortable() { return none }
  "This key is out of range. {remark(@plan, @shift)}"
}

pub fn Sheet.hard_key_notice(self) -> Text? {
  claim (result is not none) == @plan.is_hard(@shift)

  if not @plan.is_hard(@shift) { return none }
  "This key is hard for the organist, with {sharps_or_flats(@new_key())}."
}

proof fn seats_the_same_singers(roll: [Singer], piece: Piece) {
  spec singing = roll.filter(singer => piece.seats.has(singer.id))
  claim identical(piece.seats_from(roll), piece.seats_from(singing))
}

// A piece gets the answer that it would get as the only one, with only its own singers on the roll.
// Just its title may differ, since a piece that's alone needs no number.
pub proof fn is_answered_as_if_alone(
  service: Service,
  alone: Service,
  piece: Piece,
  picks: Picks,
  mistaken: [Row],
) {
  require alone.pieces == [piece] and alone.coverage == service.coverage
  require alone.organist == service.organist
  require identical(alone.singers, service.singers.filter(singer => piece.seats.has(singer.id)))

  spec among_others = sheet_of(service, piece, picks, mistaken)
  spec by_itself = sheet_of(alone, piece, picks, mistaken)
  claim Plan { ..among_others.plan, title: by_itself.plan.title } == by_itself.plan
  claim among_others.shift == by_itself.shift and among_others.warnings == by_itself.warnings

  seats_the_same_singers(service.singers, piece)
}
