// What the answer leaves out, which whoever hands out a cue sheet has to know.
import ./entry { Row }
import ./plan { Part, Plan, Seat, Singer }
import ./wording { listed }

// `mistaken` has the rows whose message is showing, in any piece.
pub fn warnings(plan: Plan, piece_id: Int, mistaken: [Row]) -> List<Text> {
  claim every part in plan.parts {
    if mistaken.has(:part(piece_id, part.id)) { result.has(mistake_in_part(part)) }
  }

  claim every seat in plan.seats {
    if seat.singer.is_here and mistaken.has(:singer(seat.singer.id)) {
      result.has(mistake_in_singer(seat.singer))
    }
  }

  claim uncounted(plan).is_empty() or result.has(not_counted(uncounted(plan)))
  claim result.is_empty() == not needs_warning(plan, piece_id, mistaken)

  parts = plan.parts.filter(part => mistaken.has(:part(piece_id, part.id)))
  seats = plan.seats.filter(seat => seat.singer.is_here and mistaken.has(:singer(seat.singer.id)))
  var said = parts.map(mistake_in_part) + seats.map(seat => mistake_in_singer(seat.singer))
  if not uncounted(plan).is_empty() { said.push(not_counted(uncounted(plan))) }
  said
}

spec fn needs_warning(plan: Plan, piece_id: Int, mistaken: [Row]) -> Bool {
  plan.parts.any(part => mistaken.has(:part(piece_id, part.id))) or any seat in plan.seats {
    seat.singer.is_here and (seat.singer.range is none or mistaken.has(:singer(seat.singer.id)))
  }
}

fn uncounted(plan: Plan) -> List<Seat> {
  claim every seat: Seat {
    result.has(seat) == (plan.seats.has(seat) and seat.singer.is_here and seat.singer.range is none)
  }

  plan.seats.filter(seat => seat.singer.is_here and seat.singer.range is none)
}

fn not_counted(seats: [Seat]) -> Text {
  names = listed(seats.map(seat => "{seat.singer.title()}"))
  "{names} {if seats.size == 1 { "isn’t" } else { "aren’t" }} counted yet, as no range has been given."
}

// The rest of the cue sheet is in the new key, so this says which key its notes are in.
fn mistake_in_part(part: Part) -> Text {
  start = part.first_note.map(first => ", starting on {first.label()},") else ""
  mistake_in(part.title(), "Still using {part.range.label()}{start} in the original key.")
}

fn mistake_in_singer(singer: Singer) -> Text {
  in_use = singer.range.map(given => "Still using {given.label()}.") else "No range is in use."
  mistake_in(singer.title(), in_use)
}

fn mistake_in(owner: Str, in_use: Str) -> Text {
  "There’s a mistake in the notes for {owner}. {in_use}"
}
