import ./example { example_service }
import ./keys { MusicKey, key_named }
import ./plan { NoteRange, Plan, Seat, Singer }
import ./sections { Coverage, Section, Span }
import ./service { Piece, Service, first_piece_id }

pub fn span(ends: (Int, Int)) -> Span { Span { low: ends.0, high: ends.1 } }

pub fn section(
  written: (Int, Int),
  voices: [(Int, Int)],
  coverage: Coverage = :someone,
) -> Section {
  Section { written: span(written), voices: voices.map(span), coverage }
}

pub fn named(name: Str) -> MusicKey { key_named(name) else panic("That isn't a key.") }

pub fn seated(id: Int, name: Str, part_id: Int, range: NoteRange?, is_here: Bool = true) -> Seat {
  Seat { singer: Singer { id, name, range, is_here }, part_id }
}

// The first piece, with those who sing it.
pub fn first_plan(service: Service) -> Plan { service.plan_of(service.pieces[0]) }

// The example's anthem, which most tests of a single piece start from.
pub const sunday = first_plan(example_service)

// A service with just the one piece.
pub fn service_of(plan: Plan) -> Service {
  piece = Piece {
    id: first_piece_id,
    title: plan.title,
    original_key: plan.original_key,
    parts: plan.parts,
    instruments: plan.instruments,
    seats: Map.of(plan.seats, it => (it.singer.id, it.part_id)),
  }

  singers = plan.seats.map(it => it.singer)
  Service { pieces: [piece], singers, coverage: plan.coverage, organist: plan.organist }
}
