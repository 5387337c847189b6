// All that the director enters: the pieces of a service, and the one roll of singers that they
// share.
import json { Json }
import ./instruments { Instrument }
import ./keys { MusicKey }
import ./organist { Organist }
import ./plan { Part, Plan, Seat, Singer }
import ./sections { Coverage }

// `seats` goes from a singer's id to their part's. Whoever isn't in it sits the piece out.
pub data Piece is Json {
  key id: Int,
  title: Text,
  original_key: MusicKey,
  parts: List<Part>,
  instruments: List<Instrument>,
  seats: Map<Int, Int>,
}

pub data Service {
  pieces: List<Piece>,
  singers: List<Singer>,
  coverage: Coverage,
  organist: Organist = :any_key,
}

pub Service is Json { is_saved = true }

// The id of the one piece that a service starts with. A pick from before there were pieces is for
// it.
pub const first_piece_id = 1

pub fn Piece.has_part(self, id: Int) -> Bool { @parts.any(part => part.id == id) }

pub fn has_singer(roll: [Singer], id: Int) -> Bool { roll.any(singer => singer.id == id) }

// It has a part, no two parts share an id, and each seat is a real singer's on a real part.
pub fn Piece.is_sound(self, roll: [Singer]) -> Bool {
  spec are_seats_real = every singer_id, part_id in @seats {
    has_singer(roll, singer_id) and @has_part(part_id)
  }

  claim result == (@parts.size > 0 and @parts.all_distinct(it => it.id) and are_seats_real)

  0 < Set.of(@parts.map(part => part.id)).size == @parts.size
    and @seats.all((singer_id, part_id) => has_singer(roll, singer_id) and @has_part(part_id))
}

// There's at least one piece, each is sound, and no two pieces or two singers share an id.
pub fn Service.is_sound(self) -> Bool {
  spec ids_differ = @pieces.all_distinct(it => it.id) and @singers.all_distinct(it => it.id)
  spec are_all_sound = every piece in @pieces { piece.is_sound(@singers) }
  claim result == (@pieces.size > 0 and ids_differ and are_all_sound)

  0 < Set.of(@pieces.map(piece => piece.id)).size == @pieces.size
    and Set.of(@singers.map(singer => singer.id)).size == @singers.size
    and @pieces.all(piece => piece.is_sound(@singers))
}

pub fn Service.piece(self, id: Int) -> Piece? { @pieces.first_where(piece => piece.id == id) }

// An untitled piece goes by its id and not its place, so that it can be followed as the order
// changes.
pub fn Service.title_of(self, piece: Piece) -> Text {
  if piece.title.is_blank() and @pieces.size > 1 { return "Untitled piece {piece.id}" }
  piece.title.trim()
}

pub fn Piece.seats_from(self, roll: [Singer]) -> List<Seat> {
  roll.filter_map(singer => Seat { singer, part_id: try @seats.get(singer.id) })
}

// The piece by itself, with those who sing it. Every answer is worked out from this alone.
pub fn Service.plan_of(self, piece: Piece) -> Plan {
  claim result.original_key == piece.original_key and result.parts == piece.parts
  claim result.instruments == piece.instruments and result.coverage == @coverage
  claim result.organist == @organist

  // Nobody who sits it out is in it, and nobody is on another piece's part.
  claim every seat in result.seats {
    piece.seats.get(seat.singer.id) == seat.part_id and @singers.has(seat.singer)
  }

  // Nobody who sings it is overlooked.
  claim every singer in @singers {
    if piece.seats.get(singer.id) is some(part_id) { result.seats.has(Seat { singer, part_id }) }
  }

  Plan {
    title: @title_of(piece),
    original_key: piece.original_key,
    parts: piece.parts,
    seats: piece.seats_from(@singers),
    coverage: @coverage,
    instruments: piece.instruments,
    organist: @organist,
  }
}

// Those on a part of the piece, or with none, those who sit it out.
pub fn Service.seated(self, piece: Piece, part_id: Int?) -> List<Singer> {
  @singers.filter(singer => piece.seats.get(singer.id) == part_id)
}
