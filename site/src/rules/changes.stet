// Every way in which a service can be edited. Starting over and Undo replace it whole, by a Step.
import unicode
import ./entry { Notes }
import ./instruments { Instrument }
import ./keys { MusicKey }
import ./organist { Organist }
import ./plan { LoneNote, NoteRange, Part, Singer, range }
import ./sections { Coverage }
import ./service { Piece, Service, has_singer }

// An update has just the detail that was edited. The rest of the row, as it was last drawn, may be
// older than what another tab has saved.
pub type PartDetail = name(Text) | notes(Notes)

pub type SingerDetail = name(Text) | range(NoteRange) | no_range(LoneNote?) | is_here(Bool)

// A singer who is seated on no part sits the piece out.
pub type PieceChange =
  | set_title(Text)
  | set_key(MusicKey)
  | set_instruments(List<Instrument>)
  | add_part
  | update_part(id: Int, detail: PartDetail)
  | remove_part(id: Int)
  | seat(singer_id: Int, part_id: Int?)

pub type Change =
  | set_coverage(Coverage)
  | set_organist(Organist)
  | add_piece(like: Int)
  | update_piece(id: Int, change: PieceChange)
  | move_piece(id: Int, before: Int?)
  | remove_piece(id: Int)
  | add_singer(piece_id: Int, part_id: Int)
  | update_singer(id: Int, detail: SingerDetail)
  | remove_singer(id: Int)

spec fn is_about_singer(change: Change, singer: Singer) -> Bool {
  match change {
    :update_singer(id, _) => id == singer.id
    :remove_singer(id) => id == singer.id
    else => false
  }
}

spec fn is_about_piece(change: Change, piece: Piece) -> Bool {
  match change {
    :update_piece(id, _) => id == piece.id
    :remove_piece(id) => id == piece.id
    else => false
  }
}

spec fn gives_range(change: Change, singer: Singer) -> Bool {
  match change {
    :update_singer(id, :range(_)) => id == singer.id
    else => false
  }
}

// The service has what the change asked for, where that bears on which key is chosen.
spec fn has_taken_effect(change: Change, service: Service) -> Bool {
  match change {
    :set_coverage(coverage) => service.coverage == coverage
    :set_organist(organist) => service.organist == organist
    :update_piece(id, asked) => every piece in service.pieces {
      piece.id != id or has_taken_effect_in(asked, piece, service.singers)
    }
    :update_singer(id, detail) => every singer in service.singers {
      singer.id != id or match detail {
        :name(_) => true
        :range(notes) => singer.range == notes
        :no_range(lone_note) => singer.range is none and singer.lone_note == lone_note
        :is_here(is_here) => singer.is_here == is_here
      }
    }
    :remove_singer(id) => every singer in service.singers { singer.id != id }
    else => true
  }
}

spec fn has_taken_effect_in(change: PieceChange, piece: Piece, roll: [Singer]) -> Bool {
  match change {
    :set_key(original) => piece.original_key == original
    :update_part(id, :notes(notes)) => every part in piece.parts {
      part.id != id or (part.range == notes.range and part.first_note == notes.first_note)
    }
    :seat(id, none) => not piece.seats.has(id)
    :seat(id, some(to)) =>
      piece.seats.get(id) == to or not (has_singer(roll, id) and piece.has_part(to))
    else => true
  }
}

// A change to a piece, a part or a singer that has gone does nothing, since another tab may have
// removed it.
pub fn apply(edit service: Service, change: Change) {
  // A saved service that wasn't sound would give way to the example at the next visit.
  claim if (old service).is_sound() { service.is_sound() }

  // A tenor who's been ticked off can't go on being counted.
  claim if (old service).is_sound() { has_taken_effect(change, service) }

  // Nobody is credited with a range that the director didn't give.
  claim every singer in service.singers {
    singer.range is none or gives_range(change, singer) or any before in old service.singers {
      before.id == singer.id and before.range == singer.range
    }
  }

  // No other singer is altered or lost.
  claim every singer in old service.singers {
    is_about_singer(change, singer) or service.singers.has(singer)
  }

  // Nothing that's done to one piece changes another. Only a singer's coming or going reaches them
  // all.
  claim if change is not (:add_singer(_, _) | :remove_singer(_)) {
    every piece in old service.pieces { is_about_piece(change, piece) or service.pieces.has(piece) }
  }

  // That changes nothing in a piece but the one singer's seat.
  claim if change is :add_singer(_, _) | :remove_singer(_) {
    service.pieces.size == old service.pieces.size and every i, piece in old service.pieces {
      has_same_music(piece, service.pieces[i]) and every singer in old service.singers {
        is_about_singer(change, singer)
          or service.pieces[i].seats.get(singer.id) == piece.seats.get(singer.id)
      }
    }
  }

  // A change to a piece leaves it in its place, and spares the rest of it.
  claim if change is :update_piece(_, asked) {
    service.pieces.size == old service.pieces.size
      and every i, piece in old service.pieces { spares_the_rest(asked, piece, service.pieces[i]) }
  }

  // No change to a piece changes the roll, so removing a piece or a part never loses a singer.
  claim if change is :add_piece(_) | :update_piece(_, _) | :move_piece(_, _) | :remove_piece(_) {
    service.singers == old service.singers and service.coverage == old service.coverage
  }

  // What the organist can play changes only when that's asked for, and nothing changes with it.
  claim change is :set_organist(_) or service.organist == old service.organist
  claim if change is :set_organist(organist) {
    identical(service, Service { ..old service, organist })
  }

  match change {
    :set_coverage(coverage) => service.coverage = coverage
    :set_organist(organist) => service.organist = organist
    :add_piece(like) => add_piece(edit service.pieces, like)
    :update_piece(id, asked) => {
      position = service.pieces.find_where(it => it.id == id) else return
      update_piece(edit service.pieces[position], asked, service.singers)
    }
    :move_piece(id, before) => move_piece(edit service.pieces, id, before)
    :remove_piece(id) => remove_piece(edit service.pieces, id)
    :add_singer(piece_id, part_id) => add_singer(edit service, piece_id, part_id)
    :update_singer(id, detail) => update_singer(edit service.singers, id, detail)
    :remove_singer(id) => remove_singer(edit service, id)
  }
}

// The piece to open when a change is undone or redone, given the service that it left.
pub fn piece_changed(change: Change, changed: Service) -> Int? {
  match change {
    :add_piece(_) => changed.pieces.last()?.id
    :update_piece(id, _) | :move_piece(id, _) | :remove_piece(id) | :add_singer(id, _) => id
    :set_coverage(_) | :set_organist(_) => none
    :update_singer(_, _) | :remove_singer(_) => none
  }
}

spec fn is_about_part(change: PieceChange, part: Part) -> Bool {
  match change {
    :update_part(id, _) => id == part.id
    :remove_part(id) => id == part.id
    else => false
  }
}

spec fn is_about_seat(change: PieceChange, singer_id: Int, part_id: Int?) -> Bool {
  match change {
    :seat(id, _) => id == singer_id
    :remove_part(id) => part_id == id
    else => false
  }
}

spec fn has_same_music(one: Piece, other: Piece) -> Bool {
  (one.id, one.title, one.original_key) == (other.id, other.title, other.original_key)
    and one.parts == other.parts
    and one.instruments == other.instruments
}

// No other part is altered or lost, and no other singer is moved.
spec fn spares_the_rest(change: PieceChange, before: Piece, after: Piece) -> Bool {
  keeps_parts = every part in before.parts { is_about_part(change, part) or after.parts.has(part) }
  keeps_seats = every id: Int {
    is_about_seat(change, id, before.seats.get(id)) or after.seats.get(id) == before.seats.get(id)
  }

  after.id == before.id and keeps_parts and keeps_seats
}

fn update_piece(edit piece: Piece, change: PieceChange, roll: [Singer]) {
  claim if (old piece).is_sound(roll) { piece.is_sound(roll) }
  claim if (old piece).is_sound(roll) { has_taken_effect_in(change, piece, roll) }
  claim spares_the_rest(change, old piece, piece)

  match change {
    :set_title(title) => piece.title = title
    :set_key(original) => piece.original_key = original
    :set_instruments(chosen) => piece.instruments = chosen
    :add_part => add_part(edit piece)
    :update_part(id, detail) => update_part(edit piece, id, detail)
    :remove_part(id) => remove_part(edit piece, id)
    :seat(id, none) => _ = piece.seats.swap_remove(id)
    :seat(id, some(to)) => if has_singer(roll, id) and piece.has_part(to) { piece.seats[id] = to }
  }

  // Only the part that's removed can go.
  prove every id: Int {
    change == :remove_part(id) or not (old piece).has_part(id) or piece.has_part(id)
  }
}

fn unused_id(ids: [Int]) -> Int {
  claim not ids.has(result)

  var id = (ids.max() else 0).checked_add(1) else 0
  while ids.has(id) { id += 1 }
  id
}

fn add_piece(edit pieces: List<Piece>, like: Int) {
  model = pieces.first_where(it => it.id == like) else return
  id = unused_id(pieces.map(piece => piece.id))
  parts = model.parts.map(part => Part { ..part, first_note: none })
  pieces.push(Piece { ..model, id, title: "", parts })
}

// With nothing to go before, it goes last.
fn move_piece(edit pieces: List<Piece>, id: Int, before: Int?) {
  if before is some(next) and (next == id or not pieces.any(it => it.id == next)) { return }
  moved = pieces.remove(pieces.find_where(it => it.id == id) else return)
  pieces.insert(pieces.find_where(it => before == it.id) else pieces.size, moved)
}

fn remove_piece(edit pieces: List<Piece>, id: Int) {
  position = pieces.find_where(it => it.id == id) else return
  if pieces.size > 1 { _ = pieces.remove(position) }
}

fn add_part(edit piece: Piece) {
  id = unused_id(piece.parts.map(part => part.id))
  piece.parts.push(Part { id, name: "", range: range("C4", "C5") })
}

fn update_part(edit piece: Piece, id: Int, detail: PartDetail) {
  position = piece.parts.find_where(it => it.id == id) else return
  part = piece.parts[position]
  piece.parts[position] = match detail {
    :name(name) => Part { ..part, name }
    :notes(notes) => Part { ..part, range: notes.range, first_note: notes.first_note }
  }
}

fn remove_part(edit piece: Piece, id: Int) {
  spec could_lose_one = old piece.parts.size > 1 and (old piece.parts).all_distinct(it => it.id)
  claim if could_lose_one { piece.parts.size > 0 }

  if piece.parts.size == 1 { return }

  // One of the first two parts stays.
  prove if could_lose_one { piece.parts[0].id != id or piece.parts[1].id != id }
  piece.parts.retain(part => part.id != id)
  piece.seats.retain((_, part_id) => part_id != id)
}

fn add_singer(edit service: Service, piece_id: Int, part_id: Int) {
  claim if (old service).is_sound() { service.is_sound() }

  added_in = service.piece(piece_id) else return
  joined = added_in.parts.first_where(it => it.id == part_id) else return
  id = unused_id(service.singers.map(singer => singer.id))
  service.singers.push(Singer { id, name: "", range: none })
  service.pieces =
    service.pieces.map(piece => with_seat(piece, id, first_seat(piece, piece_id, joined)))

  prove every other: Int {
    has_singer(service.singers, other) == (other == id or has_singer(old service.singers, other))
  }

  prove if (old service).is_sound() {
    every i, piece in old service.pieces {
      service.pieces[i].seats.get(id) is none
        or piece.has_part(service.pieces[i].seats.get(id) else 0)
    }
  }

  prove if (old service).is_sound() {
    every piece in service.pieces { piece.is_sound(service.singers) }
  }
}

fn with_seat(take piece: Piece, id: Int, part_id: Int?) -> Piece {
  claim has_same_music(old piece, result) and result.seats.get(id) == part_id
  claim every other: Int {
    other == id or result.seats.get(other) == old piece.seats.get(other)
  }

  if part_id is some(part) { piece.seats[id] = part } else { _ = piece.seats.swap_remove(id) }
  piece
}

// The part that a new singer sings in `piece`, having been added to `joined` in the piece with this
// id. Names are compared without their case and outer spaces.
fn first_seat(piece: Piece, added_in: Int, joined: Part) -> Int? {
  claim if result is some(id) { piece.id == added_in or piece.has_part(id) }
  claim if piece.id == added_in { result == joined.id }

  if piece.id == added_in { return joined.id }
  wanted = unicode.name_key(joined.name)
  if wanted.is_empty() { return none }
  piece.parts.first_where(part => unicode.name_key(part.name) == wanted)?.id
}

fn update_singer(edit roll: List<Singer>, id: Int, detail: SingerDetail) {
  position = roll.find_where(it => it.id == id) else return
  edit singer = roll[position]
  match detail {
    :name(name) => singer.name = name
    :range(notes) => singer = Singer { ..singer, range: notes, lone_note: none }
    :no_range(lone_note) => singer = Singer { ..singer, range: none, lone_note }
    :is_here(is_here) => singer.is_here = is_here
  }
}

fn remove_singer(edit service: Service, id: Int) {
  claim if (old service).is_sound() { service.is_sound() }

  service.singers.retain(singer => singer.id != id)
  service.pieces = service.pieces.map(piece => with_seat(piece, id, none))

  prove every other: Int {
    has_singer(service.singers, other) == (other != id and has_singer(old service.singers, other))
  }

  prove if (old service).is_sound() {
    every piece in service.pieces { piece.is_sound(service.singers) }
  }
}
