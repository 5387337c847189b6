// Reads what the browser has saved, whichever version of the page wrote it.
import json { Json }
import ./instruments { Instrument }
import ./keys { MusicKey }
import ./organist { Organist }
import ./plan { LoneNote, NoteRange, Part, Singer }
import ./sections { Coverage }
import ./service { Piece, Service, first_piece_id }
import ./work { Work }

pub fn read_service(text: Str) -> Service? {
  claim if result is some(service) { service.is_sound() }

  found = json.try_decode<Service>(text) else upgraded(try json.try_decode<OldPlan>(text))
  if found.is_sound() { found } else { none }
}

pub proof fn is_read_back_as_saved(service: Service) {
  claim if service.is_sound() { read_service(json.encode(service)) == service }

  found = json.try_decode<Service>(json.encode(service)) else return
  prove found == service
  prove every i, piece in found.pieces {
    piece.id == service.pieces[i].id
      and piece.is_sound(found.singers) == service.pieces[i].is_sound(service.singers)
  }

  prove found.is_sound() == service.is_sound()
}

// Reads the copy of what Start over cleared.
pub fn read_work(text: Str) -> Work? {
  claim if result is some(work) { work.service.is_sound() }

  found = try json.try_decode<Work>(text)
  if found.service.is_sound() { found } else { none }
}

// What the browser kept before there were pieces. Nothing writes it now, so these two types never
// gain or lose a field.
data OldPlan {
  title: Text,
  original_key: MusicKey,
  parts: List<Part>,
  singers: List<OldSinger>,
  coverage: Coverage = :someone,
  instruments: List<Instrument> = [:trumpet_b_flat],
  organist: Organist = :any_key,
}

OldPlan is Json { is_saved = true }

data OldSinger is Json {
  id: Int,
  name: Text,
  part_id: Int,
  range: NoteRange?,
  is_here: Bool = true,
  lone_note: LoneNote? = none,
} where range is none or lone_note is none

fn upgraded(plan: OldPlan) -> Service {
  piece = Piece {
    id: first_piece_id,
    title: plan.title,
    original_key: plan.original_key,
    parts: plan.parts,
    instruments: plan.instruments,
    seats: Map.of(plan.singers, it => (it.id, it.part_id)),
  }

  singers = plan.singers.map(it => Singer {
    id: it.id,
    name: it.name,
    range: it.range,
    is_here: it.is_here,
    lone_note: it.lone_note,
  })

  Service { pieces: [piece], singers, coverage: plan.coverage, organist: plan.organist }
}
