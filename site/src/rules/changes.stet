// Every way in which a plan can change.
import ./entry { Notes }
import ./instruments { Instrument }
import ./keys { MusicKey }
import ./plan { LoneNote, NoteRange, Part, Plan, Singer, SoundPlan, range }
import ./sections { Coverage }

// An update has just the detail that was edited. The rest of the row, as it was last drawn, may be
// older than what another tab has saved.
pub type PartDetail = name(Text) | notes(Notes)

pub type SingerDetail =
  | name(Text)
  | range(NoteRange)
  | no_range(LoneNote?)
  | is_here(Bool)
  | part_id(Int)

pub type Change =
  | start_over(SoundPlan)
  | set_title(Text)
  | set_key(MusicKey)
  | set_coverage(Coverage)
  | set_instruments(List<Instrument>)
  | add_part
  | update_part(id: Int, detail: PartDetail)
  | remove_part(id: Int)
  | add_singer(part_id: Int)
  | update_singer(id: Int, detail: SingerDetail)
  | remove_singer(id: Int)

spec fn is_about_part(change: Change, part: Part) -> Bool {
  match change {
    :start_over(_) => true
    :update_part(id, _) => id == part.id
    :remove_part(id) => id == part.id
    else => false
  }
}

spec fn is_about_singer(change: Change, singer: Singer) -> Bool {
  match change {
    :start_over(_) => true
    :update_singer(id, _) => id == singer.id
    :remove_singer(id) => id == singer.id
    :remove_part(id) => id == singer.part_id
    else => false
  }
}

spec fn gives_range(change: Change, singer: Singer) -> Bool {
  match change {
    :start_over(_) => true
    :update_singer(id, :range(_)) => id == singer.id
    else => false
  }
}

// The plan has what the change asked for, where that bears on which key is chosen.
spec fn has_taken_effect(change: Change, plan: Plan) -> Bool {
  match change {
    :set_key(original) => plan.original_key == original
    :set_coverage(coverage) => plan.coverage == coverage
    :update_part(id, :notes(notes)) => every part in plan.parts {
      part.id != id or (part.range == notes.range and part.first_note == notes.first_note)
    }
    :update_singer(id, detail) => every singer in plan.singers {
      singer.id != id or match detail {
        :name(_) => true
        :range(notes) => singer.range == notes
        :no_range(lone_note) => singer.range is none and singer.lone_note == lone_note
        :is_here(is_here) => singer.is_here == is_here
        :part_id(to) => singer.part_id == to or every part in plan.parts { part.id != to }
      }
    }
    :remove_singer(id) => every singer in plan.singers { singer.id != id }
    else => true
  }
}

// A change to a part or a singer that has gone does nothing, since another tab may have removed it.
pub fn apply(edit plan: Plan, change: Change) {
  // A saved plan that wasn't sound would give way to the example at the next visit.
  claim if (old plan).is_sound() { plan.is_sound() }

  // A tenor who's been ticked off can't go on being counted.
  claim if (old plan).is_sound() { has_taken_effect(change, plan) }

  // Nobody is credited with a range that the director didn't give.
  claim every singer in plan.singers {
    singer.range is none
      or gives_range(change, singer)
      or any before in old plan.singers { before.id == singer.id and before.range == singer.range }
  }

  // No other part or singer is altered or lost.
  claim every part in old plan.parts { is_about_part(change, part) or plan.parts.has(part) }
  claim every singer in old plan.singers {
    is_about_singer(change, singer) or plan.singers.has(singer)
  }

  match change {
    :start_over(replacement) => plan = replacement
    :set_title(title) => plan.title = title
    :set_key(original) => plan.original_key = original
    :set_coverage(coverage) => plan.coverage = coverage
    :set_instruments(chosen) => plan.instruments = chosen
    :add_part => add_part(edit plan)
    :update_part(id, detail) => update_part(edit plan, id, detail)
    :remove_part(id) => remove_part(edit plan, id)
    :add_singer(part_id) => add_singer(edit plan, part_id)
    :update_singer(id, detail) => update_singer(edit plan, id, detail)
    :remove_singer(id) => plan.singers.retain(singer => singer.id != id)
  }
}

fn unused_id(ids: [Int]) -> Int {
  var id = (ids.max() else 0).checked_add(1) else 0
  while ids.has(id) { id += 1 }
  id
}

fn add_part(edit plan: Plan) {
  id = unused_id(plan.parts.map(part => part.id))
  plan.parts.push(Part { id, name: "", range: range("C4", "C5") })
}

fn update_part(edit plan: Plan, id: Int, detail: PartDetail) {
  position = plan.parts.find_where(it => it.id == id) else return
  part = plan.parts[position]
  plan.parts[position] = match detail {
    :name(name) => Part { ..part, name }
    :notes(notes) => Part { ..part, range: notes.range, first_note: notes.first_note }
  }
}

fn remove_part(edit plan: Plan, id: Int) {
  claim if (old plan).is_sound() { plan.is_sound() }

  if plan.parts.size == 1 { return }

  // One of the first two parts stays.
  prove if plan.is_sound() { plan.parts[0].id != id or plan.parts[1].id != id }
  plan.parts.retain(part => part.id != id)
  plan.singers.retain(singer => singer.part_id != id)
}

fn add_singer(edit plan: Plan, part_id: Int) {
  if not plan.parts.any(part => part.id == part_id) { return }
  id = unused_id(plan.singers.map(singer => singer.id))
  plan.singers.push(Singer { id, name: "", part_id, range: none })
}

fn update_singer(edit plan: Plan, id: Int, detail: SingerDetail) {
  position = plan.singers.find_where(it => it.id == id) else return
  edit singer = plan.singers[position]
  match detail {
    :name(name) => singer.name = name
    :range(notes) => singer = Singer { ..singer, range: notes, lone_note: none }
    :no_range(lone_note) => singer = Singer { ..singer, range: none, lone_note }
    :is_here(is_here) => singer.is_here = is_here
    :part_id(part_id) => if plan.parts.any(part => part.id == part_id) { singer.part_id = part_id }
  }
}
