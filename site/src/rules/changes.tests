import ./choirs { made_up }
import ./example { sunday }
import ./notes { note_named }
import ./ranking { suggested_shift }
import ./standings { standings }
import ./voices { fresh_plan, voice_of }
import ./wording { verdict }

fn after(changes: [Change]) -> Plan {
  var plan = sunday
  for change in changes { apply(edit plan, change) }
  plan
}

test "a new singer starts with no range" {
  plan = after([:add_singer(1), :add_singer(2), :add_singer(3), :add_singer(4)])
  expect plan.singers[9..].map(singer => singer.range is none) == [true; 4]
}

test "a fresh start's rows have the usual range for each part" {
  expect fresh_plan().singers.filter_map(singer => singer.range?.label())
    == ["C4 to G5", "G3 to D5", "C3 to G4", "F2 to D4"]
}

test "a part with some other name goes by its notes" {
  expect voice_of(Part { id: 1, name: "Men", range: range("G2", "D4") }).singer.label()
    == "F2 to D4"
}

test "a part takes its singers with it, and the last part stays" {
  plan = after([:remove_part(1), :remove_part(2), :remove_part(3), :remove_part(4)])
  expect plan.parts.map(part => part.name) == ["Bass"]
  expect plan.singers.map(singer => singer.name) == ["Walter", "Kofi"]
}

test "a fresh plan is comfortable as it stands" {
  expect fresh_plan().is_sound() and suggested_shift(fresh_plan().choir()) == 0
}

// These are small enough that most of them name something, though some don't.
type SmallId = Int where 0 <= it <= 11

test "no series of changes leaves a plan unsound" (steps: List<(u8, SmallId, SmallId)>) {
  var plan = copy sunday
  for (kind, id, part_id) in steps {
    apply(edit plan, match kind % 11 {
      0 => :add_part
      1 => :update_part(id, :notes(Notes { range: range("C4", "D4") }))
      2 => :remove_part(id)
      3 => :add_singer(part_id)
      4 => :update_singer(id, :part_id(part_id))
      5 => :update_singer(id, :is_here(false))
      6 => :update_singer(id, :range(range("C4", "D4")))
      7 => :update_singer(id, :name("Lev"))
      8 => :update_part(id, :name("Descant"))
      9 => :update_singer(id, :no_range(none))
      else => :remove_singer(id)
    })

    expect plan.is_sound()
  }
}

test "a singer can be added to a saved plan that has the largest id" {
  var plan = copy sunday
  plan.singers[0].id = Int.max_value()
  apply(edit plan, :add_singer(1))
  expect plan.singers.size == 10 and plan.is_sound()
}

test "a part and a singer can be added whatever ids are in use" (part_id: Int, id: Int) {
  var plan = Plan {
    ..sunday,
    parts: [Part { ..sunday.parts[0], id: part_id }],
    singers: [Singer { ..sunday.singers[0], id, part_id }],
  }

  apply(edit plan, :add_part)
  apply(edit plan, :add_singer(part_id))
  expect plan.parts.size == 2 and plan.singers.size == 2 and plan.is_sound()
}

test "nothing that's done to a new singer changes the answer, short of giving a range" (
  seed: u32,
  part_id: SmallId,
  steps: List<(u8, SmallId)>,
) {
  before = made_up(seed)
  var plan = copy before
  apply(edit plan, :add_singer(part_id))
  id = before.singers.size
  for (kind, other_part) in steps {
    apply(edit plan, :update_singer(id, match kind % 5 {
      0 => :name("Lev")
      1 => :is_here(kind % 2 == 0)
      2 => :no_range(some(:low(note_named("C3"))))
      3 => :no_range(some(:high(note_named("G4"))))
      else => :part_id(other_part)
    }))
  }

  expect verdict(plan) == verdict(before) and standings(plan) == standings(before)
}
