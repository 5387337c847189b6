import ./choirs { made_up }
import ./example { sunday }
import ./notes { note_named }
import ./plan { Plan, Singer }
import ./ranking { suggested_shift }
import ./service { service_of }
import ./standings { standings }
import ./voices { fresh_plan, voice_of }
import ./wording { verdict }

fn after(changes: [Change]) -> Service {
  var service = service_of(sunday)
  for change in changes { apply(edit service, change) }
  service
}

test "a new singer starts with no range" {
  service = after([1, 2, 3, 4].map(part_id => Change.add_singer(1, part_id)))
  expect service.singers[9..].map(singer => singer.range is none) == [true; 4]
}

test "a fresh start's rows have the usual range for each part" {
  expect fresh_plan().singers.filter_map(singer => singer.range?.label())
    == ["C4 to G5", "G3 to D5", "C3 to G4", "F2 to D4"]
}

test "a part with some other name goes by its notes" {
  expect voice_of(Part { id: 1, name: "Men", range: range("G2", "D4") }).singer.label()
    == "F2 to D4"
}

test "a part leaves its singers on the roll, and the last part stays" {
  service = after([1, 2, 3, 4].map(id => Change.update_piece(1, :remove_part(id))))
  plan = service.plan_of(service.pieces[0])
  expect plan.parts.map(part => part.name) == ["Bass"]
  expect plan.singers.map(singer => singer.name) == ["Walter", "Kofi"]
  expect service.singers == service_of(sunday).singers
}

test "a fresh plan is comfortable as it stands" {
  expect service_of(fresh_plan()).is_sound() and suggested_shift(fresh_plan().choir()) == 0
}

// These are small enough that most of them name something, though some don't.
type SmallId = Int where 0 <= it <= 11

test "no series of changes leaves a service unsound" (steps: List<(u8, SmallId, SmallId)>) {
  var service = service_of(sunday)
  for (kind, id, part_id) in steps {
    apply(edit service, match kind % 12 {
      0 => :update_piece(1, :add_part)
      1 => :update_piece(1, :update_part(id, :notes(Notes { range: range("C4", "D4") })))
      2 => :update_piece(1, :remove_part(id))
      3 => :add_singer(1, part_id)
      4 => :update_piece(1, :seat(id, part_id))
      5 => :update_singer(id, :is_here(false))
      6 => :update_singer(id, :range(range("C4", "D4")))
      7 => :update_singer(id, :name("Lev"))
      8 => :update_piece(1, :update_part(id, :name("Descant")))
      9 => :update_singer(id, :no_range(none))
      10 => :update_piece(1, :seat(id, none))
      else => :remove_singer(id)
    })

    expect service.is_sound()
  }
}

test "a singer can be added to a saved plan that has the largest id" {
  var plan = copy sunday
  plan.singers[0].id = Int.max_value()
  var service = service_of(plan)
  apply(edit service, :add_singer(1, 1))
  expect service.singers.size == 10 and service.is_sound()
}

test "a part and a singer can be added whatever ids are in use" (part_id: Int, id: Int) {
  var service = service_of(Plan {
    ..sunday,
    parts: [Part { ..sunday.parts[0], id: part_id }],
    singers: [Singer { ..sunday.singers[0], id, part_id }],
  })

  apply(edit service, :update_piece(1, :add_part))
  apply(edit service, :add_singer(1, part_id))
  expect service.pieces[0].parts.size == 2 and service.singers.size == 2 and service.is_sound()
}

test "nothing that's done to a new singer changes the answer, short of giving a range" (
  seed: u32,
  part_id: SmallId,
  steps: List<(u8, SmallId)>,
) {
  before = made_up(seed)
  var service = service_of(before)
  apply(edit service, :add_singer(1, part_id))
  id = before.singers.size
  for (kind, other_part) in steps {
    apply(edit service, match kind % 5 {
      0 => :update_singer(id, :name("Lev"))
      1 => :update_singer(id, :is_here(kind % 2 == 0))
      2 => :update_singer(id, :no_range(some(:low(note_named("C3")))))
      3 => :update_singer(id, :no_range(some(:high(note_named("G4")))))
      else => :update_piece(1, :seat(id, other_part))
    })
  }

  plan = service.plan_of(service.pieces[0])
  expect verdict(plan) == verdict(before) and standings(plan) == standings(before)
}
