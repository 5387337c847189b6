import ./choirs { made_up }
import ./example { example_service }
import ./helpers { seated, service_of, sunday }
import ./notes { note_named }
import ./plan { Plan }
import ./standings { standings }
import ./wording { verdict }

fn after(changes: [Change]) -> Service {
  var service = example_service
  for change in changes { apply(edit service, change) }
  service
}

test "a new singer starts with no range" {
  service = after([1, 2, 3, 4].map(part_id => Change.add_singer(1, part_id)))
  expect service.singers[9..].map(singer => singer.range is none) == [true; 4]
}

test "a part leaves its singers on the roll, and the last part stays" {
  service = after([1, 2, 3, 4].map(id => Change.update_piece(1, :remove_part(id))))
  plan = service.plan_of(service.pieces[0])
  expect plan.parts.map(part => part.name) == ["Bass"]
  expect plan.seats.map(seat => seat.singer.name) == ["Walter", "Kofi"]
  expect service.singers == example_service.singers
}

// These are small enough that most of them name something, though some don't.
type SmallId = Int where 0 <= it <= 11

test "no series of changes leaves a service unsound" (steps: List<(u8, SmallId, SmallId)>) {
  var service = example_service
  for (kind, id, part_id) in steps {
    piece_id = 1 + Int(kind) / 64
    apply(edit service, match kind % 15 {
      0 => :update_piece(piece_id, :add_part)
      1 => :update_piece(piece_id, :update_part(id, :notes(Notes { range: range("C4", "D4") })))
      2 => :update_piece(piece_id, :remove_part(id))
      3 => :add_singer(piece_id, part_id)
      4 => :update_piece(piece_id, :seat(id, part_id))
      5 => :update_singer(id, :is_here(false))
      6 => :update_singer(id, :range(range("C4", "D4")))
      7 => :update_singer(id, :name("Lev"))
      8 => :update_piece(piece_id, :update_part(id, :name("Descant")))
      9 => :update_singer(id, :no_range(none))
      10 => :update_piece(piece_id, :seat(id, none))
      11 => :add_piece(piece_id)
      12 => :move_piece(piece_id, if id == 0 { none } else { id })
      13 => :remove_piece(piece_id)
      else => :remove_singer(id)
    })

    expect service.is_sound()
  }
}

test "a singer can be added to a saved plan that has the largest id" {
  var plan = copy sunday
  plan.seats[0].singer.id = Int.max_value()
  var service = service_of(plan)
  apply(edit service, :add_singer(1, 1))
  expect service.singers.size == 10 and service.is_sound()
}

test "a part and a singer can be added whatever ids are in use" (part_id: Int, id: Int) {
  var service = service_of(Plan {
    ..sunday,
    parts: [Part { ..sunday.parts[0], id: part_id }],
    seats: [seated(id, "Amara", part_id, range("C4", "A5"))],
  })

  apply(edit service, :update_piece(1, :add_part))
  apply(edit service, :add_singer(1, part_id))
  expect service.pieces[0].parts.size == 2 and service.singers.size == 2 and service.is_sound()
}

test "nothing that's done to a new singer changes the answer, short of giving a range" (
  seed: u32,
  part_id: SmallId,
  steps: List<(u8, SmallId)>,
) {
  before = made_up(seed)
  var service = service_of(before)
  apply(edit service, :add_singer(1, part_id))
  id = before.seats.size
  for (kind, other_part) in steps {
    apply(edit service, match kind % 5 {
      0 => :update_singer(id, :name("Lev"))
      1 => :update_singer(id, :is_here(kind % 2 == 0))
      2 => :update_singer(id, :no_range(some(:low(note_named("C3")))))
      3 => :update_singer(id, :no_range(some(:high(note_named("G4")))))
      else => :update_piece(1, :seat(id, other_part))
    })
  }

  plan = service.plan_of(service.pieces[0])
  expect verdict(plan) == verdict(before) and standings(plan) == standings(before)
}

test "a new piece goes last, and copies all but the title and the starting notes" {
  service = after([
    :add_piece(1),
    :update_piece(1, :set_instruments([:horn_f])),
    :update_piece(1, :seat(3, 3)),
    :update_piece(1, :seat(9, none)),
    :add_piece(1),
  ])

  [anthem, _, added] = service.pieces else panic("There are three.")
  expect added.id == 3 and added.title == "" and added.original_key == anthem.original_key
  expect added.instruments == [:horn_f] and added.seats == anthem.seats
  expect added.parts == sunday.parts.map(part => Part { ..part, first_note: none })
}

fn order_after(change: Change) -> List<Int> {
  after([:add_piece(1), :add_piece(1), change]).pieces.map(piece => piece.id)
}

test "a piece is moved or removed, unless it or its place has gone" {
  expect order_after(:move_piece(3, 1)) == [3, 1, 2]
  expect order_after(:move_piece(1, 3)) == [2, 1, 3]
  expect order_after(:move_piece(1, none)) == [2, 3, 1]
  expect order_after(:remove_piece(2)) == [1, 3]
  idle: Change = each(:move_piece(1, 1), :move_piece(1, 9), :move_piece(9, 1), :remove_piece(9))
  expect order_after(idle) == [1, 2, 3]
}

expect after([:remove_piece(1)]) == example_service

// The part that a singer joins in a second piece, when added to the anthem's third part.
fn part_joined(name: Str, others: [Str]) -> Int? {
  var service = after([:add_piece(1), :update_piece(1, :update_part(3, :name(name)))])
  for i, other in others {
    apply(edit service, :update_piece(2, :update_part(i + 1, :name(other))))
  }

  apply(edit service, :add_singer(1, 3))
  expect service.pieces[0].seats.get(10) == 3
  service.pieces[1].seats.get(10)
}

test "in another piece, a new singer joins the first part of that name, or sits out" {
  expect part_joined("Tenor", []) == 3
  expect part_joined("Tenor ", ["Tenor 1", " TENOR", "Tenor"]) == 2
  expect part_joined("Ténor", ["Tenor", "TÉNOR"]) == 2
  expect part_joined("Alto", ["Alto"]) == 1
  expect part_joined("Men", []) is none
  expect part_joined(each("", " "), ["", " "]) is none
}

test "renaming a part moves nobody, and a removed singer leaves every piece" {
  renamed = after([:add_piece(1), :update_piece(2, :update_part(2, :name("Tenor")))])
  expect renamed.pieces[1].seats == renamed.pieces[0].seats
  removed = after([:add_piece(1), :remove_singer(6)])
  expect removed.pieces.all(piece => piece.seats.size == 8 and not piece.seats.has(6))
}
