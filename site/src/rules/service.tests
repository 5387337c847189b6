import ./choirs { made_up }
import ./example { example_service }
import ./helpers { service_of, sunday }

test "a plan is the same after it has been made a service's one piece" (seed: u32) {
  plan = made_up(seed)
  service = service_of(plan)
  expect service.is_sound() and service.plan_of(service.pieces[0]) == plan
}

test "a singer with no seat is on the roll, and not in the piece" {
  var service = example_service
  _ = service.pieces[0].seats.swap_remove(6)
  piece = service.pieces[0]
  expect service.plan_of(piece).seats == sunday.seats.filter(it => it.singer.name != "Ben")
  expect service.seated(piece, none).map(it => it.name) == ["Ben"]
  expect service.seated(piece, 3).map(it => it.name) == ["Tomás", "Idris"]
}

test "untitled pieces are numbered once there are several, whatever their order" {
  var service = service_of(Plan { ..sunday, title: " " })
  expect service.title_of(service.pieces[0]) == ""
  service.pieces.insert(0, Piece { ..service.pieces[0], id: 2 })
  expect service.pieces.map(it => service.title_of(it)) == ["Untitled piece 2", "Untitled piece 1"]
}

test "a service is unsound with no piece, no part, a repeated id or a seat that isn't real" {
  var service = example_service
  match each(0..7) {
    0 => service.pieces.clear()
    1 => service.pieces.push(copy service.pieces[0])
    2 => service.singers.push(copy service.singers[0])
    3 => service.pieces[0].parts.push(sunday.parts[0])
    4 => service.pieces[0] = Piece { ..service.pieces[0], parts: [], seats: Map() }
    5 => service.pieces[0].seats[1] = 5
    else => service.pieces[0].seats[10] = 1
  }

  expect not service.is_sound()
}
