import ./helpers { first_plan }
import ./ranking { suggested_shift }

test "a fresh start's rows have the usual range for each part" {
  expect fresh_service().singers.filter_map(singer => singer.range?.label())
    == ["C4 to G5", "G3 to D5", "C3 to G4", "F2 to D4"]
}

test "a fresh plan is comfortable as it stands" {
  expect fresh_service().is_sound() and suggested_shift(first_plan(fresh_service())) == 0
}

test "a part with some other name goes by its notes" {
  expect voice_of(Part { id: 1, name: "Men", range: range("G2", "D4") }).singer.label()
    == "F2 to D4"
}
