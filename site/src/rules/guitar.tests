import ./helpers { named }
import ./keys { Mode, all_keys }

fn short(capo: Capo) -> Text { "{capo.shapes.tonic().name()}{capo.fret}" }

fn lowest_capos(mode: Mode) -> Text {
  all_keys(mode).map(concert => short(capos(concert)[0])).join(" ")
}

test "every key has a capo position, from seven flats to seven sharps" {
  expect lowest_capos(:major) == "A2 E2 C1 G1 D1 A1 E1 C0 G0 D0 A0 E0 A2 E2 C1"
  expect lowest_capos(:minor) == "E4 D1 A1 E1 A3 E3 D0 A0 E0 A2 E2 A4 E4 D1 A1"
}

test "a key's further capo positions go as far as the seventh fret" {
  expect capos(named("E♭ major")).map(short) == ["D1", "C3", "A6"]
  expect capos(named("G major")).map(short) == ["G0", "E3", "D5", "C7"]
}

expect main_chords(named("E♭ major")) == ["E♭", "A♭", "B♭", "Cm"]
expect main_chords(named("D minor")) == ["Dm", "Gm", "A", "B♭"]

test "every fingering sounds the choir's own first chord" {
  tuning = [40, 45, 50, 55, 59, 64]
  for concert in Mode.all.flat_map(all_keys) {
    for capo in capos(concert) {
      var heard = Set<Int>()
      for string, stop in capo.fingering() {
        pitch = tuning[string] + capo.fret + (stop else continue)
        _ = heard.add((pitch - concert.tonic().pitch()) % 12)
      }

      expect heard == Set.of([0, if concert.mode == :major { 4 } else { 3 }, 7])
    }
  }
}
