import ./helpers { named }
import ./model

fn written_keys(concert: Str) -> Text {
  Instrument.all.map(instrument => instrument.written_key(named(concert)).tonic().name()).join(" ")
}

test "each instrument reads in the key that its interval gives" {
  expect written_keys("E♭ major") == "F E♭ D♭ F G♭ B♭ C F"
  expect written_keys("D minor") == "E D C E F A B E"
}

test "a trumpet isn't given seven or eight sharps" {
  expect Instrument.trumpet_b_flat.written_key(named("E major")).name() == "F♯ major"
  expect Instrument.trumpet_b_flat.written_key(named("B major")).name() == "D♭ major"
  expect Instrument.trumpet_b_flat.written_key(named("F♯ major")).name() == "A♭ major"
}

test "every instrument reads in the plain model's key" (instrument: Instrument, concert: MusicKey) {
  expect instrument.written_key(concert).name() == model.written_key(instrument, concert)
}
