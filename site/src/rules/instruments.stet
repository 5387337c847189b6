// The keys that transposing instruments read in.
import ./keys { MusicKey }

// `sounds` is what's heard when the player reads a C, in semitones above C. The octave makes no
// difference to a key.
pub table Instrument | title: Str        | sounds: Int | written: Str {
  trumpet_b_flat     | "Trumpet in B♭"   | 10          | "a major second higher"
  trumpet_c          | "Trumpet in C"    | 0           | "as it sounds"
  trumpet_d          | "Trumpet in D"    | 2           | "a major second lower"
  clarinet_b_flat    | "Clarinet in B♭"  | 10          | "a major second higher"
  clarinet_a         | "Clarinet in A"   | 9           | "a minor third higher"
  horn_f             | "Horn in F"       | 5           | "a fifth higher"
  alto_sax           | "Alto sax in E♭"  | 3           | "a major sixth higher"
  tenor_sax          | "Tenor sax in B♭" | 10          | "a major ninth higher"
}

pub fn Instrument.written_key(self, concert: MusicKey) -> MusicKey {
  // What the player reads sounds in the choir's key.
  claim result.mode == concert.mode
  claim (result.tonic().pitch() + @sounds - concert.tonic().pitch()).floor_mod(12) == 0

  concert.shifted(-@sounds)
}
