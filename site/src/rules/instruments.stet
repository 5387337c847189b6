// The keys that transposing instruments read in.
import ./keys { MusicKey }
import ./notes { Note, natural_at }

// `sounds` is what's heard when the player reads a C, in semitones above C. The octave makes no
// difference to a key. `steps` is how many lines and spaces higher the part is written.
pub table Instrument | title: Str        | sounds: Int | steps: Int | written: Str {
  trumpet_b_flat     | "Trumpet in B♭"   | 10          | 1          | "a major second higher"
  trumpet_c          | "Trumpet in C"    | 0           | 0          | "as it sounds"
  trumpet_d          | "Trumpet in D"    | 2           | -1         | "a major second lower"
  clarinet_b_flat    | "Clarinet in B♭"  | 10          | 1          | "a major second higher"
  clarinet_a         | "Clarinet in A"   | 9           | 2          | "a minor third higher"
  horn_f             | "Horn in F"       | 5           | 4          | "a fifth higher"
  alto_sax           | "Alto sax in E♭"  | 3           | 5          | "a major sixth higher"
  tenor_sax          | "Tenor sax in B♭" | 10          | 8          | "a major ninth higher"
}

pub fn Instrument.written_key(self, concert: MusicKey) -> MusicKey {
  // What the player reads sounds in the choir's key.
  claim result.mode == concert.mode
  claim (result.tonic().pitch() + @sounds - concert.tonic().pitch()).floor_mod(12) == 0

  concert.shifted(-@sounds)
}

// The keynote that the instrument's interval spells, if its written key has another. That may be
// one that has no key signature, such as G♯ major's.
pub fn Instrument.stands_for(self, concert: MusicKey) -> Note? {
  // The keynote that a copyist is given is on the right line, and has the written key's sound.
  spec read_as = @written_key(concert).tonic()
  spec copied = result else read_as
  claim (copied.step() - concert.tonic().step() - @steps).floor_mod(7) == 0
  claim (copied.pitch() - read_as.pitch()).floor_mod(12) == 0
  claim if result is some(keynote) { keynote.letter != read_as.letter }

  written = @written_key(concert).tonic()
  natural = natural_at(concert.tonic().step() + @steps)
  if natural.letter == written.letter { return none }
  Note { ..natural, accidental: (written.pitch() - natural.pitch() + 6).floor_mod(12) - 6 }
}
