// Keys, and how a note is spelled when its piece moves from one to another.
import json { Json }
import ./notes { Accidental, Letter, Note, natural_at, usual_note }

pub const max_shift = 12

// How far a piece moves, in semitones. Up is positive.
pub type Shift = Int where -max_shift <= it <= max_shift

// A key signature's number of sharps, or if it's negative, of flats.
pub type Signature = Int where -7 <= it <= 7

pub type Mode = major | minor
pub data MusicKey is Json { signature: Signature, mode: Mode }

// Flats are added in the reverse of this.
const order_of_sharps: List<Letter> = [:f, :c, :g, :d, :a, :e, :b]

table place_among_sharps(letter: Letter) -> Int {
  :f => 0
  :c => 1
  :g => 2
  :d => 3
  :a => 4
  :e => 5
  :b => 6
}

// A note's place on the line of fifths, which runs … E♭ B♭ F C G D A E B F♯ C♯ …, with F at 0.
fn fifths(note: Note) -> Int {
  // A fifth is seven semitones, and four letters.
  claim (5 + 7 * result - note.pitch()).floor_mod(12) == 0
  claim (3 + 4 * result).floor_mod(7) == Int(note.letter)

  place_among_sharps(note.letter) + 7 * note.accidental
}

// Gives a pitch the name at a place on that line, unless that takes three sharps or flats.
fn spell(pitch: Int, place: Int) -> Note? {
  proved require (5 + 7 * place - pitch).floor_mod(12) == 0
  claim (result is not none) == (-14 <= place < 21)
  claim if result is some(note) { fifths(note) == place and note.pitch() == pitch }

  letter = order_of_sharps[place.floor_mod(7)]
  lowest = Note { letter, accidental: try Accidental.of(place.floor_div(7)), octave: 0 }
  Note { ..lowest, octave: (pitch - lowest.pitch()).floor_div(12) }
}

// What the key signature does to a letter.
pub fn MusicKey.accidental_on(self, letter: Letter) -> Accidental {
  place = place_among_sharps(letter)
  if place < @signature { 1 } else if 6 - place < -@signature { -1 } else { 0 }
}

// Whether the note can be written in this key with no accidental in front of it.
pub fn MusicKey.has(self, note: Note) -> Bool { note.accidental == @accidental_on(note.letter) }

pub fn MusicKey.note_at(self, step: Int) -> Note {
  natural = natural_at(step)
  Note { ..natural, accidental: @accidental_on(natural.letter) }
}

// The keynote, in octave 0. Each sharp moves it up a fifth, which is four steps.
pub fn MusicKey.tonic(self) -> Note {
  claim fifths(result) == @signature + (if @mode == :major { 1 } else { 4 })

  with_no_sharps = if @mode == :major { Letter.c } else { Letter.a }
  @note_at((Int(with_no_sharps) + 4 * @signature).floor_mod(7))
}

// How many letters a note is above the keynote.
pub spec fn degree(note: Note, in_key: MusicKey) -> Int {
  opaque

  claim result == (4 * (fifths(note) - fifths(in_key.tonic()))).floor_mod(7)

  (Int(note.letter) - Int(in_key.tonic().letter)).floor_mod(7)
}

spec fn is_in_scale(pitch: Int, of: MusicKey) -> Bool {
  opaque

  claim result == ((7 * (pitch - 5) - of.signature).floor_mod(12) < 7)

  // If the scale has the pitch, this is its letter.
  spec offset = (7 * (pitch - 5) - of.signature).floor_mod(12)
  spec place = of.signature + offset
  spec found = order_of_sharps[place.floor_mod(7)]
  prove (5 + 7 * place - pitch).floor_mod(12) == 0
  prove if offset < 7 {
    (found.semitones + of.accidental_on(found) - pitch).floor_mod(12) == 0
  }

  any letter: Letter {
    (letter.semitones + of.accidental_on(letter) - pitch).floor_mod(12) == 0
  }
}

// The key that's `shift` semitones away, by whichever of its names has fewer sharps or flats. Where
// both have six, a sharp key stays sharp. A key that's back where it started keeps its name.
pub fn MusicKey.shifted(self, shift: Shift) -> MusicKey {
  claim result.mode == @mode
  claim (7 * (result.signature - @signature) - shift).floor_mod(12) == 0
  claim (result.tonic().pitch() - @tonic().pitch() - shift).floor_mod(12) == 0
  claim if shift % 12 == 0 { result == self } else { -6 <= result.signature <= 6 }
  claim if result.signature.abs() == 6 { (result.signature > 0) == (@signature > 0) }

  if shift % 12 == 0 { return self }
  sharps = (@signature + 7 * shift).floor_mod(12)
  is_sharp = sharps < 6 or (sharps == 6 and @signature > 0)
  MusicKey { signature: if is_sharp { sharps } else { sharps - 12 }, mode: @mode }
}

// Moves a note of a piece that's in this key, and spells it for the new one.
pub fn MusicKey.transpose(self, note: Note, shift: Shift) -> Note {
  claim result.pitch() == note.pitch() + shift
  claim if shift == 0 { result == note }

  // A note of the scale keeps its place in it, as does one that's raised or lowered a semitone to a
  // pitch outside it.
  spec is_near = (note.accidental - @accidental_on(note.letter)).abs() <= 1
  claim if @has(note) or (is_near and not is_in_scale(note.pitch(), self)) {
    degree(result, @shifted(shift)) == degree(note, self)
  }

  // Any other note does too, or else takes the new key's name for it, or its everyday one.
  claim degree(result, @shifted(shift)) == degree(note, self)
    or @shifted(shift).has(result)
    or result == usual_note(result.pitch())

  // Nobody is handed an accidental where the original had none.
  claim if @has(note) { @shifted(shift).has(result) }

  // Nor where the new key has a note with that sound, however the original was spelled.
  claim if shift != 0 and is_in_scale(result.pitch(), @shifted(shift)) {
    @shifted(shift).has(result)
  }

  // On the line of fifths, a scale has the seven places from its signature on, and a note keeps its
  // offset from there. Names that are twelve places apart sound alike, so D♯ may stand for E♭.
  typed = fifths(note) - @signature
  offset = if shift != 0 and typed.floor_mod(12) < 7 { typed.floor_mod(12) } else { typed }
  pitch = note.pitch() + shift
  prove (7 * (note.pitch() - 5) - @signature).floor_mod(12) == typed.floor_mod(12)
  prove (7 * (pitch - 5) - @shifted(shift).signature).floor_mod(12) == typed.floor_mod(12)
  moved = spell(pitch, @shifted(shift).signature + offset) else return usual_note(pitch)
  prove if offset == typed {
    fifths(moved) - fifths(@shifted(shift).tonic()) == fifths(note) - fifths(@tonic())
  }

  moved
}

pub fn MusicKey.name(self) -> Text { "{@tonic().name()} {@mode.name}" }

pub fn all_keys(mode: Mode) -> List<MusicKey> {
  var found = List<MusicKey>()
  for signature in -7..=7 { found.push(MusicKey { signature, mode }) }
  found
}

pub fn key_named(name: Str) -> MusicKey? {
  Mode.all.flat_map(all_keys).first_where(candidate => candidate.name() == name)
}
