// Where a guitarist puts the capo, so as to play open chords in any key.
import ./keys { Mode, MusicKey, Signature }

// The guitarist fingers the chords of `shapes`. At fret 0 there's no capo.
pub data Capo { fret: Int, shapes: MusicKey }

pub fn Capo.position(self) -> Text {
  if @fret == 0 { "No capo" } else { "Capo {@fret}" }
}

pub fn Capo.label(self) -> Text { "{@position()}, {main_chords(@shapes)[0]} shapes" }

// How many frets above the capo each string is stopped for the key's first chord, from the lowest
// string up. It's none for a string that isn't played.
pub fn Capo.fingering(self) -> List<Int?> {
  open_shape(main_chords(@shapes)[0]).split(' ').list().map(stop => stop.to_int())
}

table open_shape(chord: Str) -> Str {
  "C"  => "x 3 2 0 1 0"
  "G"  => "3 2 0 0 0 3"
  "D"  => "x x 0 2 3 2"
  "A"  => "x 0 2 2 2 0"
  "E"  => "0 2 2 1 0 0"
  "Am" => "x 0 2 2 1 0"
  "Em" => "0 2 2 0 0 0"
  "Dm" => "x x 0 2 3 1"
  else => panic("That chord has no open shape.")
}

// Above this, the frets are too close together for comfort.
const highest_fret = 7

// The keys with open chords are C, G, D, A and E major, and A, E and D minor.
pub fn has_open_chords(shapes: MusicKey) -> Bool {
  match shapes.mode {
    :major => 0 <= shapes.signature <= 4
    :minor => -1 <= shapes.signature <= 1
  }
}

pub spec fn sounds_in(capo: Capo, concert: MusicKey) -> Bool {
  capo.shapes.mode == concert.mode
    and (capo.shapes.tonic().pitch() + capo.fret - concert.tonic().pitch()).floor_mod(12) == 0
}

spec fn would_do(fret: Int, concert: MusicKey) -> Bool {
  any capo: Capo {
    capo.fret == fret and has_open_chords(capo.shapes) and sounds_in(capo, concert)
  }
}

// Every way to play in the choir's key with open chords, from the lowest fret up.
pub fn capos(concert: MusicKey) -> List<Capo> {
  claim every capo in result { sounds_in(capo, concert) }
  claim every capo in result { 0 <= capo.fret <= 7 and has_open_chords(capo.shapes) }

  // There's always a position, and no lower fret than the first would do.
  claim result.size > 0 and every fret in 0..result[0].fret { not would_do(fret, concert) }

  var found = List<Capo>()
  for fret in 0..=highest_fret {
    invariant every lower in 0..(found.first()?.fret else fret) { not would_do(lower, concert) }
    invariant found.size > 0
      or every lower in 0..fret { not has_open_chords(concert.shifted(-lower)) }

    shapes = concert.shifted(-fret)
    if has_open_chords(shapes) { found.push(Capo { fret, shapes }) }
  }

  prove any fret in 0..=4 { has_open_chords(concert.shifted(-fret)) }
  found
}

// The four chords that a key uses most: I, IV, V and vi, or i, iv, V and VI.
pub fn main_chords(in_key: MusicKey) -> List<Text> {
  chords = match in_key.mode {
    :major => [(0, ""), (3, ""), (4, ""), (5, "m")]
    :minor => [(0, "m"), (3, "m"), (4, ""), (5, "")]
  }

  chords.map(((steps, suffix)) => "{in_key.note_at(in_key.tonic().step() + steps).name()}{suffix}")
}
