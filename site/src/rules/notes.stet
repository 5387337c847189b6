// Notes as they're written. A *pitch* is a piano key, counted in semitones with middle C at 60, so
// F♯4 and G♭4 are two notes with one pitch.
import json { Json }

pub const lowest_piano_pitch = 21
pub const highest_piano_pitch = 108

pub table Letter | capital: Str | semitones: Int {
  c              | "C"          | 0
  d              | "D"          | 2
  e              | "E"          | 4
  f              | "F"          | 5
  g              | "G"          | 7
  a              | "A"          | 9
  b              | "B"          | 11
}

// The semitones that are added to a letter, from a double flat to a double sharp.
pub type Accidental = Int where -2 <= it <= 2

pub data Note is Json { letter: Letter, accidental: Accidental, octave: Int }

// A note that someone can enter. Transposing it may still take it off the end of the piano.
pub type PianoNote = Note
  where 0 <= it.octave <= 8 and lowest_piano_pitch <= it.pitch() <= highest_piano_pitch

pub fn Note.pitch(self) -> Int { 12 * (@octave + 1) + @letter.semitones + @accidental }

// A *step* is a line or a space of the staff, counted from C0.
pub fn Note.step(self) -> Int { 7 * @octave + Int(@letter) }

pub fn natural_at(step: Int) -> Note {
  claim result.step() == step and result.accidental == 0

  Note { letter: Letter.all[step.floor_mod(7)], accidental: 0, octave: step.floor_div(7) }
}

table usual_spelling(semitones_above_c: Int) -> (Letter, Accidental) {
  0    => (:c, 0)
  1    => (:c, 1)
  2    => (:d, 0)
  3    => (:e, -1)
  4    => (:e, 0)
  5    => (:f, 0)
  6    => (:f, 1)
  7    => (:g, 0)
  8    => (:a, -1)
  9    => (:a, 0)
  10   => (:b, -1)
  else => (:b, 0)
}

// The name that a pitch goes by when there's no key to decide it.
pub fn usual_note(pitch: Int) -> Note {
  claim result.pitch() == pitch

  (letter, accidental) = usual_spelling(pitch.floor_mod(12))
  Note { letter, accidental, octave: pitch.floor_div(12) - 1 }
}

// Few fonts have the signs for a double sharp or flat, so those are written with two.
table sign(accidental: Accidental) -> Str {
  -2 => "♭♭"
  -1 => "♭"
  0  => ""
  1  => "♯"
  2  => "♯♯"
}

// The note without its octave, as in "B♭".
pub fn Note.name(self) -> Text { "{@letter.capital}{sign(@accidental)}" }

// The note with its octave, as in "B♭3".
pub fn Note.label(self) -> Text { "{@name()}{@octave}" }

table read_accidental(text: Str) -> Accidental? {
  "bb" or "♭♭" or "𝄫"        => -2
  "b" or "♭" or "flat"       => -1
  "" or "♮"                  => 0
  "#" or "♯" or "sharp"      => 1
  "##" or "♯♯" or "x" or "𝄪" => 2
  else                       => none
}

// Reads a note such as "Bb3", "f#4" or "E flat 5".
pub fn parse_note(typed: Str) -> PianoNote? {
  text = typed.trim().lower_ascii().replace(" ", "")
  letter = try Letter.from_name(text.first_bytes(1))
  octave = Int(try (try text.bytes.last()).to_digit(10))
  signs = try (try text.strip_prefix(letter.name)).strip_suffix("{octave}")
  PianoNote.of(Note { letter, accidental: try read_accidental(signs), octave })
}

// For a note that's written out in the source.
pub fn note_named(label: Str) -> PianoNote { parse_note(label) else panic("That isn't a note.") }
