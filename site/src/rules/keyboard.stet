// Where things go along the keyboard. Every semitone is equally wide, as at the back of a piano's
// keys, so a bar keeps its length as it slides.
import ./keys { Shift, max_shift }
import ./notes { usual_note }
import ./sections { Section, Span }

// This leaves room for the number beside a bar that has gone as far as it can.
const edge = 2

// The pitches to show. They don't depend on the shift, so the keyboard holds still under the bars.
pub fn compass(choir: [Section]) -> Span {
  var low = 60, high = 60
  for section in choir {
    low = min(low, section.written.low - max_shift - edge)
    high = max(high, section.written.high + max_shift + edge)
    for voice in section.voices { (low, high) = (min(low, voice.low), max(high, voice.high)) }
  }

  Span {
    low: if is_black(low) { low - 1 } else { low },
    high: if is_black(high) { high + 1 } else { high },
  }
}

pub fn is_black(pitch: Int) -> Bool { usual_note(pitch).accidental != 0 }

// Both are percentages of the whole width.
pub data Place { left: F64, width: F64 }

fn percent(whole: Span, semitones: F64) -> F64 { 100.0 * semitones / F64(whole.size()) }

pub fn place(whole: Span, span: Span) -> Place {
  Place { left: percent(whole, F64(span.low - whole.low)), width: percent(whole, F64(span.size())) }
}

// At the front, three white keys share the five semitones from C, and four the seven from F.
pub fn key_place(whole: Span, pitch: Int) -> Place {
  if is_black(pitch) { return place(whole, Span { low: pitch, high: pitch }) }
  letter = Int(usual_note(pitch).letter)
  (start, index, width) = if letter < 3 {
    (0, letter, 5.0 / 3.0)
  } else {
    (5, letter - 3, 7.0 / 4.0)
  }

  group = pitch - pitch.floor_mod(12) + start
  Place {
    left: percent(whole, F64(group - whole.low) + F64(index) * width),
    width: percent(whole, width),
  }
}

// What to say at one end of a bar. An end that's in a gap, or beyond the far end, is `unreached`.
pub type Margin = spare(Int) | beyond(Int) | unreached

pub fn margin_below(section: Section, shift: Shift) -> Margin {
  low = section.written.low + shift
  if section.reaches(low) { return :spare(section.room_below(low)) }
  bottom = section.reach().first()?.low else return :unreached
  if low < bottom { :beyond(bottom - low) } else { :unreached }
}

pub fn margin_above(section: Section, shift: Shift) -> Margin {
  high = section.written.high + shift
  if section.reaches(high) { return :spare(section.room_above(high)) }
  top = section.reach().last()?.high else return :unreached
  if high > top { :beyond(high - top) } else { :unreached }
}
