// Whether a part fits the people who are singing it, and with how much room.
import ./keys { Shift, max_shift }
import ./notes { highest_piano_pitch, lowest_piano_pitch }

// Every pitch from `low` to `high`.
pub data Span { low: Int, high: Int } where low <= high
pub type PianoSpan = Span where lowest_piano_pitch <= it.low and it.high <= highest_piano_pitch

pub fn Span.has(self, pitch: Int) -> Bool { @low <= pitch <= @high }

pub fn Span.covers(self, other: Span) -> Bool { @has(other.low) and @has(other.high) }

pub fn Span.size(self) -> Int { @high - @low + 1 }

pub fn Span.moved(self, shift: Shift) -> Span {
  claim result.low == @low + shift and result.high == @high + shift

  Span { low: @low + shift, high: @high + shift }
}

// Who in a section has to reach a note for it to count as in range.
pub type Coverage = someone | everyone

// One part as it's written, and the range of each person who is singing it today.
pub data Section { written: PianoSpan, voices: List<Span>, coverage: Coverage }

pub fn Section.reaches(self, pitch: Int) -> Bool {
  spec by_some = any voice in @voices { voice.low <= pitch <= voice.high }
  spec by_all = every voice in @voices { voice.low <= pitch <= voice.high }
  claim result == (by_some and (@coverage == :someone or by_all))

  match @coverage {
    :someone => @voices.any(voice => voice.has(pitch))
    :everyone => not @voices.is_empty() and @voices.all(voice => voice.has(pitch))
  }
}

// All that the section can sing, from the lowest span up.
pub fn Section.reach(self) -> List<Span> {
  var reached = List<Int>()
  for pitch in lowest_piano_pitch..=highest_piano_pitch {
    if @reaches(pitch) { reached.push(pitch) }
  }

  runs(reached)
}

// A part's two ends aren't enough to look at, since there can be a gap between two singers' ranges.
pub fn Section.fits(self, shift: Shift) -> Bool {
  claim result
    == every pitch in (@written.low + shift)..=(@written.high + shift) { @reaches(pitch) }

  for pitch in (@written.low + shift)..=(@written.high + shift) {
    if not @reaches(pitch) { return false }
  }

  true
}

// The pitches that the part would have and the section can't reach, from the lowest up.
pub fn Section.missed(self, shift: Shift) -> List<Int> {
  claim every pitch: Int {
    result.has(pitch)
      == (@written.low + shift <= pitch <= @written.high + shift and not @reaches(pitch))
  }

  claim every i in 1..result.size { result[i - 1] < result[i] }
  claim result.is_empty() == @fits(shift)

  var missed = List<Int>()
  for pitch in (@written.low + shift)..=(@written.high + shift) {
    if not @reaches(pitch) { missed.push(pitch) }
  }

  missed
}

// How many more semitones the section could sing above a pitch.
pub fn Section.room_above(self, pitch: Int) -> Int {
  claim result >= 0 and not @reaches(pitch + result + 1)
  claim every higher in (pitch + 1)..=(pitch + result) { @reaches(higher) }

  var room = 0
  while @reaches(pitch + room + 1) { room += 1 }
  room
}

// How many more semitones the section could sing below a pitch.
pub fn Section.room_below(self, pitch: Int) -> Int {
  claim result >= 0 and not @reaches(pitch - result - 1)
  claim every lower in (pitch - result)..pitch { @reaches(lower) }

  var room = 0
  while @reaches(pitch - room - 1) { room += 1 }
  room
}

// The semitones to spare at the part's tighter end. If the part doesn't fit, this is negative, and
// counts the pitches that are out of reach.
pub fn Section.room(self, shift: Shift) -> Int {
  claim (result >= 0) == @fits(shift)
  claim if result < 0 { -result == @missed(shift).size }

  // The part could go that much further at both ends, and at one of them no further.
  spec low = @written.low + shift - result
  spec high = @written.high + shift + result
  claim if result >= 0 {
    every pitch in low..=high { @reaches(pitch) }
  }

  claim if result >= 0 { not @reaches(low - 1) or not @reaches(high + 1) }

  if not @fits(shift) { return -@missed(shift).size }
  min(@room_below(@written.low + shift), @room_above(@written.high + shift))
}

pub fn is_comfortable(sections: [Section], shift: Shift) -> Bool {
  claim result == every section in sections { section.fits(shift) }

  // A comfortable key never has a note that nobody can sing.
  claim if result {
    every section in sections {
      every pitch in (section.written.low + shift)..=(section.written.high + shift) {
        any voice in section.voices { voice.low <= pitch <= voice.high }
      }
    }
  }

  // Where everyone has to reach every note, nobody is taken out of their range.
  claim if result {
    every section in sections {
      section.coverage == :someone or every voice in section.voices {
        voice.low <= section.written.low + shift and section.written.high + shift <= voice.high
      }
    }
  }

  sections.all(section => section.fits(shift))
}

pub fn all_shifts() -> List<Shift> {
  claim result.size == 25 and every i in 0..25 { result[i] == i - 12 }
  claim every shift: Shift { result.has(shift) }

  List.filled_by(2 * max_shift + 1, i => Shift(i - max_shift))
}

// Joins rising numbers into spans, so that 1, 2, 3, 7 become 1 to 3 and 7 to 7.
pub fn runs(rising: [Int]) -> List<Span> {
  var found = List<Span>()
  for number in rising {
    var low = number
    if found.last()?.high == number - 1 and found.pop() is some(run) { low = run.low }
    found.push(Span { low, high: number })
  }

  found
}
