// One piece by itself: its parts, and who is there to sing them.
import json { Json }
import ./instruments { Instrument }
import ./keys { MusicKey, Shift }
import ./notes { PianoNote, note_named }
import ./organist { Organist }
import ./sections { Coverage, PianoSpan, Section, Span }

pub data NoteRange is Json { low: PianoNote, high: PianoNote } where low.pitch() <= high.pitch()

// For a range that's written out in the source.
pub fn range(low: Str, high: Str) -> NoteRange {
  NoteRange { low: note_named(low), high: note_named(high) }
}

pub fn NoteRange.span(self) -> PianoSpan { Span { low: @low.pitch(), high: @high.pitch() } }

pub fn NoteRange.holds(self, first_note: PianoNote?) -> Bool {
  @span().has(first_note?.pitch() else return true)
}

pub fn NoteRange.label(self) -> Text { "{@low.label()} to {@high.label()}" }

// A part's notes are those of the original key.
pub data Part is Json { key id: Int, name: Text, range: NoteRange, first_note: PianoNote? = none }
  where range.holds(first_note)

// One end of a range, while the other hasn't been given.
pub type LoneNote = low(PianoNote) | high(PianoNote)
LoneNote is Json

// Someone on the roll. Without a range they count for nothing, and a lone note is only kept to be
// shown again.
pub data Singer is Json {
  key id: Int,
  name: Text,
  range: NoteRange?,
  is_here: Bool = true,
  lone_note: LoneNote? = none,
} where range is none or lone_note is none

// A singer, and the part that they sing in one piece.
pub data Seat { singer: Singer, part_id: Int }

pub fn Part.title(self) -> Str {
  if @name.is_blank() { "Unnamed part" } else { @name.trim() }
}

pub fn Singer.title(self) -> Str {
  if @name.is_blank() { "Unnamed singer" } else { @name.trim() }
}

// It's worked out from a Service, and is never saved.
pub data Plan {
  title: Text,
  original_key: MusicKey,
  parts: List<Part>,
  seats: List<Seat>,
  coverage: Coverage = :someone,
  instruments: List<Instrument> = [:trumpet_b_flat],
  organist: Organist = :any_key,
}

pub fn Plan.seats_of(self, part: Part) -> List<Seat> {
  @seats.filter(seat => seat.part_id == part.id)
}

pub fn Plan.singing(self, part: Part) -> List<Seat> {
  @seats.filter(seat => seat.part_id == part.id and seat.singer.is_here)
}

pub fn Plan.section(self, part: Part) -> Section {
  claim result.written.low == part.range.low.pitch()
  claim result.written.high == part.range.high.pitch() and result.coverage == @coverage

  // Nobody is counted on who is away, who sings another part, or who has given no range.
  claim every voice in result.voices {
    any seat in @seats {
      seat.singer.is_here and seat.part_id == part.id and seat.singer.range?.span() == voice
    }
  }

  // Nobody who is here is overlooked.
  claim every seat in @seats {
    if seat.singer.is_here and seat.part_id == part.id and seat.singer.range is some(given) {
      result.voices.has(given.span())
    }
  }

  voices = @singing(part).filter_map(seat => seat.singer.range?.span())
  Section { written: part.range.span(), voices, coverage: @coverage }
}

pub fn Plan.choir(self) -> List<Section> {
  claim result.size == @parts.size and every i, part in @parts { result[i] == @section(part) }

  @parts.map(part => @section(part))
}

spec fn is_stretched(plan: Plan, seat: Seat, shift: Shift) -> Bool {
  given = seat.singer.range else return false
  seat.singer.is_here and any part in plan.parts {
    is_too_low = part.range.low.pitch() + shift < given.low.pitch()
    is_too_high = part.range.high.pitch() + shift > given.high.pitch()
    part.id == seat.part_id and (is_too_low or is_too_high)
  }
}

// Those who are here, and would have to leave some of their part to others.
pub fn Plan.stretched(self, shift: Shift) -> List<Seat> {
  claim every seat in result { @seats.has(seat) }
  claim every seat in @seats { result.has(seat) == is_stretched(self, seat, shift) }

  @parts.flat_map(part => @stretched_on(part, shift))
}

pub fn Plan.stretched_on(self, part: Part, shift: Shift) -> List<Seat> {
  sung = part.range.span().moved(shift)
  @singing(part).filter(seat => seat.singer.range is some(given) and not given.span().covers(sung))
}

// Whether the choir's key has more sharps or flats than the organist can play. The original never
// does, in any octave, since the organist has that score.
pub fn Plan.is_hard(self, shift: Shift) -> Bool {
  spec new_key = @original_key.shifted(shift)
  spec is_too_many = @organist.most is some(most) and not (-most <= new_key.signature <= most)
  claim result == (is_too_many and new_key != @original_key)

  most = @organist.most else return false
  shift % 12 != 0 and @original_key.shifted(shift).signature.abs() > most
}
