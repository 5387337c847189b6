// One piece by itself: its parts, and who is there to sing them.
import json { Json }
import ./instruments { Instrument }
import ./keys { MusicKey, Shift }
import ./notes { PianoNote, note_named }
import ./organist { Organist }
import ./sections { Coverage, PianoSpan, Section, Span }

pub data NoteRange is Json { low: PianoNote, high: PianoNote } where low.pitch() <= high.pitch()

// For a range that's written out in the source.
pub fn range(low: Str, high: Str) -> NoteRange {
  NoteRange { low: note_named(low), high: note_named(high) }
}

pub fn NoteRange.span(self) -> PianoSpan { Span { low: @low.pitch(), high: @high.pitch() } }

pub fn NoteRange.holds(self, first_note: PianoNote?) -> Bool {
  @span().has(first_note?.pitch() else return true)
}

pub fn NoteRange.label(self) -> Text { "{@low.label()} to {@high.label()}" }

// A part's notes are those of the original key.
pub data Part is Json { key id: Int, name: Text, range: NoteRange, first_note: PianoNote? = none }
  where range.holds(first_note)

// One end of a range, while the other hasn't been given.
pub type LoneNote = low(PianoNote) | high(PianoNote)
LoneNote is Json

// A singer who has no range yet counts for nothing. A lone note is only kept to be shown again.
pub data Singer {
  key id: Int,
  name: Text,
  part_id: Int,
  range: NoteRange?,
  is_here: Bool = true,
  lone_note: LoneNote? = none,
} where range is none or lone_note is none

pub fn Part.title(self) -> Str {
  if @name.is_blank() { "Unnamed part" } else { @name.trim() }
}

pub fn singer_title(name: Str) -> Str {
  if name.is_blank() { "Unnamed singer" } else { name.trim() }
}

pub fn Singer.title(self) -> Str { singer_title(@name) }

// It's worked out from a Service, and is never saved.
pub data Plan {
  title: Text,
  original_key: MusicKey,
  parts: List<Part>,
  singers: List<Singer>,
  coverage: Coverage = :someone,
  instruments: List<Instrument> = [:trumpet_b_flat],
  organist: Organist = :any_key,
}

pub fn Plan.singers_of(self, part: Part) -> List<Singer> {
  @singers.filter(singer => singer.part_id == part.id)
}

pub fn Plan.singing(self, part: Part) -> List<Singer> {
  @singers.filter(singer => singer.part_id == part.id and singer.is_here)
}

pub fn Plan.section(self, part: Part) -> Section {
  claim result.written.low == part.range.low.pitch()
  claim result.written.high == part.range.high.pitch() and result.coverage == @coverage

  // Nobody is counted on who is away, who sings another part, or who has given no range.
  claim every voice in result.voices {
    any singer in @singers {
      singer.is_here and singer.part_id == part.id and singer.range?.span() == voice
    }
  }

  // Nobody who is here is overlooked.
  claim every singer in @singers {
    if singer.is_here and singer.part_id == part.id and singer.range is some(given) {
      result.voices.has(given.span())
    }
  }

  voices = @singing(part).filter_map(singer => singer.range?.span())
  Section { written: part.range.span(), voices, coverage: @coverage }
}

pub fn Plan.choir(self) -> List<Section> {
  claim result.size == @parts.size and every i, part in @parts { result[i] == @section(part) }

  @parts.map(part => @section(part))
}

spec fn is_stretched(plan: Plan, singer: Singer, shift: Shift) -> Bool {
  given = singer.range else return false
  singer.is_here and any part in plan.parts {
    is_too_low = part.range.low.pitch() + shift < given.low.pitch()
    is_too_high = part.range.high.pitch() + shift > given.high.pitch()
    part.id == singer.part_id and (is_too_low or is_too_high)
  }
}

// Those who are here, and would have to leave some of their part to others.
pub fn Plan.stretched(self, shift: Shift) -> List<Singer> {
  claim every singer in result { @singers.has(singer) }
  claim every singer in @singers { result.has(singer) == is_stretched(self, singer, shift) }

  @parts.flat_map(part => @stretched_on(part, shift))
}

pub fn Plan.stretched_on(self, part: Part, shift: Shift) -> List<Singer> {
  sung = part.range.span().moved(shift)
  @singing(part).filter(singer => singer.range is some(given) and not given.span().covers(sung))
}

// Whether the choir's key has more sharps or flats than the organist can play. The original never
// does, in any octave, since the organist has that score.
pub fn Plan.is_hard(self, shift: Shift) -> Bool {
  spec new_key = @original_key.shifted(shift)
  spec is_too_many = @organist.most is some(most) and not (-most <= new_key.signature <= most)
  claim result == (is_too_many and new_key != @original_key)

  most = @organist.most else return false
  shift % 12 != 0 and @original_key.shifted(shift).signature.abs() > most
}
