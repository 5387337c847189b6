import ./keys { MusicKey, key_named }
import ./sections { Coverage, Section, Span }

pub fn span(ends: (Int, Int)) -> Span { Span { low: ends.0, high: ends.1 } }

pub fn section(
  written: (Int, Int),
  voices: [(Int, Int)],
  coverage: Coverage = :someone,
) -> Section {
  Section { written: span(written), voices: voices.map(span), coverage }
}

pub fn named(name: Str) -> MusicKey { key_named(name) else panic("That isn't a key.") }
