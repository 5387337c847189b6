import ./keys { MusicKey, key_named }
import ./plan { Plan }
import ./sections { Coverage, Section, Span }
import ./service { read_service }

pub fn span(ends: (Int, Int)) -> Span { Span { low: ends.0, high: ends.1 } }

pub fn section(
  written: (Int, Int),
  voices: [(Int, Int)],
  coverage: Coverage = :someone,
) -> Section {
  Section { written: span(written), voices: voices.map(span), coverage }
}

pub fn named(name: Str) -> MusicKey { key_named(name) else panic("That isn't a key.") }

// The first piece of some saved text, with those who sing it.
pub fn first_plan(saved: Str?) -> Plan? {
  service = try read_service(try saved)
  service.plan_of(service.pieces[0])
}
