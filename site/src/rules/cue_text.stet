// The cue sheet as plain text, to paste into a message to the choir.
import ./guitar { capos }
import ./sheets { Sheet }
import ./wording { provenance, sharps_or_flats }

pub fn cue_text(sheet: Sheet) -> Text { cue_lines(sheet).join("\n") }

pub fn service_text(sheets: [Sheet]) -> Text { sheets.map(cue_text).join("\n\n") }

fn cue_lines(sheet: Sheet) -> List<Text> {
  claim every warning in sheet.warnings { result.has(warning) }

  // A hard key is never handed out without a word.
  claim if sheet.plan.is_hard(sheet.shift) {
    result.has("This key is hard for the organist, with {sharps_or_flats(sheet.new_key())}.")
  }

  plan = sheet.plan
  concert = sheet.new_key()
  var lines: List<Text> = [provenance(plan, sheet.shift), "Key: {concert.name()}"]
  if sheet.out_of_range_notice() is some(notice) { lines.push(notice) }
  if sheet.hard_key_notice() is some(notice) { lines.push(notice) }
  lines += sheet.warnings
  for part in plan.parts {
    first = part.first_note else continue
    lines.push("{part.title()} starts on {sheet.transposed(first).label()}")
  }

  for instrument in plan.instruments {
    lines.push("{instrument.title} reads in {instrument.written_key(concert).name()}")
  }

  lines.push("Guitar: {capos(concert)[0].label()}")
  lines
}
