// The cue sheet as plain text, to paste into a message to the choir.
import ./entry { Row }
import ./guitar { capos }
import ./keys { Shift }
import ./plan { Plan }
import ./sections { is_comfortable }
import ./warnings { warnings }
import ./wording { provenance, remark }

pub fn cue_text(plan: Plan, piece_id: Int, shift: Shift, mistaken: [Row]) -> Text {
  cue_lines(plan, piece_id, shift, mistaken).join("\n")
}

fn cue_lines(plan: Plan, piece_id: Int, shift: Shift, mistaken: [Row]) -> List<Text> {
  claim every warning in warnings(plan, piece_id, mistaken) { result.has(warning) }

  concert = plan.original_key.shifted(shift)
  var lines: List<Text> = [provenance(plan, shift), "Key: {concert.name()}"]
  if not is_comfortable(plan.choir(), shift) {
    lines.push("This key is out of range. {remark(plan, shift)}")
  }

  lines += warnings(plan, piece_id, mistaken)
  for part in plan.parts {
    first = part.first_note else continue
    lines.push("{part.title()} starts on {plan.original_key.transpose(first, shift).label()}")
  }

  for instrument in plan.instruments {
    lines.push("{instrument.title} reads in {instrument.written_key(concert).name()}")
  }

  lines.push("Guitar: {capos(concert)[0].label()}")
  lines
}
