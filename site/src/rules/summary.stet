// What the summary of the service says about one piece.
import ./conflicts { conflicts }
import ./keys { MusicKey, Shift }
import ./plan { Plan }
import ./ranking { Finding, finding, suggested_shift }
import ./sections { is_comfortable }
import ./sheets { Sheet }
import ./wording { listed, name_with_octave }

// What a row says when the key to be sung is out of range.
pub data Advice { finding: Finding, sentence: Text }

pub data Summary {
  title: Text,
  new_key: MusicKey,
  shift: Shift,
  is_picked: Bool,
  is_hard: Bool,
  advice: Advice?,
  has_warning: Bool,
}

pub fn summary_of(sheet: Sheet) -> Summary {
  // It agrees with the cue sheet.
  claim result.title == sheet.plan.title and result.new_key == sheet.new_key()
  claim result.shift == sheet.shift and result.is_picked == sheet.is_picked
  claim result.has_warning == (sheet.warnings.size > 0)
  claim result.is_hard == (sheet.hard_key_notice() is not none)
  claim (result.advice is none) == is_comfortable(sheet.plan.choir(), sheet.shift)

  // She's never sent to a key that's out of range too, nor told that none fits when one does.
  claim if result.advice?.finding is some(:best_key(best, _)) {
    is_comfortable(sheet.plan.choir(), best) and best == suggested_shift(sheet.plan)
  }

  // Nor is she sent to a hard key, or told that only hard keys fit unless that's so.
  claim if result.advice?.finding is some(:best_key(best, _)) { not sheet.plan.is_hard(best) }
  claim if result.advice?.finding is some(:only_hard_keys(_)) {
    is_comfortable(sheet.plan.choir(), suggested_shift(sheet.plan)) and every shift: Shift {
      sheet.plan.is_hard(shift) or not is_comfortable(sheet.plan.choir(), shift)
    }
  }

  claim if result.advice?.finding is some(:no_key) {
    every shift: Shift { not is_comfortable(sheet.plan.choir(), shift) }
  }

  Summary {
    title: sheet.plan.title,
    new_key: sheet.new_key(),
    shift: sheet.shift,
    is_picked: sheet.is_picked,
    is_hard: sheet.plan.is_hard(sheet.shift),
    advice: if sheet.is_comfortable() { none } else { advice_for(sheet.plan) },
    has_warning: not sheet.warnings.is_empty(),
  }
}

fn advice_for(plan: Plan) -> Advice {
  found = finding(plan)
  sentence: Text = match found {
    :best_key(best, _) => "Out of range. Best: {name_with_octave(plan.original_key, best)}"
    :only_hard_keys(_) => "Out of range. Only hard keys fit"
    :no_key => "Out of range. No key fits: {listed(conflicting_parts(plan))}"
  }

  Advice { finding: found, sentence }
}

fn conflicting_parts(plan: Plan) -> List<Text> {
  groups = conflicts(plan.choir())
  var titles = List<Text>()
  for i, part in plan.parts {
    if groups.any(group => group.has(i)) { titles.push(part.title()) }
  }

  titles
}
