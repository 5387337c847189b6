// What the summary of the service says about one piece.
import ./conflicts { conflicts }
import ./keys { MusicKey, Shift }
import ./plan { Part, Plan }
import ./ranking { left_out, ranked_shifts, suggested_shift }
import ./sections { is_comfortable }
import ./sheets { Sheet }
import ./wording { listed, name_with_octave }

// Why the key to be sung isn't comfortable.
pub type Trouble = better_key(best: Shift) | only_hard_keys | no_key(conflicting: List<Part>)

pub data Summary {
  title: Text,
  new_key: MusicKey,
  shift: Shift,
  is_picked: Bool,
  is_hard: Bool,
  trouble: Trouble?,
  has_warning: Bool,
}

pub fn summary_of(sheet: Sheet) -> Summary {
  // It agrees with the cue sheet.
  claim result.title == sheet.plan.title and result.new_key == sheet.new_key()
  claim result.shift == sheet.shift and result.is_picked == sheet.is_picked
  claim result.has_warning == (sheet.warnings.size > 0)
  claim result.is_hard == (sheet.hard_key_notice() is not none)
  claim (result.trouble is none) == is_comfortable(sheet.plan.choir(), sheet.shift)

  // She's never sent to a key that's out of range too, nor told that none fits when one does.
  claim if result.trouble is some(:better_key(best)) {
    is_comfortable(sheet.plan.choir(), best) and best == suggested_shift(sheet.plan)
  }

  // Nor is she sent to a hard key, or told that only hard keys fit unless that's so.
  claim if result.trouble is some(:better_key(best)) { not sheet.plan.is_hard(best) }
  claim if result.trouble is some(:only_hard_keys) {
    is_comfortable(sheet.plan.choir(), suggested_shift(sheet.plan)) and every shift: Shift {
      sheet.plan.is_hard(shift) or not is_comfortable(sheet.plan.choir(), shift)
    }
  }

  claim if result.trouble is some(:no_key(_)) {
    every shift: Shift { not is_comfortable(sheet.plan.choir(), shift) }
  }

  Summary {
    title: sheet.plan.title,
    new_key: sheet.new_key(),
    shift: sheet.shift,
    is_picked: sheet.is_picked,
    is_hard: sheet.plan.is_hard(sheet.shift),
    trouble: if sheet.is_comfortable() { none } else { trouble_in(sheet.plan) },
    has_warning: not sheet.warnings.is_empty(),
  }
}

fn trouble_in(plan: Plan) -> Trouble {
  if ranked_shifts(plan).first() is some(best) { return :better_key(best) }
  if not left_out(plan).is_empty() { return :only_hard_keys }
  groups = conflicts(plan.choir())
  var conflicting = List<Part>()
  for i, part in plan.parts {
    if groups.any(group => group.has(i)) { conflicting.push(part) }
  }

  :no_key(conflicting)
}

pub fn Trouble.sentence(self, original_key: MusicKey) -> Text {
  match self {
    :better_key(best) => "Out of range. Best: {name_with_octave(original_key, best)}"
    :only_hard_keys => "Out of range. Only hard keys fit"
    :no_key(parts) => "Out of range. No key fits: {listed(parts.map(part => "{part.title()}"))}"
  }
}
