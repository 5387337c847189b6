// The page's findings, in sentences.
import ./conflicts { conflicts }
import ./keys { MusicKey, Shift }
import ./plan { Part, Plan }
import ./ranking { finding, left_out, suggested_shift }
import ./sections { Section, Span, all_shifts, runs }

pub fn listed(items: [Text]) -> Text {
  if items.size <= 1 { return items.join("") }
  "{items[..items.size - 1].join(", ")} and {items[items.size - 1]}"
}

// Up to four names are short enough to give in full.
pub fn abridged(names: [Text]) -> Text? {
  if names.size <= 4 { return none }
  "{names[..3].join(", ")} and {names.size - 3} more"
}

pub fn stretched_names(plan: Plan, shift: Shift) -> List<Text> {
  plan.stretched(shift).map(seat => "{seat.singer.title()}")
}

pub fn semitones(count: Int) -> Text { count.with_noun("semitone", "semitones") }

pub fn movement(shift: Int, is_brief: Bool = false) -> Text {
  if shift == 0 { return "as written" }
  distance: Text = if is_brief { "{shift.abs()}" } else { semitones(shift.abs()) }
  "{if shift > 0 { "up" } else { "down" }} {distance}"
}

pub fn signed(number: Int) -> Text {
  if number > 0 { "+{number}" } else if number < 0 { "−{-number}" } else { "0" }
}

pub fn sharps_or_flats(in_key: MusicKey) -> Text {
  if in_key.signature > 0 { return in_key.signature.with_noun("sharp", "sharps") }
  if in_key.signature < 0 { return (-in_key.signature).with_noun("flat", "flats") }
  "no sharps or flats"
}

// What the piece is, and how far it has moved.
pub fn provenance(plan: Plan, shift: Shift) -> Text {
  title = if plan.title.is_blank() { "The piece" } else { plan.title.trim() }
  origin = if shift == 0 { "" } else { " from {plan.original_key.name()}" }
  "{title}, {movement(shift)}{origin}"
}

// Why a part doesn't fit, to follow its name.
fn why_it_misses(section: Section, shift: Shift) -> Text {
  if section.voices.is_empty() { return "has nobody to sing it" }
  reach = section.reach()
  if reach.is_empty() { return "has no note that all its singers share" }
  (bottom, top) = (reach[0].low, reach[reach.size - 1].high)
  sung = section.written.moved(shift)

  var faults = List<Text>()
  if sung.high > top { faults.push("goes {semitones(sung.high - top)} too high") }
  if sung.low < bottom { faults.push("goes {semitones(bottom - sung.low)} too low") }
  if section.missed(shift).any(pitch => bottom < pitch < top) {
    faults.push("falls in a gap between its singers’ ranges")
  }

  listed(faults)
}

// A sentence for each part that doesn't fit.
fn misfits(plan: Plan, shift: Shift) -> List<Text> {
  plan.parts.filter_map(part => {
    section = plan.section(part)
    if section.fits(shift) { none } else { "{part.title()} {why_it_misses(section, shift)}." }
  })
}

// How the choir would fare in one key.
pub fn remark(plan: Plan, shift: Shift, is_brief: Bool = false) -> Text {
  faults = misfits(plan, shift)
  if not faults.is_empty() { return faults.join(" ") }
  names = stretched_names(plan, shift)
  if names.is_empty() { return "Everyone here can sing every note of their part." }
  who = if is_brief and abridged(names) is some(few) { few } else { listed(names) }
  "Every part fits, though some notes are out of reach for {who}."
}

fn run_of_shifts(run: Span) -> Text {
  if run.low == run.high { return "at {signed(run.low)}" }
  "from {signed(run.low)} to {signed(run.high)}"
}

fn where_it_fits(plan: Plan, part: Part) -> Text {
  shifts = all_shifts().filter(shift => plan.section(part).fits(shift)).map(shift => Int(shift))
  "{part.title()} fits {listed(runs(shifts).map(run_of_shifts))}."
}

fn why_it_fits_nowhere(section: Section) -> Text {
  widest =
    section.reach().map(run => run.high - run.low).max() else return why_it_misses(section, 0)
  needed = section.written.high - section.written.low
  if needed <= widest { return "would have to move by more than an octave" }
  "spans {semitones(needed)}, but its singers cover only {widest} in a row"
}

fn explain_conflict(plan: Plan, group: [Int]) -> Text {
  parts = group.map(i => plan.parts[i])
  if parts is [part] {
    return "{part.title()} {why_it_fits_nowhere(plan.section(part))}."
  }

  names = listed(parts.map(part => "{part.title()}"))
  "{names} conflict. {parts.map(part => where_it_fits(plan, part)).join(" ")}"
}

// After a move of an octave, the key's name alone wouldn't show that it had moved.
table octave_away(shift: Shift) -> Str {
  -12  => ", an octave lower"
  12   => ", an octave higher"
  else => ""
}

pub fn name_with_octave(original: MusicKey, shift: Shift) -> Text {
  "{original.shifted(shift).name()}{octave_away(shift)}"
}

fn why_move(plan: Plan, best: Shift) -> Text {
  original = plan.original_key.name()
  shares_name = plan.original_key.shifted(best) == plan.original_key
  faults = misfits(plan, 0)
  if not faults.is_empty() {
    return "{if shares_name { "As written" } else { "In {original}" }}, {faults.join(" ")}"
  }

  works = "{if shares_name { "The written octave" } else { original }} works too"
  names = stretched_names(plan, 0)
  if names.size <= plan.stretched(best).size { return "{works}, with less room." }
  "{works}, but is a stretch for {abridged(names) else listed(names)}."
}

pub data Verdict { headline: Text, reasons: List<Text> }

fn why_left_out(plan: Plan, count: Int) -> Text {
  keys = count.with_noun("comfortable key was", "comfortable keys were")
  "{keys} left out for the organist, who can play {plan.organist.label}."
}

fn only_hard_keys(plan: Plan, count: Int) -> Verdict {
  best = suggested_shift(plan)
  which = if count == 1 { "That’s" } else { "The best of them for the singers is" }
  signature = sharps_or_flats(plan.original_key.shifted(best))
  Verdict {
    headline: "Only hard keys fit every part",
    reasons: [
      why_left_out(plan, count),
      "{which} {plan.original_key.shifted(best).name()}, {movement(best)}, with {signature}.",
    ],
  }
}

fn best_key(plan: Plan, best: Shift, among: Int) -> Verdict {
  hard_count = left_out(plan).size
  name = name_with_octave(plan.original_key, best)
  var standing: Text = match among {
    1 => "the only comfortable key"
    else => "the best of {among} comfortable keys"
  }

  var omissions = List<Text>()
  if hard_count > 0 {
    standing += " that the organist can play"
    omissions.push(why_left_out(plan, hard_count))
  }

  if best == 0 {
    return Verdict { headline: "Keep it in {name}", reasons: ["It’s {standing}."] + omissions }
  }

  Verdict {
    headline: "Sing it in {name}",
    reasons: ["That’s {movement(best)}, and {standing}. {why_move(plan, best)}"] + omissions,
  }
}

pub fn verdict(plan: Plan) -> Verdict {
  match finding(plan) {
    :best_key(best, among) => best_key(plan, best, among)
    :only_hard_keys(count) => only_hard_keys(plan, count)
    :no_key => Verdict {
      headline: "No key fits every part",
      reasons: conflicts(plan.choir()).map(group => explain_conflict(plan, group)),
    }
  }
}
