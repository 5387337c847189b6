// Every piece of the page has to show the one key, and say of it what the plain model does.
import test_tabs { BrowserTab, css }
import ./rules/choirs { made_up }
import ./rules/helpers as rule_helpers { seated, sunday }
import ./rules/model
import ./rules/organist { Organist }
import ./rules/plan { Part, Plan, Seat, range }
import ./views/helpers { open_with }

with test_tabs

fn signed(move: Int) -> Text {
  if move > 0 { "+{move}" } else { "{move}".replace("-", "−") }
}

fn name_at(plan: Plan, move: Int) -> Text {
  model.key_name(model.moved_key(plan.original_key, move))
}

fn parts_named(plan: Plan, sentences: Str) -> List<Text> {
  plan.parts.map(part => part.name).filter(name => sentences.contains(name))
}

fn expect_verdict(tab: BrowserTab, plan: Plan) {
  headline = tab.texts(css(".verdict h2"))
  hard_count = model.left_out(plan).size
  omissions = tab.texts(css(".reason")).filter(reason => reason.contains("left out"))
  expect omissions.map(it => it.cut(' ').0.to_int() else 0) == [hard_count].filter(it => it > 0)
  if model.ranking(plan).first() is some(best) {
    verb = if best == 0 { "Keep" } else { "Sing" }
    octave = [", an octave lower", "", ", an octave higher"][best / 12 + 1]
    expect headline == ["{verb} it in {name_at(plan, best)}{octave}"]
    return
  }

  if hard_count > 0 {
    expect headline == ["Only hard keys fit every part"]
    expect tab.texts(css(".reason"))[1].contains(name_at(plan, model.suggestion(plan)))
    return
  }

  expect headline == ["No key fits every part"]
  named = tab.texts(css(".reason")).map(reason => parts_named(plan, reason.cut('.').0))
  conflicts = model.conflicts(plan)
  small = conflicts.filter(names => names.size <= 2)
  if small.is_empty() {
    expect named.size == 1 and conflicts.has(named[0])
  } else {
    expect named.sorted() == small.sorted()
  }
}

fn ranking_row(plan: Plan, rank: Int, move: Int) -> List<Text> {
  concert = model.moved_key(plan.original_key, move)
  room = model.room(plan, plan.parts, move) else panic("It's comfortable.")
  tightest = plan.parts.filter(part => model.room(plan, [part], move) == room)
  stretched = model.stretched(plan, move)
  [
    "{rank} {name_at(plan, move)}",
    signed(move),
    "{room} {tightest.map(part => part.name).join(", ")}",
    match stretched.size {
      0 => "Nobody"
      1..=4 => stretched.join(", ")
      else => "{stretched[0]}, {stretched[1]}, {stretched[2]} and {stretched.size - 3} more"
    },
    model.written_key(:trumpet_b_flat, concert),
    model.capo(concert),
  ]
}

fn expect_tables(tab: BrowserTab, plan: Plan) {
  var cells = List<Text>()
  for i, move in model.ranking(plan) { cells += ranking_row(plan, i + 1, move) }
  expect tab.texts(css(".ranked tr:has(.rank) td")) == cells
  expect tab.texts(css(".shift.comfortable small")) == model.comfortable(plan).sorted().map(signed)

  moves = List.filled_by(25, i => i - 12)
  expect tab.texts(css(".shift b")) == moves.map(move => "{name_at(plan, move).cut(' ').0}")
  hard_moves = moves.filter(move => model.hardness(plan, move) is not none)
  expect tab.texts(css(".shift:has(.hard) small")) == hard_moves.map(signed)
  rooms = moves.flat_map(move => plan.parts.map(part => model.room(plan, [part], move)))
  expect tab.texts(css(".shift .room")) == rooms.map(room => room.map(it => "{it}") else "×")
}

fn expect_bars(tab: BrowserTab, plan: Plan, move: Int) {
  ends = plan.parts.flat_map(part => [part.range.low, part.range.high])
  expect tab.texts(css(".bar b")) == ends.map(end => model.moved_note(end, plan.original_key, move))

  lowest_key =
    tab.attribute(css(".keyboard > :first-child"), "data-pitch")?.to_int() else panic("No keys.")
  semitone = 100.0 / F64(tab.count(css("[data-pitch]")))
  for i, part in plan.parts {
    style = tab.attribute(css(".lane:nth-child({i + 1}) .bar"), "style") else ""
    sung = model.pitches(part, move)
    expect (percent(style, "left") / semitone - F64(sung[0] - lowest_key)).abs() < 0.01
    expect (percent(style, "width") / semitone - F64(sung.size)).abs() < 0.01
  }
}

fn percent(style: Str, property: Str) -> F64 {
  rest = style.cut_text("{property}:").1 else panic("It has no such style.")
  rest.cut('%').0.trim().to_float() else panic("That isn't a percentage.")
}

fn expect_judgment(tab: BrowserTab, plan: Plan, move: Int) {
  misfits = plan.parts.filter(part => model.missed(plan, part, move) > 0).map(part => part.name)
  badge = if misfits.is_empty() { "Comfortable" } else { "Out of range" }
  expect tab.texts(css(".showing h2, .stepper .badge")) == [name_at(plan, move), badge]
  expect tab.texts(css(".lane:has(.missed) .name")) == misfits
  expect parts_named(plan, tab.texts(css(".remark"))[0]) == misfits
  expect tab.texts(css(".verdict .warning")) == model.not_counted(plan)
  expect tab.texts(css(".cue-sheet .warning"))
    == model.hard_notice(plan, move) + model.not_counted(plan)

  warnings = tab.texts(css(".cue-sheet .alert:not(.warning)"))
  expect warnings.is_empty() == misfits.is_empty()
  expect parts_named(plan, warnings.join("")) == misfits
}

fn expect_cues(tab: BrowserTab, plan: Plan, move: Int) {
  cues = model.cues(plan, move)
  expect tab.texts(css(".cue-sheet h2")) == ["Cue sheet for {name_at(plan, move)}"]
  expect tab.texts(css(".cue:has(strong) :is(h3, strong)")).join(" ")
    == cues.join(" ").replace(":", "")

  tab.click("Copy")
  heading = tab.texts(css(".cue-sheet header p")) + ["Key: {name_at(plan, move)}"]
  expect tab.copied() == (heading + tab.texts(css(".cue-sheet .alert")) + cues).join("\n")
}

fn expect_showing(tab: BrowserTab, plan: Plan, move: Int) {
  expect tab.texts(css(".shift[aria-pressed='true'] small")) == [signed(move)]
  expect_judgment(tab, plan, move)
  expect_bars(tab, plan, move)
  expect_cues(tab, plan, move)
}

// Looks at the suggested key, and then picks another.
fn expect_page(plan: Plan, other: Int) {
  tab = open_with(plan)
  expect_showing(tab, plan, model.suggestion(plan))
  tab.click(css(".shift small", text: signed(other)))
  expect_showing(tab, plan, other)
  expect_verdict(tab, plan)
  expect_tables(tab, plan)
}

// A choir takes a second or two, so these are just the ones that choirs.tests shows to be varied.
test "the whole page agrees with the plain model on a made-up choir" {
  set_time_limit(10m)
  seed = each(0..40)
  expect_page(made_up(u32(seed)), seed % 25 - 12)
}

// Only hard keys fit the last two.
const limited_seeds: List<Int> = List.filled_by(15, i => i) + [20, 59]

fn with_a_limit(seed: Int) -> Plan {
  Plan { ..made_up(u32(seed)), organist: Organist.all[1 + seed % 5] }
}

test "the whole page agrees with the plain model on a made-up choir whose organist has a limit" {
  set_time_limit(10m)
  seed = limited_seeds[each(0..17)]
  expect_page(with_a_limit(seed), seed * 7 % 25 - 12)
}

test "the made-up choirs with a limit have every way that one can bear on the suggestion" {
  plans = limited_seeds.map(with_a_limit)
  expect plans.any(
    it => model.ranking(it).size > 0 and model.suggestion(it) != model.comfortable(it)[0]
  )
  expect plans.any(it => model.ranking(it).is_empty() and model.left_out(it).size > 0)
  expect plans.any(
    it => model.comfortable(it).is_empty() and model.hardness(it, model.suggestion(it)) is not none
  )
}

// Made-up choirs almost never have such a conflict.
test "three parts that conflict when no two do are named, and the fourth isn't" {
  var parts = List<Part>(), seats = List<Seat>()
  for id, notes in ["C4 D4", "C4 D4 E4", "D4 E4", "C4 E4"] {
    parts.push(Part { id, name: sunday.parts[id].name, range: range("C4", "C4") })
    for note in notes.split(' ') { seats.push(seated(seats.size, note, id, range(note, note))) }
  }

  plan = Plan { ..sunday, parts, seats }
  expect model.conflicts(plan) == [["Soprano", "Tenor", "Bass"]]
  expect_page(plan, 2)
}
