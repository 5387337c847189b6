import test_tabs { css, open_tab, wait }
import ./rules/helpers as rule_helpers { sunday }
import ./rules/keys { MusicKey }
import ./rules/notes { usual_note }
import ./rules/plan { NoteRange, Plan, range }
import ./rules/sections { Coverage }
import ./views/helpers { open_with, type_parts }

with test_tabs

test "the first visit opens on a worked example" {
  tab = open_tab("/")
  expect tab.texts(css(".verdict > *")) == [
    "Sunday’s anthem · Written in G major",
    "Sing it in E♭ major",
    "That’s down 4 semitones, and the best of 5 comfortable keys. In G major, Tenor goes 2 semitones too high.",
  ]
}

test "the example in README.md runs as it's shown there" {
  tab = open_tab("/")
  tab.click("Start over")
  tab.click("With my own choir")
  tab.type("Title", "Evening hymn")
  tab.type("Original key", "G major (1 sharp)")
  type_parts(tab, [
    ("Soprano", "E4", "E5", "B4"),
    ("Alto", "B3", "B4", "G4"),
    ("Tenor", "G3", "F#4", "D4"),
    ("Bass", "A2", "C4", "G3"),
  ])

  tab.click("Today’s singers")
  tab.type("Highest note for Tenors", "F4")
  expect tab.texts(css(".verdict :is(h2, .reason)")) == [
    "Sing it in F major",
    "That’s down 2 semitones, and the best of 4 comfortable keys. In G major, Tenor goes 1 semitone too high.",
  ]

  tab.click("Copy")
  expect tab.copied() == """
    Evening hymn, down 2 semitones from G major
    Key: F major
    Soprano starts on A4
    Alto starts on F4
    Tenor starts on C4
    Bass starts on F3
    Trumpet in B♭ reads in G major
    Guitar: Capo 1, E shapes
    """
}

test "nothing runs off the screen, even an octave up" {
  width = each(360, 768, 1100)
  tab = open_tab("/")
  tab.resize(width, 800)
  tab.click("G major, up 12 semitones")
  wait(1s)
  expect not tab.overflows_horizontally(css("html"))
  label = tab.bounding_box(css(".lane.voice-0 .above"))
  chart = tab.bounding_box(css(".chart"))

  // The chart lets 11 pixels hang over its edge.
  expect label.x + label.width <= chart.x + chart.width + 11.0
}

type Nudge = Int where -4 <= it <= 4

fn nudged(notes: NoteRange, ends: (Nudge, Nudge)) -> NoteRange {
  NoteRange {
    low: usual_note(notes.low.pitch() + ends.0),
    high: usual_note(notes.high.pitch() + ends.1),
  }
}

// A plain model, which asks each singer about each note.
fn everything_is_sung(plan: Plan, shift: Int) -> Bool {
  for part in plan.parts {
    on_part = plan.seats.filter(it => it.part_id == part.id).map(it => it.singer)
    here = on_part.filter(it => it.is_here).filter_map(it => it.range)
    for written in part.range.low.pitch()..=part.range.high.pitch() {
      able = here.count(it => it.low.pitch() <= written + shift <= it.high.pitch())
      if able == 0 or (plan.coverage == :everyone and able < here.size) { return false }
    }
  }

  true
}

test "the page calls comfortable just the keys that a plain model does" (
  original_key: MusicKey,
  coverage: Coverage,
  nudges: [(Nudge, Nudge); 9],
) {
  set_time_limit(120s)
  var plan = Plan { ..sunday, original_key, coverage }
  for i, ends in nudges {
    plan.seats[i].singer.range = plan.seats[i].singer.range.map(it => nudged(it, ends))
  }

  tab = open_with(plan)
  expected = List.filled_by(25, i => i - 12).filter(shift => everything_is_sung(plan, shift))
  for figures in [".shift.comfortable small", ".ranked tbody td:nth-child(2)"] {
    shown = tab.texts(css(figures)).filter_map(text => text.replace("−", "-").to_int())
    expect shown.sorted() == expected
  }

  expect tab.is_visible("No key fits every part") == expected.is_empty()
}

test "singers who can reach the whole piano have all 25 keys, until a part needs all of it" {
  var plan = copy sunday
  for edit seat in plan.seats { seat.singer.range = range("A0", "C8") }
  tab = open_with(plan)
  expect tab.count(css(".ranked .rank")) == 25
  tab.click("The music")
  tab.type("Lowest note for Bass", "A0")
  tab.type("Highest note for Bass", "C8")
  expect tab.texts(css(".shift.comfortable small")) == ["0"]
  tab.click("G major, down 12 semitones")
  expect tab.texts(css(".lane.voice-3 b")) == ["A-1", "C7"]
}

test "random clicks and typing never break the page" {
  set_time_limit(120s)
  open_tab("/").run_random_steps(120)
}
