import test_tabs { BrowserTab, css, open_tab }
import ./helpers { open_with }
import ../rules/helpers as rule_helpers { seated, sunday }
import ../rules/notes { usual_note }
import ../rules/plan { NoteRange, Part, Plan, Seat, range }

with test_tabs

test "the ranking has every comfortable key, best first" {
  tab = open_tab("/")
  expect tab.texts(css(".ranked .hint")) == [
    "By the fewest singers stretched, then the most room up to two semitones, then the smallest move",
  ]
  cells = tab.texts(css(".ranked tbody td"))
  expect List.filled_by(cells.size / 6, row => cells[6 * row..6 * row + 6].join(" | ")) == [
    "1 E♭ major | −4 | 2 Alto, Tenor | Nobody | F major | Capo 1, D shapes",
    "2 E major | −3 | 1 Tenor | Idris | F♯ major | No capo, E shapes",
    "3 F major | −2 | 0 Tenor | Idris | G major | Capo 1, E shapes",
    "4 D major | −5 | 1 Alto | Amara, Mei, Kofi | E major | No capo, D shapes",
    "5 D♭ major | −6 | 0 Alto | Amara, Mei, Kofi | E♭ major | Capo 1, C shapes",
  ]
}

test "a row of the ranking shows its key, with a word about who is stretched" {
  tab = open_tab("/")
  expect tab.texts(css(".remark")) == ["Everyone here can sing every note of their part."]
  tab.click("Show D major, ranked 4")
  expect tab.texts(css(".showing h2, .remark"))
    == ["D major", "Every part fits, though some notes are out of reach for Amara, Mei and Kofi."]
  tab.click("As written")
  expect tab.texts(css(".remark")) == ["Tenor goes 2 semitones too high."]
}

test "with no comfortable key, the ranking says what to try" {
  tab = open_tab("/")
  tab.click("Walter is here")
  tab.click("Kofi is here")
  expect tab.has_text(css(".ranked"), "There are none. Try moving a singer")
}

// Ten singers on each part. As it's written, three of each ten can't reach the top note.
fn choir_of_forty() -> Plan {
  var seats = List<Seat>()
  for part in sunday.parts {
    for i in 1..=10 {
      top = part.range.high.pitch() + (if i <= 3 { -1 } else { 2 })
      reach = NoteRange { low: usual_note(part.range.low.pitch() - 4), high: usual_note(top) }
      seats.push(seated(seats.size, "{part.name} {i}", part.id, reach))
    }
  }

  Plan { ..sunday, seats }
}

fn open_at_1280(plan: Plan) -> BrowserTab {
  tab = open_with(plan)
  tab.resize(1280, 800)
  tab
}

fn expect_every_column(tab: BrowserTab) {
  panel = tab.bounding_box(css(".ranked"))
  columns = tab.bounding_boxes(css(".ranked thead th"))
  expect columns.size == 6
  for column in columns { expect column.x + column.width <= panel.x + panel.width }
  expect not tab.overflows_horizontally(css(".ranked :has(> table)"))
  expect not tab.overflows_horizontally(css("html"))
}

fn stretched_in(tab: BrowserTab, name: Str) -> List<Text> {
  tab.texts(css("tr:has([aria-label^='Show {name},']) td:nth-child(4)"))
}

test "twelve stretched singers leave room for the trumpet and the guitar" {
  tab = open_at_1280(choir_of_forty())
  expect_every_column(tab)
  expect stretched_in(tab, "G major") == ["Soprano 1, Soprano 2, Soprano 3 and 9 more"]
}

test "the ranking's columns all show, however many parts and singers, and however long their names" {
  set_time_limit(120s)
  name = each("Jo", "Maria Magdalena van der Westhuizen", "W".repeat(80))
  (part_count, each_stretches) = each((1, 4), (4, 10), (12, 0), (12, 1))

  // All the parts are equally tight, so each is named under "Least room".
  var parts = List<Part>(), seats = List<Seat>()
  for part_id in 0..part_count {
    parts.push(Part { id: part_id, name, range: range("C4", "C5") })
    for i in 0..=each_stretches {
      reach = if i == 0 { range("A3", "E5") } else { range("E4", "G4") }
      seats.push(seated(seats.size, name, part_id, reach))
    }
  }

  expect_every_column(open_at_1280(Plan { ..sunday, parts, seats }))
}

test "five stretched singers are abridged, and the keyboard can bring up all their names" {
  tab = open_tab("/")
  tab.click("Tomás is here")
  expect stretched_in(tab, "A♭ major") == ["June, Ruth, Ben and 2 more"]
  expect tab.attribute("A♭ major, up 1 semitone", "data-tip")
    == "Every part fits, though some notes are out of reach for June, Ruth, Ben and 2 more."
  tab.press_in(css("[aria-label^='Show A♭ major,']"), "enter")
  expect tab.texts(css(".remark")) == [
    "Every part fits, though some notes are out of reach for June, Ruth, Ben, Idris and Walter.",
  ]
  tab.click("Ruth is here")
  expect stretched_in(tab, "A♭ major") == ["June, Ben, Idris, Walter"]
}
