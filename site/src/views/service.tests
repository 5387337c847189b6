// The whole service on the page: against a plain model, and at a large size.
import random
import test_tabs { BrowserTab, css, open_tab }
import ./helpers { allow, open_piece, open_with, summary }
import ../rules/helpers as rule_helpers { seated, sunday }
import ../rules/model
import ../rules/organist { Organist }
import ../rules/plan { Plan, Seat, range }

with test_tabs

// A piece as she'd have typed it alone, with its own copy of each singer who sings it. No two ever
// have the same serial.
data Alone { serial: Int, number: Int, plan: Plan, pick: Int? = none }

type Model { versions: List<List<Alone>>, at: Int = 0, open_serial: Int = 0 }

fn Model.pieces(self) -> List<Alone> { @versions[@at] }

fn Model.step_to(edit self, pieces: List<Alone>) {
  if pieces != @pieces() { @add_step(pieces) }
}

fn Model.add_step(edit self, pieces: List<Alone>) {
  @versions.truncate(@at + 1)
  @versions.push(pieces)
  @at += 1
}

fn Alone.move(self) -> Int { @pick else model.suggestion(@plan) }

fn Alone.key_name(self, move: Int? = none) -> Text {
  model.key_name(model.moved_key(@plan.original_key, move else @move()))
}

fn expect_row(row: Str, piece: Alone) {
  move = piece.move()
  way = if move == 0 { "as written" } else if move > 0 { "up {move}" } else { "down {-move}" }
  chosen = if piece.pick is not none { "picked" } else { "suggested" }
  cells = row.split_text(" | ").map(cell => "{cell}")
  expect cells[..2] == [piece.plan.title, "{piece.key_name()}, {way} · {chosen}"]
  var notes = List<Text>()
  if model.hardness(piece.plan, move) is some(signs) {
    notes.push("Hard for the organist: {signs}")
  }

  if not model.not_counted(piece.plan).is_empty() { notes.push("Warning") }
  expect cells[3..] == notes
  if model.all_fit(piece.plan, piece.plan.parts, move) {
    expect cells[2] == "Comfortable"
  } else if model.ranking(piece.plan).first() is some(best) {
    expect cells[2] == "Out of range. Best: {piece.key_name(move: best)}"
  } else if not model.left_out(piece.plan).is_empty() {
    expect cells[2] == "Out of range. Only hard keys fit"
  } else {
    expect cells[2].starts_with("Out of range. No key fits: ")
  }
}

fn expect_service(tab: BrowserTab, expected: Model) {
  pieces = expected.pieces()
  rows = summary(tab)
  expect rows.size == if pieces.size == 1 { 0 } else { pieces.size }
  if rows.is_empty() { return }
  tab.fire_event("Copy the service", "click")
  sheets = (tab.copied() else "").split_text("\n\n").map(sheet => "{sheet}")
  expect sheets.size == pieces.size
  for i, piece in pieces {
    expect_row(rows[i], piece)
    lines = sheets[i].lines().map(line => "{line}")
    move = piece.move()
    expect lines[1] == "Key: {piece.key_name()}"
    expect lines[if model.all_fit(piece.plan, piece.plan.parts, move) { 2 } else { 3 }..]
      == model.hard_notice(piece.plan, move)
        + model.not_counted(piece.plan)
        + model.cues(piece.plan, move)
    if piece.serial == expected.open_serial {
      tab.fire_event("Copy", "click")
      expect tab.copied() == sheets[i]
    }
  }
}

// Opens any piece, and does something there.
fn take_a_turn(tab: BrowserTab, edit expected: Model, edit rng: random.Rng, turn: Int) {
  var pieces = expected.pieces()
  at = rng.below(pieces.size)
  var piece = copy pieces[at]
  if pieces.size > 1 { open_piece(tab, piece.plan.title) }
  expected.open_serial = piece.serial
  part = copy piece.plan.parts[rng.below(piece.plan.parts.size)]
  var singer = copy sunday.seats[rng.below(9)].singer
  tab.click("Today’s singers")
  singer.is_here = tab.is_checked("{singer.name} is here")

  match rng.below(9) {
    0 | 1 => {
      tab.click("New piece")
      number = 1 + (pieces.map(it => it.number).max() else 0)
      piece.plan.title = "Untitled piece {number}"
      for edit copied in piece.plan.parts { copied.first_note = none }
      pieces.push(Alone { serial: turn, number, plan: piece.plan })
      expected.open_serial = turn
    }
    2 => {
      move = rng.below(9) - 6
      tab.click(css(".shift:nth-of-type({move + 13})"))
      pieces[at].pick = move
    }
    3 => {
      tab.click("{singer.name} is here")
      for edit other in pieces {
        for edit it in other.plan.seats {
          if it.singer.name == singer.name { it.singer.is_here = not singer.is_here }
        }
      }

      // It's a step even for someone who sings none of the pieces.
      return expected.add_step(pieces)
    }
    4 => {
      was_on = piece.plan.seats.first_where(it => it.singer.name == singer.name)?.part_id
      tab.click("More for {singer.name}")
      tab.click(if was_on == part.id { "Sit this piece out" } else { "Move to {part.name}" })
      pieces[at].plan.seats.retain(it => it.singer.name != singer.name)
      if was_on != part.id {
        pieces[at].plan.seats.push(Seat { singer, part_id: part.id })
      }

      pieces[at].plan.seats.sort_by(it => it.singer.id)
    }
    5 => {
      tab.click("Add a singer to {part.name}")
      added = seated(100 + turn, "Unnamed singer", part.id, none)
      for edit other in pieces {
        if other.plan.parts.any(it => it.name == part.name) { other.plan.seats.push(added) }
      }
    }
    6 if piece.plan.parts.size > 1 => {
      tab.click("The music")
      tab.click("Remove {part.name}")
      pieces[at].plan.parts.retain(it => it.id != part.id)
      pieces[at].plan.seats.retain(it => it.part_id != part.id)
    }
    7 if pieces.size > 1 => {
      tab.click("Remove the piece {piece.plan.title}")
      _ = pieces.remove(at)
    }
    else => return travel(tab, edit expected, edit rng)
  }

  expected.step_to(pieces)
}

fn travel(tab: BrowserTab, edit expected: Model, edit rng: random.Rng) {
  for _ in 0..=rng.below(4) {
    is_redo = rng.below(3) == 0
    tab.press(if is_redo { "ctrl+shift+z" } else { "ctrl+z" })
    expected.at =
      (expected.at + (if is_redo { 1 } else { -1 })).clamp(0, expected.versions.size - 1)
  }

  // The tests in pieces.tests say which piece this opens.
  expected.open_serial = -1
}

fn change_the_limit(tab: BrowserTab, edit expected: Model, most: Int) {
  allow(tab, if most == 0 { none } else { most })
  var pieces = expected.pieces()
  for edit piece in pieces { piece.plan.organist = Organist.all[most] }
  expected.step_to(pieces)
}

test "whatever is done, the summary and the sheets give each piece the answer it would get alone" {
  set_time_limit(10m)
  seed = each(0..9)
  var rng = random.new(u32(seed))
  var expected = Model { versions: [[Alone { serial: 0, number: 1, plan: sunday }]] }
  tab = open_tab("/")
  for turn in 1..=30 {
    // In the last three runs the organist's limit comes and goes too, which never alters a pick.
    if seed >= 6 and turn % 3 == 1 {
      change_the_limit(tab, edit expected, rng.below(6))
    } else {
      take_a_turn(tab, edit expected, edit rng, turn)
    }

    expect_service(tab, expected)
  }
}

// Forty singers, and twelve pieces that are picked in F major. Only Ben can reach the top of
// the tenors' part in that key.
fn twelve_pieces(width: Int) -> BrowserTab {
  var plan = copy sunday
  for id in 10..=40 {
    like = sunday.seats[[1, 3, 6, 7][id % 4]]
    plan.seats.push(
      seated(id, "Maria Magdalena van der Westhuizen {id}", like.part_id, like.singer.range)
    )
  }

  tab = open_with(plan)
  tab.click("F major, down 2 semitones")
  tab.resize(width, 800)
  expect tab.texts(css(".showing h2")) == ["F major"] and summary(tab).is_empty()
  for number in 2..=12 {
    tab.click("New piece")
    title = if number % 2 == 0 { "O come, all ye faithful, joyful " } else { "WWWWWWWWWW" }
    tab.paste("Title", "{number} {title.repeat(6)}")
    tab.click("Show F major, ranked 3")
  }

  tab.click("Today’s singers")
  tab
}

test "twelve pieces with long titles fit the window, and every row follows a tick" {
  set_time_limit(5m)
  tab = twelve_pieces(each(390, 1280))
  expect tab.texts(css(".open .fit")) == List.filled(12, "Comfortable")
  tab.click("Add a singer to Alto")
  tab.click("Ben is here")
  expect tab.texts(css(".open .fit")) == List.filled(12, "Out of range. Best: E♭ major")
  expect tab.texts(css(".open .badge")) == List.filled(12, "Warning")
  for box in ["html", ".service", ".summary", ".open"] {
    expect not tab.overflows_horizontally(css(box))
  }

  // This is about the width of A4, inside its margins.
  tab.click("Print the service")
  tab.resize(720, 1040)
  tab.set_printing(true)
  expect tab.count(css(".service-sheet .alert")) == 24
  expect not tab.overflows_horizontally(css("html"))
}

test "twelve pieces that are all in hard keys say so, and still fit the window" {
  set_time_limit(5m)
  tab = twelve_pieces(each(390, 1280))
  allow(tab, 2)
  for row in 1..=12 {
    tab.click(css(".summary > :nth-child({row}) .open"))
    tab.click("E major, down 3 semitones, hard for the organist")
  }

  tab.click("Add a singer to Alto")
  expect tab.texts(css(".open .hard")) == List.filled(12, "Hard for the organist: 4 sharps")
  for box in ["html", ".service", ".summary", ".open"] {
    expect not tab.overflows_horizontally(css(box))
  }

  tab.click("Print the service")
  tab.set_printing(true)
  expect tab.count(css(".service-sheet .hard")) == 12
}

test "picking a key doesn't push the controls that pick it up or down" {
  set_time_limit(5m)
  tab = open_tab("/")
  tab.resize(each(360, 700, 1100, 1280), 800)
  tab.click("New piece")
  height = tab.bounding_box(css(".service")).height
  for picked in ["Up a semitone", "As written", "A♭ major, down 11 semitones"] {
    tab.click(picked)
    expect tab.bounding_box(css(".service")).height == height
  }
}

test "picking a hard key doesn't push the controls that pick it up or down" {
  set_time_limit(5m)
  tab = open_tab("/")
  tab.resize(each(360, 700, 1100, 1280), 800)
  tab.click("New piece")
  allow(tab, 3)
  top = tab.bounding_box(css(".stepper")).y - tab.bounding_box(css(".service")).y
  for (move, is_hard) in [(-3, true), (0, false), (-1, true), (-2, false)] {
    tab.click(css(".shift:nth-of-type({move + 13})"))
    expect tab.is_visible(css(".open .hard")) == is_hard
    expect tab.bounding_box(css(".stepper")).y - tab.bounding_box(css(".service")).y == top
  }
}
