// Undo and Redo, in one tab and beside another. start_over.tests and drag.tests have their own.
import json
import random
import test_tabs { BrowserTab, css, open_tab, role }
import ./rules/helpers as rule_helpers { sunday }
import ./rules/plan { Plan }
import ./rules/keys { Shift }
import ./rules/picks { Picks }
import ./views/helpers {
  move_up, open_piece, open_title, open_with, ranking, saved_plan, saved_service, showing,
  store_plan, titles, with_hymn,
}

with test_tabs

test "Undo and Redo take the fields and the answer with them" {
  tab = open_tab("/")
  tab.type("Highest note for Ben", "f4")
  expect tab.is_disabled("Undo")
  tab.type("Highest note for Ben", "A4")
  tab.click("Undo")
  expect tab.value("Highest note for Ben") == "F4" and tab.is_disabled("Undo")
  expect ranking(tab) == "E♭ E F D D♭"
  tab.click("Redo")
  expect tab.value("Highest note for Ben") == "A4" and tab.is_disabled("Redo")
}

test "Undo and Redo have their usual keys" {
  tab = open_tab("/")
  tab.click("Ben is here")
  tab.press("ctrl+z")
  expect tab.is_checked("Ben is here")
  tab.press("ctrl+shift+z")
  expect not tab.is_checked("Ben is here")
}

test "a removed part comes back with its singers" {
  tab = open_tab("/")
  tab.click("The music")
  tab.click("Remove Tenor")
  tab.click("Undo")
  tab.click("Today’s singers")
  expect tab.is_checked("Ben is here") and not tab.is_checked("Tomás is here")
  expect tab.texts(css(".roll.voice-2 header")) == ["Tenor 2 of 3 here Add"]
}

test "each field's typing is one step of Undo" {
  tab = open_tab("/")
  tab.type("Lowest note for Ben", "D3")
  tab.type("Highest note for Ben", "G4")
  tab.type("Highest note for Ben", "A4")
  tab.click("Undo")
  expect tab.value("Lowest note for Ben") == "D3" and tab.value("Highest note for Ben") == "F4"
}

test "Undo after a wrong pick takes back the pick, and leaves the roll" {
  tab = open_tab("/")
  tab.click("Idris is here")
  tab.click("A major, up 2 semitones")
  tab.click("Undo")
  expect showing(tab) == "E♭ major, suggested" and not tab.is_checked("Idris is here")
  tab.click("Redo")
  expect showing(tab) == "A major, picked"
  for _ in 0..2 { tab.click("Best key") }
  tab.click("Undo")
  expect showing(tab) == "A major, picked"
  for _ in 0..2 { tab.click("Undo") }
  expect tab.is_checked("Idris is here") and tab.is_disabled("Undo")
}

test "undoing a tick leaves the picked key alone, whichever tab picked it" {
  tab = open_tab("/")
  if each(true, false) {
    tab.click("As written")
    tab.click("Ben is here")
  } else {
    tab.click("Ben is here")
    open_tab("/").click("As written")
  }

  tab.click("Undo")
  expect tab.texts(css(".cue-sheet h2")) == ["Cue sheet for G major"]
  expect tab.is_checked("Ben is here")
}

test "Undo and Redo open the piece that they change, and opening one isn't a step" {
  set_time_limit(120s)
  tab = with_hymn()
  tab.reload()
  open_piece(tab, "Sunday’s anthem")
  expect tab.is_disabled("Undo")
  tab.click("More for Ruth")
  tab.click("Move to Tenor")
  move_up(tab, "Hymn")
  tab.click("Add a singer to Bass")
  tab.click("Ben is here")
  tab.click("New piece")

  // A tick is no one piece's, so the piece that was open stays so.
  changed = ["Sunday’s anthem", "Hymn", "Sunday’s anthem", "", "Untitled piece 3"]
  tab.click("Undo")
  expect open_title(tab) == "Sunday’s anthem"
  for (button, step) in [3, 2, 1, 0].map(i => ("Undo", i)) + [0, 1, 2, 3, 4].map(i => ("Redo", i)) {
    other = if changed[step] == "Hymn" { "Sunday’s anthem" } else { "Hymn" }
    open_piece(tab, other)
    tab.click(button)
    expect open_title(tab) == if changed[step] == "" { other } else { changed[step] }
  }

  expect titles(tab) == "Hymn, Sunday’s anthem, Untitled piece 3" and tab.is_disabled("Redo")
}

test "changes and Undo go on working while the browser has no room to save" {
  tab = open_tab("/")
  tab.click("Ben is here")
  tab.set_storage_full(true)
  for name in ["Mei", "June", "Kofi"] { tab.click("{name} is here") }
  tab.click("Undo")
  expect tab.texts(css(".roll .hint"))
    == ["1 of 2 here", "1 of 2 here", "1 of 3 here", "2 of 2 here"]
  expect tab.has_text(role(:alert), "couldn't be saved")
}

test "Undo keeps the last 1,000 steps" {
  set_time_limit(10m)
  tab = open_tab("/")
  for _ in 0..1001 { tab.click("Amara is here") }
  for _ in 0..999 { tab.click("Undo") }
  expect tab.is_enabled("Undo")
  tab.click("Undo")
  expect tab.is_disabled("Undo") and not tab.is_checked("Amara is here")
}

test "Undo spares another tab's change, even one that this tab was slow to hear of" {
  tab = open_tab("/")
  store_plan(tab, Plan { ..sunday, title: "Ave" }, is_heard: false)
  tab.click("Ben is here")
  tab.press("ctrl+z")
  tab.reload()
  expect tab.texts(css(".piece")) == ["Ave · Written in G major"]
}

test "Undo spares another tab's change that came after this tab's, and hasn't been heard of" {
  tab = open_tab("/")
  tab.click("Ben is here")
  store_plan(tab, Plan { ..sunday, title: "Ave" }, is_heard: false)
  tab.click("Undo")
  expect tab.texts(css(".piece")) == ["Ave · Written in G major"] and tab.is_disabled("Undo")
}

test "a mistake in another tab leaves this one's Undo, though it passed through a good note" {
  one = open_tab("/")
  other = open_tab("/")
  one.click("The music")
  one.click("Remove Alto")
  other.type("Highest note for Ben", "F5")
  expect one.is_disabled("Undo")
  other.press("4")
  expect one.is_enabled("Undo")
  one.click("Undo")
  expect other.value("Highest note for Ruth") == "C5"
}

test "Undo opens the piece whose pick it changes, and stops at another tab's pick" {
  tab = open_tab("/")
  tab.click("New piece")
  tab.type("Title", "Hymn")
  tab.click("F major, down 2 semitones")
  open_piece(tab, "Sunday’s anthem")
  tab.click("Undo")
  expect tab.value("Title") == "Hymn" and showing(tab) == "E♭ major, suggested"
  open_piece(tab, "Sunday’s anthem")
  tab.click("Redo")
  expect tab.value("Title") == "Hymn" and showing(tab) == "F major, picked"

  other = open_tab("/")
  open_piece(other, "Hymn")
  other.click("D major, down 5 semitones")
  expect tab.is_disabled("Undo")
  for _ in 0..4 { tab.press("ctrl+z") }
  expect tab.value("Title") == "Hymn" and showing(tab) == "D major, picked"
}

test "neither Undo nor Redo erases another tab's pick by taking away its piece" {
  tab = open_tab("/")
  (control, way) = each(
    ("New piece", "ctrl+z"),
    ("enter your own choir", "ctrl+z"),
    ("enter your own choir", "ctrl+shift+z"),
  )
  tab.click(control)
  if way == "ctrl+shift+z" { tab.click("Undo") }
  other = open_tab("/")
  if control == "New piece" { open_piece(other, "Untitled piece 2") }
  other.click("Up a semitone")
  picked = showing(other)
  tab.press_in("Transposition", way)
  expect showing(other) == picked and showing(tab) == picked
  expect tab.is_disabled("Undo") and tab.is_disabled("Redo")
}

test "what another tab picks while she's typing stays when the typing is undone" {
  tab = open_tab("/")
  other = open_tab("/")
  tab.type("Name of Amara", "Zo")
  other.click("As written")
  tab.press("e")
  tab.click("Undo")
  expect tab.value(css("#singer-1")) == "Amara" and showing(tab) == "G major, picked"
}

// A plain model of one tab's history: the plans that it has been through, and which it's at.
type Trail { plans: List<Plan>, at: Int = 0 }

test "however two tabs take turns, Undo and Redo take back all of this one's work and no other" {
  set_time_limit(120s)
  var rng = random.new(u32(each(0..6)))
  var kept = copy sunday
  var trail = Trail { plans: [kept] }
  tab = open_with(kept)

  for _ in 0..40 {
    if rng.below(4) == 0 {
      kept.title = if kept.title == "Ave" { "Gloria" } else { "Ave" }
      store_plan(tab, kept, is_heard: rng.below(2) == 0)
      continue
    }

    is_ours = kept == trail.plans[trail.at]
    if rng.below(3) == 0 {
      at = rng.below(kept.seats.size)
      tab.click("{kept.seats[at].singer.name} is here")
      earlier: List<Plan> = if is_ours { trail.plans[..trail.at + 1] } else { [kept] }
      kept.seats[at].singer.is_here = not kept.seats[at].singer.is_here
      trail = Trail { plans: earlier + [kept], at: earlier.size }
    } else {
      is_redo = rng.below(3) == 0
      tab.press(if is_redo { "ctrl+shift+z" } else { "ctrl+z" })
      wanted = if is_redo { trail.at + 1 } else { trail.at - 1 }
      if is_ours and 0 <= wanted < trail.plans.size {
        trail.at = wanted
        kept = trail.plans[wanted]
      }
    }

    expect saved_plan(tab) == kept
  }
}

// What's saved, as far as the turns below change it. There's a pick, or none, for each piece.
data Saved { is_idris_here: Bool, picks: List<Int?> }

fn saved_picks(tab: BrowserTab) -> Picks {
  json.decode<Picks>(tab.stored(:local, "pick") else return Picks {})
}

fn saved(tab: BrowserTab) -> Saved {
  service = saved_service(tab)
  Saved {
    is_idris_here: service.singers[6].is_here,
    picks: service.pieces.map(piece => saved_picks(tab).of(piece.id).map(it => Int(it))),
  }
}

// Something that she did, and the piece that it added, removed or picked a key for.
data Deed { before: Saved, after: Saved, piece: Int? }

// A plain model of Undo. It takes back her last deed alone, unless another tab has since left that
// piece with another pick. Redo is the same, with the deeds that were taken back.
fn take_back(edit now: Saved, edit deeds: List<Deed>, edit taken_back: List<Deed>) {
  deed = copy (deeds.last() else return)
  if deed.piece is some(at) {
    if now.picks.get(at) != deed.after.picks.get(at) { return }
    if at < now.picks.size { _ = now.picks.remove(at) }
    if deed.before.picks.get(at) is some(pick) { now.picks.insert(at, pick) }
  }

  now.is_idris_here = deed.before.is_idris_here
  _ = deeds.pop()
  taken_back.push(Deed { ..deed, before: deed.after, after: deed.before })
}

fn pick_somehow(tab: BrowserTab, edit rng: random.Rng) {
  match rng.below(7) {
    0 => tab.click("Best key")
    1 => tab.click("As written")
    2 => tab.click("Up a semitone")
    3 => tab.click("Down a semitone")
    4 => tab.press_in("Transposition", "left")
    5 => tab.click("Show E♭ major, ranked 1")
    else => tab.click("F major, down 2 semitones")
  }
}

// Returns the piece that the deed is about.
fn do_something(tab: BrowserTab, edit rng: random.Rng, pieces: Int) -> Int? {
  match rng.below(6) {
    0 => {
      tab.click("Today’s singers")
      tab.click("Idris is here")
      none
    }
    1 if pieces < 3 => {
      tab.click("New piece")
      pieces
    }
    2 if pieces > 1 => {
      tab.click("Remove the piece Untitled piece {pieces}")
      pieces - 1
    }
    else => {
      at = rng.below(pieces)
      if pieces > 1 { tab.click(css(".summary > :nth-child({at + 1}) .open")) }
      pick_somehow(tab, edit rng)
      at
    }
  }
}

test "whatever either tab picks, Undo and Redo take back her latest change and nothing else" {
  set_time_limit(5m)
  var rng = random.new(u32(each(0..5)))
  var done = List<Deed>(), undone = List<Deed>()
  tab = open_tab("/")
  tab.click("Idris is here")
  tab.reload()

  for _ in 0..50 {
    before = saved(tab)
    match rng.below(9) {
      0 => {
        var picks = saved_picks(tab)
        picks.set(1 + rng.below(before.picks.size), Shift(rng.below(3) + 3))
        tab.store(:local, "pick", json.encode(picks), is_heard: rng.below(2) == 0)
      }
      1..=4 => {
        var expected = copy before
        is_redo = rng.below(3) == 0
        tab.press_in("Transposition", if is_redo { "ctrl+shift+z" } else { "ctrl+z" })
        if is_redo {
          take_back(edit expected, edit undone, edit done)
        } else {
          take_back(edit expected, edit done, edit undone)
        }

        expect saved(tab) == expected
      }
      else => {
        piece = do_something(tab, edit rng, before.picks.size)
        if saved(tab) == before { continue }
        done.push(Deed { before, after: saved(tab), piece })
        undone.clear()
      }
    }
  }
}
