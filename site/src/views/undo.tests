// Picks as steps for Undo.
import json
import random
import test_tabs { BrowserTab, css, open_tab }
import ./helpers { open_piece, saved_service, showing }
import ../rules/keys { Shift }
import ../rules/picks { Picks }

with test_tabs

test "Undo after a wrong pick takes back the pick, and leaves the roll" {
  tab = open_tab("/")
  tab.click("Idris is here")
  tab.click("A major, up 2 semitones")
  tab.click("Undo")
  expect showing(tab) == "E♭ major, suggested" and not tab.is_checked("Idris is here")
  tab.click("Redo")
  expect showing(tab) == "A major, picked"
  for _ in 0..2 { tab.click("Best key") }
  tab.click("Undo")
  expect showing(tab) == "A major, picked"
  for _ in 0..2 { tab.click("Undo") }
  expect tab.is_checked("Idris is here") and tab.is_disabled("Undo")
}

test "Undo opens the piece whose pick it changes, and stops at another tab's pick" {
  tab = open_tab("/")
  tab.click("New piece")
  tab.type("Title", "Hymn")
  tab.click("F major, down 2 semitones")
  open_piece(tab, "Sunday’s anthem")
  tab.click("Undo")
  expect tab.value("Title") == "Hymn" and showing(tab) == "E♭ major, suggested"
  open_piece(tab, "Sunday’s anthem")
  tab.click("Redo")
  expect tab.value("Title") == "Hymn" and showing(tab) == "F major, picked"

  other = open_tab("/")
  open_piece(other, "Hymn")
  other.click("D major, down 5 semitones")
  expect tab.is_disabled("Undo")
  for _ in 0..4 { tab.press("ctrl+z") }
  expect tab.value("Title") == "Hymn" and showing(tab) == "D major, picked"
}

test "nor does Undo or Redo erase another tab's pick by taking away its piece" {
  tab = open_tab("/")
  (control, way) = each(
    ("New piece", "ctrl+z"),
    ("enter your own choir", "ctrl+z"),
    ("enter your own choir", "ctrl+shift+z"),
  )
  tab.click(control)
  if way == "ctrl+shift+z" { tab.click("Undo") }
  other = open_tab("/")
  if control == "New piece" { open_piece(other, "Untitled piece 2") }
  other.click("Up a semitone")
  picked = showing(other)
  tab.press_in("Transposition", way)
  expect showing(other) == picked and showing(tab) == picked
  expect tab.is_disabled("Undo") and tab.is_disabled("Redo")
}

test "what another tab picks while she's typing stays when the typing is undone" {
  tab = open_tab("/")
  other = open_tab("/")
  tab.type("Name of Amara", "Zo")
  other.click("As written")
  tab.press("e")
  tab.click("Undo")
  expect tab.value(css("#singer-1")) == "Amara" and showing(tab) == "G major, picked"
}

test "Undo keeps the last 1,000 steps" {
  set_time_limit(10m)
  tab = open_tab("/")
  for _ in 0..1001 { tab.click("Amara is here") }
  for _ in 0..999 { tab.click("Undo") }
  expect tab.is_enabled("Undo")
  tab.click("Undo")
  expect tab.is_disabled("Undo") and not tab.is_checked("Amara is here")
}

// What's saved, as far as the turns below change it. There's a pick, or none, for each piece.
data Saved { is_idris_here: Bool, picks: List<Int?> }

fn saved_picks(tab: BrowserTab) -> Picks {
  json.decode<Picks>(tab.stored(:local, "pick") else return Picks {})
}

fn saved(tab: BrowserTab) -> Saved {
  service = saved_service(tab)
  Saved {
    is_idris_here: service.singers[6].is_here,
    picks: service.pieces.map(piece => saved_picks(tab).of(piece.id).map(it => Int(it))),
  }
}

// Something that she did, and the piece that it added, removed or picked a key for.
data Deed { before: Saved, after: Saved, piece: Int? }

// A plain model of Undo. It takes back her last deed alone, unless another tab has since left that
// piece with another pick. Redo is the same, with the deeds that were taken back.
fn take_back(edit now: Saved, edit deeds: List<Deed>, edit taken_back: List<Deed>) {
  deed = copy (deeds.last() else return)
  if deed.piece is some(at) {
    if now.picks.get(at) != deed.after.picks.get(at) { return }
    if at < now.picks.size { _ = now.picks.remove(at) }
    if deed.before.picks.get(at) is some(pick) { now.picks.insert(at, pick) }
  }

  now.is_idris_here = deed.before.is_idris_here
  _ = deeds.pop()
  taken_back.push(Deed { ..deed, before: deed.after, after: deed.before })
}

fn pick_somehow(tab: BrowserTab, edit rng: random.Rng) {
  match rng.below(7) {
    0 => tab.click("Best key")
    1 => tab.click("As written")
    2 => tab.click("Up a semitone")
    3 => tab.click("Down a semitone")
    4 => tab.press_in("Transposition", "left")
    5 => tab.click("Show E♭ major, ranked 1")
    else => tab.click("F major, down 2 semitones")
  }
}

// Returns the piece that the deed is about.
fn do_something(tab: BrowserTab, edit rng: random.Rng, pieces: Int) -> Int? {
  match rng.below(6) {
    0 => {
      tab.click("Today’s singers")
      tab.click("Idris is here")
      none
    }
    1 if pieces < 3 => {
      tab.click("New piece")
      pieces
    }
    2 if pieces > 1 => {
      tab.click("Remove the piece Untitled piece {pieces}")
      pieces - 1
    }
    else => {
      at = rng.below(pieces)
      if pieces > 1 { tab.click(css(".summary > :nth-child({at + 1}) .open")) }
      pick_somehow(tab, edit rng)
      at
    }
  }
}

test "whatever either tab picks, Undo and Redo take back her latest change and nothing else" {
  set_time_limit(5m)
  var rng = random.new(u32(each(0..5)))
  var done = List<Deed>(), undone = List<Deed>()
  tab = open_tab("/")
  tab.click("Idris is here")
  tab.reload()

  for _ in 0..50 {
    before = saved(tab)
    match rng.below(9) {
      0 => {
        var picks = saved_picks(tab)
        picks.set(1 + rng.below(before.picks.size), Shift(rng.below(3) + 3))
        tab.store(:local, "pick", json.encode(picks), is_heard: rng.below(2) == 0)
      }
      1..=4 => {
        var expected = copy before
        is_redo = rng.below(3) == 0
        tab.press_in("Transposition", if is_redo { "ctrl+shift+z" } else { "ctrl+z" })
        if is_redo {
          take_back(edit expected, edit undone, edit done)
        } else {
          take_back(edit expected, edit done, edit undone)
        }

        expect saved(tab) == expected
      }
      else => {
        piece = do_something(tab, edit rng, before.picks.size)
        if saved(tab) == before { continue }
        done.push(Deed { before, after: saved(tab), piece })
        undone.clear()
      }
    }
  }
}
