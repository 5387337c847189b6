// Starting over, and the copy that's kept of what it clears.
import random
import test_tabs { BrowserTab, css, open_tab, wait }
import ./views/helpers { allow, open_piece, open_title, organist, showing, summary, with_hymn }

with test_tabs

const own_choir = "With my own choir"
const the_example = "With the example"
const bring_back = "Bring back what I had"

fn first_name() -> Text { css(".voice-0 .singer:first-of-type .name") }

fn choose(tab: BrowserTab, item: Str) {
  tab.click("Start over")
  tab.click(item)
  tab.click("Today’s singers")
}

fn has_a_copy(tab: BrowserTab) -> Bool {
  tab.click("Start over")
  is_offered = tab.is_visible(bring_back)
  tab.press("escape")
  is_offered
}

fn with_zoe() -> BrowserTab {
  tab = open_tab("/")
  tab.type(first_name(), "Zoe")
  tab
}

fn has_no_room(tab: BrowserTab) -> Bool { tab.has_text(css(".toast"), "no room for a copy") }

test "Start over says that every piece and the singers go, before she chooses" {
  tab = open_tab("/")
  tab.press_in("Start over", "enter")
  expect tab.texts(css("[role='menu'] > *"))
    == ["This clears every piece, and the singers too.", "With my own choir", "With the example"]
  expect tab.is_focused("With my own choir")
  tab.press("enter")
  tab.click("Today’s singers")
  expect tab.is_checked("Tenors is here") and tab.count(css(".singer")) == 4
}

test "the example says that it is one, and offers a fresh start" {
  tab = open_tab("/")
  tab.click("enter your own choir")
  expect tab.texts(css(".verdict h2")) == ["Keep it in C major"]
  expect not tab.is_visible("enter your own choir")
}

test "starting over drops the picked key, and can be undone" {
  tab = open_tab("/")
  tab.click("Up a semitone")
  tab.click("Start over")
  tab.click("With my own choir")
  expect tab.texts(css(".piece, .showing h2")) == ["Written in C major", "C major"]
  expect tab.value("Lowest note for Bass") == "G2"
  tab.click("Undo")
  expect tab.value("Lowest note for Bass") == "B2" and tab.value("Title") == "Sunday’s anthem"
}

test "undoing a fresh start brings back the key that was picked" {
  tab = open_tab("/")
  tab.click("D major, down 5 semitones")
  tab.click("enter your own choir")
  tab.click("Undo")
  expect tab.texts(css(".cue-sheet h2")) == ["Cue sheet for D major"]
}

fn cue_heading(tab: BrowserTab) -> Text {
  "{showing(tab)}: {tab.texts(css(".cue-sheet header p"))[0]}"
}

test "either side of a fresh start comes back as it was left, whatever was picked there" {
  tab = open_tab("/")
  tab.click(each("Best key", "As written"))
  before = cue_heading(tab)
  tab.click("Start over")
  tab.click(each("With my own choir", "With the example"))
  if cue_heading(tab) == before {
    expect tab.is_disabled("Undo")
    return
  }

  (control, steps) = each(("Best key", 1), ("Up a semitone", 2))
  tab.click(control)
  after = cue_heading(tab)
  for _ in 0..steps { tab.click("Undo") }
  expect cue_heading(tab) == before
  for _ in 0..steps { tab.click("Redo") }
  expect cue_heading(tab) == after
}

test "Start over clears every piece, and Undo brings them back with their picks" {
  tab = with_hymn()
  tab.click("G major, up 2 semitones")
  before = summary(tab)
  tab.click("Start over")
  tab.click(each("With my own choir", "With the example"))
  expect summary(tab).is_empty() and tab.attribute("Best key", "aria-pressed") == "true"
  tab.click("Undo")
  expect summary(tab) == before and open_title(tab) == "Hymn"
}

test "starting over drops a mistake, even where the row's notes are the same" {
  tab = open_tab("/")
  tab.type("Highest note for Ben", "A")
  tab.press("enter")
  tab.click("Start over")
  tab.click("With the example")
  expect tab.value("Highest note for Ben") == "F4" and tab.count(css(".mistake")) == 0
}

test "a mistake after a fresh start isn't handed to the piece that Undo brings back" {
  tab = with_hymn()
  before = summary(tab)
  tab.click("Start over")
  tab.click("With the example")
  tab.type("Highest note for Alto", "A")
  tab.press("enter")
  tab.click("Undo")
  expect summary(tab) == before
  open_piece(tab, "Sunday’s anthem")
  expect tab.value("Highest note for Alto") == "C5"
}

test "bringing back drops a singer's mistake, but Undo and Redo of a fresh start leave it" {
  tab = with_zoe()
  choose(tab, the_example)
  tab.type("Highest note for Ben", "A")
  tab.press("enter")
  for (button, name) in [("Undo", "Zoe"), ("Redo", "Amara")] {
    tab.click(button)
    expect tab.value(first_name()) == name and tab.value("Highest note for Ben") == "A"
  }

  choose(tab, bring_back)
  expect tab.value("Highest note for Ben") == "F4" and tab.count(css(".mistake")) == 0
}

test "what Start over cleared comes back after a reload, with its pieces, picks and settings" {
  set_time_limit(120s)
  tab = with_zoe()
  expect not has_a_copy(tab)
  allow(tab, 3)
  tab.click("F major, down 2 semitones")
  tab.click("New piece")
  tab.type("Title", "Hymn")
  choose(tab, own_choir)
  for _ in 0..2 {
    tab.reload()
    choose(tab, bring_back)
    expect tab.value(first_name()) == "Zoe" and tab.value(organist) == "up_to_3"
    expect summary(tab) == [
      "Sunday’s anthem | F major, down 2 · picked | Comfortable",
      "Hymn | E♭ major, down 4 · suggested | Comfortable",
    ]

    tab.click("Undo")
    expect tab.value(first_name()) == "Sopranos" and tab.count(css(".singer")) == 4
    expect tab.is_disabled("Undo")
  }
}

test "other work takes the copy's place, in any tab, and an untouched start never does" {
  set_time_limit(120s)
  tab = with_zoe()
  choose(tab, the_example)
  tab.click("As written")
  choose(tab, own_choir)
  open_tab("/").type(first_name(), "Yan")
  for name in ["Zoe", "Yan"] {
    choose(tab, bring_back)
    expect tab.value(first_name()) == name
  }

  tab.click("Undo")
  expect tab.value(first_name()) == "Zoe"
  tab.reload()
  choose(tab, bring_back)
  expect tab.value(first_name()) == "Yan"
}

test "with no room for a copy, nothing is cleared, and the page says why" {
  tab = with_zoe()
  tab.click("As written")
  tab.type("Highest note for Ben", "A")
  tab.set_storage_full(true)
  choose(tab, each(own_choir, the_example))
  expect has_no_room(tab) and tab.count(css(".toast")) == 1 and not has_a_copy(tab)
  expect tab.value(first_name()) == "Zoe" and tab.value("Highest note for Ben") == "A"
  tab.reload()
  expect tab.value(first_name()) == "Zoe" and showing(tab) == "G major, picked"
}

test "damaged picks and a damaged copy are dropped without a notice, and the next copy is kept" {
  tab = with_zoe()
  choose(tab, own_choir)
  tab.type(first_name(), "Yan")
  tab.click("Up a semitone")
  for damaged in ["pick", "cleared"] { tab.store(:local, damaged, "[") }
  tab.reload()
  expect tab.value(first_name()) == "Yan" and showing(tab) == "C major, suggested"
  expect tab.count(css(".alert, .toast")) == 0 and not has_a_copy(tab)
  choose(tab, the_example)
  expect tab.value(first_name()) == "Amara"
  choose(tab, bring_back)
  expect tab.value(first_name()) == "Yan"
}

// What the page says of a command, once any earlier notice has gone.
fn said_after(tab: BrowserTab, item: Str) -> List<Text> {
  wait(1m)
  choose(tab, item)
  tab.texts(css(".toast")).map(it => it.replace(" ×", ""))
}

test "the page says that it started over or brought back, and speaks of a copy only if there is one" {
  tab = open_tab("/")
  expect said_after(tab, the_example) == ["Started over."] and tab.is_disabled("Undo")
  tab.click("New piece")
  tab.type("Title", "Hymn")
  expect said_after(tab, own_choir)
    == ["Started over. The Start over menu can bring back the last work that was cleared."]
  expect said_after(tab, bring_back) == ["Brought back what you had."]
  expect tab.texts(css(".open .title")) == ["Sunday’s anthem", "Hymn"]
  expect tab.texts(css(".open[aria-current] .title")) == ["Sunday’s anthem"] and has_a_copy(tab)
}

// A plain model. A service goes by its first singer's name, and no name is given twice.
data Held { name: Text, is_picked: Bool = false }

data Kept { held: Held, cleared: Held? = none }
type Act = rename(Text) | pick | start(Text) | bring
data Deed { act: Act, before: Kept, after: Kept }

fn Kept.after(self, act: Act) -> Kept {
  cleared = if @held.name is "Amara" | "Sopranos" { @cleared } else { some(@held) }
  match act {
    :rename(name) => Kept { ..self, held: Held { ..@held, name } }
    :pick => Kept { ..self, held: Held { ..@held, is_picked: true } }
    :start(name) => Kept { held: Held { name }, cleared }
    :bring => Kept { held: @cleared else return self, cleared }
  }
}

// A deed can be taken back while all that it's about is as it left it.
fn Kept.before(self, deed: Deed) -> Kept? {
  if @held.name != deed.after.held.name { return none }
  match deed.act {
    :rename(_) => Kept { ..self, held: Held { ..@held, name: deed.before.held.name } }
    :pick => if @held == deed.after.held { Kept { ..self, held: deed.before.held } } else { none }
    :start(_) | :bring => if self == deed.after { deed.before } else { none }
  }
}

fn any_act(edit rng: random.Rng, now: Kept, turn: Int) -> Act {
  match rng.below(7) {
    0 => :pick
    1 => :start("Amara")
    2 => :start("Sopranos")
    3 | 4 if now.cleared is not none => :bring
    else => :rename("Z{turn}")
  }
}

fn carry_out(tab: BrowserTab, act: Act) {
  match act {
    :rename(name) => {
      tab.type(first_name(), name)
      tab.press("enter")
    }
    :pick => tab.click("As written")
    :start(name) => choose(tab, if name == "Amara" { the_example } else { own_choir })
    :bring => choose(tab, bring_back)
  }
}

fn held_in(tab: BrowserTab) -> Held {
  Held { name: tab.value(first_name()), is_picked: showing(tab).ends_with("picked") }
}

test "through reloads, Undo, another tab and full storage, what was last cleared comes back" {
  set_time_limit(5m)
  var rng = random.new(u32(each(0..5)))
  var now = Kept { held: Held { name: "Amara" } }
  var done = List<Deed>(), undone = List<Deed>()
  var left = copy now.held.name
  tab = open_tab("/")
  other = open_tab("/")

  for turn in 0..30 {
    act = any_act(edit rng, now, turn)
    wanted = now.after(act)
    match rng.below(12) {
      0 => {
        tab.reload()
        (done, undone) = ([], [])
      }
      1 | 2 => {
        carry_out(other, act)
        now = wanted
      }
      3..=5 => {
        is_redo = rng.below(3) == 0
        tab.press_in("Transposition", if is_redo { "ctrl+shift+z" } else { "ctrl+z" })
        deed = (if is_redo { undone.last() } else { done.last() }) else continue
        reversed = Deed { ..deed, before: deed.after, after: deed.before }
        if now.before(deed) is some(earlier) {
          (now, left) = (earlier, earlier.held.name)
          _ = if is_redo { undone.pop() } else { done.pop() }
          if is_redo { done.push(reversed) } else { undone.push(reversed) }
        }
      }
      6 if wanted.cleared != now.cleared => {
        tab.set_storage_full(true)
        carry_out(tab, act)
        expect has_no_room(tab)
        tab.set_storage_full(false)
      }
      else => {
        carry_out(tab, act)
        if wanted == now { continue }
        if left != now.held.name { done.clear() }
        done.push(Deed { act, before: now, after: wanted })
        undone.clear()
        (now, left) = (wanted, wanted.held.name)
      }
    }

    expect held_in(tab) == now.held and held_in(other) == now.held
    expect has_a_copy(other) == (now.cleared is not none)
  }

  tab.reload()
  if now.cleared is some(cleared) {
    choose(tab, bring_back)
    expect held_in(tab) == cleared
  }
}
