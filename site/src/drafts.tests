import random
import test_tabs { BrowserTab, css }
import ./rules/helpers as rule_helpers { sunday }
import ./views/helpers { open_with, saved_plan }

// From the lowest up.
const good: List<Text> = ["C3", "F♯3", "D4", "G4", "D5"]

// Two of these pass through a good note as they're typed. Only a starting note may be blank.
const odd: List<Text> = ["", "Bb", "D44", "G4x"]

fn is_right(row: [Text]) -> Bool {
  low = good.find(row[0]) else return false
  high = good.find(row[1]) else return false
  low <= high and (row[2] == "" or (good.find(row[2]) is some(first) and low <= first <= high))
}

// A plain model of Tenor's row.
type Model { stood: List<Text>, typed: List<Text>, focus: Int? = none }

fn Model.in_use(self) -> List<Text> {
  if is_right(@typed) { @typed } else { @stood }
}

fn Model.move_focus(edit self, to: Int?) {
  if to != @focus { @stood = @in_use() }
  @focus = to
}

fn label(field: Int) -> Text { "{NoteField.all[field].label} note for Tenor" }

fn saved_row(tab: BrowserTab) -> List<Text> {
  tenor = saved_plan(tab).parts[2]
  [tenor.range.low.label(), tenor.range.high.label(), tenor.first_note?.label() else ""]
}

fn expect_complaint(tab: BrowserTab, model: Model) {
  said = tab.texts(css(".mistake"))
  expect said.size == if is_right(model.typed) { 0 } else { 1 }
  expect said.all(text => text.ends_with("Still using {model.stood[0]} to {model.stood[1]}."))
}

test "however a row is typed in, a mistake changes nothing and is never left unsaid"
    with test_tabs {
  set_time_limit(5m)
  var rng = random.new(u32(each(0..4)))
  row: List<Text> = ["F♯3", "G4", "D4"]
  var model = Model { stood: row, typed: row }
  tab = open_with(sunday)
  tab.click("The music")

  for _ in 0..50 {
    field = rng.below(3)
    match rng.below(6) {
      0 => {
        tab.click("Today’s singers")
        model.move_focus(none)
        expect_complaint(tab, model)
        tab.click("The music")
        expect_complaint(tab, model)
      }
      1 => {
        tab.press_in(label(field), "escape")
        model = Model { stood: model.in_use(), typed: model.in_use(), focus: field }
      }
      else => {
        choices = if rng.below(3) == 0 { odd } else { good }
        text = choices[rng.below(choices.size)]
        tab.type(label(field), text)
        model.move_focus(field)
        model.typed[field] = text
      }
    }

    expect saved_row(tab) == model.in_use()
    expect [0, 1, 2].map(i => tab.value(label(i))) == model.typed
  }
}
