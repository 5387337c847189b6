import test_tabs { css, open_tab }
import ./helpers { store_plan }
import ../rules/helpers as rule_helpers { sunday }
import ../rules/keys { Mode, all_keys }
import ../rules/model
import ../rules/plan { Plan }

with test_tabs

// Each has the letters and the semitones that it goes up by.
const intervals: List<(Text, Int, Int)> = [
  ("as it sounds", 0, 0),
  ("a major second lower", -1, -2),
  ("a major second higher", 1, 2),
  ("a minor third higher", 2, 3),
  ("a fifth higher", 4, 7),
  ("a major sixth higher", 5, 9),
  ("a major ninth higher", 8, 14),
]

test "in every key, each card names the key that its interval spells" {
  set_time_limit(120s)
  tab = open_tab("/")
  tab.click("As written")
  for original_key in Mode.all.flat_map(all_keys) {
    plan = Plan { ..sunday, original_key, instruments: Instrument.all.map(it => it) }
    store_plan(tab, plan)
    read_in = tab.texts(css(".instrument strong"))
    expect read_in == plan.instruments.map(it => model.written_key(it, original_key))
    for i, said in tab.texts(css(".instrument p")) {
      interval = intervals.first_where(it => said.contains(it.0)) else panic("It gives none.")
      spelled = model.key_at_interval(original_key, interval.1, interval.2)
      opening = if spelled == read_in[i] {
        "Written {interval.0}"
      } else {
        "This stands for {spelled}"
      }

      expect said.cut(',').0 == opening
    }
  }
}
