import test_tabs { css, open_tab }

test "Start over says that the singers go too, before she chooses" with test_tabs {
  tab = open_tab("/")
  tab.press_in("Start over", "enter")
  expect tab.texts(css("[role='menu'] > *"))
    == ["This clears the singers as well as the music.", "With my own choir", "With the example"]
  expect tab.is_focused("With my own choir")
  tab.press("enter")
  tab.click("Today’s singers")
  expect tab.is_checked("Tenors is here") and tab.count(css(".singer")) == 4
}
