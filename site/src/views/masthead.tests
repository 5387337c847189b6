import test_tabs { css, open_tab }

test "Start over says that every piece and the singers go, before she chooses" with test_tabs {
  tab = open_tab("/")
  tab.press_in("Start over", "enter")
  expect tab.texts(css("[role='menu'] > *"))
    == ["This clears every piece, and the singers too.", "With my own choir", "With the example"]
  expect tab.is_focused("With my own choir")
  tab.press("enter")
  tab.click("Today’s singers")
  expect tab.is_checked("Tenors is here") and tab.count(css(".singer")) == 4
}
