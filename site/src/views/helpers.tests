import test_tabs { BrowserTab, css }

// The keynotes in the table of comfortable keys, from the top.
pub fn ranking(tab: BrowserTab) -> Text {
  tab.texts(css(".ranked .row-link")).map(text => "{text.split(' ').list()[1]}").join(" ")
}
