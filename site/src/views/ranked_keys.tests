import test_tabs { css, open_tab }

with test_tabs

test "the table has every comfortable key, best first" {
  tab = open_tab("/")
  cells = tab.texts(css(".ranked tbody td"))
  expect List.filled_by(cells.size / 6, row => cells[6 * row..6 * row + 6].join(" | ")) == [
    "1 E♭ major | −4 | 2 Alto, Tenor | Nobody | F major | Capo 1, D shapes",
    "2 E major | −3 | 1 Tenor | Idris | F♯ major | No capo, E shapes",
    "3 D major | −5 | 1 Alto | Amara, Mei, Kofi | E major | No capo, D shapes",
    "4 F major | −2 | 0 Tenor | Idris | G major | Capo 1, E shapes",
    "5 D♭ major | −6 | 0 Alto | Amara, Mei, Kofi | E♭ major | Capo 1, C shapes",
  ]
}

test "a row shows its key, with a word about who is stretched" {
  tab = open_tab("/")
  expect tab.texts(css(".remark")) == ["Everyone here can sing every note of their part."]
  tab.click("Show D major, ranked 3")
  expect tab.texts(css(".showing h2, .remark"))
    == ["D major", "Every part fits, though some notes are out of reach for Amara, Mei and Kofi."]
  tab.click("As written")
  expect tab.texts(css(".remark")) == ["Tenor goes 2 semitones too high."]
}

test "with no comfortable key, the table says what to try" {
  tab = open_tab("/")
  tab.click("Walter is here")
  tab.click("Kofi is here")
  expect tab.has_text(css(".ranked"), "There are none. Try moving a singer")
}
