import test_tabs { css }
import ../pages { confirm_likely, open_count, open_sample }

with test_tabs

test "an arc runs from the short shelf to the one that's over, until its card is confirmed" {
  tab = open_count("NUT,A2,10,2\nMOP,A3,1,1", "NUT,A1,8\nMOP,A3,1")
  expect tab.attribute(css(".floor path"), "d") == "M 53 28 Q 34 4 16 28"
  expect tab.texts(css(".tile.is-over")) == ["1"]
  tab.click("Confirm")
  expect tab.count(css(".floor path")) == 0
  expect tab.texts(css(".tile.is-explained")) == ["1"]
    and tab.texts(css(".tile.is-agrees")) == ["3"]
  expect tab.attribute(css(".tile.is-short"), "aria-label") == "A2: $4.00 unexplained"
}

test "picking a shelf lists only its cards, and only those are confirmed together" {
  tab = open_sample()
  tab.click("E-01: $240.00 unexplained")
  expect tab.texts(css(".sentence b")) == ["$288.00", "$192.00"]
  confirm_likely(tab, 2)
  tab.click("Show every shelf")
  expect tab.count(css(".offer")) == 12
}

test "pointing at a card lights up its shelves" {
  tab = open_sample()
  tab.hover(css(".offer:first-child h3"))
  expect tab.texts(css(".tile.lit")) == ["02", "03"]
}

test "a shelf with more money at stake has a deeper color" {
  tab = open_count("NUT,A1,26,1\nMOP,B7,1,1", "NUT,A1,1\nMOP,B7,2")
  expect tab.attribute(css(".tile.is-short i"), "style") == "opacity: 0.55;"
  expect tab.attribute(css(".tile.is-over i"), "style") == "opacity: 0.11;"
}
