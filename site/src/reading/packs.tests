import test_tabs { css }
import ../pages { cards_shown, go_to, notes_shown, open_count, paste_sheets }

with test_tabs

const nuts: List<Text> = ["NUT,A-1,1200,2,,100", "NUT,D-5,601,2,,50", "NUT,G-7,1201,2,,"]

test "each shelf's cartons are of its own size, in any order of the rows" {
  (a, b, c) = each((0, 1, 2), (0, 2, 1), (1, 0, 2), (1, 2, 0), (2, 0, 1), (2, 1, 0))
  tab = paste_sheets([nuts[a], nuts[b], nuts[c]].join("\n"), "NUT,A-1,1200\nNUT,D-5,12\nNUT,G-7,12")
  notes = notes_shown(tab)
  tab.click("Find explanations")
  expect tab.is_visible("No cards are waiting")
  go_to(tab, "Recount")
  tab.click("Counted in cartons: NUT on D-5")
  expect tab.texts(css(".cartons b, .sentence b")) == ["$1,176.00", "12 × 50 = 600"]
  tab.click("Confirm")
  expect tab.texts(css("tbody :is(.shelf, b)"))
    == ["G-7", "$2,378.00", "−1,189", "D-5", "$2.00", "−1"]
  expect not tab.is_visible("Counted in cartons: NUT on G-7")
  expect notes
    == ["NUT has several pack sizes, so a line has one only if its own rows agree on it."]
}

test "an item's only pack size serves the shelves that give none" {
  tab = paste_sheets([nuts[2], nuts[0]].join("\n"), "NUT,A-1,1200\nNUT,G-7,12")
  expect notes_shown(tab) == []
  tab.click("Find explanations")
  go_to(tab, "Recount")
  tab.click("Counted in cartons: NUT on G-7")
  expect tab.texts(css(".cartons b")) == ["12 × 100 = 1,200"]
}

test "a line with no pack size, whose item has several, gets a guessed card and no button" {
  tab = open_count(
    "NUT,A-1,100,2,,100\nNUT,D-5,50,2,,50\nNUT,G-7,72,2,,",
    "NUT,A-1,100\nNUT,D-5,50\nNUT,G-7,3",
  )
  expect cards_shown(tab)
    == ["Cartons counted as singles", "Possible", "The books give no pack size"]
  expect tab.texts(css(".sentence b, .cartons b")) == ["$138.00", "3 × 24 = 72"]
  go_to(tab, "Recount")
  expect tab.texts(css(".answers")) == ["Needs a recount"]
}
