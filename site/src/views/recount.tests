import test_tabs { BrowserTab, css }
import ../pages { downloaded_lines, edit_books, go_to, open_count, table_rows, type_recount }

with test_tabs

// Eight of the ten missing nuts are on the next shelf.
fn open_list(confirms: Bool) -> BrowserTab {
  tab = open_count(
    "NUT,A1,30,10\nMOP,B1,4,50\nPIN,C1,90,1",
    "NUT,A1,20\nNUT,A2,8\nMOP,B1,5\nPIN,C1,60\nODD,D1,7",
  )
  if confirms { tab.click("Confirm") }
  go_to(tab, "Recount")
  tab
}

fn order(tab: BrowserTab) -> List<Text> { tab.texts(css("tbody .shelf")) }

test "a card that's still waiting takes nothing off the recount list" {
  tab = open_list(false)
  expect order(tab) == ["A1", "A2", "B1", "C1", "D1"]
  expect tab.count(css(".badge", text: "Card waiting")) == 2
}

test "the recount list and its download go by the money that's still unexplained" {
  tab = open_list(true)
  expect table_rows(tab) == [
    "MOP | B1 | $50.00 | +1 | 4 | 5 |  | Needs a recount",
    "PIN | C1 | $30.00 | −30 | 90 | 60 |  | Needs a recount",
    "NUT | A1 | $20.00 | −2 | 30 −8 corrected | 20 |  | Needs a recount",
    "ODD | D1 | No cost | +7 | 0 | 7 | Not in the books | Recount it or add it to the books",
  ]
  expect downloaded_lines(tab)[1..].map(line => Text(line.cut(',').0))
    == ["MOP", "PIN", "NUT", "ODD"]
}

test "a recount that agrees settles its line, and can be taken back after a reload" {
  tab = open_list(true)
  type_recount(tab, "MOP on B1", "4")
  expect tab.is_visible("MOP on B1 is settled.")
  tab.reload()
  go_to(tab, "Recount")
  expect order(tab) == ["C1", "A1", "D1"]
  expect tab.texts(css(".settled small")) == ["Recounted, first 5 and now 4"]
  tab.click("Take back")
  expect order(tab) == ["B1", "C1", "A1", "D1"]
}

test "a recount that finds the missing units takes back the move that explained them" {
  tab = open_list(true)
  type_recount(tab, "NUT on A1", "30")
  expect tab.is_visible("That count rules out 1 correction, now taken back.")
  expect order(tab) == ["A2", "B1", "C1", "D1"]
  tab.click("Undo")
  expect order(tab) == ["B1", "C1", "A1", "D1"]
}

test "a recount that still differs moves its line, until it's cleared" {
  tab = open_list(true)
  type_recount(tab, "PIN on C1", "0")
  expect order(tab) == ["C1", "B1", "A1", "D1"]
  type_recount(tab, "PIN on C1", "")
  expect order(tab) == ["B1", "C1", "A1", "D1"]
}

test "a recount that isn't a count changes nothing" {
  tab = open_list(true)
  type_recount(tab, "PIN on C1", "89")
  for text in ["-1", "ninety", "4006381333931"] {
    type_recount(tab, "PIN on C1", text)
    expect tab.texts(css("#unexplained b")) == ["$71.00"]
  }
}

test "a recount that's worth too much to add up is refused" {
  tab = open_count("JET,A1,2,900000000", "JET,A1,1")
  type_recount(tab, "JET on A1", "9999999")
  expect tab.is_visible("That many would be worth too much to add up.")
  expect tab.texts(css("#unexplained b")) == ["$900,000,000.00"]
}

test "a recount outlasts a corrected cost" {
  tab = open_count("MOP,B1,9,50", "MOP,B1,2")
  type_recount(tab, "MOP on B1", "8")
  edit_books(tab, "MOP,B1,9,55")
  expect tab.texts(css("#unexplained b")) == ["$55.00"]
}

test "a cost at which a recount would be worth too much to add up is refused" {
  tab = open_count("JET,A1,2,1", "JET,A1,1")
  type_recount(tab, "JET on A1", "9999999")
  edit_books(tab, "JET,A1,2,900000000")
  expect tab.is_visible("At these costs, the recounts are worth too much to add up.")
  tab.click("Cancel")
  expect tab.texts(css("#unexplained b")) == ["$9,999,997.00"]
}

test "a recount that finds the shelf empty isn't overruled by a miscount of the first count" {
  tab = open_count("OR-105,A1,150,2", "0R-105,A1,140")
  tab.click("Confirm")
  type_recount(tab, "OR-105 on A1", "0")
  expect tab.texts(css("#unexplained b")) == ["$300.00"]
  expect tab.is_visible("That count rules out 1 correction, now taken back.")
  go_to(tab, "Explain")
  expect tab.is_visible("No cards are waiting")
}
