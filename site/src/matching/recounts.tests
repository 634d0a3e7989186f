import test_tabs { BrowserTab, css }
import ../pages { adjustment_lines, cards_shown, go_to, open_count, type_recount }

with test_tabs

fn open_pumps() -> BrowserTab {
  open_count("PUMP-100,A-1,12,250,Pump", "PUMP-1OO,A-1,10,Pump")
}

test "goods that a recount has put on two lines don't explain those that are gone" {
  tab = open_pumps()
  expect tab.texts(css(".offer .badge")) == ["Likely"]
  tab.click("Confirm")
  type_recount(tab, "PUMP-100 on A-1", "10")
  expect tab.is_visible("That count rules out 1 correction, now taken back.")
  expect cards_shown(tab) == [] and tab.is_visible("$500.00 short")

  go_to(tab, "Recount")
  expect tab.texts(css(".answers")) == ["Accept", "Recount it or add it to the books"]
  type_recount(tab, "PUMP-1OO on A-1", "0")
  tab.click("Accept PUMP-100 on A-1")
  expect tab.is_visible("The count is closed")
  expect adjustment_lines(tab) == ["PUMP-100,A-1,12,-2,10,-500.0000"]
}

test "a wrong code's card is back, as Possible, once both its lines are recounted" {
  tab = open_pumps()
  type_recount(tab, "PUMP-100 on A-1", "0")
  expect cards_shown(tab) == []
  type_recount(tab, "PUMP-1OO on A-1", "10")
  expect tab.texts(css(".answers")) == ["Accept", "Needs adding to the books"]
  expect cards_shown(tab) == [
    "Code written wrong",
    "Possible",
    "The differences only partly cancel",
    "Its lines were recounted",
  ]
  expect tab.value("How many") == "10"
}

test "a wrong code's card is only Possible if just the unknown code was recounted" {
  tab = open_pumps()
  type_recount(tab, "PUMP-1OO on A-1", "12")
  expect cards_shown(tab)
    == ["Code written wrong", "Possible", "The unknown code's line was recounted"]
}

test "cartons are only Possible on a recounted line, until the recount is cleared" {
  tab = open_count("SEAL,B-2,120,3,,12", "SEAL,B-2,10")
  expect cards_shown(tab) == ["Cartons counted as singles", "Likely"]
  type_recount(tab, "SEAL on B-2", "10")
  expect cards_shown(tab) == ["Cartons counted as singles", "Possible", "The line was recounted"]
  tab.click("Confirm")
  expect tab.is_visible("$330.00 explained")
  tab.click("Undo")
  type_recount(tab, "SEAL on B-2", "")
  expect cards_shown(tab) == ["Cartons counted as singles", "Likely"]
}

test "singles counted as cartons are only Possible on a recounted line, and say so once" {
  tab = open_count("MASK,D-4,8,2,,20", "MASK,D-4,160")
  expect cards_shown(tab) == ["Singles counted as cartons", "Likely"]
  expect tab.texts(css(".sentence b")) == ["$304.00"]
  type_recount(tab, "MASK on D-4", "160")
  expect cards_shown(tab) == ["Singles counted as cartons", "Possible", "The line was recounted"]
  expect tab.texts(css(".clues li")) == [
    "It fits the pack size in the books",
    "It accounts for the whole line",
    "The line was recounted",
  ]
}
