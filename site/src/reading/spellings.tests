import test_tabs { BrowserTab, css, open_tab }
import ../pages { adjustment_lines, type_tolerance }

with test_tabs

// Returns the tab, and what the paste screen had to say.
fn compared(books: Str, count: Str) -> (BrowserTab, List<Text>) {
  tab = open_tab("/")
  tab.paste("The books", books)
  tab.paste("The count", count)
  notes = tab.texts(css(".notes li"))
  tab.click("Find explanations")
  (tab, notes)
}

test "a shelf that the count spells another way is read as the books' shelf" {
  (tab, notes) = compared("NUT,A-01,50,2\nBOLT,007,9,1", "NUT,A1,30\nNUT,A-1,18\nBOLT,7,9")
  expect tab.texts(css("[role=tab]")) == ["Explain 0", "Corrections 0", "Recount 1", "All lines 2"]
  expect tab.is_visible("$4.00 short")
  type_tolerance(tab, "$4")
  tab.click("Accept NUT on A-01")
  expect tab.is_visible("The count is closed")
  expect adjustment_lines(tab) == ["NUT,A-01,50,-2,48,-4.0000"]
  expect notes == [
    "Added 1 line to an earlier one for the same item and shelf.",
    "A1 and A-1 are read as A-01, the shelf in the books.",
    "7 is read as 007, the shelf in the books.",
  ]
}

test "any other two names are different shelves, and no card says that they're the same" {
  shelf = each("A-1", "A1")
  (tab, notes) =
    compared("NUT,A-01,50,2\nTAP,A-1,4,1\nBOLT,B-11,9,1", "NUT,{shelf},50\nTAP,A-1,4\nBOLT,B-1-1,9")
  expect notes == []
  expect tab.texts(css(".offer h3")) == ["On the wrong shelf", "On the wrong shelf"]
  expect tab.texts(css(".sentence")) == [
    "50 of NUT were on {shelf} instead of A-01. That explains $200.00.",
    "9 of BOLT were on B-1-1 instead of B-11. That explains $18.00.",
  ]
  expect not tab.is_visible("They share a shelf")
}
