import test_tabs { css }
import ./pages {
  accept_lines, adjustment_lines, download, downloaded_lines, edit_books, go_to, open_count,
  pair_by_hand, type_recount, type_tolerance,
}

with test_tabs

test "the adjustments have headings and plain rows, and no byte-order mark" {
  tab = open_count("PUMP,A-1,10,50", "PUMP,A-1,7")
  type_recount(tab, "PUMP on A-1", "7")
  tab.click("Accept PUMP on A-1")
  tab.reload()
  go_to(tab, "Corrections")
  expect download(tab, button: "Download adjustments")
    == "Item code,Shelf,Books,Change,New quantity,Change in book value\r\nPUMP,A-1,10,-3,7,-150.0000\r\n"

  // Reading a download as text could hide the mark.
  expect plain_csv([]).starts_with("Item code,")
}

test "the adjustments net a line's move and write-off, and can be had while it's open" {
  tab = open_count("BOLT,A-1,20,1", "BOLT,A-1,11\nBOLT,A-2,7")
  tab.click("Confirm")
  expect adjustment_lines(tab) == ["BOLT,A-1,20,-7,13,-7.0000", "BOLT,A-2,0,7,7,7.0000"]
  expect tab.texts(css(".adjustments p")) == [
    "1 line is still open. The adjustments file is for the stock system, and isn't for a"
      + " spreadsheet. It has all the changes so far, so load only one.",
  ]

  type_tolerance(tab, "10")
  accept_lines(tab, "1 line", "$2.00", "$0.00")
  edit_books(tab, "BOLT,A-1,20,1\nCABLE,B-1,12.5,2")
  expect adjustment_lines(tab) == ["BOLT,A-1,20,-9,11,-9.0000", "BOLT,A-2,0,7,7,7.0000"]
  expect tab.texts(css(".adjustments b"))
    == ["0 lines are still open. 1 pasted line couldn't be read."]
}

test "a mix-up and a write-off are apart in the summary, and together in the adjustments" {
  tab = open_count("P100,A-1,10,5\nP101,A-1,5,3", "P100,A-1,4\nP101,A-1,9")
  pair_by_hand(tab, "P100", "P101")
  tab.click("Confirm")
  type_recount(tab, "P100 on A-1", "4")
  tab.click("Accept P100 on A-1")
  expect tab.is_visible("$32.00 explained") and tab.texts(css("#mix-ups b")) == ["Loss of $8.00"]
  expect tab.texts(css(".result b")) == ["$10.00", "$0.00", "Loss of $18.00"]
  expect adjustment_lines(tab) == ["P100,A-1,10,-6,4,-30.0000", "P101,A-1,5,4,9,12.0000"]
}

test "the adjustments have no miscounts, and none of the other downloads' apostrophes" {
  tab = open_count(
    "00123,E-10,10,4,,\nNUT,C-1,120,0.10,,12\n1E5,E-2,3,2,,",
    "123,E-10,9\nNUT,C-1,10\n1E5,E-2,4",
  )
  for _card in 0..2 { tab.click(css(".offer:first-child .primary")) }
  go_to(tab, "Corrections")
  expect tab.is_disabled("Download adjustments")

  type_tolerance(tab, "10")
  accept_lines(tab, "2 lines", "$4.00", "$2.00")
  expect tab.is_visible("The count is closed")
  expect tab.texts(css(".result b")) == ["$4.00", "$2.00", "Loss of $2.00"]
  expect adjustment_lines(tab) == ["1E5,E-2,3,1,4,2.0000", "00123,E-10,10,-1,9,-4.0000"]
  expect downloaded_lines(tab).last() == "4,Books,'00123,'E-10,-1,-4.0000,Written off"
}

test "adjustments go by the whole shelf and then the code, and are only quoted as CSV needs" {
  places: List<Text> = [
    "=PAN\tA", "P2\tA", "P10\tA", "1/2\"\tA 1", "A,B\tA 1", "B\tE-02", "D\tE-02",
  ]
  shuffled = (places + ["C\tE-2"]).reversed()
  tab = open_count(
    shuffled.map(it => "{it}\t2\t1").join("\n"),
    shuffled.map(it => "{it}\t1").join("\n"),
  )
  type_tolerance(tab, "1")
  accept_lines(tab, "8 lines", "$8.00", "$0.00")
  expect adjustment_lines(tab).map(it => it.replace(",2,-1,1,-1.0000", ""))
    == ["=PAN,A", "P2,A", "P10,A", `"1/2""",A 1`, `"A,B",A 1`, "B,E-02", "D,E-02", "C,E-2"]
}
