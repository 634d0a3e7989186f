import test_tabs { BrowserTab, css, in_row }
import ../pages { confirm_likely, downloaded_lines, go_to, open_count, open_sample, table_rows }

with test_tabs

fn with_two_corrections() -> BrowserTab {
  tab = open_count(
    "VB-A54,B5,18,12.75\nVB-A45,B4,14,9.25\nTAPE,C1,120,1,Tape,12",
    "VB-A54,B5,12\nVB-A45,B4,20\nTAPE,C1,10",
  )
  confirm_likely(tab, 2)
  go_to(tab, "Corrections")
  tab
}

test "a mix-up is corrected in the books with its loss, and a miscount on the count sheet" {
  tab = with_two_corrections()
  expect table_rows(tab) == [
    "Items mixed up 6 booked as VB-A54 were really VB-A45. | Books | B5 −6 VB-A54 B4 +6 VB-A45"
      + " | Loss of $21.00 6 × $12.75 out, 6 × $9.25 in | Take back",
    "Cartons counted as singles 10 cartons of TAPE were counted as 10 instead of 120."
      + " | Count sheet | C1 +110 TAPE | No gain or loss Only the count sheet changes | Take back",
  ]
  expect downloaded_lines(tab)[1..] == [
    "1,Books,VB-A54,B5,-6,-76.5000,Items mixed up",
    "1,Books,VB-A45,B4,6,55.5000,Items mixed up",
    "2,Count sheet,TAPE,C1,110,0.0000,Cartons counted as singles",
  ]
}

test "a correction that's taken back becomes a card again, and a double click takes back only one" {
  tab = with_two_corrections()
  tab.double_click(in_row("Items mixed up", "Take back"))
  go_to(tab, "Explain")
  expect tab.texts(css("h3")) == ["Items mixed up"]
  expect tab.texts(css("#mix-ups b, #unexplained b")) == ["$132.00", "No gain or loss"]
}

test "of two equal corrections, the one that's taken back is the one that was chosen" {
  tab = open_count("NUT,A1,9,1", "NUT,A2,9")
  for part in ["1", "2", "1"] {
    tab.type("How many", part)
    tab.click("Confirm")
  }

  go_to(tab, "Corrections")
  tab.click(css("tbody tr:nth-child(3) button"))
  expect tab.texts(css("tbody .difference.over")) == ["+1", "+2"]
}

test "with nothing confirmed, there's nothing to download" {
  tab = open_sample()
  go_to(tab, "Corrections")
  expect tab.is_visible("Confirm a card, and its correction appears here.")
  expect tab.is_disabled("Download CSV")
}
