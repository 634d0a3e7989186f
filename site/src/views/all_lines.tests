import test_tabs
import ../pages { downloaded_lines, go_to, open_count, table_rows }

with test_tabs

test "each line shows its sum, and the download agrees" {
  tab = open_count("NUT,A1,30,2\nMOP,B1,4,1\n=PAN,C1,3,1", "NUT,A1,20\nNUT,A2,8\nMOP,B1,4")
  tab.click("Confirm")
  go_to(tab, "All lines")
  expect table_rows(tab) == [
    "NUT | A1 | 30 | −8 | −2 | 20 | Short",
    "NUT | A2 | 0 | +8 | 0 | 8 | Explained",
    "MOP | B1 | 4 | 0 | 0 | 4 | Agrees",
    "=PAN | C1 | 3 | 0 | −3 | 0 | Short Not on the count sheet",
  ]
  expect downloaded_lines(tab) == [
    "Item code,Description,Shelf,Books,Corrections,Unexplained,Count,Money unexplained,Status,Note",
    "NUT,,A1,30,-8,-2,20,4.0000,Short,",
    "NUT,,A2,0,8,0,8,0.0000,Explained,",
    "MOP,,B1,4,0,0,4,0.0000,Agrees,",
    "'=PAN,,C1,3,0,-3,0,3.0000,Short,Not on the count sheet",
  ]
}
