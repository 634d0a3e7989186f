import test_tabs { css, open_tab }
import ../pages { downloaded_lines, go_to, notes_shown, open_count, paste_sheets }

with test_tabs

test "an empty shelf's cost of 0 doesn't make six missing pumps worth nothing" {
  books = each("PUMP,A-1,0,0\nPUMP,A-2,10,250", "PUMP,A-2,10,250\nPUMP,A-1,0,0")
  tab = open_count(books, "PUMP,A-2,4")
  expect tab.texts(css("#unexplained :is(b, small)"))
    == ["$1,500.00", "$1,500.00 short, $0.00 over"]
}

test "a mix-up's loss is worked out from the average cost" {
  tab = open_count(
    "P100,A-1,10,2\nP100,A-2,30,4\nP101,A-1,5,2",
    "P100,A-1,6\nP100,A-2,30\nP101,A-1,9",
  )
  expect tab.texts(css(".outcome > *")) == ["Loss of $6.00", "4 × $3.50 out, 4 × $2.00 in"]
}

test "rows with no stock have no weight, and an item with only those has its highest cost" {
  tab = open_count(
    "CLIP,A-1,1,1\nCLIP,A-2,2,2\nCLIP,A-3,-5,90\nMOTOR,D-1,0,0\nMOTOR,D-2,0,80",
    "CLIP,A-1,1\nCLIP,A-2,2\nMOTOR,D-1,1",
  )
  expect tab.texts(css("#unexplained small")) == ["$0.00 short, $88.33 over"]
  go_to(tab, "Recount")
  expect downloaded_lines(tab)[1..]
    == ["MOTOR,,D-1,0,0,1,1,80.0000,Over,", "CLIP,,A-3,-5,0,5,0,8.3335,Over,Not on the count sheet"]
}

test "the paste screen names each item that has several costs, and the one that's used" {
  tab = open_tab("/")
  tab.paste(
    "The books",
    """
      PUMP,A-1,0,0
      CLIP,A-1,1,1
      PUMP,A-2,10,250
      CLIP,A-2,2,2
      CLIP,A-2,-5,90
      MOTOR,D-1,0,0
      MOTOR,D-2,0,80
      NUT,A-1,1,3
      NUT,A-2,1,3
      PIN,A-1,1,0.0002
      PIN,A-2,1,0.0003
      """,
  )
  expect notes_shown(tab) == [
    "Added 1 line to an earlier one for the same item and shelf.",
    "PUMP has more than one cost, so $250.00 is used.",
    "CLIP has more than one cost, so $1.6667 is used.",
    "MOTOR has more than one cost, so $80.00 is used.",
    "PIN has more than one cost, so $0.0003 is used.",
  ]
  tab.type("Currency", "EUR")
  expect tab.is_visible("PUMP has more than one cost, so €250.00 is used.")
}

test "a barcode among an item's costs is refused, and overflows nothing" {
  tab = paste_sheets("BOLT,A1,5,2\nBOLT,A2,9999999,900000000000000", "BOLT,A1,5")
  expect tab.is_visible("This stock is worth too much to add up. Check the cost column.")
}
