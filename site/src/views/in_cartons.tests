import test_tabs { BrowserTab, css, in_row, open_tab }
import ../pages {
  adjustment_lines, downloaded_lines, edit_books, go_to, open_count, table_rows, type_recount,
  type_tolerance,
}

with test_tabs

fn open_card(tab: BrowserTab, line: Str) {
  go_to(tab, "Recount")
  tab.click("Counted in cartons: {line}")
}

fn sentence(tab: BrowserTab) -> Text { tab.texts(css("dialog .sentence")).join("\n") }

fn with_nuts_in_cartons() -> BrowserTab {
  tab = open_count("NUT,A-1,1201,2,,100", "NUT,A-1,12")
  open_card(tab, "NUT on A-1")
  tab.click("Confirm")
  tab
}

test "“Counted in cartons” opens a card with no grade, and canceling it changes nothing" {
  tab = open_count("NUT,A-1,1201,2,,100", "NUT,A-1,12")
  expect tab.is_visible("No cards are waiting")
  go_to(tab, "Recount")
  before = tab.screen()
  open_card(tab, "NUT on A-1")
  expect tab.texts(css(".offer :is(h3, .badge, .outcome b, button)"))
    == ["Cartons counted as singles", "No gain or loss", "Confirm"]
  expect sentence(tab)
    == "12 cartons of NUT were counted as 12 instead of 1,200. That explains $2,376.00."
  tab.click("Cancel")
  expect tab.screen() == before
}

test "confirmed cartons fix the count sheet, and leave the rest to recount, even after a reload" {
  tab = with_nuts_in_cartons()
  for _ in 0..2 {
    go_to(tab, "Recount")
    expect tab.is_visible("$2.00 short")
    expect table_rows(tab)
      == ["NUT | A-1 | $2.00 | −1 | 1,201 −1,188 corrected | 12 |  | Needs a recount"]
    go_to(tab, "Corrections")
    expect downloaded_lines(tab)[1..]
      == ["1,Count sheet,NUT,A-1,1188,0.0000,Cartons counted as singles"]
    expect tab.is_disabled("Download adjustments")
    tab.reload()
  }
}

test "only what the cartons leave is written off, and that goes when they're taken back" {
  tab = with_nuts_in_cartons()
  type_tolerance(tab, "$1.99")
  expect tab.is_visible("Needs a recount")
  type_tolerance(tab, "$2")
  tab.click("Accept NUT on A-1")
  expect tab.is_visible("The count is closed")
  expect adjustment_lines(tab) == ["NUT,A-1,1201,-1,1200,-2.0000"]
  tab.click(in_row("Cartons counted as singles", "Take back"))
  expect tab.is_visible("Also took back 1 acceptance that rested on that correction.")
  expect tab.is_visible("$2,378.00 short")
}

test "a recount takes back the cartons that were confirmed on its line" {
  tab = with_nuts_in_cartons()
  type_recount(tab, "NUT on A-1", "1200")
  expect tab.is_visible("That count rules out 1 correction, now taken back.")
  expect tab.is_visible("$2.00 short") and tab.is_visible("$0.00 explained")
}

test "a new pack size takes back the cartons that were confirmed on its line" {
  tab = with_nuts_in_cartons()
  edit_books(tab, "NUT,A-1,1201,2,,50")
  expect tab.is_visible("Took back 1 decision about lines that changed.")
  expect tab.is_visible("$2,378.00 short")
}

test "a recount can be in cartons too, and then the rest may be accepted" {
  tab = open_count("NUT,A-1,1201,2,,100", "NUT,A-1,12")
  type_recount(tab, "NUT on A-1", "11")
  open_card(tab, "NUT on A-1")
  expect tab.value("How many") == "11"
  tab.click("Confirm")
  tab.click("Accept NUT on A-1")
  expect adjustment_lines(tab) == ["NUT,A-1,1201,-101,1100,-202.0000"]
}

test "the cartons can be lowered but not raised, and one Undo takes them back" {
  tab = open_count("CLIP,C-3,65,0.50,,12", "CLIP,C-3,8")
  open_card(tab, "CLIP on C-3")
  expect tab.value("How many") == "5" and tab.texts(css(".sentence b")) == ["$27.50"]
  for (typed, is_refused) in [("6", true), ("1", false), ("0", true), ("4", false)] {
    tab.type("How many", typed)
    expect tab.is_disabled("Confirm") == is_refused
  }

  tab.click("Confirm")
  expect tab.is_visible("$22.00 explained") and tab.is_visible("$6.50 short")
  tab.click("Undo")
  expect tab.is_visible("$28.50 short")
}

test "there are never more cartons than were counted, even at a second try" {
  tab = open_count("BOLT,E-5,500,1,,50", "BOLT,E-5,3")
  open_card(tab, "BOLT on E-5")
  expect tab.value("How many") == "3"
  tab.type("How many", "4")
  expect tab.is_disabled("Confirm")
  tab.type("How many", "3")
  tab.click("Confirm")
  expect tab.is_visible("$350.00 short") and not tab.is_visible("Counted in cartons: BOLT on E-5")
}

test "only a line that a carton fits has “Counted in cartons”, which isn't printed" {
  tab = open_count(
    "WIRE,A-1,25,1,,12\nHOSE,C-3,24,1,,12\nGLUE,E-5,24,1,,12\nLAMP,G-7,2,1,,12\nTAPE,J-9,121,1,,",
    "WIRE,A-1,13\nHOSE,C-3,14\nGLUE,E-5,0\nLAMP,G-7,25\nTAPE,J-9,10",
  )
  go_to(tab, "Recount")
  expect table_rows(tab).size == 5 and tab.texts(css("tbody button")) == ["Counted in cartons"]
  tab.set_printing(true)
  expect tab.is_visible("Recount WIRE on A-1")
  expect not tab.is_visible("Counted in cartons: WIRE on A-1")
  tab.set_printing(false)
  open_card(tab, "WIRE on A-1")
  expect sentence(tab) == "1 carton of WIRE was counted as 1 instead of 12. That explains $11.00."
}

test "a line can be said to be in cartons though its suggested card was dismissed" {
  tab = open_count("SEAL,B-2,120,3,,12", "SEAL,B-2,10")
  tab.click("Dismiss")
  open_card(tab, "SEAL on B-2")
  expect tab.value("How many") == "10"
  tab.click("Confirm")
  expect tab.count(css("dialog")) == 0
  expect tab.is_visible("The count is closed") and tab.is_visible("$330.00 explained")
  expect tab.texts(css(".result b")) == ["$0.00", "$0.00", "No gain or loss"]
}

test "an open card follows another tab, so the same cartons aren't confirmed in both" {
  first = open_count("BOLT,E-5,500,1,,50", "BOLT,E-5,3")
  second = open_tab("/")
  open_card(first, "BOLT on E-5")
  open_card(second, "BOLT on E-5")
  second.type("How many", "1")
  second.click("Confirm")
  expect first.value("How many") == "2"
  open_card(second, "BOLT on E-5")
  first.click("Confirm")
  expect second.is_visible("BOLT on E-5 has changed, and cartons no longer fit it.")
  expect not second.is_visible("Confirm")
  second.click("Cancel")
  expect second.is_visible("$350.00 short")
}
