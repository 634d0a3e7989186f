import test_tabs { BrowserTab, css, in_row, open_tab }
import ../pages {
  accept_lines, downloaded_lines, edit_books, go_to, open_count, table_rows, type_recount,
  type_tolerance,
}

with test_tabs

fn with_pump_written_off() -> BrowserTab {
  tab = open_count("PUMP,A-1,10,50", "PUMP,A-1,7")
  go_to(tab, "Recount")
  expect tab.is_visible("Needs a recount") and not tab.is_visible("Accept PUMP on A-1")
  type_recount(tab, "PUMP on A-1", "7")
  tab.click("Accept PUMP on A-1")
  tab
}

test "a loss that a recount confirms can be written off, and stays so after a reload" {
  tab = with_pump_written_off()
  tab.reload()
  expect tab.count(css(".tile.is-accepted")) == 1
  go_to(tab, "Recount")
  expect tab.is_visible(
    "There's nothing to recount. Every line agrees, is explained or was accepted."
  )
  expect tab.texts(css(".settled .badge")) == ["Written off"]
  go_to(tab, "Corrections")
  expect table_rows(tab) == [
    "Written off 3 of PUMP were missing from A-1. | Books | A-1 −3 PUMP"
      + " | Loss of $150.00 3 × $50.00 | Take back",
  ]
  expect downloaded_lines(tab)[1..] == ["1,Books,PUMP,A-1,-3,-150.0000,Written off"]
  go_to(tab, "All lines")
  expect table_rows(tab) == ["PUMP | A-1 | 10 | −3 | 0 | 7 | Written off Recounted, first 7"]
}

test "a surplus is written in, and that can be undone" {
  tab = open_count("HOSE,E-5,8,3", "HOSE,E-5,11")
  type_recount(tab, "HOSE on E-5", "10")
  tab.click("Accept HOSE on E-5")
  go_to(tab, "Corrections")
  expect table_rows(tab) == [
    "Written in 2 extra of HOSE were found on E-5. | Books | E-5 +2 HOSE"
      + " | Gain of $6.00 2 × $3.00 | Take back",
  ]
  go_to(tab, "All lines")
  expect tab.texts(css("tbody .status")) == ["Written in"]
  tab.click("Undo")
  expect tab.texts(css("tbody .status")) == ["Over"]
}

test "taking back a write-off keeps the recount" {
  tab = with_pump_written_off()
  go_to(tab, "Corrections")
  tab.click(in_row("Written off", "Take back"))
  expect tab.is_visible("$150.00 short")
  go_to(tab, "Recount")
  expect tab.value("Recount PUMP on A-1") == "7" and tab.is_visible("Accept PUMP on A-1")
}

test "neither the Accept buttons nor what a line needs are on the printed list" {
  tab = open_count("PUMP,A-1,10,50\nHOSE,E-5,8,3", "PUMP,A-1,7\nHOSE,E-5,10\nROPE,L-11,4")
  type_recount(tab, "PUMP on A-1", "7")
  for is_printing in [false, true] {
    tab.set_printing(is_printing)
    expect tab.is_visible("Recount HOSE on E-5")
    for text in ["Accept PUMP on A-1", "Needs a recount", "Recount it or add it to the books"] {
      expect tab.is_visible(text) != is_printing
    }
  }
}

fn corrections(tab: BrowserTab) -> List<Text> {
  go_to(tab, "Corrections")
  tab.texts(css("tbody tr > :first-child b"))
}

test "taking back the recount takes back the write-off too, and one Undo restores both" {
  tab = with_pump_written_off()
  tab.click("Take back")
  expect tab.is_visible("That count rules out 1 correction, now taken back.")
  expect tab.is_visible("Needs a recount") and corrections(tab) == []
  tab.click("Undo")
  expect corrections(tab) == ["Written off"]
}

test "a write-off outlasts a new description, but not a new book quantity" {
  tab = with_pump_written_off()
  edit_books(tab, "PUMP,A-1,10,50,Bilge pump")
  expect corrections(tab) == ["Written off"]
  edit_books(tab, "PUMP,A-1,9,50")
  expect tab.is_visible("Took back 1 decision about lines that changed.")
  expect corrections(tab) == [] and tab.is_visible("$100.00 short")
  go_to(tab, "Recount")
  expect tab.value("Recount PUMP on A-1") == "7" and tab.is_visible("Accept PUMP on A-1")
}

// Seven of nine missing bolts were moved, and the other two written off.
fn with_the_rest_written_off() -> BrowserTab {
  tab = open_count("BOLT,A-1,20,1", "BOLT,A-1,11\nBOLT,A-2,6")
  type_recount(tab, "BOLT on A-1", "11")
  type_recount(tab, "BOLT on A-2", "7")
  go_to(tab, "Explain")
  tab.click("Confirm")
  go_to(tab, "Recount")
  tab.click("Accept BOLT on A-1")
  tab
}

test "a write-off goes with a move on its line, however the move is taken back" {
  set_time_limit(120s)
  tab = with_the_rest_written_off()
  match each(0..3) {
    0 => {
      go_to(tab, "Corrections")
      tab.click(in_row("On the wrong shelf", "Take back"))
      expect tab.is_visible("Also took back 1 acceptance that rested on that correction.")
    }
    1 => {
      tab.click(css(".settled li:last-child button"))
      expect tab.is_visible("That count rules out 2 corrections, now taken back.")
    }
    else => {
      edit_books(tab, "BOLT,A-1,20,1\nBOLT,A-2,1,1")
      expect tab.is_visible("Took back 2 decisions about lines that changed.")
    }
  }

  expect corrections(tab) == [] and tab.is_visible("$9.00 short")
  tab.click("Undo")
  expect corrections(tab) == ["On the wrong shelf", "Written off"]
}

const small_books =
  "CLIP,A-1,100,0.50\nTAPE,C-3,20,10.0001\nHOSE,E-5,8,3\nGLUE,G-7,2,1\nSIGN,J-9,5,0"

fn with_small_differences() -> BrowserTab {
  tab = open_count(small_books, "CLIP,A-1,80\nTAPE,C-3,19\nHOSE,E-5,10\nSIGN,J-9,2\nROPE,L-11,4")
  type_tolerance(tab, "10")
  tab
}

fn open_codes(tab: BrowserTab) -> List<Text> { tab.texts(css("tbody .code")) }

test "a line that the tolerance doesn't cover says what it needs" {
  tab = with_small_differences()
  expect open_codes(tab) == ["TAPE", "CLIP", "HOSE", "GLUE", "SIGN", "ROPE"]
  expect tab.texts(css(".answers")) == [
    "Needs a recount",
    "Accept",
    "Accept",
    "Needs a recount",
    "Needs a recount",
    "Recount it or add it to the books",
  ]
}

test "lowering the tolerance takes back what it no longer covers, and one Undo restores both" {
  tab = with_small_differences()
  tab.click("Accept CLIP on A-1")
  tab.click("Accept HOSE on E-5")
  type_tolerance(tab, "6")
  expect tab.is_visible("Took back 1 acceptance that the tolerance no longer covers.")
  expect corrections(tab) == ["Written in"]
  tab.click("Undo")
  expect corrections(tab) == ["Written off", "Written in"]

  for text in ["-1", "ten", ""] {
    type_tolerance(tab, text)
    expect tab.is_visible("Enter a tolerance of 0 or more, such as 12.50.")
    expect tab.value("Tolerance") == "10.00"
  }

  tab.reload()
  expect corrections(tab) == ["Written off", "Written in"]
  go_to(tab, "Recount")
  expect tab.value("Tolerance") == "10.00"

  // What was taken back isn't waiting to return.
  for text in ["0", "10"] { type_tolerance(tab, text) }
  expect corrections(tab) == []
}

test "the tolerance outlasts an edit, and is 0 for a new count" {
  tab = with_small_differences()
  edit_books(tab, "CLIP,A-1,100,0.50")
  go_to(tab, "Recount")
  expect tab.value("Tolerance") == "10.00"
  tab.click("New count")
  tab.click("Clear it all")
  tab.click("Try a sample storeroom")
  go_to(tab, "Recount")
  expect tab.value("Tolerance") == "0.00"
}

test "the tolerance is written as the sheets' costs are" {
  tab = open_count("PIN;A-1;10;2,50", "PIN;A-1;9")
  type_tolerance(tab, "€2,4999")
  expect tab.value("Tolerance") == "2,4999" and tab.is_visible("Needs a recount")
  type_tolerance(tab, "2,5")
  expect tab.value("Tolerance") == "2,50" and tab.is_visible("Accept PIN on A-1")
}

test "accepting all takes the small lines, and then the recounted ones, but no unknown code" {
  tab = with_small_differences()
  accept_lines(tab, "2 lines", "$10.00", "$6.00")
  expect open_codes(tab) == ["TAPE", "GLUE", "SIGN", "ROPE"]
  expect tab.texts(css(".result b")) == ["$10.00", "$6.00", "Loss of $4.00"]

  type_recount(tab, "TAPE on C-3", "19")
  type_recount(tab, "GLUE on G-7", "0")
  type_recount(tab, "SIGN on J-9", "2")
  type_recount(tab, "ROPE on L-11", "4")
  accept_lines(tab, "3 lines", "$12.00", "$0.00")
  expect tab.texts(css(".result b")) == ["$22.00", "$6.00", "Loss of $16.00"]
  expect tab.texts(css("#unexplained b")) == ["$0.00"] and open_codes(tab) == ["ROPE"]
  expect not tab.is_visible("The count is closed")

  edit_books(tab, "{small_books}\nROPE,L-11,0,7")
  accept_lines(tab, "1 line", "$0.00", "$28.00")
  expect tab.is_visible("The count is closed")
}

test "accepting all leaves a line with a card, though it can be accepted by itself" {
  tab = open_count("BOLT,A-1,20,1", "BOLT,A-1,11\nBOLT,A-2,7")
  type_tolerance(tab, "10")
  tab.click("Accept all")
  expect tab.has_text(css(".toasts"), "There's nothing to accept.")
    and tab.count(css("dialog")) == 0

  go_to(tab, "Explain")
  tab.click("Confirm")
  accept_lines(tab, "1 line", "$2.00", "$0.00")
  expect corrections(tab) == ["On the wrong shelf", "Written off"]
  tab.click(in_row("On the wrong shelf", "Take back"))
  expect corrections(tab) == []

  go_to(tab, "Recount")
  expect tab.count(css(".badge", text: "Card waiting")) == 2
  tab.click("Accept BOLT on A-2")
  go_to(tab, "Explain")
  expect tab.is_visible("No cards are waiting") and tab.is_visible("$9.00 short")
  expect tab.texts(css(".result b")) == ["$0.00", "$7.00", "Gain of $7.00"]
}

test "accepting all goes by a tolerance that was only just typed, and a no accepts nothing" {
  tab = with_small_differences()
  tab.type("Tolerance", "6")
  tab.click("Accept all")
  expect tab.is_visible("Accept 1 line?")
  tab.click("Cancel")
  expect corrections(tab) == []
}

test "a yes to Accept all accepts nothing if another tab has changed what was asked about" {
  set_time_limit(120s)
  tab = open_count("BOLT,A-1,20,1\nPUMP,F-9,2,50", "BOLT,A-1,11\nBOLT,A-2,7\nPUMP,F-9,1")
  tab.click("Dismiss")
  type_tolerance(tab, "10")
  tab.click("Accept all")
  expect tab.is_visible("Accept 2 lines?")

  other = open_tab("/")
  match each(0..3) {
    0 => type_tolerance(other, "50")
    1 => edit_books(other, "BOLT,A-1,20,1.10\nPUMP,F-9,2,50")
    else => other.click("Bring back 1 dismissed card")
  }

  tab.click("Yes, accept")
  expect tab.is_visible("The count has changed in another tab, so nothing was accepted.")
  expect corrections(tab) == []
}
