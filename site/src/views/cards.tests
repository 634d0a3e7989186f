import test_tabs { BrowserTab, css, open_tab }
import ../pages {
  adjustment_lines, cards_shown, confirm_likely, downloaded_lines, edit_books, go_to, open_count,
  open_sample, type_recount, type_tolerance,
}

with test_tabs

const belt_books = "VB-A54,B5,18,12.75\nVB-A45,B4,14,9.25"
const belt_count = "VB-A54,B5,10\nVB-A45,B4,20"

test "a mix-up's card shows both lines, the evidence and the loss" {
  tab = open_count(belt_books, belt_count)
  expect tab.texts(css(".sentence"))
    == ["6 booked as VB-A54 were really VB-A45. That explains $132.00."]
  expect tab.texts(css(".bin .shelf, .bin .difference")) == ["B5", "−8", "B4", "+6"]
  expect tab.texts(css(".bin small"))
    == ["Books 18, count 10", "This leaves −2", "Books 14, count 20"]
  expect tab.texts(css(".bin mark")) == ["5", "4", "4", "5"]
  expect tab.texts(css(".clues .against")) == ["The differences only partly cancel"]
  expect tab.texts(css(".outcome.short > *")) == ["Loss of $21.00", "6 × $12.75 out, 6 × $9.25 in"]
}

test "a mix-up shows a gain of far less than a cent" {
  tab = open_count("PIN-12,A1,9,0.0101\nPIN-21,A1,9,0.0102", "PIN-12,A1,7\nPIN-21,A1,11")
  expect tab.texts(css(".outcome.over b")) == ["Gain of $0.0002"]
}

test "a miscount's card draws its cartons" {
  tab = open_count("TAPE,A1,77,5.40,Duct tape,24", "TAPE,A1,8")
  expect tab.count(css(".pile span")) == 3
  expect tab.texts(css(".cartons b, .outcome b")) == ["3 × 24 = 72", "No gain or loss"]
}

test "cards of one kind are listed surest first, and then by money" {
  tab = open_sample()
  tab.click("Cartons 5")
  expect tab.texts(css(".offer .badge")) == ["Likely", "Likely", "Likely", "Possible", "Possible"]
  expect tab.texts(css(".sentence b")) == ["$197.60", "$142.56", "$103.50", "$372.60", "$77.55"]
}

test "part of a card can be confirmed, and its loss follows the quantity" {
  tab = open_count(belt_books, belt_count)
  tab.type("How many", "2")
  expect tab.texts(css(".outcome b")) == ["Loss of $7.00"]
  tab.click("Confirm")
  expect tab.value("How many") == "4"
  expect tab.texts(css(".outcome b")) == ["Loss of $14.00"]
  expect tab.is_visible("−2 already explained")
}

test "a card can't be confirmed for more than it has, or for nonsense" {
  tab = open_count(belt_books, belt_count)
  tab.type("How many", each("7", "0", "-1", "", "2.5", "9223372036854775807"))
  expect tab.is_disabled("Confirm")
}

test "a double click confirms one card, and not the next one too" {
  tab = open_sample()
  tab.double_click(css(".offer:first-child .primary"))
  expect tab.is_visible("All 13")
}

test "dismissing a card frees its units for the next best explanation" {
  tab = open_count(belt_books, belt_count + "\nVB-A54,B6,8")
  expect tab.texts(css("h3")) == ["On the wrong shelf"]
  tab.click("Dismiss")
  tab.reload()
  expect tab.texts(css("h3")) == ["Items mixed up"]
  tab.click("Bring back 1 dismissed card")
  expect tab.texts(css("h3")) == ["On the wrong shelf"]
}

test "confirming the likely cards tells their gains and losses first, and leaves the rest" {
  tab = open_sample()
  tab.click("Confirm 10 likely")
  expect tab.is_visible("Together they bring gains of $7.50 and losses of $105.00.")
  tab.click("Cancel")
  confirm_likely(tab, 10)
  expect tab.texts(css(".offer .badge")) == ["Possible", "Possible", "Possible", "Long shot"]
}

test "the likely cards aren't confirmed at a loss that the question didn't tell" {
  tab = open_count(
    "PIN-12,A1,9,2\nPIN-21,A1,9,2\nNUT,C1,4,1",
    "PIN-12,A1,6\nPIN-21,A1,12\nNUT,C2,4",
  )
  tab.click("Confirm 2 likely")
  expect tab.is_visible("Together they bring gains of $0.00 and losses of $0.00.")

  other = open_tab("/")
  edit_books(other, "PIN-12,A1,9,7\nPIN-21,A1,9,2\nNUT,C1,4,1")

  tab.click("Confirm them")
  expect tab.texts(css("#mix-ups b")) == ["No gain or loss"]
  expect tab.is_visible("The count has changed in another tab, so nothing was confirmed.")
  tab.click("Confirm 2 likely")
  expect tab.is_visible("Together they bring gains of $0.00 and losses of $15.00.")
  tab.click("Confirm them")
  expect tab.texts(css("#mix-ups b")) == ["Loss of $15.00"]
}

fn asking_about_two_moves() -> BrowserTab {
  tab = open_count("BOLT,A-1,5,1\nNUT,C-1,4,2", "BOLT,A-2,5\nNUT,C-2,4")
  tab.click("Confirm 2 likely")
  tab
}

test "a yes confirms no likely card if another tab has changed the tolerance" {
  tab = asking_about_two_moves()
  type_tolerance(open_tab("/"), "5")
  tab.click("Confirm them")
  expect tab.is_visible("The count has changed in another tab, so nothing was confirmed.")
  expect tab.texts(css("#unexplained b")) == ["$26.00"]
}

test "a yes confirms every likely card, even one that another tab has just dismissed" {
  tab = asking_about_two_moves()
  open_tab("/").click(css(".offer:first-child .ghost"))
  expect tab.count(css(".offer")) == 1
  tab.click("Confirm them")
  expect tab.is_visible("The count is closed")
}

test "after the last card, the page leads on to the recount list" {
  tab = open_count(belt_books, belt_count)
  tab.click("Confirm")
  tab.click("Go to the recount list")
  expect tab.texts(css("tbody .code")) == ["VB-A54"]
}

test "a count that agrees has nothing to explain" {
  expect open_count("NUT,A1,5,1", "NUT,A1,5").is_visible("Nothing is left to explain")
}

test "an unknown code that may be a real item is never Likely, and its card says what to do" {
  (code, is_the_same) =
    each(("PRX-12P", false), ("PRX-21N", false), ("PRX-I2N", true), ("PRX12N", true))
  tab = open_count("PRX-12N,A-1,10,45,Sensor", "PRX-12N,A-1,6,Sensor\n{code},A-1,4,Sensor")
  shown = tab.texts(css(".offer :is(h3, .badge, .advice)"))
  if is_the_same {
    expect shown == ["Code written wrong", "Likely"]
  } else {
    expect shown == [
      "Code written wrong",
      "Possible",
      "If {code} is really another item, add it to the books with a quantity of 0 and its cost, to see the gain or loss.",
    ]
  }
}

const sensor_books = "PRX-12N,A-1,10,45\nBRG-6204,C-3,10,8\n000123,F-6,5,100"
const sensor_count = "PRX-12N,A-1,6\nPRX-12P,A-1,4\nBRG-62O4,C-3,10\n123,F-6,5"

test "confirming the likely cards mends a lookalike and lost zeros, and leaves the doubtful code" {
  tab = open_count(sensor_books, sensor_count)
  expect tab.texts(css(".offer h3")) == List.filled(3, "Code written wrong")
  expect tab.texts(css(".offer :is(.badge, .bin.over .code)"))
    == ["Likely", "123", "Likely", "BRG-62O4", "Possible", "PRX-12P"]
  confirm_likely(tab, 2)
  expect tab.texts(css("#unexplained small")) == ["$180.00 short, $0.00 over"]
  go_to(tab, "Corrections")
  expect downloaded_lines(tab)[1..] == [
    "1,Count sheet,'000123,F-6,5,0.0000,Code written wrong",
    "1,Count sheet,123,F-6,-5,0.0000,Code written wrong",
    "2,Count sheet,BRG-6204,C-3,10,0.0000,Code written wrong",
    "2,Count sheet,BRG-62O4,C-3,-10,0.0000,Code written wrong",
  ]
}

const advice_to_recount =
  "If the counter may have written the wrong code, recount both lines instead."

test "an unknown code that's added to the books is a mix-up, with its gain and advice to recount" {
  tab = open_count("{sensor_books}\nPRX-12P,A-1,0,60", sensor_count)
  expect tab.texts(css(".offer[aria-label*=PRX-12P] :is(h3, .outcome b, .advice)"))
    == ["Items mixed up", "Gain of $60.00", advice_to_recount]
}

fn open_fuses(boxes: Int, singles: Int) -> BrowserTab {
  open_count("FUSE-BX,A-1,15,15,,10\nFUSE,A-1,40,2", "FUSE-BX,A-1,{boxes}\nFUSE,A-1,{singles}")
}

test "boxes that were taken for pieces get one Possible card, with its gain or loss" {
  (boxes, singles, many, outcome) = each(
    (12, 43, "3", "Loss of $39.00"),
    (3, 52, "12", "Loss of $156.00"),
    (18, 37, "3", "Gain of $39.00"),
  )
  tab = open_fuses(boxes, singles)
  expect tab.texts(css(".offer :is(h3, .badge, .clues li:first-child, .outcome b, .advice)"))
    == ["Items mixed up", "Possible", "One code is the other's carton", outcome, advice_to_recount]
  expect tab.value("How many") == many
}

test "recounting both lines of a mix-up leaves no card, no correction and nothing unexplained" {
  tab = open_fuses(12, 43)
  type_recount(tab, "FUSE-BX on A-1", "15")
  type_recount(tab, "FUSE on A-1", "40")
  expect tab.texts(css("[role=tab]")) == ["Explain 0", "Corrections 0", "Recount 0", "All lines 2"]
  expect tab.texts(css("#unexplained b")) == ["$0.00"]
}

test "boxes that were opened are a Likely repacking" {
  tab = open_fuses(12, 70)
  expect tab.texts(css(".offer :is(h3, .badge, .outcome > *, .advice)"))
    == ["Cartons found as singles", "Likely", "Gain of $15.00", "3 × $15.00 out, 30 × $2.00 in"]
}

test "boxes that were opened get the right card, and aren't taken for a box of boxes" {
  tab = open_count("FUSE-BX,A-1,10,15,,10\nFUSE,D-5,5,1.50", "FUSE-BX,A-1,1\nFUSE,D-5,95")
  expect tab.texts(css(".sentence, .outcome b"))
    == ["9 cartons of FUSE-BX turned up as 90 of FUSE. That explains $270.00.", "No gain or loss"]
  tab.click("Confirm")
  expect tab.is_visible("The count is closed")
  expect adjustment_lines(tab) == ["FUSE-BX,A-1,10,-9,1,-135.0000", "FUSE,D-5,5,90,95,135.0000"]
}

test "boxes that are gone have no card and no button, at a listed pack or a guessed one" {
  tab = open_count("FUSE-BX,A-1,10,15,,{each("10", "")}", "FUSE-BX,A-1,1")
  expect tab.is_visible("No cards are waiting") and tab.is_visible("$135.00 short")
  go_to(tab, "Recount")
  expect tab.texts(css(".answers")) == ["Needs a recount"]
}

test "boxes that were counted by the fuses in them are singles counted as cartons" {
  tab = open_count("FUSE-BX,A-1,10,15,,10", "FUSE-BX,A-1,100")
  expect tab.texts(css(".offer h3, .sentence b")) == ["Singles counted as cartons", "$1,350.00"]
}

test "singles that were boxed up are a Likely repacking, with its loss and its adjustments" {
  tab = open_count("FUSE,A-1,40,2\nFUSE-BX,A-1,5,15,,10", "FUSE,A-1,20\nFUSE-BX,A-1,7")
  expect tab.texts(css(".offer :is(h3, .badge, .sentence, .outcome b)")) == [
    "Singles found as cartons",
    "Likely",
    "20 of FUSE turned up as 2 cartons of FUSE-BX. That explains $70.00.",
    "Loss of $10.00",
  ]
  tab.click("Confirm")
  expect tab.is_visible("The count is closed")
  expect adjustment_lines(tab) == ["FUSE,A-1,40,-20,20,-40.0000", "FUSE-BX,A-1,5,2,7,30.0000"]
}

test "a carton's ending after a mark rules out cartons counted as singles, and its button" {
  set_time_limit(120s)
  code = each("FUSE/CTN", "FUSE_PK", "FUSE.CS", "FUSE CASE", "FUSE-BOX", "FUSE-CT", "FUSE-PACK")
  tab = open_count("{code},A-1,10,15,,10", "{code},A-1,1")
  expect cards_shown(tab) == []
  go_to(tab, "Recount")
  expect tab.texts(css(".answers")) == ["Needs a recount"]
}

test "a carton's ending with no mark before it doesn't make a carton's code" {
  tab = open_count("FUSEBX,A-1,10,15,,10", "FUSEBX,A-1,1")
  expect cards_shown(tab) == ["Cartons counted as singles", "Likely"]
  expect tab.texts(css(".sentence b")) == ["$135.00"]
  go_to(tab, "Recount")
  expect tab.is_visible("Counted in cartons: FUSEBX on A-1")
}
