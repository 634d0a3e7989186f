// Steps that the page tests share.
import csv
import test_tabs { BrowserTab, css, open_tab }

pub fn open_sample() -> BrowserTab {
  tab = open_tab("/")
  tab.click("Try a sample storeroom")
  tab
}

// This leaves the tab on the paste screen.
pub fn paste_sheets(books: Str, count: Str) -> BrowserTab {
  tab = open_tab("/")
  tab.paste("The books", books)
  tab.paste("The count", count)
  tab
}

pub fn open_count(books: Str, count: Str) -> BrowserTab {
  tab = paste_sheets(books, count)
  tab.click("Find explanations")
  tab
}

pub fn confirm_likely(tab: BrowserTab, cards: Int) {
  tab.click("Confirm {cards} likely")
  tab.click("Confirm them")
}

// Picks the first line that matches each text, and leaves their card open.
pub fn pair_by_hand(tab: BrowserTab, short: Str, over: Str) {
  tab.click("Pair by hand")
  for (field, text) in [("Shortage", short), ("Surplus", over)] {
    tab.type(field, text)
    tab.press("enter")
  }
}

pub fn type_recount(tab: BrowserTab, line: Str, text: Str) {
  go_to(tab, "Recount")
  tab.type("Recount {line}", text)
  tab.press("enter")
}

pub fn type_tolerance(tab: BrowserTab, text: Str) {
  go_to(tab, "Recount")
  tab.type("Tolerance", text)
  tab.press("enter")
}

pub fn accept_lines(tab: BrowserTab, lines: Str, written_off: Str, written_in: Str) {
  go_to(tab, "Recount")
  tab.click("Accept all")
  expect tab.is_visible("Accept {lines}?")
  expect tab.is_visible("{written_off} will be written off, and {written_in} written in.")
  tab.click("Yes, accept")
}

// Retypes one field of the paste screen, and goes on.
pub fn edit_field(tab: BrowserTab, field: Str, text: Str) {
  tab.click("Edit sheets")
  tab.type(field, text)
  tab.click("Find explanations")
}

pub fn edit_books(tab: BrowserTab, books: Str) { edit_field(tab, "The books", books) }

pub fn go_to(tab: BrowserTab, name: Str) { tab.click(css("[role=tab]", showing: name)) }

pub fn notes_shown(tab: BrowserTab) -> List<Text> { tab.texts(css(".notes li")) }

// Each card's title and grade, and what it says against itself.
pub fn cards_shown(tab: BrowserTab) -> List<Text> {
  go_to(tab, "Explain")
  tab.texts(css(".offer :is(h3, .badge, .against)"))
}

// Each row of the table that's showing, with bars between its cells.
pub fn table_rows(tab: BrowserTab) -> List<Text> {
  cells = tab.texts(css("tbody :is(th, td)"))
  cells.chunks(tab.count(css("thead th"))).list().map(row => row.join(" | "))
}

pub fn download(tab: BrowserTab, button: Str = "Download CSV") -> Text {
  earlier = tab.downloads().size
  tab.click(button)
  (tab.downloads().get(earlier) else panic("nothing was downloaded")).text()
}

// The writer quotes some rows and not others, so this reads the cells back.
pub fn downloaded_lines(tab: BrowserTab) -> List<Text> {
  csv.rows(download(tab), ',').map(row => row.join(","))
}

// The adjustments' rows, just as they're written.
pub fn adjustment_lines(tab: BrowserTab) -> List<Text> {
  go_to(tab, "Corrections")
  download(tab, button: "Download adjustments").lines()[1..].map(line => Text(line))
}
