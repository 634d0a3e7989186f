import test_tabs { BrowserTab, css, open_tab }
import ../pages { edit_books, paste_sheets, type_recount }

with test_tabs

const dropped =
  "The headings changed, so your column choices were dropped. Check the columns below."

test "mending a row leaves the columns as they were chosen" {
  count = "Item code,Shelf,Qty,Tally\nPUMP,A-1,10,4\nNUT,C-3,1200,1,200"
  tab = paste_sheets("PUMP,A-1,10,250\nNUT,C-3,1200,2", count)
  tab.type("The count, column 4", "Quantity")
  expect tab.texts(css(".problems li")) == ["Line 3, NUT: There are more cells than headings."]
  tab.type("The count", count.replace("1,200", "1200"))
  expect tab.value("The count, column 4") == "quantity" and not tab.is_visible(dropped)
  tab.click("Find explanations")
  expect tab.is_visible("$1,500.00 short")
  tab.reload()
  expect tab.is_visible("$1,500.00 short")
}

const headings = "Item code\tShelf\tOn hand\tPrice\tOur cost\n"
const pumps = "PUMP\tA-1\t10\t400\t250"

fn with_pumps_written_off(books: Str) -> BrowserTab {
  tab = paste_sheets(books, "PUMP,A-1,4")
  tab.type("The books, column 5", "Unit cost")
  tab.click("Find explanations")
  type_recount(tab, "PUMP on A-1", "4")
  tab.click("Accept PUMP on A-1")
  tab
}

test "a new row with a spare tab leaves the chosen cost, and the write-off" {
  books = each(headings, "") + pumps
  tab = with_pumps_written_off(books)
  edit_books(tab, "{books}\nTAP\tC-3\t0\t2\t1\t")
  expect tab.texts(css(".result b")) == ["$1,500.00", "$0.00", "Loss of $1,500.00"]
  expect tab.is_visible("The count is closed")
}

test "new headings drop the chosen columns, and the paste screen says so" {
  tab = with_pumps_written_off(headings + pumps)
  tab.click("Edit sheets")
  tab.type("The books", headings.replace("Our cost", "Margin") + pumps)
  expect tab.value("The books, column 4") == "cost"
  expect tab.value("The books, column 5") == "ignored"
  expect tab.texts(css("[data-side=books] .alert")) == [dropped]
}

table Top | written: Str                         | headings: Str {
  bare    | ""                                   | ""
  known   | "Code,Shelf,Qty,Tally\n"             | "known"
  padded  | "Code,Shelf,Qty,Tally,\n"            | "known"
  titled  | "Main store\nCode,Shelf,Qty,Tally\n" | "known"
  renamed | "Code,Shelf,Qty,Total\n"             | "renamed"
}

type Width = Int where 3 <= it <= 7
type Widths = List<Width> where 1 <= it.size <= 3
data Draft { top: Top, widths: Widths }
data Edit { draft: Draft, empties_first: Bool }
type Edits = List<Edit> where 1 <= it.size <= 5

fn Draft.text(self) -> Text {
  @top.written + @widths.map(width => "NUT,A1" + ",5".repeat(width - 2)).join("\n")
}

fn roles_shown(tab: BrowserTab) -> List<Text> {
  List.filled_by(tab.count(css(".choices select")), i => tab.value("The count, column {i + 1}"))
}

test "after any edits, the columns are as they were chosen, or the page says that they aren't" (
  top: Top,
  width: Width,
  edits: Edits,
) {
  set_time_limit(10m)
  tab = open_tab("/")
  tab.paste("The count", Draft { top, widths: [4, width] }.text())
  tab.type("The count, column 4", "Quantity")
  chosen = roles_shown(tab)

  for it in edits {
    if it.empties_first { tab.type("The count", "") }
    tab.type("The count", it.draft.text())
    shown = roles_shown(tab)
    is_kept = it.draft.top.headings == top.headings
    expect tab.is_visible(dropped) != is_kept
    if is_kept {
      shared = min(shown.size, chosen.size)
      expect shown[..shared] == chosen[..shared]
      expect shown.count(role => role == "quantity") == if shown.size < 4 { 0 } else { 1 }
    } else {
      expect shown[2] == "quantity"
    }
  }
}

test "a first row that's half typed doesn't lose the chosen columns for good" {
  tab = open_tab("/")
  tab.paste("The count", "A1,NUT,5")
  for (column, role) in [(1, "Shelf"), (2, "Item code")] {
    tab.type("The count, column {column}", role)
  }

  tab.type("The count", "B2,TAP,7\nA1,NUT,5")
  expect roles_shown(tab) == ["shelf", "code", "quantity"] and not tab.is_visible(dropped)
}

test "a column's choice outlasts an edit that takes the column away" {
  tab = open_tab("/")
  tab.paste("The count", "NUT,A1,Nut,9,5")
  tab.type("The count, column 5", "Quantity")
  tab.type("The count", "NUT,A1,Nut")
  expect tab.is_visible("Choose a column for: quantity")
  tab.type("The count, column 3", "Description")
  tab.type("The count", "NUT,A1,Nut,9,5,8")
  expect roles_shown(tab) == ["code", "shelf", "name", "ignored", "quantity", "ignored"]
}

test "choosing a column ends the dropped notice, and the old headings don't undo it in silence" {
  tab = open_tab("/")
  tab.paste("The count", "Code,Shelf,Qty,Tally\nNUT,A1,5,6")
  tab.type("The count, column 4", "Quantity")
  tab.type("The count", "Code,Shelf,Qty,Note\nNUT,A1,5,6")
  tab.type("The count, column 4", "Description")
  expect not tab.is_visible(dropped)
  tab.type("The count", "Code,Shelf,Qty,Tally\nNUT,A1,5,6")
  expect tab.is_visible(dropped)
}

fn drop_on_count(tab: BrowserTab, name: Str, text: Str) {
  tab.add_file(name, "text/csv", text.bytes)
  tab.drop_files(css("[data-side=count]"), [name])
}

test "a dropped file keeps the chosen columns just when it has the same headings" {
  tab = paste_sheets("PUMP,A-1,10,250", "Item code,Shelf,Qty,Tally\nPUMP,A-1,10,4")
  tab.type("The count, column 4", "Quantity")
  drop_on_count(tab, "same.csv", "Item code,Shelf,Qty,Tally\nPUMP,A-1,10,7")
  expect not tab.is_visible(dropped)
  tab.click("Find explanations")
  expect tab.is_visible("$750.00 short")

  tab.click("Edit sheets")
  drop_on_count(tab, "other.csv", "Item code,Shelf,Qty,Note\nPUMP,A-1,10,7")
  expect tab.is_visible(dropped)
  tab.click("Find explanations")
  expect tab.is_visible("$0.00 short")
}

test "each sheet's notes are under its own box, and come in a fixed order" {
  books = [
    "Main store",
    "Item code\tShelf\tOn hand\tUnit cost\tPack size",
    "NUT\tA-01\t10\t2\t100",
    "NUT\tA-01\t30\t4\t50",
  ]
  tab = paste_sheets(books.join("\n"), "NUT,A1,39")
  expect tab.texts(css("[data-side=books] .notes li")) == [
    "Skipped 1 line above the headings.",
    "Added 1 line to an earlier one for the same item and shelf.",
    "NUT has more than one cost, so $3.50 is used.",
    "NUT has several pack sizes, so a line has one only if its own rows agree on it.",
  ]
  expect tab.texts(css("[data-side=count] .notes li"))
    == ["A1 is read as A-01, the shelf in the books."]
  tab.click("Find explanations")
  expect tab.is_visible("$3.50 short")
}
