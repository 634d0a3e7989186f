import csv
import test_tabs { BrowserTab, css, open_tab }
import ./pages {
  adjustment_lines, confirm_likely, download, downloaded_lines, go_to, open_count, open_sample,
  type_recount,
}
import ./reports { LineRow, PostingRow }
import ./rules/stock { Money }

with test_tabs

test "README.md's first count gives the cards, figures and adjustments that it shows" {
  tab = open_count(
    """
      Item code,Shelf,On hand,Unit cost,Pack size
      BRG-6205,B-02,36,11.50,
      VB-A45,B-04,14,9.25,
      VB-A54,B-05,18,12.75,
      TAPE,C-01,120,2.00,12
      PUMP,D-01,10,50.00,
      """,
    """
      Item code,Shelf,Counted
      BRG-6205,B-02,12
      BRG-6205,B-03,24
      VB-A45,B-04,20
      VB-A54,B-05,12
      TAPE,C-01,10
      PUMP,D-01,7
      """,
  )
  expect tab.texts(css("h1")) == ["6 of 6 lines still to explain"]
  expect tab.texts(css("#unexplained :is(b, small)"))
    == ["$1,054.00", "$722.50 short, $331.50 over"]
  expect tab.texts(css(".offer h3"))
    == ["On the wrong shelf", "Cartons counted as singles", "Items mixed up"]
  expect tab.texts(css(".sentence")) == [
    "24 of BRG-6205 were on B-03 instead of B-02. That explains $552.00.",
    "10 cartons of TAPE were counted as 10 instead of 120. That explains $220.00.",
    "6 booked as VB-A54 were really VB-A45. That explains $132.00.",
  ]
  expect tab.texts(css(".outcome b")) == ["No gain or loss", "No gain or loss", "Loss of $21.00"]

  confirm_likely(tab, 3)
  expect tab.texts(css("#unexplained b")) == ["$150.00"]
  type_recount(tab, "PUMP on D-01", "8")
  tab.click("Accept PUMP on D-01")
  expect tab.is_visible("The count is closed")
  expect tab.texts(css(".result b")) == ["$100.00", "$0.00", "Loss of $121.00"]
  expect adjustment_lines(tab) == [
    "BRG-6205,B-02,36,-24,12,-276.0000",
    "BRG-6205,B-03,0,24,24,276.0000",
    "VB-A45,B-04,14,6,20,55.5000",
    "VB-A54,B-05,18,-6,12,-76.5000",
    "PUMP,D-01,10,-2,8,-100.0000",
  ]
}

test "a decision can be undone and redone" {
  tab = open_sample()
  tab.click(css(".offer:first-child .primary"))
  tab.press("ctrl+z")
  expect tab.is_visible("All 14")
  tab.click("Redo")
  tab.reload()
  expect tab.is_visible("All 13")
}

test "a new count starts empty, and even that can be undone" {
  tab = open_sample()
  tab.click("New count")
  tab.click("Clear it all")
  expect tab.value("The books") == ""
  tab.click("Undo")
  expect tab.is_visible("All 14")
}

test "two tabs share their decisions, and neither can undo the other's" {
  first = open_sample()
  second = open_tab("/")
  first.click(css(".offer:first-child .primary"))
  second.click(css(".offer:first-child .primary"))
  first.press("ctrl+z")
  expect first.is_visible("All 12") and second.is_visible("All 12")
}

test "every screen fits a phone" {
  tab = open_tab("/")
  tab.resize(360, 740)
  expect not tab.overflows_horizontally(css("html"))
  tab.click("Try a sample storeroom")
  confirm_likely(tab, 10)
  for name in ["Explain", "Corrections", "Recount", "All lines"] {
    go_to(tab, name)
    expect not tab.overflows_horizontally(css("html"))
  }
}

test "a storeroom with hundreds of differences is worked through" {
  set_time_limit(120s)
  var books = "", count = ""
  for i in 0..2000 {
    books.add("P{i},A-{i},20,2\n")
    count.add(match i % 10 {
      0 => "P{i},A-{i},15\nP{i},A-{i + 1},5\n"
      5 => "P{i},A-{i},19\n"
      else => "P{i},A-{i},20\n"
    })
  }

  tab = open_count(books, count)
  expect tab.texts(css("h1")) == ["600 of 2,200 lines still to explain"]
  tab.click("Show more cards")
  expect tab.count(css(".offer")) == 60
  confirm_likely(tab, 200)
  expect tab.texts(css("#unexplained b")) == ["$400.00"]
  go_to(tab, "Recount")
  expect downloaded_lines(tab).size == 201
}

fn downloaded<T: csv.Csv + Owned>(tab: BrowserTab, list: Str) -> List<T> {
  go_to(tab, list)
  if tab.is_disabled("Download CSV") { return [] }
  csv.decode<T>(download(tab), ',')
}

// Checks the spec's three rules on what the page gives out, whatever the sheets now hold. Returns
// how many corrections had a gain or a loss.
fn expect_the_rules(tab: BrowserTab) -> Int {
  lines = downloaded<LineRow>(tab, "All lines")
  postings = downloaded<PostingRow>(tab, "Corrections")
  for line in lines {
    own = postings.filter(it => it.code == line.code and it.shelf == line.shelf)
    corrected = own.sum(it => if it.record == "Books" { it.change } else { -it.change })
    expect line.corrected == corrected and line.book + corrected + line.unexplained == line.counted
    expect own.sum(it => it.change.abs()) + line.unexplained.abs()
      == (line.counted - line.book).abs()
  }

  outcomes = tab.texts(css("tbody .outcome b"))
  for i, shown in outcomes {
    gain = postings.filter(it => it.number == i + 1).sum(it => it.worth_change)
    amount = shown.bytes.filter(byte => byte.is_digit() or byte == '.').utf8_lossy()
    expect shown.starts_with(if gain == 0 { "No gain" } else if gain > 0 { "Gain" } else { "Loss" })
    expect Money.read("0{amount}") == gain.abs()
  }

  outcomes.count(shown => not shown.starts_with("No gain"))
}

test "clicking around at random breaks nothing, and keeps the three rules" {
  set_time_limit(5m)
  tab = open_sample()
  var mix_ups_seen = 0
  for _burst in 0..8 {
    tab.run_random_steps(10)

    // A new tab has no dialog, filter or search in the way.
    onlooker = open_tab("/")
    if onlooker.is_visible("Edit sheets") { mix_ups_seen += expect_the_rules(onlooker) }
    onlooker.close()
  }

  expect mix_ups_seen > 0
}
