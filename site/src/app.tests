import test_tabs { css, open_tab }
import ./pages { confirm_likely, downloaded_lines, go_to, open_count, open_sample }

with test_tabs

test "a decision can be undone and redone" {
  tab = open_sample()
  tab.click(css(".offer:first-child .primary"))
  tab.press("ctrl+z")
  expect tab.is_visible("All 14")
  tab.click("Redo")
  tab.reload()
  expect tab.is_visible("All 13")
}

test "a new count starts empty, and even that can be undone" {
  tab = open_sample()
  tab.click("New count")
  tab.click("Clear it all")
  expect tab.value("The books") == ""
  tab.click("Undo")
  expect tab.is_visible("All 14")
}

test "two tabs share their decisions, and neither can undo the other's" {
  first = open_sample()
  second = open_tab("/")
  first.click(css(".offer:first-child .primary"))
  second.click(css(".offer:first-child .primary"))
  first.press("ctrl+z")
  expect first.is_visible("All 12") and second.is_visible("All 12")
}

test "every screen fits a phone" {
  tab = open_tab("/")
  tab.resize(360, 740)
  expect not tab.overflows_horizontally(css("html"))
  tab.click("Try a sample storeroom")
  confirm_likely(tab)
  for name in ["Explain", "Corrections", "Recount", "All lines"] {
    go_to(tab, name)
    expect not tab.overflows_horizontally(css("html"))
  }
}

test "a storeroom with hundreds of differences is worked through" {
  set_time_limit(120s)
  var books = "", count = ""
  for i in 0..2000 {
    books.add("P{i},A-{i},20,2\n")
    count.add(match i % 10 {
      0 => "P{i},A-{i},15\nP{i},A-{i + 1},5\n"
      5 => "P{i},A-{i},19\n"
      else => "P{i},A-{i},20\n"
    })
  }

  tab = open_count(books, count)
  expect tab.texts(css("h1")) == ["600 of 2,200 lines still to explain"]
  tab.click("Show more cards")
  expect tab.count(css(".offer")) == 60
  tab.click("Confirm 200 likely")
  tab.click("Confirm them")
  expect tab.texts(css("#unexplained b")) == ["$400.00"]
  go_to(tab, "Recount")
  expect downloaded_lines(tab).size == 201
}

test "clicking around at random breaks nothing" {
  set_time_limit(120s)
  open_sample().run_random_steps(80)
}
