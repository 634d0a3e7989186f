import test_tabs { css, open_tab }
import ./pages { confirm_likely, go_to, open_sample }

with test_tabs

test "a decision can be undone and redone" {
  tab = open_sample()
  tab.click(css(".offer:first-child .primary"))
  tab.press("ctrl+z")
  expect tab.is_visible("All 14")
  tab.click("Redo")
  tab.reload()
  expect tab.is_visible("All 13")
}

test "a new count starts empty, and even that can be undone" {
  tab = open_sample()
  tab.click("New count")
  tab.click("Clear it all")
  expect tab.value("The books") == ""
  tab.click("Undo")
  expect tab.is_visible("All 14")
}

test "two tabs share their decisions, and neither can undo the other's" {
  first = open_sample()
  second = open_tab("/")
  first.click(css(".offer:first-child .primary"))
  second.click(css(".offer:first-child .primary"))
  first.press("ctrl+z")
  expect first.is_visible("All 12") and second.is_visible("All 12")
}

test "every screen fits a phone" {
  tab = open_tab("/")
  tab.resize(360, 740)
  expect not tab.overflows_horizontally(css("html"))
  tab.click("Try a sample storeroom")
  confirm_likely(tab)
  for name in ["Explain", "Corrections", "Recount", "All lines"] {
    go_to(tab, name)
    expect not tab.overflows_horizontally(css("html"))
  }
}
