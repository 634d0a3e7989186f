import test_tabs { css }
import ../pages { confirm_likely, edit_books, open_count, open_sample, type_recount }

with test_tabs

test "the totals follow what's confirmed" {
  tab = open_sample()
  expect tab.texts(css("#unexplained b")) == ["$3,432.41"]
  expect tab.texts(css(".legend li"))
    == ["$0.00 explained", "$2,670.81 on cards", "$761.60 with no card"]
  confirm_likely(tab, 10)
  expect tab.texts(css("h1")) == ["13 of 46 lines still to explain"]
  expect tab.texts(css("#unexplained :is(b, small)"))
    == ["$1,505.75", "$1,258.95 short, $246.80 over"]
  expect tab.texts(css(".legend li"))
    == ["$1,926.66 explained", "$744.15 on cards", "$761.60 with no card"]
  expect tab.texts(css("#mix-ups :is(b, small)"))
    == ["Loss of $97.50", "$7.50 gained, $105.00 lost"]
}

test "the bar's parts are as long as their shares of the money" {
  tab = open_count("NUT,A1,13,0.01", "NUT,A1,0\nNUT,A2,4")
  tab.type("How many", "1")
  tab.click("Confirm")
  for (part, share) in [("done", 200), ("waiting", 600), ("left", 900)] {
    expect tab.attribute(css(".bar .{part}"), "style") == "flex-grow: {share};"
  }
}

test "a write-off closes the count without explaining anything, unless a line was unreadable" {
  tab = open_count("PUMP,A-1,10,50", "PUMP,A-1,7")
  type_recount(tab, "PUMP on A-1", "7")
  expect not tab.is_visible("The count is closed")
  tab.click("Accept PUMP on A-1")
  tab.reload()
  expect tab.is_visible("The count is closed")
  expect tab.texts(css(".legend li"))[..2] == ["$0.00 explained", "$150.00 accepted"]
  expect tab.texts(css("#mix-ups small")) == ["$0.00 gained, $0.00 lost"]

  edit_books(tab, "PUMP,A-1,10,50\nCABLE,B-1,12.5,2")
  expect not tab.is_visible("The count is closed")
  expect tab.texts(css(".result p"))
    == ["Written off $150.00", "Written in $0.00", "Net change in book value Loss of $150.00"]
}
