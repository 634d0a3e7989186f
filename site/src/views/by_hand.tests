import test_tabs { BrowserTab, css }
import ../pages { go_to, open_count, pair_by_hand, type_recount }

with test_tabs

fn pair(short: Str, over: Str) -> BrowserTab {
  tab = open_count("MOP,A1,9,12\nBROOM,F7,2,7.50", "MOP,A1,4\nBROOM,F7,5\nODD,C2,5")
  pair_by_hand(tab, short, over)
  tab
}

test "any two items can be paired by hand, and the loss is shown first" {
  tab = pair("mop", "f7")
  expect tab.texts(css(".outcome b")) == ["Loss of $13.50"]
  tab.click("Confirm")
  expect tab.count(css("dialog")) == 0
  expect tab.texts(css("#unexplained b, #mix-ups b")) == ["$24.00", "Loss of $13.50"]
}

test "typing over a line that was picked by hand takes the pair's card away" {
  tab = pair("mop", "broom")
  tab.type("Surplus", "mop")
  expect tab.count(css(".offer")) == 0 and tab.is_visible("No matches")
}

test "a mix-up with an item that has no cost is refused" {
  tab = pair("mop", "odd")
  expect tab.count(css(".offer")) == 0
  expect tab.has_text(css("dialog .alert"), "ODD has no cost")
}

test "boxes that are paired with their singles aren't swapped one for one" {
  tab = open_count("FUSE-BX,C1,12,16\nFUSE,C2,14,1.85,Fuse,10", "FUSE-BX,C1,9\nFUSE,C2,44")
  pair_by_hand(tab, "c1", "c2")
  expect tab.texts(css("dialog .outcome b")) == ["Gain of $7.50"]
}

test "a recounted line can still be paired with a code that was written wrong" {
  tab = open_count("PUMP-100,A-1,12,250", "PUMP-1OO,A-1,10")
  type_recount(tab, "PUMP-100 on A-1", "0")
  go_to(tab, "Explain")
  pair_by_hand(tab, "pump", "pump")
  tab.click(css("dialog .primary"))
  expect tab.is_visible("$500.00 short") and tab.is_visible("$2,500.00 explained")
}
