import test_tabs { BrowserTab, css }
import ../pages { open_count }

with test_tabs

fn pair(short: Str, over: Str) -> BrowserTab {
  tab = open_count("MOP,A1,9,12\nBROOM,F7,2,7.50", "MOP,A1,4\nBROOM,F7,5\nODD,C2,5")
  choose(tab, short, over)
  tab
}

fn choose(tab: BrowserTab, short: Str, over: Str) {
  tab.click("Pair by hand")
  for (field, text) in [("Shortage", short), ("Surplus", over)] {
    tab.type(field, text)
    tab.press("enter")
  }
}

test "any two items can be paired by hand, and the loss is shown first" {
  tab = pair("mop", "f7")
  expect tab.texts(css(".outcome b")) == ["Loss of $13.50"]
  tab.click("Confirm")
  expect tab.count(css("dialog")) == 0
  expect tab.texts(css("#unexplained b, #mix-ups b")) == ["$24.00", "Loss of $13.50"]
}

test "typing over a choice takes the card away" {
  tab = pair("mop", "broom")
  tab.type("Surplus", "mop")
  expect tab.count(css(".offer")) == 0 and tab.is_visible("No matches")
}

test "a mix-up with an item that has no cost is refused" {
  tab = pair("mop", "odd")
  expect tab.count(css(".offer")) == 0
  expect tab.has_text(css("dialog .alert"), "ODD has no cost")
}

test "boxes that are paired with their singles aren't swapped one for one" {
  tab = open_count("FUSE-BX,C1,12,16\nFUSE,C2,14,1.85,Fuse,10", "FUSE-BX,C1,9\nFUSE,C2,44")
  choose(tab, "c1", "c2")
  expect tab.texts(css("dialog .outcome b")) == ["Gain of $7.50"]
}
