// Steps that the page tests share.
import test_tabs { BrowserTab, open_tab }

pub fn open_sample() -> BrowserTab {
  tab = open_tab("/")
  tab.click("Try a sample storeroom")
  tab
}

pub fn open_count(books: Str, count: Str) -> BrowserTab {
  tab = open_tab("/")
  tab.type("The books", books)
  tab.type("The count", count)
  tab.click("Find explanations")
  tab
}

pub fn confirm_likely(tab: BrowserTab) {
  tab.click("Confirm 10 likely")
  tab.click("Confirm them")
}
