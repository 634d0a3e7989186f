// Takes drawn steps on the page and in the model, and compares their figures after each one.
import test_tabs { BrowserTab, css, open_tab, wait }
import ./figures { cards_on, expect_figures }
import ./model { Correction, Mistake, Stock, Storeroom, dollars }
import ./pages { go_to, open_count }

with test_tabs

// The codes all resemble each other, so that cards of every kind compete for the same units.
fn crowded() -> Storeroom {
  Storeroom {
    lines: [
      Stock { code: "P1N-12", shelf: "A1", cents: none, book: 0, first: 3 },
      Stock { code: "PIN-12", shelf: "A1", cents: 125, book: 30, first: 5 },
      Stock { code: "PIN-12-BX", shelf: "A1", cents: 700, book: 2, first: 4 },
      Stock { code: "PIN-21", shelf: "A1", cents: 310, book: 2, first: 12 },
      Stock { code: "PIN-12", shelf: "A2", cents: 125, book: 1, first: 19 },
      Stock { code: "PIN-12-BX", shelf: "A2", cents: 700, book: 5, first: 2 },
      Stock { code: "PIN-21", shelf: "A2", cents: 310, book: 9, first: 2 },
    ],
  }
}

test "a crowded storeroom opens with the model's figures" {
  expect_figures(open_count(crowded().books_text(), crowded().count_text()), crowded())
}
