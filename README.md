# Stock Count Leftovers Explained

After a stock count, many of the lines that disagree with the books aren't losses at all. This page pairs shortages with the surpluses that explain them: goods on the wrong shelf, lookalike items, and cartons counted as singles. It has no server, and saves your work in the browser.

It's written in Stet, whose pages are experimental. It has only been tried in Chromium.

## Using it

1. **Paste** the books and the count from a spreadsheet, open them as CSV files, or try the sample. Both need an item code, a shelf and a quantity, and the books need a unit cost. Descriptions and pack sizes give better cards.
2. **Explain.** Each card shows its evidence and its gain or loss. Confirm all or part of it, or dismiss it to free its units for the next best explanation. You can pair two lines by hand too. The cards are guesses, so check before you confirm.
3. **Corrections** lists what to change. Moves and mix-ups go in the books. A miscount is fixed on the count sheet, so that goods which are there don't get written off.
4. **Recount** lists what's left, with the most money first. Print it, and type in what's found.

**All lines** shows the sum for each line. Every list can be downloaded. Undo goes back up to 100 steps, until the page is reloaded or another tab changes the count.

## Open questions

- Quantities are whole units. Should goods such as 12.5 m of cable be allowed? For now such a line can't be read.
- An item has one cost. If the books give several, the first is used, and the paste screen says so. Should they be averaged?
- Downloads are written for a spreadsheet, so some codes and shelves get an apostrophe (see below). Is a plain file needed too, for loading into a stock system?

## Its rules

These are proved for all inputs, for calls that return:

- **The book quantity plus confirmed corrections plus the unexplained remainder equals the count,** on every line. Confirming never changes what was booked or counted.
- **No missing unit is explained twice,** and nor is an extra one. That covers the cards on offer too, so they can all be confirmed together. Confirming never enlarges a difference, or turns a shortage into a surplus.
- **A mix-up between items of different cost has a gain or loss,** which is the quantity times the difference in cost. It can't be confirmed without both costs, or passed off as a move, and rounding never makes it zero. That the page *shows* it is only tested.
- The recount list has each line with something unexplained exactly once, and is in order of money.
- A correction's changes bring the books and the count together by just what was explained. A miscount never changes the books.
- "New count" clears the work only after you've said yes. This relies on Stet's experimental model of a page.

The rest is only tested: reading and joining the sheets, finding and ranking the cards, which lines and how many units each kind of explanation takes, the totals, recounts, saving, undo, the downloads, and everything that's drawn.

## What else you'll notice

- Codes and shelves are put in capitals, and repeated lines are added together. A line that's only on one sheet is 0 on the other.
- If a line can't be read and you go on, its whole item is left out, with a warning. A quantity above 9,999,999 is taken for a stray barcode.
- A code that isn't in the books has no cost, so it adds nothing to the totals. It can only be explained as another code on its shelf that was written wrong. To give it a cost, add it to the books with a quantity of 0.
- Money unexplained is shortages *plus* surpluses. It's kept to four decimals and shown in cents, so figures on screen may not add up to the last cent.
- Shelves are neighbors if their names are one step apart in one number or single letter, as A-03 is from A-04 and B-03. A code that ends in -BX, -CTN or the like is the carton of the code without it.
- A move changes the shelf in the books, so the goods should stay where they were counted.
- A recount takes back any correction that no longer fits. Editing the sheets takes back the decisions about lines whose figures changed.
- In a download, a code, shelf or description that a spreadsheet could take for a number or a formula gets an apostrophe, which Excel shows. So 00123 comes out as `'00123`, and the sample's E-01 as `'E-01`, while 123 and A-01 are left alone. Take the apostrophes off before loading the file into a stock system. Pasting it back here does that for you. A name that only looks like a date, such as DEC-01, gets none, and a spreadsheet may change it.
- Pasted text is saved when you press "Find explanations". With 5,000 lines, that took about a second, a key in a sheet's box 0.4 s, and confirming a card 0.1 s.

## The code

    stet run --watch                 # serves the page, and needs Node 22.15 or later
    stet prove --thorough
    stet test --thorough --scripts
    stet release                     # writes the site to site/dist

| In site/src | What it has |
|-|-|
| rules/ | The ledger, money and postings, with most of the claims. Start at ledger.stet |
| matching/ | The search for explanations. It only proposes, and the ledger decides |
| reading/ | From pasted text to lines |
| work.stet, session.stet | What's saved, and the page's state |
| reports.stet, floor.stet | The rows to download, and the shelf map's layout |
| views/ | The screens, each beside its styles and page tests |

The tables, tabs, dialogs, toasts, tooltips, comboboxes, shortcuts, uploads, icons and undo are Stet's own parts. One that might have fitted was left: extra/diff_view compares documents and files by words and lines, where a card marks single characters in a code.
