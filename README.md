# Stock Count Leftovers Explained

After a stock count, many of the lines that disagree with the books aren't losses at all. This page pairs shortages with the surpluses that explain them: goods on the wrong shelf, lookalike items, and cartons counted as singles. It has no server, and saves your work in the browser.

It's written in Stet, whose pages are experimental. It has only been tried in Chromium.

## Using it

1. **Paste** the books and the count from a spreadsheet, open them as CSV files, or try the sample. Both need an item code, a shelf and a quantity, and the books need a unit cost. Descriptions and pack sizes give better cards.
2. **Explain.** Each card shows its evidence and its gain or loss. Confirm all or part of it, or dismiss it to free its units for the next best explanation. You can pair two lines by hand too. The cards are guesses, so check before you confirm.
3. **Corrections** lists what to change. Moves and mix-ups go in the books. A miscount is fixed on the count sheet, so that goods which are there don't get written off. Its second download, the adjustments, is for the stock system.
4. **Recount** lists what's left, with the most money first. Print it, and type in what's found, or say that a line was counted in cartons. Accept a difference that's real, or too small to be worth the walk, until the count is closed.

**All lines** shows the sum for each line. Every list can be downloaded. Undo goes back up to 100 steps, until the page is reloaded or another tab changes the count.

## A line that was counted in cartons

- **"Counted in cartons",** on the recount list, opens a "Cartons counted as singles" card at the line's pack size. The card has no grade, and can be confirmed or canceled. The button isn't printed.
- **"How many"** starts at the books less the count, divided by one less than the pack size and rounded down, or at the count if that's smaller. It can be lowered as far as 1, but not raised.
- **On a line that already has corrections,** it goes by the shortage that they leave, and by the count less the cartons already confirmed there. Otherwise a missing unit, or a carton, could be explained twice.
- **A line has no button** if it has no pack size, if it has a carton's code, or if that number would be below 1. A card that's waiting or dismissed makes no difference.
- **Confirming** makes the same correction as a suggested card, so it never changes the books. It isn't a recount: the rest of the shortage stays on the list, and can be accepted only by the rule below.

## Closing the count

- **Accepting** a line puts all that's unexplained on it in the books, as "Written off" or "Written in", at the item's cost. It's a correction like any other, but it doesn't count as explained, or as a mix-up. The shelf map has a color for it.
- **A line may be accepted** if it has been recounted, or if its money unexplained, before rounding, is at most the tolerance. The tolerance doesn't cover an item that costs 0, or a line that's not on the count sheet and has no other correction. A code that isn't in the books has to be added to them first.
- **The tolerance** is 0 or more, with up to four decimals, and is typed as the sheets' costs are. It's saved with the count, and is 0 for a new count or an older save.
- **Accept all** asks first, and takes every line that may be accepted and has no card waiting, even one that a search is hiding. A dismissed card isn't waiting.
- **An acceptance is taken back,** with a notice, when its line's recount changes or is cleared, when another correction on its line is taken back for any reason, when an edit changes its line's figures, or when a lower tolerance no longer allows it. One Undo restores the whole step. Raising the tolerance again doesn't.
- **The count is closed** when no line has a unit unexplained and no pasted line was unreadable. That locks nothing. The net change in book value is the mix-ups' gains and what's written in, less their losses and what's written off.
- **The adjustments** have one row for each line whose book quantity changes, netting all its corrections but the miscounts. They go by shelf and then by code, with E-2 before E-10. The file is plain CSV, with no byte-order mark or added apostrophes, so it isn't for a spreadsheet. It can be downloaded as soon as it has a row. Each has all the changes so far, so load only one.

## A count that an older page saved

It's read by today's rules, and keeps each recount and correction that still fits its lines, under the books' name for the shelf. A notice says how many were taken back, until the count is next changed.

- **Where two spellings of a shelf become one line,** a move between them goes. An acceptance stays if it's still all that's unexplained. A recount stays unless it may be of just some of the goods, or more than one of the lines' recounts found any. If it goes, so do the line's miscounts and its acceptance.
- **Cartons** go if they were "Cartons counted as singles" on a carton's code, or if a line's pack size has changed and no card would have theirs now.

## Limits

- Quantities are whole. 12.5 m of cable is reported as unreadable, and its item is left out. So is a cost with more than four decimals, such as 0.333333, or in a form that isn't known, such as "4,20 zł".
- Cards are ranked on the first differences, so that confirming one doesn't reshuffle the rest. So a card can say "It accounts for the whole line" after another has taken part of it. And a shortage is only tried against its ten best lookalikes, so among dozens of equal ones, most get no card.
- A carton is known only by its code's ending, whether or not its singles are in the books. So ICE-PACK, or boxes that really came in cases, get no "Cartons counted as singles" card or button, and have to be recounted. A box with a code such as FUSEBX or FUSE-10 can still be taken for a box of boxes.
- A card with a guessed pack size says "The books give no pack size", even on a line whose item has several.
- Shelves are matched only by their names. A real shelf A-1 that the books don't list is read as their A-01, and so is 1.5 as 1-05. To keep it apart, add it to the books with a quantity of 0. Two spellings stay different shelves if both are in the books, if neither is, or if the count's matches several, so goods may still be offered as a move between them. A name with no letter or digit matches nothing, and numerals other than 0 to 9 count as letters.
- A decimal point or a slash in a code counts as punctuation. So FUSE-15A for FUSE-1.5A, or PIPE-12 for PIPE-1/2, can be a Likely "Code written wrong", with no gain or loss, though it's probably another item.
- Cartons that were written under a wrong code get no "Counted in cartons" once the code is put right, since that line's own count is 0. Mend the code in the count's sheet, or recount the line.
- If a sheet has two columns that could be its quantity or its cost, the page picks one without asking, and shows the other as "Not used". It takes Quantity before Physical count, and Price before Cost price, so check the columns.
- Between commas, an unquoted 1,200 makes two cells. The line is reported if that pushes a cell past the headings, or a number into the description. Otherwise it's misread with no note, as `NUT,A-1,1,200,2,` is for 1 at $200 when the last column is the pack size.
- Accept goes by the last recount that was valid, even if what you've just typed over it is refused by the same click. Undo takes it back.
- The adjustments have codes and shelves in capitals, however the books spell them. So `cap-10µF` on `a-1` comes out as `CAP-10ΜF` on `A-1`, which a stock system may not know.
- All the downloads but the adjustments are for spreadsheets, so some codes and shelves get an apostrophe (see below).
- Text can't always settle whether two quotes enclose a description of several lines, or are inch or ditto marks around a row. Where a row would fit between them, spaces decide. It's a description if most of its commas (or other separators) have a space or a line break after them, and most of those between the row's cells don't.
  - So `BOLT,HEX,M8,ZINC` with `GRADE,8.8` below it is taken for two rows, which are reported or misread. So may be a description that begins or ends with a comma or a line break, or one whose row is wider than every one-line row, headings included.
  - Two rows that have spaces only between their stray quotes are joined, with a note, unless one of the quotes is a ditto mark.

### Known bugs

- Pairing a carton with its singles by hand, when one of the two codes isn't in the books, shows a made-up gain or loss that takes that code's cost as 0. Its Confirm closes the dialog, but makes no correction and gives no notice.
- A code that isn't in the books can get a "Singles counted as cartons" card, at a guessed pack size, which explains $0.00. Confirming it can close the count, though the goods may be real and no figure has shown their worth.
- Confirming part of a cartons card can lose the rest of it, if its pack size was guessed and fitted only once a move was taken off. The line then has no card and no "Counted in cartons".
- On screen, the recount list cuts off a long shelf name, or a long code with no hyphen or space, so two rows can look the same. The printed list has them in full.
- Searching Corrections for a shelf misses the mix-ups and the cartons on it.
- Between commas, a good row whose description is a number, as in `BRG-6205,6205,A-1,5,120`, can be refused as if a comma had cut a number in two. Its item is then left out.
- A CSV with no headings can be split at its descriptions' semicolons instead of its commas. A row of headings prevents that.
- A title can be taken for the headings, if the real ones are in words that the page doesn't know, or if it has cells such as "Location:" and "Product:". The real headings, or every row, are then reported as unreadable, so delete the title.
- Shelves that differ by a letter outside A to Z, such as the Cyrillic А-1 and Б-1, aren't neighbors. So a mix-up between them is graded too low.

## Its rules

### Proved

These rules are proved for every input, unless a sum is so large that it overflows, which stops that step with an error. **What's around them is only tested:** that each button calls the right rule and saves its answer, that the screen shows that answer, and that a line is marked as recounted, or as not on the count sheet, only when it should be.

- **The book quantity plus confirmed corrections plus the unexplained remainder equals the count,** on every line. Confirming never changes what was booked or counted.
- **No missing unit is explained twice,** and nor is an extra one. All the suggested cards can be confirmed together. Confirming never enlarges a difference, or turns a shortage into a surplus.
- **A mix-up between booked items of different cost has a gain or loss,** which is the quantity times the difference in cost. It can't be passed off as a move or a miscount, and rounding never makes it zero. But a code that isn't in the books has no cost, so it can be confirmed as "Code written wrong", with no gain or loss, even if it's really another item.
- **Every acceptance that stands** is on a line that was recounted or that the present tolerance covers, and leaves nothing unexplained there. The three rules above count it as a correction.
- **The books plus the adjustment plus what's unexplained equal the count with its miscounts fixed,** on every line. The adjustments' values add up to the net change in book value.
- **Confirming all the likely cards never corrects the count on a line that was recounted,** whichever of them the filters leave.
- **Saying that a line was counted in cartons never changes the books, and isn't a recount,** whatever number is confirmed. What's left can be accepted only if the line had been recounted, or the tolerance covers it.

A miscount is a correction to the count sheet: a code written wrong, cartons counted as singles, or singles counted as cartons.

These smaller rules are proved too:

| | Proved | Only tested |
|-|-|-|
| Reading | While a sheet has chosen columns, each is read as chosen, however wide its rows are. Once its columns are known, each of its rows is either read or reported, just once. Its code, shelf, quantity and cost come from their own cells. | Splitting the text into rows and cells, finding the headings and each column, keeping your choices through an edit or saying that they were dropped, reading a cell as a number, and deciding which rows to refuse. |
| Shelves | Given the two sheets' shelf names, one in the count is read as another exactly when it's not among the books' and matches just one of them. That changes nothing else about its row. | Gathering those names, whether two of them match, the note on the paste screen, and "They share a shelf". |
| Lines | Each item and shelf that was read has exactly one line, unless the item has a reported row, and then it has none. A line's books and count are the sums of its rows. | Descriptions, and the order of the lines. |
| Pack sizes | A line has the pack size that "What else you'll notice" gives it, or else none. The order of the rows never changes that. | Reading a cell as a pack size, and the note on the paste screen. |
| Costs | An item has one cost on every shelf, by the rule under "What else you'll notice". The order of its rows never changes that cost, which lies between their lowest and highest. Only a code that isn't in the books has none. | The note on the paste screen. |
| Units | Each kind of explanation takes just the units that its mistake would cause, so a carton of 12 that was counted as one takes 11. No suggested card, or "Counted in cartons", uses more of a line's count than its earlier carton miscounts have left. No line with a carton's code is ever explained as "Cartons counted as singles". | Telling a carton's code. How much of the count each carton miscount uses. Finding and ranking the cards, and guessing a pack size. |
| Counted in cartons | A line has that card exactly when it has a pack size, its code isn't a carton's, and "How many" would start at 1 or more. The card is for that number, at the line's pack size. Any number from 1 to that can be confirmed. | That "How many" can't be raised. |
| Likely cards | Confirming all the likely cards never takes an unknown code for a booked one, unless the page finds that they differ only by lookalike characters, punctuation or zeros at the start. | Comparing the two codes, and which other cards are Likely. |
| Recounts | A recount replaces that line's count and no other, and confirms nothing. Entering, changing or clearing one takes back the line's miscounts and its acceptance. A move, a mix-up, a repacking or another line's miscount stays, if its lines are still short or over by enough for all their corrections. "Code written wrong" is never suggested for a recounted line of the books unless its other line was recounted too. | That other miscounts are still suggested, and say that their line was recounted. Which corrections stay when only some fit, that two equal corrections both stay, and that other lines' acceptances do. |
| Accepting | A line can be accepted exactly when "Closing the count" says that it may. Accept all takes every such line that has no card waiting, and no other. Taking back a correction also takes back the acceptances on its lines, and nothing else. | That lowering the tolerance keeps the acceptances that it still covers. |
| Editing | Editing the sheets keeps a correction or a dismissal exactly when its lines are read as before, apart from their descriptions. But an acceptance is taken back if another correction on its line is. A recount is kept exactly when its line has the same first count. | The notice of how many were taken back. |
| Reloading | Working the count out again from its lines and corrections, as a reload does, loses no correction and adds none. Nor does raising the tolerance. | Saving, reading the save back, and what an older save keeps. |
| Totals | The money short, over, unexplained, explained, written off and written in are each the sum over the lines. The mix-ups' gains and losses leave out acceptances, and the net change includes them. The figures shown before you confirm or accept all are the sums over those cards or lines. The count is closed exactly when no unit is unexplained and no line is unreadable. | Which cards the filters leave, counting the unreadable lines, and the split into "on cards" and "with no card". |
| Corrections | In the download, a correction's changes in book value add up to its gain or loss, which is 0 for a move or a miscount. Making every change leaves each line off by just what's unexplained. A miscount never changes the books, and nothing else changes the count sheet. | Writing the rows as CSV. |
| Adjustments | Each line whose book quantity changes has just one row, and no other line has any. Its new quantity is its books plus its change, and its value is the change at the item's cost. | The rows' order, and writing them as CSV. |
| Recount list | It has each line with something unexplained exactly once, with the most money first. | The table that draws it. |

Two more proofs rely on Stet's experimental model of a page. "New count" clears the work only after you've said yes, and the page never works with two lines for the same item and shelf.

### Only tested

Besides what's named above, that's dismissing, undo and pairing by hand. Four files of tests reach widest:

- reading/grid.tests reads back drawn exports, whose descriptions have commas and line breaks, and drawn sheets with stray quotes in any column.
- reading/pastes.tests writes drawn rows out as sheets, with stray quotes, cut numbers and unreadable figures, and reads them back.
- session.tests takes 115 drawn steps in two tabs: confirming in part or all at once, dismissing, taking back, recounting, editing, undoing and reloading. Another 80 mix in accepting and changing the tolerance, and 40 more saying that a line was counted in cartons. After each, it compares the summary, the cards, the three lists, the corrections' download and the adjustments with a plain model. Its seeds are fixed.
- app.tests clicks at random, and checks the three rules every ten steps.

### Checked as the page runs

- Sheets or a recount that would be worth too much to add up are refused. A saved count that's worth that much opens at its sheets, so that the cost can be corrected.
- If another tab changes a line or a correction while you're being asked about the likely cards, your yes confirms nothing, and the page says so. The same goes for a change of tolerance, and for Accept all, which also checks that its lines still have no card.

## What else you'll notice

- Codes and shelves are put in capitals, and repeated lines are added together. A line that's only on one sheet is 0 on the other.
- Two shelf names match if they have the same runs of letters and of digits, in the same order, ignoring a number's leading zeros. So A-01, A-1 and A1 match, but B-11 and B-1-1 don't. A shelf in the count that's nowhere in the books, and matches exactly one shelf there, is read as that one, and the paste screen says so. Any other two names are different shelves.
- If the books give an item several costs, its cost is their average, weighted by book quantity, over the rows whose quantity is above 0. It's rounded to four decimals, with halves going up. If no row is above 0, it's the highest. The paste screen names the item and the cost. A saved count is costed this way too, and keeps its corrections and recounts.
- A line's pack size is the one that its own rows give. If they give none, it's the item's, provided that the books give the item just one. Otherwise, or if its own rows disagree, the line has none, and a card may guess one, as it does where the books give none. The paste screen names any item with several. A cell such as 1 or "each" gives no pack size.
- If a line can't be read and you go on, its whole item is left out, with a warning. If its code is missing or wrong, no item can be left out, and the warning says that its goods may show as short or over. A quantity above 9,999,999 is taken for a stray barcode.
- Both sheets have one style of numbers, which is guessed. If a figure such as 1.250 could be read two ways, the paste screen says how it was read.
- Up to ten lines above the headings are skipped as a title, unless one is taken for the headings (see Limits), and the paste screen says how many. One that has three cells, of which one is a number, is read as stock. In a sheet with no headings, a first row without a digit, or an early one with two words such as "Rack" and "Pack", is taken for them, and you're asked to choose the columns. Add a row of headings instead.
- Columns that you choose last while the sheet's headings are unchanged, or there are still none, however wide any row becomes. If the headings change, the columns are guessed afresh, and the paste screen says that your choices were dropped. They return if you put the headings back before you choose again or find the explanations. So a sheet with no headings that's pasted over another keeps its choices.
- A cell in quotes can run over several lines, and the paste screen says which. If its quotes are taken for inch or ditto marks instead (see Limits), each line of that sheet may be read by itself. A line with a ditto mark for its code or shelf can't be read.
- A code that isn't in the books has no cost, so it adds nothing to the totals. It can be explained as another code on its shelf that was written wrong (see Limits for its other cards). To give it a cost, add it to the books with a quantity of 0.
- "Code written wrong" can be Likely only if the codes differ just by lookalike characters (O, Q and 0; I, L and 1; Z and 2; S and 5; B and 8), punctuation (with spaces and symbols), or zeros at the start. Any other such card is at most Possible, and says how to see the gain or loss if the code is really another item. A code that has lost its zeros gets a card however short it is.
- A miscount that's suggested for a recounted line is at most Possible, and says that the line was recounted. "Code written wrong" isn't suggested for a recounted line of the books until the unknown code's line has been recounted too, since the same goods may be on both. You can still pair them by hand. Until an unknown code's line is recounted, its row says to recount it or add it to the books.
- Where cards want the same units, a Likely one takes them before a Possible one.
- A mix-up between two booked codes always goes in the books. If the counter may have written the wrong code, recount both lines instead, as its card says.
- A carton and its singles that are off by the same number, in opposite directions, are offered as a one-for-one mix-up, on any shelves. It's always Possible, and comes ahead of a repacking of those lines that only partly cancels, and of any carton miscount of either, even a Likely one. But "Code written wrong" comes first if it ranks higher, as a Likely one does. Like any mix-up, it's listed under Lookalikes.
- Money unexplained is shortages *plus* surpluses. It's kept to four decimals and shown in cents, so figures on screen may not add up to the last cent.
- Shelves are neighbors if their names are one step apart in one number or single letter from A to Z, as A-03 is from A-04 and B-03.
- A code that ends in BX, BOX, CT, CTN, CS, CASE, PK or PACK, after a hyphen, slash, underscore, point or space, is the carton of the code without that. It holds its own pack size, unless it has none or its singles' size fits exactly. Its line is already in cartons, so it's never explained as "Cartons counted as singles".
- A move changes the shelf in the books, so the goods should stay where they were counted.
- A recount takes back any correction that no longer fits, and any miscount on its line, even if it finds the same figure. If the mistake was made twice, confirm its card again, or pair a wrong code by hand. Editing the sheets takes back the decisions about lines whose figures changed, but a recount stays unless its first count changed or its line has gone.
- In any download but the adjustments, a code, shelf or description that a spreadsheet could take for a number or a formula gets an apostrophe, which Excel shows. So 00123 comes out as `'00123`, and the sample's E-01 as `'E-01`, while 123 and A-01 are left alone. Pasting the file back here takes the apostrophes off. A name that only looks like a date, such as DEC-01, gets none, and a spreadsheet may change it.
- Pasted text is saved when you press "Find explanations". Until then, Undo is hidden and the browser asks before you leave. If another tab has changed the sheets meanwhile, you're asked before yours replace them.
- With 5,000 lines, finding explanations took about a second, a key in a sheet's box 0.4 s, and confirming a card 0.1 s. When all of them differed, finding took 2 s and confirming up to 0.4 s, while accepting all and downloading the adjustments took about 0.1 s each.

## The code

    stet run --watch                 # serves the page, and needs Node 22.15 or later
    stet prove --thorough
    stet test --thorough --scripts
    stet release                     # writes the site to site/dist

| In site/src | What it has |
|-|-|
| rules/ | The ledger, money and postings, with the three rules' claims. Start at ledger.stet |
| matching/ | The search for explanations. It only proposes, and the ledger decides |
| reading/ | From pasted text to lines |
| work.stet, older_saves.stet, session.stet | What's saved, bringing an older save up to date, and the page's state |
| reports.stet, floor.stet | The rows to download, and the shelf map's layout |
| model.tests, figures.tests | The plain model, and the comparison of each screen with it |
| views/ | The screens, each beside its styles and page tests |

The tables, tabs, dialogs, toasts, tooltips, comboboxes, shortcuts, uploads, icons and undo are Stet's own parts. One that might have fitted was left: extra/diff_view compares documents and files by words and lines, where a card marks single characters in a code.
