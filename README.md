# Stock Count Leftovers Explained

After a stock count, many of the lines that disagree with the books aren't losses at all. This page pairs shortages with the surpluses that explain them, such as goods on the wrong shelf, lookalike items, and cartons counted as singles. You confirm the explanations that are right, recount what's left, and download the adjustments for your stock system.

The page has no server, and saves your work in the browser. It's written in Stet, whose pages are experimental, and it has only been tried in Chromium. To start it, you need Stet and Node 22.15 or later. Run this in the project's folder, and open the address that it prints.

    stet run --watch

## A first count

**1. Paste the sheets.** You can paste cells from a spreadsheet, open CSV files, or try the page's sample storeroom. For this example, paste this into "The books":

```
Item code,Shelf,On hand,Unit cost,Pack size
BRG-6205,B-02,36,11.50,
VB-A45,B-04,14,9.25,
VB-A54,B-05,18,12.75,
TAPE,C-01,120,2.00,12
PUMP,D-01,10,50.00,
```

Paste this into "The count", and press "Find explanations":

```
Item code,Shelf,Counted
BRG-6205,B-02,12
BRG-6205,B-03,24
VB-A45,B-04,20
VB-A54,B-05,12
TAPE,C-01,10
PUMP,D-01,7
```

Each item on each shelf is a *line*. All six lines disagree, and $1,054.00 is unexplained, of which $722.50 is short and $331.50 is over.

**2. Confirm the cards.** The Explain tab offers three, all graded Likely.

| Card | What it says | It explains | Gain or loss |
|-|-|-|-|
| On the wrong shelf | 24 of BRG-6205 were on B-03 instead of B-02. | $552.00 | No gain or loss |
| Cartons counted as singles | 10 cartons of TAPE were counted as 10 instead of 120. | $220.00 | No gain or loss |
| Items mixed up | 6 booked as VB-A54 were really VB-A45. | $132.00 | Loss of $21.00 |

Cards are guesses, so check each one's evidence. Then press "Confirm 3 likely" and "Confirm them". Each card becomes a *correction*, and only the three missing pumps are left, at $150.00.

**3. Recount what's left.** The Recount tab has a list to print and take to the shelves. Suppose that you find 8 pumps. Type 8 in their row and press Enter, and then press "Accept" to write off the other two, at $100.00. The count is now closed, and the net change in book value is a loss of $121.00.

**4. Download the adjustments.** The Corrections tab lists what to change, and "Download adjustments" gives this file:

```
Item code,Shelf,Books,Change,New quantity,Change in book value
BRG-6205,B-02,36,-24,12,-276.0000
BRG-6205,B-03,0,24,24,276.0000
VB-A45,B-04,14,6,20,55.5000
VB-A54,B-05,18,-6,12,-76.5000
PUMP,D-01,10,-2,8,-100.0000
```

TAPE isn't in it, because its books were right. It was a *miscount*, which is fixed on the count sheet so that goods which are there don't get written off. The All lines tab shows how each line adds up.

## What's proved, and what's only tested

These rules are proved for every input, unless a sum is so large that it overflows, which stops that step with an error. An acceptance counts as a correction in all of them.

- **The book quantity plus confirmed corrections plus the unexplained remainder equals the count,** on every line. Confirming never changes what was booked or counted.
- **No missing unit is explained twice,** and nor is an extra one. All the suggested cards can be confirmed together. Confirming never enlarges a difference, or turns a shortage into a surplus.
- **A mix-up between booked items of different cost has a gain or loss,** which is the quantity times the difference in cost. It can't be passed off as a move or a miscount, and rounding never makes it zero. This doesn't cover a [code that isn't in the books](#codes-that-arent-in-the-books).
- **Every acceptance that stands** is on a line that was recounted or that the present tolerance covers, and leaves nothing unexplained there.
- **The books plus the adjustment plus what's unexplained equal the count with its miscounts fixed,** on every line. The adjustments' values add up to the net change in book value.

Many smaller rules are proved too, and each subject below ends by saying which. Nothing else is proved. In particular, **the page around the rules is only tested.** That includes whether each button calls the right rule and saves its answer, whether the screen shows that answer, and whether a line is marked as recounted, or as not on the count sheet, only when it should be. Read the [limits and known bugs](#limits) before you rely on a count.

## The rules, by subject

### Reading the sheets

- Both sheets need an item code, a shelf and a quantity, and the books need a unit cost. Descriptions and pack sizes give better cards.
- Codes and shelves are put in capitals, and rows for the same item and shelf are added together. A line that's only on one sheet is 0 on the other.
- If a row can't be read and you go on, its whole item is left out, with a warning. If its code is missing or wrong, no item can be left out, and the warning says that its goods may show as short or over. A quantity above 9,999,999 is taken for a stray barcode.
- Both sheets have one style of numbers, which is guessed. If a figure such as 1.250 could be read two ways, the paste screen says how it was read.
- Up to ten lines above the headings are skipped as a title, unless one is taken for the headings (see [Known bugs](#known-bugs)). The paste screen says how many. One that has three cells, of which one is a number, is read as stock.
- In a sheet with no headings, a first row without a digit, or an early one with two words such as "Rack" and "Pack", is taken for them, and you're asked to choose the columns. Add a row of headings instead.
- Columns that you choose last while the sheet's headings are unchanged, or there are still none, however wide any row becomes. If the headings change, the columns are guessed afresh, and the paste screen says that your choices were dropped. They return if you put the headings back before you choose again or find the explanations. So a sheet with no headings that's pasted over another keeps its choices.
- A cell in quotes can run over several lines, and the paste screen says which. If its quotes are taken for inch or ditto marks instead (see [Limits](#limits)), each line of that sheet may be read by itself. A row with a ditto mark for its code or shelf can't be read.

**It's proved** that while a sheet has chosen columns, each is read as chosen. Once its columns are known, each row is either read or reported, just once, and its code, shelf, quantity and cost come from their own cells. Each item and shelf that was read has exactly one line, or none if the item has a reported row, and a line's books and count are the sums of its rows. **The rest is only tested,** including splitting the text into cells, finding the headings and columns, keeping or dropping your choices, reading a number, deciding which rows to refuse, the descriptions and the lines' order.

### Shelves

- Two names match if they have the same runs of letters and of digits, in the same order, ignoring a number's leading zeros. So A-01, A-1 and A1 match, but B-11 and B-1-1 don't. A name with no letter or digit matches nothing, and numerals other than 0 to 9 count as letters.
- A shelf in the count that's nowhere in the books, and matches exactly one shelf there, is read as that one, and the paste screen says so. So a real shelf A-1 that the books don't list is read as their A-01, and so is 1.5 as 1-05. To keep it apart, add it to the books with a quantity of 0.
- Any other two names are different shelves, so goods may be offered as a move between them. That includes two spellings that are both in the books, two that aren't, and one in the count that matches several.
- Shelves are neighbors if their names are one step apart in one number or single letter from A to Z, as A-03 is from A-04 and B-03.

**It's proved** that, given the two sheets' shelf names, one is read as another exactly by the second rule, and that this changes nothing else about its row. **The rest is only tested,** including gathering those names, whether two of them match, and "They share a shelf".

### Costs and totals

- An item has one cost on every shelf. If the books give it several, that's their average, weighted by book quantity, over the rows whose quantity is above 0. It's rounded to four decimals, with halves going up. If no row is above 0, it's the highest. The paste screen names the item and the cost.
- Money unexplained is shortages *plus* surpluses. It's kept to four decimals and shown in cents, so figures on screen may not add up to the last cent.
- The net change in book value is the mix-ups' gains and what's written in, less their losses and what's written off.
- Sheets or a recount that would be worth too much to add up are refused. That's checked as the page runs.

**It's proved** that each item is costed this way, in any order of its rows, and that its cost lies between their lowest and highest. Only a code that isn't in the books has none. The money short, over, unexplained, explained, written off and written in are each the sum over the lines. The mix-ups' gains and losses leave out acceptances, and the net change includes them. **The rest is only tested,** including the note on the paste screen, and the split into "on cards" and "with no card".

### Cards

- A suggested card shows its evidence and its gain or loss, and is graded Likely, Possible or Long shot. You can confirm all or part of it, or dismiss it to free its units for the next best explanation. You can also pair two lines by hand.
- Where cards want the same units, a Likely one takes them before a Possible one.
- There are three kinds of miscount: "Code written wrong", "Cartons counted as singles" and "Singles counted as cartons". Every other correction goes in the books.
- A move changes the shelf in the books, so the goods should stay where they were counted.
- A mix-up between two booked codes always goes in the books. If the counter may have written the wrong code, recount both lines instead, as its card says.
- Confirming all the likely cards asks first, and takes those that the filters leave. If another tab changes a line, a correction or the tolerance meanwhile, your yes confirms nothing, and the page says so. If it only dismisses one of the cards, your yes still confirms them all.

**It's proved** that each kind of explanation takes just the units that its mistake would cause, so a carton of 12 that was counted as one takes 11. The gains and losses that you're asked about are the sums over those cards. **The rest is only tested,** including finding, grading and ranking the cards, the filters, dismissing, and pairing by hand. What another tab has changed is checked as the page runs.

### Codes that aren't in the books

- Such a code has no cost, so it adds nothing to the totals, and its line can't be accepted. To give it a cost, add it to the books with a quantity of 0. Until its line is recounted, its row says to recount it or add it to the books.
- It can be confirmed as "Code written wrong" for another code on its shelf. That has no gain or loss, even if it's really another item. It can also get two cards that it shouldn't (see [Known bugs](#known-bugs)).
- "Code written wrong" can be Likely only if the codes differ just by lookalike characters (O, Q and 0; I, L and 1; Z and 2; S and 5; B and 8), punctuation (with spaces and symbols), or zeros at the start. Any other such card is at most Possible, and says how to see the gain or loss if the code is really another item. A code that has lost its zeros gets a card however short it is.

**It's proved** that confirming all the likely cards never takes an unknown code for a booked one, unless the page finds that they differ only in those ways. **The rest is only tested,** including comparing the two codes.

### Cartons

- A line's pack size is the one that its own rows give. If they give none, it's the item's, provided that the books give the item just one. Otherwise, or if its own rows disagree, the line has none, and a card may guess one. The paste screen names any item with several. A cell such as 1 or "each" gives no pack size.
- A code that ends in BX, BOX, CT, CTN, CS, CASE, PK or PACK, after a hyphen, slash, underscore, point or space, is the carton of the code without that, whether or not that one is in the books. It holds its own pack size, unless it has none or its singles' size fits exactly. Its line is already in cartons, so it's never explained as "Cartons counted as singles".
- A carton and its singles that are off by the same number, in opposite directions, are offered as a one-for-one mix-up, on any shelves. It's always Possible, and comes ahead of a repacking of those lines that only partly cancels, and of any carton miscount of either, even a Likely one. But "Code written wrong" comes first if it ranks higher, as a Likely one does. Like any mix-up, it's listed under Lookalikes.
- "Counted in cartons", on the recount list, opens a "Cartons counted as singles" card at the line's pack size. The card has no grade, and can be confirmed or canceled. The button isn't printed.
  - "How many" starts at the shortage divided by one less than the pack size and rounded down, or at the count if that's smaller. It goes by the shortage that the line's corrections leave, and by the count less the cartons already confirmed there. It can be lowered as far as 1, but not raised.
  - A line has the button exactly when it has a pack size, its code isn't a carton's, and that number is 1 or more. A card that's waiting or dismissed makes no difference.
  - Confirming makes the same correction as a suggested card, so it never changes the books, and it isn't a recount. The rest of the shortage stays on the list, and can be accepted only if the line had been recounted or the tolerance covers it.

**It's proved** that each line has that pack size, in any order of the rows, and that no carton's own line is explained as "Cartons counted as singles". No suggested card, or "Counted in cartons", uses more of a line's count than its earlier carton miscounts have left. The proofs also cover which lines have that button's card, its number and pack size, and what comes of confirming any number from 1 to that. **The rest is only tested,** including reading or guessing a pack size, telling a carton's code, how much of the count each carton miscount uses, and that "How many" can't be raised.

### Recounts

- The recount list has each line with something unexplained exactly once, with the most money first.
- A recount replaces that line's count and no other, and confirms nothing.
- Entering, changing or clearing one takes back the line's miscounts and its acceptance, even if it finds the same figure as the first count. If the mistake was made twice, confirm its card again, or pair a wrong code by hand.
- It also takes back any correction that no longer fits. A move, a mix-up, a repacking or another line's miscount stays, if its lines are still short or over by enough for all their corrections.
- A miscount that's suggested for a recounted line is at most Possible, and says that the line was recounted. So confirming all the likely cards never corrects a recount, whichever of them the filters leave.
- "Code written wrong" isn't suggested for a recounted line of the books until the unknown code's line has been recounted too, since the same goods may be on both. You can still pair them by hand.

**It's proved** what the list holds and in what order, what a recount replaces, that its line's miscounts and acceptance go, and that those other corrections stay. It's also proved that the likely cards never correct the count on a recounted line, and that "Code written wrong" waits for the second recount. **The rest is only tested,** including the table that draws the list, which corrections stay when only some fit, that two equal corrections both stay, and that other lines' acceptances do. It's only tested, too, that other miscounts are still suggested, and say that their line was recounted.

### Accepting, and closing the count

- Accepting a line puts all that's unexplained on it in the books, as "Written off" or "Written in", at the item's cost. It's a correction like any other, but it doesn't count as explained, or as a mix-up. The shelf map has a color for it.
- A line of a booked item may be accepted if it has been recounted, or if its money unexplained, before rounding, is at most the tolerance. The tolerance doesn't cover an item that costs 0, or a line that's not on the count sheet and has no other correction.
- The tolerance is 0 or more, with up to four decimals, and is typed as the sheets' costs are. It's saved with the count, and is 0 for a new one.
- Accept all asks first, and takes every line that may be accepted and has no card waiting, even one that a search is hiding. A dismissed card isn't waiting. Another tab's change cancels your yes as it does for the likely cards, and so does any change to which lines would be taken.
- An acceptance is taken back, with a notice, when another correction on its line is taken back for any reason, or when a lower tolerance no longer allows it. [A recount](#recounts) or [an edit](#editing-saving-and-undo) can take it back too, also with a notice. One Undo restores the whole step, but raising the tolerance again doesn't.
- The count is closed when no line has a unit unexplained and no pasted row was unreadable. That locks nothing.

**It's proved** exactly which lines can be accepted, which ones Accept all takes, and when the count is closed. The figures that you're asked about are the sums over those lines. Taking back a correction also takes back the acceptances on its lines, and nothing else, and raising the tolerance loses no correction and adds none. **The rest is only tested,** including counting the unreadable rows, and that lowering the tolerance keeps the acceptances that it still covers.

### Downloads

- Every list can be downloaded for a spreadsheet. There, a code, shelf or description that could be taken for a number or a formula gets an apostrophe, which Excel shows. So 00123 comes out as `'00123`, and the sample's E-01 as `'E-01`, while 123 and A-01 are left alone. Pasting the file back here takes the apostrophes off. A name that only looks like a date, such as DEC-01, gets none, and a spreadsheet may change it.
- The adjustments are for the stock system, and not for a spreadsheet. They're plain CSV, with no byte-order mark or added apostrophes. The file can be downloaded as soon as it has a row. Each one has all the changes so far, so load only one.
- The adjustments have just one row for each line whose book quantity changes, netting all its corrections but the miscounts, and no row for any other. They go by shelf and then by code, with E-2 before E-10.

**It's proved** that the adjustments have just those rows, that each new quantity is the books plus the change, and that each value is the change at the item's cost. In the corrections' download, a correction's changes in book value add up to its gain or loss, which is 0 for a move or a miscount. A miscount never changes the books, nothing else changes the count sheet, and making every change leaves each line off by just what's unexplained. **The rest is only tested,** including the rows' order, and writing them as CSV.

### Editing, saving and Undo

- Pasted text is saved when you press "Find explanations". Until then, Undo is hidden and the browser asks before you leave. If another tab has changed the sheets meanwhile, you're asked before yours replace them.
- Editing the sheets keeps a correction or a dismissal exactly when its lines are read as before, apart from their descriptions, though an acceptance also goes if another correction on its line does. A recount is kept exactly when its line is still there, with the same first count. A notice says how many decisions were taken back.
- Undo goes back up to 100 steps, until the page is reloaded or another tab changes the count.

**It's proved** what an edit keeps, and that working the count out again from its lines and corrections, as a reload does, loses no correction and adds none. Two more proofs rely on Stet's experimental model of a page: "New count" clears the work only after you've said yes, and the page never works with two lines for the same item and shelf. **The rest is only tested,** including the notice, saving, reading the save back, and Undo.

### A count that an older page saved

- It's read and costed by today's rules, and keeps each recount and correction that still fits its lines, under the books' name for the shelf. A notice says how many were taken back, until the count is next changed.
- Where two spellings of a shelf become one line, a move between them goes. An acceptance stays if it's still all that's unexplained. A recount stays unless it may be of just some of the goods, or more than one of the lines' recounts found any. If it goes, so do the line's miscounts and its acceptance.
- Cartons go if they were "Cartons counted as singles" on a carton's code, or if a line's pack size has changed and no card would have theirs now.
- A save from before there was a tolerance has one of 0. One that's now worth too much to add up opens at its sheets, so that the cost can be corrected.

**What an older save keeps is only tested.**

## Limits

### In reading the sheets

- Quantities are whole. 12.5 m of cable is reported as unreadable, and its item is left out. So is a cost with more than four decimals, such as 0.333333, or in a form that isn't known, such as "4,20 zł".
- If a sheet has two columns that could be its quantity or its cost, the page picks one without asking, and shows the other as "Not used". It takes Quantity before Physical count, and Price before Cost price, so check the columns.
- Between commas, an unquoted 1,200 makes two cells. The row is reported if that pushes a cell past the headings, or a number into the description. Otherwise it's misread with no note, as `NUT,A-1,1,200,2,` is for 1 at $200 when the last column is the pack size.
- Text can't always settle whether two quotes enclose a description of several lines, or are inch or ditto marks around a row. Where a row would fit between them, spaces decide. It's a description if most of its commas (or other separators) have a space or a line break after them, and most of those between the row's cells don't.
  - So `BOLT,HEX,M8,ZINC` with `GRADE,8.8` below it is taken for two rows, which are reported or misread. So may be a description that begins or ends with a comma or a line break, or one whose row is wider than every one-line row, headings included.
  - Two rows that have spaces only between their stray quotes are joined, with a note, unless one of the quotes is a ditto mark.

### In the cards

- Cards are ranked on the first differences, so that confirming one doesn't reshuffle the rest. So a card can say "It accounts for the whole line" after another has taken part of it. And a shortage is only tried against its ten best lookalikes, so among dozens of equal ones, most get no card.
- A decimal point or a slash in a code counts as punctuation. So FUSE-15A for FUSE-1.5A, or PIPE-12 for PIPE-1/2, can be a Likely "Code written wrong", with no gain or loss, though it's probably another item.
- A carton is known only by its code's ending. So ICE-PACK, or boxes that really came in cases, get no "Cartons counted as singles" card or button, and have to be recounted. A box with a code such as FUSEBX or FUSE-10 can still be taken for a box of boxes.
- A card with a guessed pack size says "The books give no pack size", even on a line whose item has several.
- Cartons that were written under a wrong code get no "Counted in cartons" once the code is put right, since that line's own count is 0. Mend the code in the count's sheet, or recount the line.

### In closing the count

- Accept goes by the last recount that was valid, even if what you've just typed over it is refused by the same click. Undo takes it back.
- The adjustments have codes and shelves in capitals, however the books spell them. So `cap-10µF` on `a-1` comes out as `CAP-10ΜF` on `A-1`, which a stock system may not know.

### In speed

With 5,000 lines, finding explanations took about a second, a key in a sheet's box 0.4 s, and confirming a card 0.1 s. When all of them differed, finding took 2 s and confirming up to 0.4 s, while accepting all and downloading the adjustments took about 0.1 s each.

### Known bugs

- Pairing a carton with its singles by hand, when one of the two codes isn't in the books, shows a made-up gain or loss that takes that code's cost as 0. Its Confirm closes the dialog, but makes no correction and gives no notice.
- A code that isn't in the books can get a "Singles counted as cartons" card, at a guessed pack size, which explains $0.00. Confirming it can close the count, though the goods may be real and no figure has shown their worth.
- Confirming part of a cartons card can lose the rest of it, if its pack size was guessed and fitted only once a move was taken off. The line then has no card and no "Counted in cartons".
- On screen, the recount list cuts off a long shelf name, or a long code with no hyphen or space, so two rows can look the same. The printed list has them in full.
- Searching Corrections for a shelf misses the mix-ups and the cartons on it.
- Between commas, a good row whose description is a number, as in `BRG-6205,6205,A-1,5,120`, can be refused as if a comma had cut a number in two. Its item is then left out.
- A CSV with no headings can be split at its descriptions' semicolons instead of its commas. A row of headings prevents that.
- A title can be taken for the headings, if the real ones are in words that the page doesn't know, or if it has cells such as "Location:" and "Product:". The real headings, or every row, are then reported as unreadable, so delete the title.
- Shelves that differ by a letter outside A to Z, such as the Cyrillic А-1 and Б-1, aren't neighbors. So a mix-up between them can be graded too low.

## The code

    stet prove --thorough            # proves the claims
    stet test --thorough --scripts   # runs the tests
    stet release                     # writes the site to site/dist

| In site/src | What it has |
|-|-|
| rules/ | The ledger, money and postings, with the main rules' claims. Start at ledger.stet |
| reading/ | The steps from pasted text to lines, and the paste screen's notes. Start at pastes.stet |
| matching/ | The search for explanations, which only proposes, since the ledger decides. Start at offers.stet. The rule on recounted lines is in recounts.stet, the cards made by hand in by_hand.stet, and what's confirmed or accepted all at once in in_bulk.stet |
| work.stet, older_saves.stet, session.stet | What's saved, bringing an older save up to date, and the page's state |
| reports.stet, adjustments.stet, floor.stet | The lists' rows, the file for the stock system, and the shelf map's layout |
| app.stet, views/ | The page's frame, and its screens, each beside its styles and page tests |
| sample/ | The sample storeroom |
| fixtures.tests, pages.tests | The values and the page's steps that the tests share |
| model.tests, figures.tests | A plain model of a count, and the comparison of each screen with it |

Four files of tests reach widest:

- reading/grid.tests reads back drawn exports, whose descriptions have commas and line breaks, and drawn sheets with stray quotes in any column.
- reading/pastes.tests writes drawn rows out as sheets, with stray quotes, cut numbers and unreadable figures, and reads them back.
- session.tests takes 115 drawn steps in two tabs: confirming in part or all at once, dismissing, taking back, recounting, editing, undoing and reloading. Another 80 mix in accepting and changing the tolerance, and 40 more saying that a line was counted in cartons. After each, it compares the summary, the cards, the three lists, the corrections' download and the adjustments with a plain model. Its seeds are fixed.
- app.tests clicks at random, and checks the first three proved rules every ten steps. It also works through the first count above.

The tables, tabs, dialogs, toasts, tooltips, comboboxes, shortcuts, uploads, icons and undo are Stet's own parts. One that might have fitted was left: extra/diff_view compares documents and files by words and lines, where a card marks single characters in a code.
