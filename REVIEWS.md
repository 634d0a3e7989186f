# Reviews

**Still open:** bugs 3 to 7, and 10 to 13. Bugs 1, 2, 8 and 9 have been fixed, and so has what questions 1 and 6 describe. The owner has settled bug 14 and the other questions as the page behaves, and README.md says how.

## 2027-01-08, of 09d2b08

I read the code, and drove the built page in Chromium. These all held up:

- 600 random steps over 24 small counts, with cards, cartons, recounts, tolerances, accepting, taking back, undo and reloads. After each, the downloads' sums, the acceptances and the net change in book value agreed with my own sums.
- Two tabs on one count, Undo after "New count", a double click on Accept, tabbing down the recount list, odd text in a recount field, and full storage, which gets a notice.
- 5,000 differing lines on one shelf. Finding the cards took 3 s, and a recount 2.4 s.

I also gave the reader 4,000 generated pairs of sheets, with three separators, both styles of number, quotes and line breaks. It got 37 wrong. The small ones, which I read, had no headings, and were bug 7 or README.md's limit on two-line descriptions.

### Bugs, worst first

Rows with no headings are code, shelf, quantity, cost, description and pack size in the books, and code, shelf and quantity in the count.

**1. Mending one row undoes the columns that were chosen by hand, and a loss vanishes.** The books are `PUMP,A-1,10,250` and `NUT,C-3,1200,2`, under the headings `Item code,Shelf,On hand,Unit cost`. The count is:

```
Item code,Shelf,Qty,Tally
PUMP,A-1,10,4
NUT,C-3,1200,1,200
```

Choose Tally as the count's Quantity. The page reports line 3, so delete the comma in `1,200`, and press "Find explanations".

- Right: $1,500.00 short. The headings haven't changed, and nobody chose another column.
- Seen: that key sets Quantity back to Qty, with no notice. The page says $0.00 unexplained, and "The count is closed".
- It happens in "Edit sheets" too. With Price (400) and Our cost (250) in the books, and Our cost chosen, I added a row that ended in a spare tab. Every item went back to its Price, six missing pumps became $2,400.00, and their write-off was taken back as if their line had changed.

**2. A line's pack size is silently replaced by another shelf's.** Books: `NUT,A-1,1200,2,,100` and `NUT,D-5,601,2,,50`. Count: `NUT,A-1,1200` and `NUT,D-5,12`. Press "Counted in cartons" for D-5, and confirm.

- Right: 12 cartons of 50, leaving $2.00 short, since the card is "at the pack size in the books". If an item may have only one size, the paste screen should say which is used, as it does for costs.
- Seen: "5 cartons of NUT were counted as 5 instead of 500", leaving $188.00 short, with no note anywhere. With the books' two rows swapped, it's 12 cartons and $2.00.

**3. Pair by hand shows a made-up loss, and its Confirm does nothing.** Books: `FUSE-BX,A-1,15,15,,10`. Count: `FUSE-BX,A-1,12` and `FUSE,A-1,30`. Pair FUSE-BX with FUSE.

- Right: the warning that FUSE has no cost, so there's no telling the gain or loss. README.md says that such a code can only be explained as one that was written wrong.
- Seen: "Cartons found as singles", with "Loss of $45.00" and "30 × $0.00 in". Confirm closes the dialog as if it had worked, but there's no correction and no notice. It's the same if the carton's code is the unknown one.

**4. A code that isn't in the books gets a carton card.** Books: `BRG-6204,A-1,2,80`. Count: `BRG-62O4,A-1,24`, with a letter O.

- Right: one card, for 2 written wrong, and 22 left open, by the same rule of README.md.
- Seen: a second card, "2 of BRG-62O4 were counted as 24", at a guessed pack of 12, which "explains $0.00". Confirming both closes the count. If the 22 are real, that's $1,760.00 of bearings, which no figure ever shows.

**5. The recount list cuts off long shelf names.** Books: `PUMP,MAIN-A-01-02-1,10,250` and `PUMP,MAIN-A-01-02-2,10,250`. Count 4 on each.

- Right: each row shows its shelf, so that a recount can be typed on the right one.
- Seen: both rows say `MAIN-A-01-0…`, even in a window 1,920 pixels wide, and pointing at the name shows no more.

**6. A good row is refused if its description is a number.** Under `Item code,Description,Shelf,On hand,Unit cost`, the books have `BRG-6205,6205,A-1,5,120` and `TAP,Tap,A-2,6,1`. Count: `BRG-6205,A-1,3` and `TAP,A-2,6`.

- Right: $240.00 short. The row has five cells for five headings, and a cut quantity can't push anything into a column on its left.
- Seen: "A comma seems to cut a number in two", and the item is left out, with the usual warning.

**7. A CSV with no headings is split at its descriptions' semicolons.** Books: `TAPE,A-1,12,2.50,Tape; blue; 50m` and `GLUE,A-2,3,4,Glue; clear; 1l`.

- Right: two lines are read, as they are with a row of headings.
- Seen: the first column is `TAPE,A-1,12,2.50,Tape`, and the page asks for a cost column that can't be chosen.

### For the owner to decide

Each of these follows README.md or a ticket, but could hurt. I tried them all.

1. **Should "Confirm N likely" overrule a recount?** Books: `SEAL,B-2,120,3,,12`. Count 10, and recount 10. The cartons card is still Likely, and doesn't mention the recount. Confirming all the likely cards explains away a $330.00 loss that was counted twice.
2. **Is a decimal point or a slash just punctuation?** With FUSE-1.5A in the books and FUSE-15A counted, "Code written wrong" is Likely, with no gain or loss and no advice. So is PIPE-12 for PIPE-1/2. These are probably other items.
3. **Should the adjustments spell codes as the books do?** `cap-10µF` on `a-1` comes out as `CAP-10ΜF` on `A-1`, with a Greek capital mu. A stock system may not know either name.
4. **Should an unquoted 1,200 ever be misread in silence?** Under `Item code,Shelf,On hand,Unit cost,Pack size`, the row `NUT,A-1,1,200,2,` is read as 1 at $200, with no note. A count of 1,200 is then $239,800.00 over.
5. **What about cartons that were written under a wrong code?** Books: `NUT-100,A-1,1201,2,,100`. Count: `NUT-1OO,A-1,12`. Once the code is put right, $2,378.00 is short, and there's no "Counted in cartons", since the line's own count is 0. All that's left is to type a recount that nobody made.

## 2027-01-08, a second look, of 4829e99

The code is as the first review left it, so its bugs and questions stand, and the numbers here go on from theirs. I read the code, and drove the built page in Chromium where that review hadn't. These all held up:

- Printing, as a PDF: the sample in dark mode, and long codes and shelves. The recount list at a phone's width and a tablet's.
- Opening files: a byte-order mark, CRLF, the same name twice, Latin-1, UTF-16, and one cut short inside a quote. Eleven odd codes, such as `=1+1` and `00123`, downloaded and pasted back.
- Double clicks on Confirm, Dismiss and Take back. Ctrl+Z in a field, Undo after 105 steps, and scrolling away from a recount that's just been typed. Coming back by Back after another tab had changed the count.
- 30,000 lines, where finding the cards took 1.6 s. One item that differs on 2,000 shelves took 1.4 s.

I also gave the reader 1,000 generated sheets with up to three title lines. In 31, a date such as `Printed Friday, 8 January, 2027` was reported as stock, as README.md warns. Two, which had one row under two such dates, were split at the wrong separator, and couldn't be compared. The rest had all their rows read.

### Bugs, worst first

Rows with no headings are laid out as above.

**8. A carton's own code is taken for cartons of cartons, which invents stock or hides a loss.** Books: `FUSE-BX,A-1,10,15,,10` and `FUSE,D-5,5,1.50`. Count: `FUSE-BX,A-1,1` and `FUSE,D-5,95`. So nine boxes of ten were opened.

- Right: "9 cartons of FUSE-BX turned up as 90 of FUSE", with no gain or loss. README.md says that FUSE-BX is the carton, and holds its pack size. So its line is already in cartons, and one box counted as 1 is no miscount.
- Seen: the only card is a Likely "1 carton of FUSE-BX was counted as 1 instead of 10". The right card appears only if that one is dismissed. Confirm it, recount FUSE as 95 and accept: the count closes with a gain of $135.00. The adjustments add 90 fuses, and leave all ten boxes in the books.
- With no FUSE rows at all, nine boxes are really gone. The same Likely card closes the count with no loss.

**9. Two spellings of one shelf become a Likely move.** Books: `NUT,A-01,50,2` and `BOLT,007,9,1`. Count: `NUT,A-1,50` and `BOLT,7,9`, as when a spreadsheet drops the zeros.

- Right: if these are the same shelves, the books don't change. If they may be different ones, the card shouldn't say that they're the same.
- Seen: two Likely "On the wrong shelf" cards, each with "They share a shelf" as its evidence. After "Confirm 2 likely", the adjustments empty A-01 and 007, and put the goods on A-1 and 7, which the books don't have.

**10. Confirming part of a cartons card can lose the rest of it.** Books: `SEAL,B-2,125,3` and `SEAL,B-3,0,3`. Count: `SEAL,B-2,10` and `SEAL,B-3,5`. Confirm the move of 5, and then 4 of the 10 cartons of 12.

- Right: a card for the other 6 cartons, which explains $198.00. That's what happens with 120 in the books and no move.
- Seen: $198.00 "with no card", and "Needs a recount". There's no "Counted in cartons" either, since the pack size was a guess.

**11. Some titles are taken for the headings.** README.md says that up to ten lines above the headings are skipped. These books have the rows `NUT,A-1,5,2` and `BOLT,A-2,5,2`.

- Right: the title is skipped, and both rows are read, once the columns are chosen if need be.
- Seen, with `Stock list` above `Stock no,Place,Level,Value`: after choosing the four columns, "Read 0 lines", and each row has "more cells than headings". Without the title, both are read.
- Seen, with `Location:,Main store,Product:,All` above `Item code,Shelf,On hand,Unit cost`: the columns have to be chosen by hand, and then the real headings are an unreadable line.

**12. Searching the corrections for a shelf misses its mix-ups and cartons.** Try the sample, confirm the likely cards, and search Corrections for `A-02`, and then for `A-04`.

- Right: the mix-up of BLT-1050S, and then the cartons of NUT-M10. Each row shows that shelf, and `B-02` does find its move.
- Seen: no rows, as if nothing had to change on those shelves.

**13. Shelves with Cyrillic letters aren't neighbors by their letter.** Books: `BLT-10,А-1,10,1` and `BLT-11,Б-1,10,2`. Count 7 and 13.

- Right: a Likely mix-up, as on A-1 and B-1, since the names are one step apart in a single letter.
- Seen: a Long shot, which says "The shelves aren't neighbors".

**14. A code written wrong comes ahead of a carton mix-up.** Books: `FUSE-BX,A-1,10,15,,10` and `FUSE,A-1,5,1.50`. Count: `FUSE-BX,A-1,7`, `FUSE,A-1,8` and `FUSE-8X,A-1,3`.

- Right, by README.md: the mix-up of FUSE-BX with FUSE, which comes ahead of "any miscount of either, even a Likely one".
- Seen: only "3 of FUSE-BX were written down as FUSE-8X". That looks the better guess, so it may be README.md that should change.

Bug 5 cuts off long codes too, if they have no hyphen or space to break at. `CAP_0603_100NF_50V_X7R_10PCT_MURATA_A` shows as `CAP_0603_100NF_50V_X7R_…`. The printed list has both in full.

### For the owner to decide

I tried each of these.

6. **Should a recount also settle the wrong code that its goods were written under?** Books: `PUMP-100,A-1,12,250,Pump`. Count: `PUMP-1OO,A-1,10,Pump`. Confirm the card, and the other two pumps need a recount. Recount PUMP-100 as 10. The correction is taken back, as README.md says, so the same ten pumps are now on both lines. A new Likely card says that the two missing ones were written down as PUMP-1OO, and confirming it explains away a $500.00 loss. Nothing says to recount PUMP-1OO as 0.
7. **Should Accept go ahead when the recount beside it has been refused?** Books: `NUT,A-1,2000,2`. Count 1500, and recount 195 by mistake. Type `1 950` over it, which a sheet could have, and click Accept. A notice says "This isn't valid", but the same click writes off $3,610.00 in place of $100.00, and closes the count.
8. **Should the page ask when a count has two columns of quantities?** Books: `PUMP,A-1,10,250`. The count is `PUMP,A-1,10,4`, under `SKU,Bin,Quantity,Physical count`. Quantity is used, and "The count is closed" with $1,500.00 missing. The only sign is "Not used" under the last column. In the books, Price is likewise preferred to Cost price.
