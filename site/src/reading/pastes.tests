import ../rules/fixtures { stocked }

fn reading(books: Str, count: Str) -> Reading {
  Pastes { books: Paste { text: books }, count: Paste { text: count } }.read()
}

test "lines are joined whatever their case, and put in shelf order" {
  expect reading(
    "BOLT,A10,5,0.20,Hex bolt,50\nNUT,A2,-3,0.05",
    "bolt,a10,4\nBOLT,A9,1\nODD,A9,2",
  ).lines
    == [
      Line { ..stocked("NUT@A2", -3, 0, cost: 0.05), source: :absent },
      stocked("BOLT@A9", 0, 1, cost: 0.20, pack: 50, name: "Hex bolt"),
      stocked("ODD@A9", 0, 2, cost: none),
      stocked("BOLT@A10", 5, 4, cost: 0.20, pack: 50, name: "Hex bolt"),
    ]
}

test "repeated lines are added, and the sheet says so" {
  found = reading("BOLT,A1,5,2\nBOLT,A1,6,3", "BOLT,A1,4\nBOLT,A1,3")
  expect found.lines == [stocked("BOLT@A1", 11, 7, cost: 2)]
  expect found.books.notes() == [
    "Added 1 line to an earlier one for the same item and shelf.",
    "BOLT has more than one cost. The first is used.",
  ]
}

test "the books' decimal commas tell how to read the count" {
  expect reading("BOLT\tA1\t1.000\t0,25", "BOLT\tA1\t2.000").lines
    == [stocked("BOLT@A1", 1000, 2000, cost: 0.25)]
}

test "each unreadable line gets a reason" {
  count =
    "Code,Shelf,Count\nA,S,\nB,S,2.5\nC,S,-1\nD,,1\n,S,1\nE,S,4006381333931\nF,S,1,200\nG,S,1,"
  found = reading("G,S,1,\nH,S,1,free", count)
  expect (found.books.problems + found.count.problems).map(it => "{it.line}: {it.reason}") == [
    "1: There's no unit cost. Write 0 if it's free.",
    "2: “free” isn't a cost with up to four decimals.",
    "2: There's no quantity. Write 0 for none.",
    "3: “2.5” isn't a whole number.",
    "4: A count can't be negative.",
    "5: There's no shelf.",
    "6: There's no item code.",
    "7: “4006381333931” is too large. Is it a barcode?",
    "8: There are more cells than headings.",
  ]
}

test "an unreadable count doesn't turn into a shortage" {
  found = reading("BOLT,A1,5,1\nBOLT,A2,5,1\nNUT,A1,2,1", "bolt,A1,five\nBOLT,A2,9\nNUT,A1,2")
  expect found.lines == [stocked("NUT@A1", 2, 2)]
  expect found.obstacle() is none
}

test "an empty side, or a fortune, can't be compared" {
  expect reading("BOLT,A1,5,1", "").obstacle() is not none
  expect reading("BOLT,A1,5000,4006381333931", "BOLT,A1,1").obstacle() is not none
}

test "chosen columns outlast an edit, but not another sheet" {
  paste = Paste { text: "A1,BOLT,5", roles: [:shelf, :code, :quantity] }
  expect paste.retyped("A1,BOLT,6", :count).roles == paste.roles
  expect paste.retyped("Code,Shelf,Count\nBOLT,A1,6", :count).roles is none
}
