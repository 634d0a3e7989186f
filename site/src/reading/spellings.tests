import test_tabs { css }
import ../fixtures { sheets, stocked }
import ../matching/pairs { pair_leads }
import ../pages { adjustment_lines, notes_shown, paste_sheets, type_tolerance }

test "a shelf that the count spells another way is read as the books' shelf" with test_tabs {
  tab = paste_sheets("NUT,A-01,50,2\nBOLT,007,9,1", "NUT,A1,30\nNUT,A-1,18\nBOLT,7,9")
  notes = notes_shown(tab)
  tab.click("Find explanations")
  expect tab.texts(css("[role=tab]")) == ["Explain 0", "Corrections 0", "Recount 1", "All lines 2"]
  expect tab.is_visible("$4.00 short")
  type_tolerance(tab, "$4")
  tab.click("Accept NUT on A-01")
  expect tab.is_visible("The count is closed")
  expect adjustment_lines(tab) == ["NUT,A-01,50,-2,48,-4.0000"]
  expect notes == [
    "Added 1 line to an earlier one for the same item and shelf.",
    "A1 and A-1 are read as A-01, the shelf in the books.",
    "7 is read as 007, the shelf in the books.",
  ]
}

test "a name with no single match in the books is its own shelf, and no card says otherwise"
    with test_tabs {
  shelf = each("A-1", "A1")
  tab = paste_sheets(
    "NUT,A-01,50,2\nTAP,A-1,4,1\nBOLT,B-11,9,1",
    "NUT,{shelf},50\nTAP,A-1,4\nBOLT,B-1-1,9",
  )
  notes = notes_shown(tab)
  tab.click("Find explanations")
  expect notes == []
  expect tab.texts(css(".offer h3")) == ["On the wrong shelf", "On the wrong shelf"]
  expect tab.texts(css(".sentence")) == [
    "50 of NUT were on {shelf} instead of A-01. That explains $200.00.",
    "9 of BOLT were on B-1-1 instead of B-11. That explains $18.00.",
  ]
  expect not tab.is_visible("They share a shelf")
}

// Two names match just when they have the same meaning, which is worked out by hand.
table Name  | written: Str               | meaning: Str {
  padded    | "A-01"                     | "A 1"
  dashed    | "A-1"                      | "A 1"
  joined    | "A1"                       | "A 1"
  ten       | "A-10"                     | "A 10"
  turned    | "1-A"                      | "1 A"
  eleven    | "A-11"                     | "A 11"
  one_one   | "A-1-1"                    | "A 1 1"
  spaced    | "A 01/001"                 | "A 1 1"
  no_number | "A"                        | "A"
  zero      | "A0"                       | "A 0"
  zeros     | "A-00"                     | "A 0"
  word      | "AB-1"                     | "AB 1"
  letters   | "A-B-1"                    | "A B 1"
  long      | "000123456789012345678901" | "123456789012345678901"
  long_bare | "123456789012345678901"    | "123456789012345678901"
  arabic_3  | "A-٣"                      | "A ٣"
  arabic_4  | "A-٤"                      | "A ٤"
  half      | "A1½"                      | "A 1 ½"
  query     | "?"                        | "?"
  star      | "*"                        | "*"
}

fn read_as(name: Name, booked: [Name]) -> Text {
  matches = Set.of(booked.filter(it => it.meaning == name.meaning))
  if matches.keys() is [only] { only.written } else { name.written }
}

test "each name in the count is read as its only match in the books, or else as it's written" {
  count = Name.all.map(it => "NUT\t{it.written}\t1").join("\n")
  for first in Name.all {
    for second in Name.all {
      books = "NUT\t{first.written}\t0\t1\nTAP\t{second.written}\t0\t1"
      lines = sheets(books, count).read().lines
      expect lines.flat_map(it => List.filled(it.counted, it.place.shelf)).sorted()
        == Name.all.map(it => read_as(it, [first, second])).sorted()
    }
  }
}

test "a card says that two lines share a shelf just when they do" {
  for here in Name.all {
    for there in Name.all {
      leads = pair_leads([
        stocked("PIN-12@{here.written}", 9, 4),
        stocked("PIN-21@{there.written}", 4, 9),
      ])
      expect leads.map(it => it.clues.has(:same_shelf)) == [here == there]
    }
  }
}

test "a shelf is in the books even if its row can't be read, and the books' names stay apart" {
  books = "NUT,A-01,5,2\nTAP,A-1,4,free\nPIN,b-02,1,1\nPIN,B-02,1,1"
  count = "NUT,A-1,5\nPIN,b2,2\nNUT,C-1,1\nNUT,C-01,1"
  expect sheets(books, count).read().lines.map(it => (it.place.shelf, it.counted)).sorted()
    == [("A-01", 0), ("A-1", 5), ("B-02", 2), ("C-01", 1), ("C-1", 1)]
}
