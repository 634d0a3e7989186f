// What the books and the count say about one item on one shelf.
import json { Json }

// Small parts cost fractions of a cent, so money is kept exactly, to four places.
pub type Money = Decimal(4)
pub type Cost = Money where it >= 0

// How many singles a carton holds.
pub type Pack = Int where it >= 2

pub data Place is Json { code: Text, shelf: Text }

const carton_endings: List<Text> = ["BX", "BOX", "CT", "CTN", "CS", "CASE", "PK", "PACK"]

// For a carton's code, such as "FUSE-10A-BX", this returns the code of what's inside.
pub fn single_code(code: Str) -> Text? {
  for mark in "-/_. ".bytes {
    if code.cut_last(mark) is (stem, some(ending)) and carton_endings.has(ending) { return stem }
  }

  none
}

pub fn Place.has_carton_code(self) -> Bool { single_code(@code) is not none }

// Where a line's count came from. One that's absent from the count sheet is counted as 0.
pub type Source = sheet | absent | recount(first: Int)

pub data Line {
  place: Place,
  name: Text = "",
  // This is none only for a code that the books have never heard of.
  cost: Cost? = none,
  pack: Pack? = none,
  book: Int = 0,
  counted: Int = 0,
  source: Source = :sheet,
}

// Each line has a place of its own, and an item has the same cost on every shelf.
pub spec fn are_joined(lines: [Line]) -> Bool {
  lines.all_distinct(line => line.place) and every a in lines {
    every b in lines { a.place.code != b.place.code or a.cost == b.cost }
  }
}

// A shortage is negative, and a surplus is positive.
pub fn Line.difference(self) -> Int { @counted - @book }

pub fn Line.shortage(self) -> Int { max(@book - @counted, 0) }
pub fn Line.surplus(self) -> Int { max(@counted - @book, 0) }

// A larger number than this is most likely a barcode that was scanned into the wrong column.
pub const most_units = 9_999_999

// Whether every sum that could be made from these lines fits in Money, with room to spare.
pub fn can_be_added_up(lines: [Line]) -> Bool {
  var worth = 0.0
  for line in lines {
    cost: Money = line.cost else 0
    worth += F64(cost.units) * F64(line.book.abs() + line.counted)
  }

  worth < F64(Int.max_value()) / 10.0
}
