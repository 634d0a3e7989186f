// What the books and the count say about one item on one shelf.

// Small parts cost fractions of a cent, so money is kept exactly, to four places.
pub type Money = Decimal(4)
pub type Cost = Money where it >= 0

// How many singles a carton holds.
pub type Pack = Int where it >= 2

pub data Place { code: Text, shelf: Text }

pub data Line {
  place: Place,
  name: Text = "",
  // This is none only for a code that the books have never heard of.
  cost: Cost? = none,
  pack: Pack? = none,
  book: Int = 0,
  counted: Int = 0,
}

// A shortage is negative, and a surplus is positive.
pub fn Line.difference(self) -> Int { @counted - @book }

pub fn Line.shortage(self) -> Int { max(@book - @counted, 0) }
pub fn Line.surplus(self) -> Int { max(@counted - @book, 0) }
