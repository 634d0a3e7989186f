// The pack size of each line, where the books may give an item several.
import ../rules/stock { Pack, Place }
import ./sheet { Entry }

// A line goes by its own rows, or by all its item's if none of its own gives a pack size.
spec fn speaks_for(books: [Entry], row: Entry, place: Place) -> Bool {
  has_own = books.any(it => it.place == place and it.pack is not none)
  row.pack is not none and if has_own { row.place == place } else { row.place.code == place.code }
}

// It has a pack size just when those rows all give the same one.
pub spec fn is_pack_of(books: [Entry], place: Place, pack: Pack?) -> Bool {
  if pack is none {
    every a in books {
      if speaks_for(books, a, place) {
        any b in books { speaks_for(books, b, place) and a.pack != b.pack }
      }
    }
  } else {
    books.any(it => speaks_for(books, it, place))
      and books.all(it => not speaks_for(books, it, place) or it.pack == pack)
  }
}

// The order of the books' rows never changes a line's pack size.
pub proof fn order_never_matters(
  books: [Entry],
  shuffled: [Entry],
  place: Place,
  a: Pack?,
  b: Pack?,
) {
  require is_permutation(books, shuffled)
  require is_pack_of(books, place, a) and is_pack_of(shuffled, place, b)

  claim a == b
}
