// The pack size of each line, where the books may give an item several.
import ../rules/stock { Pack, Place }
import ./sheet { Entry }

// A line goes by its own rows, or by all its item's if none of its own gives a pack size.
spec fn speaks_for(books: [Entry], row: Entry, place: Place) -> Bool {
  has_own = books.any(it => it.place == place and it.pack is not none)
  row.pack is not none and if has_own { row.place == place } else { row.place.code == place.code }
}

// It has a pack size just when those rows all give the same one.
pub spec fn is_pack_of(books: [Entry], place: Place, pack: Pack?) -> Bool {
  if pack is none {
    every a in books {
      if speaks_for(books, a, place) {
        any b in books { speaks_for(books, b, place) and a.pack != b.pack }
      }
    }
  } else {
    books.any(it => speaks_for(books, it, place))
      and books.all(it => not speaks_for(books, it, place) or it.pack == pack)
  }
}

// Has a key only if one of its rows gives a pack size, and then none if they disagree.
fn agreed_by<K: Key + Copy>(books: [Entry], key_of: fn(Entry) -> K) -> Map<K, Pack?> {
  claim every row in books {
    if row.pack is not none {
      result.get(key_of(row)) is some(pack) and (pack is none or pack == row.pack)
    }
  }

  claim every key, pack in result {
    any a in books {
      key_of(a) == key
        and a.pack is not none
        and if pack is none {
          any b in books { key_of(b) == key and b.pack is not none and a.pack != b.pack }
        } else {
          a.pack == pack
        }
    }
  }

  var agreed = Map<K, Pack?>()
  for row in books {
    if row.pack is none { continue }
    edit pack = agreed.get_or_insert(key_of(row), row.pack)
    if pack != row.pack { pack = none }
  }

  agreed
}

pub fn line_packs(books: [Entry], count: [Entry]) -> Map<Place, Pack?> {
  claim every it in books + count { is_pack_of(books, it.place, result.get(it.place) else none) }

  by_line = agreed_by(books, it => it.place)
  by_item = agreed_by(books, it => it.place.code)
  Map.of(
    books + count,
    it => (it.place, by_line.get(it.place) else by_item.get(it.place.code) else none),
  )
}

pub fn items_with_several_packs(books: [Entry]) -> List<Text> {
  agreed_by(books, it => it.place.code).filter((_, pack) => pack is none).keys().sorted()
}

// The order of the books' rows never changes a line's pack size.
pub proof fn order_never_matters(
  books: [Entry],
  shuffled: [Entry],
  place: Place,
  a: Pack?,
  b: Pack?,
) {
  require is_permutation(books, shuffled)
  require is_pack_of(books, place, a) and is_pack_of(shuffled, place, b)

  claim a == b
}
