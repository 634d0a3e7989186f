// Reads a shelf that the count spells another way, such as 7 for 007, as the one in the books.
import unicode
import ../matching/shelves { runs }
import ./sheet { Entry, Sheet }

// Names match if they have the same runs of letters and of digits, but for a number's leading
// zeros.
fn key_of(name: Str) -> List<Text> {
  runs(name).map(run => Text(unicode.split_prefix_where(run, char => char == '0').1))
}

// A name with no letter or digit has nothing to be matched by.
spec fn is_read_as(name: Text, shelf: Text, booked: [Text]) -> Bool {
  not booked.has(name)
    and not key_of(name).is_empty()
    and booked.filter(it => key_of(it) == key_of(name)) == [shelf]
}

// Maps each of the count's names that's read as another to that one. `booked` has no repeats.
fn spellings_of(counted: [Text], booked: [Text]) -> Map<Text, Text> {
  claim every name: Text {
    every shelf: Text {
      (result.get(name) == shelf) == (counted.has(name) and is_read_as(name, shelf, booked))
    }
  }

  known = Set.of(booked)
  strangers = counted.filter(name => not known.has(name))
  var spellings = Map<Text, Text>()
  if strangers.is_empty() { return spellings }
  by_key = booked.group_by(shelf => key_of(shelf))
  for at, name in strangers {
    invariant every other in strangers[..at] {
      every shelf: Text {
        if is_read_as(other, shelf, booked) { spellings.get(other) == shelf }
      }
    }

    invariant every other, shelf in spellings {
      counted.has(other) and is_read_as(other, shelf, booked)
    }

    key = key_of(name)
    prove (by_key.get(key) else []) == booked.filter(it => key_of(it) == key)
    if not key.is_empty() and by_key.get(key) is some([shelf]) { spellings[name] = shelf }
  }

  spellings
}

pub fn on_books_shelves(take count: Sheet, books: Sheet) -> Sheet {
  // Only shelves change, so no row is lost, and no quantity.
  claim result.grid == (old count).grid and result.problems == (old count).problems
  claim result.entries
    == (old count).entries.map(it => Entry { ..it, place: result.respell(it.place) })

  // A shelf is in the books even if its only row there can't be read.
  booked = Set.of(books.grid.column(:shelf).map(cell => unicode.upper(cell)))
  count.spellings = spellings_of(count.entries.map(it => it.place.shelf), booked.keys())
  count.entries = count.entries.map(it => Entry { ..it, place: count.respell(it.place) })
  count
}
