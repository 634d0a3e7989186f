// Values that the tests share.
import ./reading/columns { Paste }
import ./reading/pastes { Pastes }
import ./rules/explanation { Cause, Explanation, Quantity }
import ./rules/stock { Cost, Line, Pack, Place }

// Reads a place that's written as "BOLT@A1".
pub fn at(text: Str) -> Place {
  (code, shelf) = text.cut('@')
  Place { code, shelf: shelf else "" }
}

pub fn stocked(
  place: Str,
  book: Int,
  counted: Int,
  cost: Cost? = 1,
  pack: Pack? = none,
  name: Str = "",
) -> Line {
  Line { place: at(place), name, cost, pack, book, counted }
}

pub fn times(quantity: Quantity, cause: Cause) -> Explanation { Explanation { cause, quantity } }

pub fn moved(quantity: Quantity, short: Str, over: Str) -> Explanation {
  times(quantity, :wrong_shelf(at(short), at(over)))
}

pub fn mixed(quantity: Quantity, short: Str, over: Str) -> Explanation {
  times(quantity, :mix_up(at(short), at(over)))
}

// Two sheets as they're pasted, with their columns and their style of numbers left to be guessed.
pub fn sheets(books: Str, count: Str) -> Pastes {
  Pastes { books: Paste { text: books }, count: Paste { text: count } }
}
