// A small storeroom to try the page on, with mistakes planted in it and a few real losses.
import ../reading/columns { Paste }
import ../reading/pastes { Pastes }

const books: Str = embed "books.tsv"
const count: Str = embed "count.tsv"

pub fn storeroom() -> Pastes {
  Pastes { books: Paste { text: books }, count: Paste { text: count } }
}
