// Joins the two pasted sheets into one line for each item and shelf.
import json { Json }
import extra/text_order
import ../rules/stock { Line, Place, can_be_added_up }
import ./grid { Grid, Role, Side, read_grid }
import ./numbers { NumberStyle, guess_style }
import ./sheet { Entry, Sheet, read_sheet }

// `roles` is none until someone chooses the columns by hand.
pub data Paste is Json { text: Text = "", roles: List<Role>? = none }

pub data Pastes is Json {
  books: Paste = Paste {},
  count: Paste = Paste {},
  style: NumberStyle? = none,
}

fn Paste.grid(self, side: Side) -> Grid {
  found = read_grid(@text, side)
  if @roles is some(roles) and roles.size == found.roles.size {
    Grid { ..found, roles }
  } else {
    found
  }
}

// Columns that were chosen by hand outlast a small edit, but not a sheet of another shape.
pub fn Paste.retyped(self, text: Str, side: Side) -> Paste {
  roles = @roles else return Paste { text }
  (before, after) = (read_grid(@text, side), read_grid(text, side))
  is_same_shape = before.headings == after.headings and after.roles.size == roles.size
  Paste { text, roles: if is_same_shape { roles } else { none } }
}

pub data Reading { books: Sheet, count: Sheet, style: NumberStyle, lines: List<Line> }

pub fn Pastes.read(self) -> Reading {
  (book_grid, count_grid) = (@books.grid(:books), @count.grid(:count))
  quantities = book_grid.column(:quantity) + count_grid.column(:quantity)
  style = @style else guess_style(quantities, book_grid.column(:cost))
  books = read_sheet(book_grid, :books, style)
  count = read_sheet(count_grid, :count, style)
  Reading { lines: join(books, count), books, count, style }
}

pub fn Reading.problem_count(self) -> Int { @books.problems.size + @count.problems.size }

// Why these sheets can't be compared yet.
pub fn Reading.obstacle(self) -> Text? {
  if @books.entries.is_empty() or @count.entries.is_empty() or @lines.is_empty() {
    return "Both sheets need at least one line that can be read."
  }

  if can_be_added_up(@lines) {
    none
  } else {
    "This stock is worth too much to add up. Check the cost column."
  }
}

// What each item is called, costs and comes in, from the first entry that says.
fn catalog(entries: [Entry]) -> Map<Text, Entry> {
  var items = Map<Text, Entry>()
  for entry in entries {
    edit item = items.get_or_insert(entry.place.code, entry)
    if item.name.is_empty() { item.name = entry.name }
    if item.pack is none { item.pack = entry.pack }
  }

  items
}

fn join(books: Sheet, count: Sheet) -> List<Line> {
  entries = books.entries + count.entries
  items = catalog(entries)
  var lines = Map<Place, Line>()
  for i, entry in entries {
    item = items.get(entry.place.code) else panic("the catalog has every entry's item")
    blank = Line {
      place: entry.place,
      name: item.name,
      cost: item.cost,
      pack: item.pack,
      source: :absent,
    }

    edit line = lines.get_or_insert(entry.place, blank)
    if i < books.entries.size {
      line.book += entry.quantity
    } else {
      line.counted += entry.quantity
      line.source = :sheet
    }
  }

  // Leaving out just the unreadable line would invent a difference, so its whole item goes.
  left_out = Set.of((books.problems + count.problems).map(problem => problem.code))
  var kept = lines.values().filter(line => not left_out.has(line.place.code))
  text_order.sort_by(edit kept, line => "{line.place.shelf} {line.place.code}")
  kept
}
