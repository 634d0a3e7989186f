// Joins the two pasted sheets into one line for each item and shelf.
import json { Json }
import extra/text_order
import ../rules/stock { Cost, Line, Pack, Place, are_joined, can_be_added_up }
import ./columns { Paste }
import ./costs { is_cost_of, item_costs }
import ./numbers { NumberStyle, guess_style }
import ./packs { is_pack_of, line_packs }
import ./sheet { Entry, Sheet, read_sheet }
import ./spellings { on_books_shelves }

pub data Pastes is Json {
  books: Paste = Paste {},
  count: Paste = Paste {},
  style: NumberStyle? = none,
}

pub type Reading {
  pub readonly books: Sheet,
  pub readonly count: Sheet,
  pub readonly style: NumberStyle,
  pub readonly lines: List<Line>,
}
  claim are_joined(@lines)

pub fn Pastes.read(self) -> Reading {
  claim result.books == read_sheet(@books.grid(:books), :books, result.style)
  claim result.count
    == on_books_shelves(read_sheet(@count.grid(:count), :count, result.style), result.books)
  claim result.lines == join(result.books, result.count)

  (book_grid, count_grid) = (@books.grid(:books), @count.grid(:count))
  quantities = book_grid.column(:quantity) + count_grid.column(:quantity)
  style = @style else guess_style(quantities, book_grid.column(:cost))
  books = read_sheet(book_grid, :books, style)
  count = on_books_shelves(read_sheet(count_grid, :count, style), books)
  Reading { lines: join(books, count), books, count, style }
}

pub fn Reading.problem_count(self) -> Int { @books.problems.size + @count.problems.size }

// Whether some unreadable line names no item that was read, so that none is left out for it.
pub fn Reading.has_stray_problem(self) -> Bool {
  problems = @books.problems + @count.problems
  if problems.is_empty() { return false }
  known = Set.of((@books.entries + @count.entries).map(entry => entry.place.code))
  problems.any(problem => not known.has(problem.code))
}

// Why these sheets can't be compared yet.
pub fn Reading.obstacle(self) -> Text? {
  if @books.entries.is_empty() or @count.entries.is_empty() or @lines.is_empty() {
    return "Both sheets need at least one line that can be read."
  }

  if can_be_added_up(@lines) {
    none
  } else {
    "This stock is worth too much to add up. Check the cost column."
  }
}

spec fn quantity_at(entries: [Entry], place: Place) -> Int {
  entries.sum(it => if it.place == place { it.quantity } else { 0 })
}

// What each item is called, from the first entry that says.
fn catalog(entries: [Entry]) -> Map<Text, Text> {
  claim every entry in entries { result.has(entry.place.code) }

  var names = Map<Text, Text>()
  for entry in entries {
    edit name = names.get_or_insert(entry.place.code, "")
    if name.is_empty() { name = entry.name }
  }

  names
}

fn add_up(
  books: [Entry],
  count: [Entry],
  costs: Map<Text, Cost>,
  packs: Map<Place, Pack?>,
) -> Map<Place, Line> {
  claim every place: Place {
    result.has(place) == (books + count).any(it => it.place == place)
  }

  claim every place, line in result {
    line.place == place
      and line.book == quantity_at(books, place)
      and line.counted == quantity_at(count, place)
      and line.cost == costs.get(place.code)
      and line.pack == (packs.get(place) else none)
  }

  entries = books + count
  names = catalog(entries)
  var lines = Map<Place, Line>()
  for i, entry in entries {
    invariant every place: Place {
      lines.has(place) == entries[..i].any(it => it.place == place)
    }

    invariant every place, line in lines {
      line.place == place
        and line.cost == costs.get(place.code)
        and line.pack == (packs.get(place) else none)
    }

    invariant every place: Place {
      (lines.get(place)?.book else 0) == quantity_at(books[..min(i, books.size)], place)
    }

    invariant every place: Place {
      (lines.get(place)?.counted else 0) == quantity_at(count[..max(i - books.size, 0)], place)
    }

    blank = Line {
      place: entry.place,
      name: names.get(entry.place.code) else panic("the catalog has every entry's item"),
      cost: costs.get(entry.place.code),
      pack: packs.get(entry.place) else none,
      source: :absent,
    }

    edit line = lines.get_or_insert(entry.place, blank)
    if i < books.size {
      line.book += entry.quantity
    } else {
      line.counted += entry.quantity
      line.source = :sheet
    }
  }

  lines
}

spec fn is_reported(books: Sheet, count: Sheet, code: Str) -> Bool {
  (books.problems + count.problems).any(it => it.code == code)
}

fn join(books: Sheet, count: Sheet) -> List<Line> {
  spec entries = books.entries + count.entries
  claim every line in result { line.book == quantity_at(books.entries, line.place) }
  claim every line in result { line.counted == quantity_at(count.entries, line.place) }
  claim every line in result { is_cost_of(books.entries, line.place.code, line.cost) }
  claim every line in result { is_pack_of(books.entries, line.place, line.pack) }
  claim are_joined(result)

  // Each entry is on a line, unless its item has a problem that was reported.
  claim every entry in entries {
    result.any(line => line.place == entry.place) or is_reported(books, count, entry.place.code)
  }

  // No line is made up, and none is for an item that was only partly read.
  claim every line in result {
    entries.any(it => it.place == line.place) and not is_reported(books, count, line.place.code)
  }

  packs = line_packs(books.entries, count.entries)
  lines = add_up(books.entries, count.entries, item_costs(books.entries), packs)

  // Leaving out just the unreadable line would invent a difference, so its whole item goes.
  left_out = Set.of((books.problems + count.problems).map(problem => problem.code))
  prove every code in left_out { is_reported(books, count, code) }
  kept = lines.values().filter(line => not left_out.has(line.place.code))
  prove lines.values().all_distinct(line => line.place)
  prove kept.all_distinct(line => line.place)
  prove every place, line in lines { left_out.has(place.code) or kept.has(line) }
  spec unsorted = kept
  in_order = kept.sorted_by(line => text_order.sort_key("{line.place.shelf} {line.place.code}"))
  prove every line in unsorted { in_order.has(line) }
  prove every place, _ in lines {
    left_out.has(place.code) or in_order.any(line => line.place == place)
  }

  prove every entry in books.entries + count.entries { lines.has(entry.place) }
  in_order
}
