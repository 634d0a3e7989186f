// Reads one side's rows as stock, and says what's wrong with those that can't be read.
import unicode
import ../rules/stock { Cost, Pack, Place, most_units }
import ./grid { Grid, Role, Row, Side, ditto }
import ./numbers { NumberStyle, read_cost, read_quantity }

pub data Entry { place: Place, quantity: Int, name: Text, cost: Cost?, pack: Pack? }

// `code` is empty if the line has none.
pub data Problem { key line: Int, code: Text, reason: Text }

pub fn Problem.describe(self) -> Text {
  if @code.is_empty() { "Line {@line}: {@reason}" } else { "Line {@line}, {@code}: {@reason}" }
}

pub data Sheet {
  grid: Grid,
  style: NumberStyle,
  entries: List<Entry> = [],
  problems: List<Problem> = [],
  // The books' name for each shelf that this sheet spells another way.
  spellings: Map<Text, Text> = Map(),
}

// What a place that's written this way on the sheet is read as.
pub fn Sheet.respell(self, place: Place) -> Place {
  Place { ..place, shelf: @spellings.get(place.shelf) else place.shelf }
}

type Unreadable { reason: Text }

fn quantity_in(cell: Str, side: Side, style: NumberStyle) -> Int {
  if cell.is_empty() {
    fail Unreadable { reason: "There's no quantity. Write 0 for none." }
  }

  quantity = read_quantity(cell, style)
    else fail Unreadable { reason: "“{cell}” isn't a whole number." }
  if quantity.abs() > most_units {
    fail Unreadable { reason: "“{cell}” is too large. Is it a barcode?" }
  }

  if quantity < 0 and side == :count { fail Unreadable { reason: "A count can't be negative." } }
  quantity
}

fn cost_in(cell: Str, style: NumberStyle) -> Cost {
  if cell.is_empty() {
    fail Unreadable { reason: "There's no unit cost. Write 0 if it's free." }
  }

  read_cost(cell, style)
    else fail Unreadable { reason: "“{cell}” isn't a cost with up to four decimals." }
}

// An unquoted 1,200 between commas makes two cells, and pushes a number into the description.
fn has_cut_number(grid: Grid, row: Row) -> Bool {
  if not grid.is_split_at_commas or read_cost(grid.cell(row, :name), :point) is none {
    return false
  }

  [Role.quantity, :cost].any(role => {
    column = grid.roles.find(role) else return false
    next = row.cells.get(column + 1) else return false
    read_cost("{row.cells[column]},{next}", :point) is not none
  })
}

fn read_entry(grid: Grid, row: Row, side: Side, style: NumberStyle) -> Entry {
  // Each figure comes from its own cell, and none is made up for a cell that can't be read.
  claim if succeeds {
    result.place.code == unicode.upper(grid.cell(row, :code))
      and result.place.shelf == unicode.upper(grid.cell(row, :shelf))
      and read_quantity(grid.cell(row, :quantity), style) == result.quantity
  }

  claim if succeeds and side == :books {
    result.cost is not none and result.cost == read_cost(grid.cell(row, :cost), style)
  }

  claim if succeeds and side == :count { result.cost is none and result.quantity >= 0 }

  // An unquoted 1,200 between commas would otherwise be read as 1.
  if not grid.headings.is_empty()
      and (row.cells.find_last_where(cell => cell != "") else 0) >= grid.headings.size {
    fail Unreadable { reason: "There are more cells than headings." }
  }

  if has_cut_number(grid, row) {
    fail Unreadable { reason: "A comma seems to cut a number in two. Write 1200 for 1,200." }
  }

  place = Place {
    code: unicode.upper(grid.cell(row, :code)),
    shelf: unicode.upper(grid.cell(row, :shelf)),
  }

  if place.code.is_empty() { fail Unreadable { reason: "There's no item code." } }
  if place.shelf.is_empty() { fail Unreadable { reason: "There's no shelf." } }
  if place.code == ditto or place.shelf == ditto {
    fail Unreadable { reason: "Write out what the ditto mark stands for." }
  }

  Entry {
    place,
    quantity: quantity_in(grid.cell(row, :quantity), side, style),
    name: grid.cell(row, :name),
    cost: if side == :books { cost_in(grid.cell(row, :cost), style) } else { none },
    pack: pack_in(grid.cell(row, :pack), style),
  }
}

// A pack size is only a hint, so a cell such as "each" isn't an error.
fn pack_in(cell: Str, style: NumberStyle) -> Pack? {
  size = try read_quantity(cell, style)
  if size <= most_units { Pack.of(size) } else { none }
}

spec fn entry_in(grid: Grid, row: Row, side: Side, style: NumberStyle) -> Entry? {
  if read_entry(grid, row, side, style) returns entry { entry } else { none }
}

pub fn read_sheet(grid: Grid, side: Side, style: NumberStyle) -> Sheet {
  claim result.grid == grid

  // Once the columns are known, each row is either read or reported, and just once.
  spec rows = if grid.lacking(side).is_empty() { grid.rows } else { [] }
  claim result.entries == rows.filter_map(row => entry_in(grid, row, side, style))
  claim result.problems.map(it => (it.line, it.code))
    == rows
      .filter(row => entry_in(grid, row, side, style) is none)
      .map(row => (row.line, unicode.upper(grid.cell(row, :code))))

  var sheet = Sheet { grid, style }
  if not grid.lacking(side).is_empty() { return sheet }
  for row in grid.rows {
    entry = read_entry(grid, row, side, style) catch e {
      sheet.problems.push(Problem {
        line: row.line,
        code: unicode.upper(grid.cell(row, :code)),
        reason: e.reason,
      })

      continue
    }

    sheet.entries.push(entry)
  }

  sheet
}
