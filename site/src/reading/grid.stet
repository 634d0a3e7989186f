// Splits pasted text into cells, and works out what each column holds.
import csv
import json { Json }
import unicode
import ./numbers { is_number }

pub table Side | title: Str {
  books        | "The books"
  count        | "The count"
}

// A column is known by any of its headings, and an earlier one is preferred.
pub table Role | label: Str    | headings: Str {
  code         | "Item code"   | "itemcode sku code partnumber partno itemnumber itemno itemid stockcode productcode item part material article product"
  shelf        | "Shelf"       | "shelf bin binlocation storagebin bincode location loc slot rack"
  quantity     | "Quantity"    | "quantity qty units"
  cost         | "Unit cost"   | "unitcost costeach avgcost averagecost standardcost stdcost cost unitprice price"
  name         | "Description" | "description itemdescription name itemname productname desc item product"
  pack         | "Pack size"   | "packsize pack packqty casepack caseqty percarton perbox unitspercarton unitsperbox cartonsize boxsize"
  ignored      | "Not used"    | ""
}

pub Role is Json

pub fn Side.required(self) -> List<Role> {
  if self == :books { [:code, :shelf, :quantity, :cost] } else { [:code, :shelf, :quantity] }
}

pub fn Side.roles(self) -> List<Role> {
  optional: List<Role> = if self == :books { [:name, :pack] } else { [:name] }
  @required() + optional
}

// One sheet often has both quantities, and can then be pasted on both sides.
table own_quantity_headings(side: Side) -> Str {
  :books => "book books bookqty bookquantity onhand qtyonhand quantityonhand qoh system systemqty expected stock"
  :count => "counted count countedqty countqty qtycounted countedquantity physical physicalqty actual found"
}

// `line` counts from 1, as an editor does. A cell in quotes can have line breaks.
pub data Row { line: Int, cells: List<Text>, line_breaks: Int = 0 }

pub data Grid {
  headings: List<Text> = [],
  roles: List<Role> = [],
  rows: List<Row> = [],
  // How many lines above the headings were taken to be a title.
  title_lines: Int = 0,
  is_split_at_commas: Bool = false,
}

pub fn Grid.cell(self, row: Row, role: Role) -> Text {
  column = @roles.find(role) else return ""
  row.cells.get(column) else ""
}

pub fn Grid.column(self, role: Role) -> List<Text> { @rows.map(row => @cell(row, role)) }

pub fn Grid.lacking(self, side: Side) -> List<Role> {
  side.required().filter(role => not @roles.has(role))
}

const lines_to_guess_from = 20
const usual_separators: List<csv.Separator> = ['\t', ';', ',']

fn count_of(text: Str, mark: u8) -> Int { text.bytes.count(byte => byte == mark) }

// How many of these lines would have enough cells for a code, a shelf and a quantity.
fn lines_split_by(lines: [Str], separator: csv.Separator) -> Int {
  lines.count(line => count_of(line, separator) >= 2)
}

fn is_well_quoted(line: Str, separator: csv.Separator) -> Bool {
  _ = csv.rows(line, separator) catch _ { return false }
  true
}

// Whether every quote is in order, and most rows have enough cells for stock.
fn is_export(text: Str, separator: csv.Separator) -> Bool {
  rows = csv.rows(text, separator) catch _ { return false }
  2 * rows.count(cells => cells.size >= 3) > rows.size
}

// csv's guess is misled by descriptions that are full of commas, and by stray quotes.
fn separator_in(text: Str) -> csv.Separator {
  lines = text.lines().filter(line => not line.is_blank())
  top = lines[..min(lines.size, lines_to_guess_from)]
  if lines_split_by(top, '\t') == top.size { return '\t' }

  var best = csv.guess_separator(text)
  if top.all(line => is_well_quoted(line, best)) { return best }

  // The lines of a long description could outvote the rows.
  if usual_separators.first_where(it => is_export(text, it)) is some(exact) { return exact }

  // Commas are the likeliest to be inside cells, so they lose a tie.
  for other in reverse usual_separators {
    if lines_split_by(top, other) >= max(lines_split_by(top, best), 1) { best = other }
  }

  best
}

pub const ditto = `"`

// In a file that a program wrote, every quote is in order and every row is as wide as the headings.
fn is_regular(text: Str, separator: csv.Separator) -> Bool {
  width = count_of(text.cut('\n').0, separator) + 1
  rows = csv.rows(text, separator) catch _ { return false }
  rows.all(cells => cells.size == width and not holds_a_row(cells, separator))
}

// A quote that stands alone before a separator is a ditto mark, and doesn't begin a longer cell.
fn with_dittos_quoted(text: Str, separator: csv.Separator) -> Text {
  var written = "", is_in_quotes = false
  for line in text.lines() {
    cells = line.split(separator).list()
    for i, cell in cells {
      is_last = i == cells.size - 1
      is_ditto = not is_in_quotes and not is_last and cell.trim() == ditto
      if not is_ditto and count_of(cell, '"') % 2 == 1 {
        is_in_quotes = not is_in_quotes and cell.trim().starts_with("\"")
      }

      written.add(if is_ditto { `""""` } else { cell })
      written.push(if is_last { '\n' } else { separator })
    }
  }

  written
}

type SwallowedLine {}

// Most of a description's commas have a space or a line break after them, and most of those between
// its row's cells don't. Nor does either of its quotes stand alone, as a ditto mark does.
fn is_prose(cell: Str, row: [Text], separator: csv.Separator) -> Bool {
  marks = cell.bytes.filter(byte => byte != ' ')
  if [marks.first(), marks.last()].any(end => end == separator or end == '\n') { return false }

  within = cell.split(separator).list()[1..]
  2 * within.count(it => it.starts_with(" ") or it.starts_with("\n")) > within.size
    and 2 * row[1..].count(it => it.starts_with(" ")) < row.size - 1
}

// Two inch or ditto marks can pair up, and make one cell of the end of this row and the start of
// another, or of a whole row between them. That one may be a cell narrower than this.
fn holds_a_row(row: [Text], separator: csv.Separator) -> Bool {
  for column, cell in row {
    if not cell.contains("\n") or is_prose(cell, row, separator) { continue }

    // A ditto mark has the next cell right after it.
    if cell[0] == separator and cell[1] != ' ' { return true }
    below = cell.lines()[1..].map(line => count_of(line, separator))
    if count_of(cell, separator) >= row.size - 1 and below.sum() >= column { return true }
    if below.any(separators => separators >= max(row.size - 2, 3)) { return true }
  }

  false
}

fn read_rows(text: Str, separator: csv.Separator, quotes: csv.QuoteMode) -> List<Row> {
  may_have_dittos = quotes != :off and text.contains(ditto) and not is_regular(text, separator)
  marked: Text = if may_have_dittos { with_dittos_quoted(text, separator) } else { text }
  repaired = csv.repair(marked, separator, csv.Leniency { quotes, trim_around_quotes: true })
  var reader = csv.reader(repaired, separator), rows = List<Row>(), widest_joined = 0
  while reader.next() {
    broken = reader.row.filter(cell => cell.contains("\n"))
    if not broken.is_empty() and holds_a_row(reader.row, separator) { fail SwallowedLine {} }

    if reader.row.find_where(cell => cell.contains("\n")) is some(at) and at < reader.row.size - 1 {
      widest_joined = max(widest_joined, reader.row.size)
    }

    cells = reader.row.map(cell => csv.unescape_formula(unicode.trim(cell)))
    if cells.all(cell => cell.is_empty()) { continue }
    rows.push(Row {
      line: reader.line,
      cells,
      line_breaks: broken.sum(cell => count_of(cell, '\n')),
    })
  }

  // If the second mark is in an earlier column, the two rows come out as one that's too wide.
  width = rows.filter(row => row.line_breaks == 0).map(row => row.cells.size).max() else 0
  if widest_joined > width { fail SwallowedLine {} }
  rows
}

fn unquoted(cell: Str) -> Text { cell.strip_prefix("\"")?.strip_suffix("\"") else cell }

// Here a quote that has no partner on its own line is ordinary text.
fn read_each_line(text: Str, separator: csv.Separator) -> List<Row> {
  var rows = List<Row>()
  for i, line in text.lines() {
    found = read_rows(line, separator, :allow_stray) catch _ {
      bare = read_rows(line, separator, :off) catch _ {
        panic("any line can be split when quotes mean nothing")
      }

      bare.map(row => Row { ..row, cells: row.cells.map(cell => unquoted(cell)) })
    }

    for row in take found { rows.push(Row { ..row, line: i + 1 }) }
  }

  rows
}

fn split(text: Str) -> (List<Row>, csv.Separator) {
  plain = text.replace("\r\n", "\n").replace("\r", "\n")
  separator = separator_in(plain)
  rows = read_rows(plain, separator, :allow_stray) catch _ { read_each_line(plain, separator) }
  (rows, separator)
}

fn roles_by_heading(cells: [Text], side: Side) -> List<Role> {
  // Digits are kept, so that a row such as "ITEM-1, BIN-2" isn't taken for the headings.
  keys = cells.map(
    cell => cell.lower_ascii().bytes.filter(byte => byte is 'a'..='z' | '0'..='9').utf8_lossy()
  )
  var roles = List.filled(cells.size, Role.ignored)
  for role in side.roles() {
    own = if role == :quantity { own_quantity_headings(side) } else { "" }
    for heading in "{own} {role.headings}".words() {
      if keys.find_where(key => key == heading) is some(column) and roles[column] == :ignored {
        roles[column] = role
        break
      }
    }
  }

  roles
}

fn is_heading(row: Row, side: Side) -> Bool {
  roles_by_heading(row.cells, side).count(role => role != :ignored) >= 2
}

const most_title_lines = 10

fn find_headings(rows: [Row], side: Side) -> Int? {
  top = rows[..min(rows.size, most_title_lines + 1)]
  if top.find_where(row => is_heading(row, side)) is some(at) { return at }

  // A first row with no digit or ditto mark is taken for headings in words that we don't know.
  is_stock =
    (try rows.first()).cells.any(cell => cell == ditto or cell.bytes.any(byte => byte.is_digit()))
  if is_stock or rows.size == 1 { none } else { 0 }
}

// Sorting a sheet can leave stock above its headings. That has a code, a shelf and a quantity.
fn could_be_stock(row: Row) -> Bool {
  row.cells.count(cell => not cell.is_empty()) >= 3 and row.cells.any(cell => is_number(cell))
}

// Without headings, the columns are taken to be in the order of `side.roles()`.
pub fn read_grid(text: Str, side: Side) -> Grid {
  (rows, separator) = split(text)
  var grid = Grid { roles: side.roles(), rows }
  if find_headings(rows, side) is some(at) {
    headings = rows[at].cells
    stock_above = rows[..at].filter(could_be_stock)
    grid = Grid {
      headings,
      roles: roles_by_heading(headings, side),
      rows: stock_above + rows[at + 1..],
      title_lines: at - stock_above.size,
    }
  }

  width = rows.map(row => row.cells.size).max() else 0
  grid.roles = List.filled_by(width, column => grid.roles.get(column) else Role.ignored)
  grid.is_split_at_commas = separator == ','
  grid
}
