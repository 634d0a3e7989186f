import ../fixtures { sheets, stocked }
import ../rules/stock { Cost, Money }
import ./grid { Side }
import ./notes { notes_about }

fn reading(books: Str, count: Str) -> Reading { sheets(books, count).read() }

fn notes_on(sheet: Sheet) -> List<Text> { notes_about(sheet, cost => "{cost}") }

test "lines are joined whatever their case, and put in shelf order" {
  expect reading(
    "BOLT,A10,5,0.20,Hex bolt,50\nNUT,A2,-3,0.05",
    "bolt,a10,4\nBOLT,A9,1\nODD,A9,2",
  ).lines
    == [
      Line { ..stocked("NUT@A2", -3, 0, cost: 0.05), source: :absent },
      stocked("BOLT@A9", 0, 1, cost: 0.20, pack: 50, name: "Hex bolt"),
      stocked("ODD@A9", 0, 2, cost: none),
      stocked("BOLT@A10", 5, 4, cost: 0.20, pack: 50, name: "Hex bolt"),
    ]
}

test "repeated lines are added, and the sheet says so" {
  found = reading("BOLT,A1,5,2\nBOLT,A1,6,3", "BOLT,A1,4\nBOLT,A1,3")
  expect found.lines == [stocked("BOLT@A1", 11, 7, cost: 2.5455)]
  expect notes_on(found.books) == [
    "Added 1 line to an earlier one for the same item and shelf.",
    "BOLT has more than one cost, so 2.5455 is used.",
  ]
}

test "a line whose own rows disagree has no pack size, and one that says nothing is no vote" {
  books = "NUT,A1,1,2,,100\nNUT,A1,1,2,,50\nNUT,A2,1,2,,each\nNUT,A2,1,2,,50\nTAP,A3,1,2,,6"
  expect reading(books, "NUT,A4,1\nTAP,A5,1").lines.map(it => it.pack else 0) == [0, 50, 6, 0, 6]
}

test "the books' decimal commas tell how to read the count" {
  expect reading("BOLT\tA1\t1.000\t0,25", "BOLT\tA1\t2.000").lines
    == [stocked("BOLT@A1", 1000, 2000, cost: 0.25)]
}

test "a count of 1,000 isn't read as 1 without a word" {
  expect notes_on(reading("BOLT\tA1\t1000\t0,25", "BOLT\tA1\t1,000").count)
    == ["“1,000” is read as having decimals. If that's wrong, change “Numbers look like”."]
  expect notes_on(reading("BOLT;A1;10;1,250", "").books)
    == ["“1,250” is read as thousands. If that's wrong, change “Numbers look like”."]
}

table Mark | written: Str {
  point    | "."
  comma    | ","
  space    | " "
}

type Digits = Int where 1 <= it <= 4
data Numeral { whole: u8, mark: Mark, rest: u8, digits: Digits }

fn Numeral.text(self) -> Text { "{@whole}{@mark.written}{Int(@rest).zero_pad(@digits)}" }

test "a sheet says so whenever the style of numbers changes what a line is read as" (
  quantity: Numeral?,
  cost: Numeral?,
) {
  books = Paste { text: "BOLT\tA1\t{quantity?.text() else "1"}\t{cost?.text() else "1"}" }
  readings = NumberStyle.all.map(style => Pastes { books, style }.read().books)
  if readings.all(sheet => sheet.problems.is_empty()) {
    for sheet in readings {
      expect notes_on(sheet).is_empty() == (readings[0].entries == readings[1].entries)
    }
  }
}

test "each unreadable line gets a reason" {
  count =
    "Code,Shelf,Count\nA,S,\nB,S,2.5\nC,S,-1\nD,,1\n,S,1\nE,S,4006381333931\nF,S,1,200\nG,S,1,"
  found = reading("G,S,1,\nH,S,1,free", count)
  expect (found.books.problems + found.count.problems).map(it => "{it.line}: {it.reason}") == [
    "1: There's no unit cost. Write 0 if it's free.",
    "2: “free” isn't a cost with up to four decimals.",
    "2: There's no quantity. Write 0 for none.",
    "3: “2.5” isn't a whole number.",
    "4: A count can't be negative.",
    "5: There's no shelf.",
    "6: There's no item code.",
    "7: “4006381333931” is too large. Is it a barcode?",
    "8: There are more cells than headings.",
  ]
}

test "a number that's cut at its comma isn't read as two" {
  books =
    each("BOLT,A1,1,200,0.50", "Code,Shelf,Qty,Cost,Name\nBOLT,A1,1,200,0.50,", "VFD,A1,4,1,310.00")
  found = reading(books, "BOLT,A1,1,100")
  expect found.lines == [] and found.problem_count() == 2
}

test "an unreadable count doesn't turn into a shortage" {
  found = reading("BOLT,A1,5,1\nBOLT,A2,5,1\nNUT,A1,2,1", "bolt,A1,five\nBOLT,A2,9\nNUT,A1,2")
  expect found.lines == [stocked("NUT@A1", 2, 2)]
  expect found.obstacle() is none
}

test "a description can run over two lines, and the sheet says so" {
  found = reading("PIPE,A1,5,2,\"Pipe,\ncopper\"\nTAP,A1,6,3,Tap", "PIPE,A1,5\nTAP,A1,6")
  expect found.lines.map(line => line.name) == ["Pipe,\ncopper", "Tap"]
  expect notes_on(found.books) == ["Quotes join lines 1 to 2, so they're read as one."]
}

test "a description that isn't in the last column can run over two lines" {
  found = reading("PIPE,A1,5,2,\"Pipe,\ncopper\",10\nTAP,A1,6,3,Tap,", "")
  expect found.lines.map(line => (line.name, line.pack else 0))
    == [("Pipe,\ncopper", 10), ("Tap", 0)]
}

test "a title above the headings is skipped, and the sheet says so, but stock there is read" {
  count = "Main store\nCounted by,Jo,31 December\nPIPE,A1,5\nCode,Shelf,Count\nTAP,A1,6"
  found = reading("PIPE,A1,5,9\nTAP,A1,6,3", count)
  expect found.lines == [stocked("PIPE@A1", 5, 5, cost: 9), stocked("TAP@A1", 6, 6, cost: 3)]
  expect notes_on(found.count) == ["Skipped 2 lines above the headings."]
}

test "stray quotes in different columns don't swallow a row" {
  found = reading("", "R,A1,7,Tap\nP,A1,5,\"\nQ-1/2\",A1,6,Pipe")
  expect found.lines.map(line => line.counted) == [5, 6, 7]
}

test "a ditto mark isn't taken for the name of a shelf" {
  found = reading("P,A1,5,1\nQ,A1,6,1", "P,A1,5\nQ,\",6")
  expect found.lines == [stocked("P@A1", 5, 5)]
  expect found.count.problems.map(it => it.describe())
    == ["Line 2, Q: Write out what the ditto mark stands for."]
}

test "an empty side, or a fortune, can't be compared" {
  expect reading("BOLT,A1,5,1", "").obstacle() is not none
  expect reading("BOLT,A1,5000,4006381333931", "BOLT,A1,1").obstacle() is not none
}

// The rest of this file writes drawn rows out as two sheets, and reads them back.
table Item    | written: Str | code: Str | cost: Cost {
  bolt        | "BOLT"       | "BOLT"    | 2
  padded_bolt | " bolt "     | "BOLT"    | 3
  nut         | "NUT"        | "NUT"     | 5
  quoted_nut  | `"NUT"`      | "NUT"     | 5
  zeros       | "00123"      | "00123"   | 7
  inches      | `TEE-1"`     | `TEE-1"`  | 9
}

table Name | written: Str {
  blank    | ""
  plain    | "Hex bolt"
  quoted   | `"Bolt, M8; zinc"`
  inches   | `Pipe 1/2"`
  ditto    | `"`
  unclosed | `"Pipe`
}

table Separator | written: Str {
  tab           | "\t"
  comma         | ","
  semicolon     | ";"
}

table Ending | written: Str {
  unix       | "\n"
  windows    | "\r\n"
  old_mac    | "\r"
}

table Shelf | written: Str | known_as: Str {
  first     | "a1"         | "A1"
  second    | "a2"         | "A2"
  ditto     | `"`          | ""
}

type Headings = absent | at_top | below_first_row
type Figure = small(u8) | large(u16) | below_zero | word | with_comma

data Written { item: Item, shelf: Shelf, figure: Figure, name: Name }
data Layout { separator: Separator, ending: Ending, headings: Headings, is_double_spaced: Bool }
type Rows = List<Written> where 1 <= it.size <= 6

fn Written.place(self) -> Place { Place { code: @item.code, shelf: @shelf.known_as } }

fn Figure.units(self, layout: Layout) -> Int? {
  match self {
    :small(units) => Int(units)
    :large(units) => Int(units)
    :below_zero => -3
    :word => none
    :with_comma => if layout.separator == :comma { none } else { 1200 }
  }
}

// This is none for a row that has to be reported.
fn Written.quantity(self, side: Side, layout: Layout) -> Int? {
  if @shelf == :ditto or (side == :count and @figure == :below_zero) {
    none
  } else {
    @figure.units(layout)
  }
}

// Above the headings, a row with no number can't be told from a title.
fn Layout.rows_above_headings(self, rows: [Written]) -> Int? {
  if @headings == :absent { return none }
  if @headings == :below_first_row and rows[0].figure != :word { 1 } else { 0 }
}

fn sheet_text(rows: [Written], side: Side, layout: Layout) -> Text {
  var lines = List<List<Text>>()
  for row in rows {
    figure = if row.figure == :with_comma {
      "1,200"
    } else {
      row.figure.units(layout).map(units => "{units}") else "lots"
    }

    lines.push([row.item.written, row.shelf.written, figure, "{row.item.cost}", row.name.written])
  }

  if layout.rows_above_headings(rows) is some(at) {
    lines.insert(at, ["Code", "Shelf", "Quantity", "Cost", "Name"])
  }

  if side == :count {
    for edit cells in lines { _ = cells.remove(3) }
  }

  ending = layout.ending.written.repeat(if layout.is_double_spaced { 2 } else { 1 })
  lines.map(cells => cells.join(layout.separator.written)).join(ending)
}

fn expect_read_or_reported(sheet: Sheet, rows: [Written], side: Side, layout: Layout) {
  var entries = List<(Place, Int)>(), problems = List<(Int, Text)>()
  for i, row in rows {
    above = if layout.rows_above_headings(rows) is some(at) and i >= at { i + 1 } else { i }
    line = 1 + if layout.is_double_spaced { 2 * above } else { above }
    match row.quantity(side, layout) {
      some(units) => entries.push((row.place(), units))
      none => problems.push((line, row.item.code))
    }
  }

  expect sheet.entries.map(it => (it.place, it.quantity)) == entries
  expect sheet.problems.map(it => (it.line, it.code)) == problems
}

fn total_at(rows: [Written], side: Side, layout: Layout, place: Place) -> Int {
  rows.filter(row => row.place() == place).filter_map(row => row.quantity(side, layout)).sum()
}

fn cost_of(books: [Written], layout: Layout, code: Str) -> Cost? {
  rows = books.filter(row => row.item.code == code)
  var worth: Money = 0, held = 0
  for row in rows {
    if row.quantity(:books, layout) is some(units) and units > 0 {
      worth += row.item.cost * units
      held += units
    }
  }

  if held > 0 { Cost.of(worth.div(held, :half_up)) } else { rows.map(row => row.item.cost).max() }
}

test "each pasted line is read or reported, and the lines are the sums of those that are read" (
  books: Rows,
  count: Rows,
  layouts: (Layout, Layout),
) {
  found = reading(sheet_text(books, :books, layouts.0), sheet_text(count, :count, layouts.1))
  expect_read_or_reported(found.books, books, :books, layouts.0)
  expect_read_or_reported(found.count, count, :count, layouts.1)

  unreadable = books.filter(row => row.quantity(:books, layouts.0) is none)
    + count.filter(row => row.quantity(:count, layouts.1) is none)
  kept = (books + count).filter(row => unreadable.all(it => it.item.code != row.item.code))
  places = Set.of(kept.map(row => row.place()))
  expect found.lines.size == places.size and Set.of(found.lines.map(it => it.place)) == places
  for line in found.lines {
    expect line.book == total_at(books, :books, layouts.0, line.place)
    expect line.counted == total_at(count, :count, layouts.1, line.place)
    expect line.cost == cost_of(books, layouts.0, line.place.code)
    expect (line.source == :absent) == count.all(row => row.place() != line.place)
  }
}
