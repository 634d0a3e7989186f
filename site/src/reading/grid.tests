test "columns are found by their headings, under a title" {
  grid = read_grid(
    "Stock on 31 December\n\nBin\tPart No.\tSupplier\tOn hand\tUnit cost ($)\nA1\t BOLT \tAcme\t5\t1",
    :books,
  )
  expect grid.roles == [:shelf, :code, :ignored, :quantity, :cost]
  expect grid.title_lines == 1
  expect grid.rows == [Row { line: 4, cells: ["A1", "BOLT", "Acme", "5", "1"] }]
}

test "each side takes its own quantity from a sheet that has both" {
  text = "SKU;Item;Shelf;Book;Counted;Cost\nB1;Bolt;A1;5;4;0,20"
  expect read_grid(text, :books).roles == [:code, :name, :shelf, :quantity, :ignored, :cost]
  expect read_grid(text, :count).roles == [:code, :name, :shelf, :ignored, :quantity, :ignored]
}

test "without headings, the first row is kept" {
  grid = read_grid("BOLT,A1,5\r\nNUT,A2,6\r\n,,\r\n", :books)
  expect grid.column(:quantity) == ["5", "6"]
  expect grid.lacking(:books) == [:cost]
}

expect read_grid("NUT;\";lots\nNUT;A1;5", :count).column(:quantity) == ["lots", "5"]

test "stock that's named like a heading is still stock" {
  expect read_grid("ITEM-1,BIN-1,5\nITEM-2,BIN-2,6", :count).column(:quantity) == ["5", "6"]
}

test "headings in another language are left for a person to match" {
  grid = read_grid("Fach;Artikel;Menge\nA1;BOLT;5", :count)
  expect grid.rows.size == 1 and grid.lacking(:count) == [:code, :shelf, :quantity]
}

test "quoted commas and inch marks both survive" {
  expect read_grid(`B,A1,5,"Bolt, M8"`, :count).column(:name) == ["Bolt, M8"]
  expect read_grid("P\tA1\t5\tPipe 1/2\"\nQ\tA1\t6\tPipe 3/4\"", :count).column(:name)
    == [`Pipe 1/2"`, `Pipe 3/4"`]
  expect read_grid("P,A1,5,\"Pipe\nQ,A1,6,Tap", :count).column(:quantity) == ["5", "6"]
}

test "two stray quotes don't swallow the lines between them" {
  for text in [
    "P,A1,5,each,\"\nQ,A1,6,\"\nR,A1,7,Tap",
    "P,A1,5,\"\nQ,A1,6,\"\nR,A1,7,Tap",
    "P\tA1\t5\t\"Pipe\nQ\tA1\t6\nR\tA1\t7\tPipe 1/2\"",
  ] {
    expect read_grid(text, :count).column(:quantity) == ["5", "6", "7"]
  }
}

test "two ditto marks on one line don't shift its cells, even above the headings" {
  grid = read_grid("P,\",\",5,2,10\nCode,Name,Shelf,Qty,Cost,Pack\nQ,\"Tap,\",A1,6,3,1", :books)
  expect grid.column(:quantity) == ["5", "6"] and grid.column(:name) == ["\"", "Tap,"]
}

test "in a regular file, a quoted cell can begin with a comma" {
  expect read_grid("Code,Name,Shelf,Qty\nP,\", zinc\",A1,5", :count).column(:name) == [", zinc"]
}

test "in a wide sheet, a description's second line can have a few commas" {
  text = "Code,Name,Shelf,Qty,Cost,Pack,Maker\nP,\"Bolt\nhex, M8, zinc, long\",A1,5,2,10,Acme"
  expect read_grid(text, :books).column(:quantity) == ["5"]
}

fn names_in(rows: Str) -> List<Text> {
  read_grid("Code,Name,Shelf,Qty\n{rows}", :count).column(:name)
}

test "commas with no spaces are a description's if its next line couldn't begin a row" {
  expect names_in("P,\"BOLT,HEX,M8,ZINC,\nGRADE 8.8\",A1,5") == ["BOLT,HEX,M8,ZINC,\nGRADE 8.8"]
  expect names_in("P,\"BOLT,HEX,M8\nZINC,LONG\",A1,5") == [`"BOLT`, `LONG"`]
}

test "a ditto mark hides no row, however the rows are spaced" {
  expect names_in("P,\", A1, 5\nQ,Pipe 1/2\",A2,6") == [`"`, `Pipe 1/2"`]
  expect names_in("P,\"Pipe, A1, 5\nQ, \",A2,6") == [`"Pipe`, `"`]
}

test "a ditto and an inch mark hide no row, though their two rows would be as wide as the first" {
  expect read_grid("P,A1,1,200,Tap\nQ,\",5,Tap\nTEE-1\",A2,6,Tee", :count).column(:code)
    == ["P", "Q", `TEE-1"`]
}

test "one sheet can have both a two-line description and ditto marks" {
  expect names_in("P,\"Bolt, hex, M8,\nzinc, long\",A1,5\nQ,\",A2,6\nR,\",A3,7")
    == ["Bolt, hex, M8,\nzinc, long", `"`, `"`]
}

test "a stray quote doesn't change how the other lines' quotes are read" {
  grid = read_grid("\"P\",A1,\"1,200\"\n\nQ,A1,6,\"Pipe", :count)
  expect grid.rows == [
    Row { line: 1, cells: ["P", "A1", "1,200"] },
    Row { line: 3, cells: ["Q", "A1", "6", `"Pipe`] },
  ]
}

test "cells from a spreadsheet are split at their tabs, however many commas they hold" {
  text = "P\tA1\t5\tBolt, hex, M8, zinc, long\nQ\tA1\t6\tBolt, hex, M8, zinc, short\n"
  expect read_grid(text, :count).column(:quantity) == ["5", "6"]
}

test "cells are split at their tabs even if a description has more lines than the sheet has rows" {
  text = "P\tA1\t5\t\"Bolt, hex, M8\n\nzinc, long,\n1/2\"\", grade 8.8, loose\""
  expect read_grid(text, :count).column(:quantity) == ["5"]
}

test "a stray quote hides neither the separator, nor a quoted code beside it" {
  text = "\"P\",A1,5,\"Pipe\nQ,A1,6,\"Bolt; zinc\"\nR,A1,7,\"Nut; zinc\""
  expect read_grid(text, :count).column(:code) == ["P", "Q", "R"]
  expect read_grid("P;A1;5;\"Pipe", :count).column(:code) == ["P"]
  expect read_grid(`P;";1,200;"Bolt, M8"`, :count).column(:code) == ["P"]
  expect read_grid(`TEE-1";A1;5;"`, :count).column(:code) == [`TEE-1"`]
}

type Piece = Int where 0 <= it <= 8

test "any jumble of separators and quotes can be split" (pieces: List<Piece>, side: Side) {
  choices: List<Text> = [",", "\t", ";", "\"", "\n", "\r", " ", "a", "\u{feff}"]
  grid = read_grid(pieces.map(i => choices[i]).join(""), side)
  expect grid.rows.all(row => row.cells.size <= grid.roles.size)
}

// The rest of this file writes drawn rows out, as a program or a person would, and reads them back.
table Word | written: Str {
  plain    | "Bolt"
  number   | "8.8"
  inches   | `1/2"`
}

table Gap         | written: Str {
  comma           | ", "
  semicolon       | "; "
  line_break      | "\n"
  comma_and_break | ",\n"
  blank_line      | "\n\n"
}

type Column = Int where 0 <= it <= 4
type SeparatorChoice = Int where 0 <= it <= 2
data Description { first: Word, rest: List<(Gap, Word)> }
type Descriptions = List<Description> where 1 <= it.size <= 5

fn Description.text(self) -> Text {
  @first.written + @rest.map(((gap, word)) => "{gap.written}{word.written}").join("")
}

fn described(descriptions: [Text], column: Column) -> List<List<Text>> {
  var rows: List<List<Text>> = [["Code", "Shelf", "Quantity", "Cost"]]
  rows[0].insert(column, "Description")
  for i, description in descriptions {
    rows.push(["{100 + i}", "A-{i}", "5", "10"])
    rows[i + 1].insert(column, description)
  }

  rows
}

fn cells_in(text: Str) -> List<List<Text>> {
  grid = read_grid(text, :books)
  [grid.headings] + grid.rows.map(row => row.cells)
}

test "an export is read back cell for cell, whatever lists and line breaks its descriptions have" (
  descriptions: Descriptions,
  column: Column,
  separator: SeparatorChoice,
  line_ending: csv.LineEnding,
  has_title: Bool,
) {
  rows = described(descriptions.map(it => it.text()), column)
  var writer = csv.Writer.for_programs(usual_separators[separator], line_ending: line_ending)
  if has_title { writer.write_row(["Main store"]) }
  for row in rows { writer.write_row(row) }
  expect cells_in(writer.take_text()) == rows
}

table Typed | written: Str {
  plain     | "Tap"
  ditto     | `"`
  inches    | `Pipe 1/2"`
  unclosed  | `"Pipe`
}

type TypedNames = List<Typed> where 1 <= it.size <= 5

test "stray quotes in any column hide no row, with or without a space after each separator" (
  names: TypedNames,
  column: Column,
  separator: SeparatorChoice,
  is_spaced: Bool,
) {
  between = "{Char(usual_separators[separator])}{if is_spaced { " " } else { "" }}"
  rows = described(names.map(name => Text(name.written)), column)
  expect cells_in(rows.map(row => row.join(between)).join("\n")) == rows
}
