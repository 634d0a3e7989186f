test "columns are found by their headings, under a title" {
  grid = read_grid(
    "Stock on 31 December\n\nBin\tPart No.\tSupplier\tOn hand\tUnit cost ($)\nA1\t BOLT \tAcme\t5\t1",
    :books,
  )
  expect grid.roles == [:shelf, :code, :ignored, :quantity, :cost]
  expect grid.title_lines == 1
  expect grid.rows == [Row { line: 4, cells: ["A1", "BOLT", "Acme", "5", "1"] }]
}

test "each side takes its own quantity from a sheet that has both" {
  text = "SKU;Item;Shelf;Book;Counted;Cost\nB1;Bolt;A1;5;4;0,20"
  expect read_grid(text, :books).roles == [:code, :name, :shelf, :quantity, :ignored, :cost]
  expect read_grid(text, :count).roles == [:code, :name, :shelf, :ignored, :quantity, :ignored]
}

test "without headings, the first row is kept" {
  grid = read_grid("BOLT,A1,5\r\nNUT,A2,6\r\n,,\r\n", :books)
  expect grid.column(:quantity) == ["5", "6"]
  expect grid.lacking(:books) == [:cost]
}

test "stock that's named like a heading is still stock" {
  expect read_grid("ITEM-1,BIN-1,5\nITEM-2,BIN-2,6", :count).column(:quantity) == ["5", "6"]
}

test "headings in another language are left for a person to match" {
  grid = read_grid("Fach;Artikel;Menge\nA1;BOLT;5", :count)
  expect grid.rows.size == 1 and grid.lacking(:count) == [:code, :shelf, :quantity]
}

test "quoted commas and inch marks both survive" {
  expect read_grid(`B,A1,5,"Bolt, M8"`, :count).column(:name) == ["Bolt, M8"]
  expect read_grid("P\tA1\t5\tPipe 1/2\"\nQ\tA1\t6\tPipe 3/4\"", :count).column(:name)
    == [`Pipe 1/2"`, `Pipe 3/4"`]
  expect read_grid("P,A1,5,\"Pipe\nQ,A1,6,Tap", :count).column(:quantity) == ["5", "6"]
}

expect reassigned([:code, :shelf, :quantity], 0, :shelf) == [:shelf, :ignored, :quantity]

type Piece = Int where 0 <= it <= 8

test "any jumble of separators and quotes can be split" (pieces: List<Piece>, side: Side) {
  choices: List<Text> = [",", "\t", ";", "\"", "\n", "\r", " ", "a", "\u{feff}"]
  grid = read_grid(pieces.map(i => choices[i]).join(""), side)
  expect grid.rows.all(row => row.cells.size <= grid.roles.size)
}
