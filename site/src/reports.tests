import test_tabs
import ./pages { downloaded_lines, go_to, open_count }
import ./reading/grid { read_grid }

fn download_of(code: Str, shelf: Str) -> Text {
  line = Line { place: Place { code, shelf }, counted: 7 }
  spreadsheet([line_row(Balance { line, corrected: 0, unexplained: 7 })])
}

// What a download has for this code, which has to be what it has for a shelf of that name.
fn written(name: Str) -> Text {
  cells = csv.rows(download_of(name, name), ',')[1]
  expect cells[0] == cells[2]
  cells[0]
}

test "a code or a shelf that could be taken for a number or a formula gets an apostrophe" {
  name = each("00123", "E-01", "1E5", "3-4", "4006381333931", "TRUE", "=PAN", "-A", "+A", "@A")
  expect written(name) == "'{name}"
}

test "a name that's no number or formula gets no apostrophe, even if it looks like a date" {
  name = each("A-01", "BRG-6205", "123", "A,B", `PIPE-1/2"`, "ÖL-5", "DEC-01", "MAR12")
  expect written(name) == name
}

type Piece = Int where 0 <= it <= 13
type Pieces = List<Piece> where 1 <= it.size <= 6

fn name_from(pieces: Pieces) -> Text {
  choices: List<Text> = ["0", "1", "E", "A", "Ö", "-", "+", "=", "@", "'", "\"", ",", ";", "."]
  pieces.map(i => choices[i]).join("")
}

test "a download that's pasted back in has the same codes and shelves" (
  code: Pieces,
  shelf: Pieces,
) {
  pasted = read_grid(download_of(name_from(code), name_from(shelf)), :count)
  expect pasted.column(:code) == [name_from(code)]
  expect pasted.column(:shelf) == [name_from(shelf)]
  expect pasted.column(:quantity) == ["7"]
}

test "all three downloads mark codes and shelves, and leave negative numbers alone" with test_tabs {
  tab = open_count("00123,E-01,9,2", "00123,E-01,4\n00123,D-01,3")
  tab.click("Confirm")
  go_to(tab, "Corrections")
  expect downloaded_lines(tab)[1..] == [
    "1,Books,'00123,'E-01,-3,-6.0000,On the wrong shelf",
    "1,Books,'00123,D-01,3,6.0000,On the wrong shelf",
  ]

  short = "'00123,,'E-01,9,-3,-2,4,4.0000,Short,"
  go_to(tab, "Recount")
  expect downloaded_lines(tab)[1..] == [short]
  go_to(tab, "All lines")
  expect downloaded_lines(tab)[1..] == ["'00123,,D-01,0,3,0,3,0.0000,Explained,", short]
}
