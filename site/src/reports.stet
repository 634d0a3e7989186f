// The rows of each report. A table and its download are made from the same rows.
import csv
import fields
import ./rules/ledger { Balance }
import ./rules/stock { Line, Money, Place }
import ./rules/worth

pub data LineRow {
  code: Text,
  name: Text,
  shelf: Text,
  book: Int,
  corrected: Int,
  unexplained: Int,
  counted: Int,
  at_stake: Money?,
  status: Text,
  note: Text,
}

pub LineRow is fields.Fields

pub LineRow is csv.Csv {
  code as "Item code"
  name as "Description"
  shelf as "Shelf"
  book as "Books"
  corrected as "Corrections"
  unexplained as "Unexplained"
  counted as "Count"
  at_stake as "Money unexplained"
  status as "Status"
  note as "Note"
}

pub fn LineRow.place(self) -> Place { Place { code: @code, shelf: @shelf } }

fn status_of(balance: Balance) -> Text {
  if balance.unexplained < 0 { return "Short" }
  if balance.unexplained > 0 { return "Over" }
  if balance.corrected == 0 { "Agrees" } else { "Explained" }
}

fn note_on(line: Line) -> Text {
  match line.source {
    :recount(first) => "Recounted, first {first.with_commas()}"
    :absent => "Not on the count sheet"
    :sheet => if line.cost is none { "Not in the books" } else { "" }
  }
}

pub fn line_row(balance: Balance) -> LineRow {
  // A row adds up because the ledger's line does.
  claim result.book == balance.line.book and result.counted == balance.line.counted
  claim result.corrected == balance.corrected and result.unexplained == balance.unexplained

  line = balance.line
  LineRow {
    code: line.place.code,
    name: line.name,
    shelf: line.place.shelf,
    book: line.book,
    corrected: balance.corrected,
    unexplained: balance.unexplained,
    counted: line.counted,
    at_stake: if line.cost is none { none } else { worth.at_stake(balance) },
    status: status_of(balance),
    note: note_on(line),
  }
}

// Excel needs the byte-order mark to read the file as UTF-8.
pub fn spreadsheet<T: csv.Csv>(rows: [T]) -> Text {
  var writer = csv.Writer.for_people(',')
  writer.write_header<T>()
  for row in rows {
    writer.write_record(row) catch _ { panic("a report has only text and plain numbers") }
  }

  "\u{feff}{writer.take_text()}"
}
