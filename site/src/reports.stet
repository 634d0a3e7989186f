// The rows of each report. A table and its download are made from the same rows.
import csv
import fields
import ./rules/ledger { Balance, Ledger }
import ./rules/postings { postings_for }
import ./rules/stock { Line, Money, Place }
import ./rules/worth
import ./views/wording

pub data LineRow {
  code: Text,
  name: Text,
  shelf: Text,
  book: Int,
  corrected: Int,
  unexplained: Int,
  counted: Int,
  at_stake: Money?,
  status: Text,
  note: Text,
}

pub LineRow is fields.Fields

pub LineRow is csv.Csv {
  code as "Item code"
  name as "Description"
  shelf as "Shelf"
  book as "Books"
  corrected as "Corrections"
  unexplained as "Unexplained"
  counted as "Count"
  at_stake as "Money unexplained"
  status as "Status"
  note as "Note"
}

pub fn LineRow.place(self) -> Place { Place { code: @code, shelf: @shelf } }

fn status_of(balance: Balance) -> Text {
  if balance.unexplained < 0 { return "Short" }
  if balance.unexplained > 0 { return "Over" }
  if balance.corrected == 0 { "Agrees" } else { "Explained" }
}

fn note_on(line: Line) -> Text {
  match line.source {
    :recount(first) => "Recounted, first {first.with_commas()}"
    :absent => "Not on the count sheet"
    :sheet => if line.cost is none { "Not in the books" } else { "" }
  }
}

pub fn line_row(balance: Balance) -> LineRow {
  // A row adds up because the ledger's line does.
  claim result.book == balance.line.book and result.counted == balance.line.counted
  claim result.corrected == balance.corrected and result.unexplained == balance.unexplained

  line = balance.line
  LineRow {
    code: line.place.code,
    name: line.name,
    shelf: line.place.shelf,
    book: line.book,
    corrected: balance.corrected,
    unexplained: balance.unexplained,
    counted: line.counted,
    at_stake: if line.cost is none { none } else { worth.at_stake(balance) },
    status: status_of(balance),
    note: note_on(line),
  }
}

pub data PostingRow {
  number: Int,
  record: Text,
  code: Text,
  shelf: Text,
  change: Int,
  worth_change: Money,
  reason: Text,
}

pub PostingRow is csv.Csv {
  number as "Correction"
  record as "Fix in"
  code as "Item code"
  shelf as "Shelf"
  change as "Change"
  worth_change as "Change in book value"
  reason as "Reason"
}

pub fn posting_rows(books: Ledger) -> List<PostingRow> {
  var rows = List<PostingRow>()
  for i, explanation in books.confirmed {
    for posting in postings_for(explanation) {
      cost: Money = if posting.record == :books { worth.cost_at(books, posting.place) } else { 0 }
      rows.push(PostingRow {
        number: i + 1,
        record: posting.record.label,
        code: posting.place.code,
        shelf: posting.place.shelf,
        change: posting.change,
        worth_change: cost * posting.change,
        reason: wording.title(explanation.cause),
      })
    }
  }

  rows
}

// Excel needs the byte-order mark to read the file as UTF-8.
pub fn spreadsheet<T: csv.Csv>(rows: [T]) -> Text {
  var writer = csv.Writer.for_people(',')
  writer.write_header<T>()
  for row in rows {
    writer.write_record(row) catch _ { panic("a report has only text and plain numbers") }
  }

  "\u{feff}{writer.take_text()}"
}
