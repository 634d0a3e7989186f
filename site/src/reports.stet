// The rows of each report. A table and its download are made from the same rows.
import csv
import fields
import ./rules/explanation { Explanation }
import ./rules/ledger { Balance, Ledger, extra_explained, missing_explained }
import ./rules/postings { postings_for }
import ./rules/stock { Line, Money, Place }
import ./rules/worth
import ./views/wording

pub data LineRow {
  code: Text,
  name: Text,
  shelf: Text,
  book: Int,
  corrected: Int,
  unexplained: Int,
  counted: Int,
  at_stake: Money?,
  status: Text,
  note: Text,
}

pub LineRow is fields.Fields

pub LineRow is csv.Csv {
  code as "Item code"
  name as "Description"
  shelf as "Shelf"
  book as "Books"
  corrected as "Corrections"
  unexplained as "Unexplained"
  counted as "Count"
  at_stake as "Money unexplained"
  status as "Status"
  note as "Note"
}

pub fn LineRow.place(self) -> Place { Place { code: @code, shelf: @shelf } }

fn status_of(balance: Balance) -> Text {
  if balance.unexplained < 0 { return "Short" }
  if balance.unexplained > 0 { return "Over" }
  if balance.accepted < 0 { return "Written off" }
  if balance.accepted > 0 { return "Written in" }
  if balance.corrected == 0 { "Agrees" } else { "Explained" }
}

fn note_on(line: Line) -> Text {
  match line.source {
    :recount(first) => "Recounted, first {first.with_commas()}"
    :absent => "Not on the count sheet"
    :sheet => if line.cost is none { "Not in the books" } else { "" }
  }
}

pub fn line_row(balance: Balance) -> LineRow {
  // A row adds up because the ledger's line does.
  claim result.book == balance.line.book and result.counted == balance.line.counted
  claim result.corrected == balance.corrected and result.unexplained == balance.unexplained
  claim result.place() == balance.line.place
  claim result.at_stake
    == if balance.line.cost is none { none } else { some(worth.at_stake(balance)) }

  line = balance.line
  LineRow {
    code: line.place.code,
    name: line.name,
    shelf: line.place.shelf,
    book: line.book,
    corrected: balance.corrected,
    unexplained: balance.unexplained,
    counted: line.counted,
    at_stake: if line.cost is none { none } else { worth.at_stake(balance) },
    status: status_of(balance),
    note: note_on(line),
  }
}

pub data PostingRow {
  number: Int,
  record: Text,
  code: Text,
  shelf: Text,
  change: Int,
  worth_change: Money,
  reason: Text,
}

pub PostingRow is csv.Csv {
  number as "Correction"
  record as "Fix in"
  code as "Item code"
  shelf as "Shelf"
  change as "Change"
  worth_change as "Change in book value"
  reason as "Reason"
}

// How far these rows bring a line's books up toward its count, or its count down toward its books.
spec fn gap_closed(rows: [PostingRow], place: Place) -> Int {
  rows.sum(it => if it.code != place.code or it.shelf != place.shelf {
    0
  } else if it.record == "Books" {
    it.change
  } else {
    -it.change
  })
}

spec fn worth_of_correction(rows: [PostingRow], number: Int) -> Int {
  rows.sum(it => if it.number == number { it.worth_change.units } else { 0 })
}

// A miscount is fixed on the count sheet, and anything else in the books.
spec fn is_in_right_record(row: PostingRow, explanation: Explanation) -> Bool {
  match explanation.cause {
    :mistyped(_, _) | :cartons_as_singles(_, _) | :singles_as_cartons(_, _) =>
      row.record == "Count sheet"
    else => row.record == "Books"
  }
}

fn correction_rows(ledger: Ledger, explanation: Explanation, number: Int) -> List<PostingRow> {
  proved require ledger.confirmed.has(explanation)
  claim every row in result { row.number == number }
  claim every row in result { is_in_right_record(row, explanation) }
  claim result.sum(row => row.worth_change.units) == worth.true_gain(ledger, explanation)
  claim every place: Place {
    gap_closed(result, place) == explanation.extra_at(place) - explanation.missing_at(place)
  }

  prove if explanation.cause is :wrong_shelf(from, to) {
    worth.unit_cost(ledger, from) == worth.unit_cost(ledger, to)
  }

  entries = postings_for(explanation)
  prove entries.size == 1 or entries.size == 2
  prove entries.sum(it => if it.record == :books {
    worth.unit_cost(ledger, it.place) * it.change
  } else {
    0
  }) == worth.true_gain(ledger, explanation)

  entries.map(posting => {
    cost: Money = if posting.record == :books { worth.cost_at(ledger, posting.place) } else { 0 }
    PostingRow {
      number,
      record: posting.record.label,
      code: posting.place.code,
      shelf: posting.place.shelf,
      change: posting.change,
      worth_change: cost * posting.change,
      reason: wording.title(explanation.cause),
    }
  })
}

pub fn posting_rows(ledger: Ledger) -> List<PostingRow> {
  // A correction's changes in book value add up to its gain or loss.
  claim every i, it in ledger.confirmed {
    worth_of_correction(result, i + 1) == worth.true_gain(ledger, it)
  }

  claim every row in result {
    1 <= row.number <= ledger.confirmed.size
      and is_in_right_record(row, ledger.confirmed[row.number - 1])
  }

  // Once every row has been posted, the books and the count differ by just what's unexplained.
  claim every place, it in ledger.balances {
    it.line.book + gap_closed(result, place) + it.unexplained == it.line.counted
  }

  var rows = List<PostingRow>()
  for i, explanation in ledger.confirmed {
    spec done = ledger.confirmed[..i]

    invariant every row in rows {
      1 <= row.number <= i and is_in_right_record(row, ledger.confirmed[row.number - 1])
    }

    invariant every at in 0..i {
      worth_of_correction(rows, at + 1) == worth.true_gain(ledger, ledger.confirmed[at])
    }

    invariant every place: Place {
      gap_closed(rows, place) == extra_explained(done, place) - missing_explained(done, place)
    }

    rows.append(correction_rows(ledger, explanation, i + 1))
  }

  rows
}

// Excel needs the byte-order mark to read the file as UTF-8.
pub fn spreadsheet<T: csv.Csv>(rows: [T]) -> Text {
  var writer = csv.Writer.for_people(',')
  writer.write_header<T>()
  for row in rows {
    writer.write_record(row) catch _ { panic("a report has only text and plain numbers") }
  }

  "\u{feff}{writer.take_text()}"
}
