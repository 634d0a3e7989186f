// The file for the stock system, which has the net change to each line of the books.
import csv
import extra/text_order { sort_key }
import ./rules/book_value { book_change_adds_up, lines_add_up, worth_posted }
import ./rules/ledger { Ledger }
import ./rules/postings { book_change_at, book_changes, count_change_at }
import ./rules/stock { Money, Place }
import ./rules/worth

pub data Adjustment {
  code: Text,
  shelf: Text,
  book: Int,
  change: Int,
  new_quantity: Int,
  worth_change: Money,
}

pub Adjustment is csv.Csv {
  code as "Item code"
  shelf as "Shelf"
  book as "Books"
  change as "Change"
  new_quantity as "New quantity"
  worth_change as "Change in book value"
}

spec fn Adjustment.place(self) -> Place { Place { code: @code, shelf: @shelf } }

spec fn adjustment_at(rows: [Adjustment], place: Place) -> Int {
  rows.sum(it => if it.place() == place { it.change } else { 0 })
}

pub fn adjustments_for(ledger: Ledger) -> List<Adjustment> {
  // The books plus the adjustment plus what's unexplained equal the count with its miscounts fixed.
  claim every place, it in ledger.balances {
    it.line.book + adjustment_at(result, place) + it.unexplained
      == it.line.counted + count_change_at(ledger.confirmed, place)
  }

  // The values add up to the summary's net change in book value.
  claim if worth.totals(ledger) returns sums {
    result.sum(it => it.worth_change.units) == sums.book_change().units
  }

  claim result.all_distinct(it => it.place())
  claim every it in result {
    ledger.line(it.place())?.book == it.book
      and it.change != 0
      and it.new_quantity == it.book + it.change
      and it.worth_change.units == worth.unit_cost(ledger, it.place()) * it.change
  }

  changes = book_changes(ledger.confirmed)
  var rows = List<Adjustment>()
  for place, balance in ledger.balances {
    invariant every it in rows {
      ledger.balances.has(it.place()) and not _rest.has(it.place())
    }

    invariant rows.all_distinct(it => it.place())
    invariant every here, _ in ledger.balances {
      adjustment_at(rows, here)
        == if _rest.has(here) { 0 } else { book_change_at(ledger.confirmed, here) }
    }

    change = changes.get(place) else 0
    if change == 0 { continue }
    rows.push(Adjustment {
      code: place.code,
      shelf: place.shelf,
      book: balance.line.book,
      change,
      new_quantity: balance.line.book + change,
      worth_change: worth.cost_at(ledger, place) * change,
    })
  }

  proof book_change_adds_up(ledger)
  proof lines_add_up(ledger, ledger.confirmed)
  prove rows.sum(it => it.worth_change.units)
    == worth_posted(ledger, ledger.balances.values(), ledger.confirmed)
  prove every place, it in ledger.balances {
    it.corrected
      == book_change_at(ledger.confirmed, place) - count_change_at(ledger.confirmed, place)
  }

  // Two shelves can have one key, and their rows still shouldn't mingle.
  rows.sorted_by(it => (sort_key(it.shelf), it.shelf, sort_key(it.code)))
}

// A program would take a byte-order mark or an apostrophe for part of a name.
pub fn plain_csv(rows: [Adjustment]) -> Text {
  var writer = csv.Writer.for_programs(',')
  writer.write_header<Adjustment>()
  for row in rows {
    writer.write_record(row) catch _ { panic("an adjustment has only text and plain numbers") }
  }

  writer.take_text()
}
