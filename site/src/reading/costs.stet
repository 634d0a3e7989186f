// The one cost of an item, where the books may give it several.
import ../rules/stock { Cost }
import ./sheet { Entry }

// The rows that give this item a cost. Those of the count never do.
spec fn priced_rows(entries: [Entry], code: Str) -> [Entry] {
  entries.filter(it => it.place.code == code and it.cost is not none)
}

spec fn cost_in(row: Entry) -> Int { row.cost?.units else 0 }
spec fn units_held(rows: [Entry]) -> Int { rows.sum(it => max(it.quantity, 0)) }
spec fn worth_held(rows: [Entry]) -> Int { rows.sum(it => max(it.quantity, 0) * cost_in(it)) }

// An item's cost is the weighted average of its rows above 0, with halves going up, or else its
// highest. Only a code that isn't in the books has none.
pub spec fn is_cost_of(entries: [Entry], code: Str, cost: Cost?) -> Bool {
  rows = priced_rows(entries, code)
  units = cost?.units else return rows.is_empty()
  held = units_held(rows)
  if held > 0 { return -held < 2 * (units * held - worth_held(rows)) <= held }
  rows.any(it => cost_in(it) == units) and rows.all(it => cost_in(it) <= units)
}

// The order of the books' rows never changes an item's cost.
pub proof fn order_never_matters(books: [Entry], shuffled: [Entry], code: Str, a: Cost?, b: Cost?) {
  require is_permutation(books, shuffled)
  require is_cost_of(books, code, a) and is_cost_of(shuffled, code, b)

  claim a == b

  (rows, same_rows) = (priced_rows(books, code), priced_rows(shuffled, code))
  prove is_permutation(rows, same_rows)
  prove units_held(rows) == units_held(same_rows)
  prove worth_held(rows) == worth_held(same_rows)
}

// An item's cost lies between the lowest and the highest that the books give for it.
pub proof fn lies_within_the_books(books: [Entry], code: Str, cost: Cost) {
  require is_cost_of(books, code, cost)

  claim any it in books {
    it.place.code == code and it.cost is some(lower) and lower <= cost
  }

  claim any it in books {
    it.place.code == code and it.cost is some(higher) and higher >= cost
  }

  rows = priced_rows(books, code)
  worth_is_bounded(rows, cost.units + 1)
  worth_is_bounded(rows, cost.units - 1)
  prove rows.any(it => cost_in(it) <= cost.units)
  prove rows.any(it => cost_in(it) >= cost.units)
}

proof fn worth_is_bounded(rows: [Entry], bound: Int) {
  claim if rows.all(it => cost_in(it) >= bound) { worth_held(rows) >= bound * units_held(rows) }
  claim if rows.all(it => cost_in(it) <= bound) { worth_held(rows) <= bound * units_held(rows) }

  if rows.size > 0 { worth_is_bounded(rows[1..], bound) }
}
