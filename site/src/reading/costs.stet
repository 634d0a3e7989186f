// The one cost of an item, where the books may give it several.
import ../rules/stock { Cost, Money }
import ./sheet { Entry }

spec fn priced_rows(books: [Entry], code: Str) -> [Entry] {
  books.filter(it => it.cost is not none).filter(it => it.place.code == code)
}

spec fn cost_in(row: Entry) -> Int { row.cost?.units else 0 }
spec fn units_held(rows: [Entry]) -> Int { rows.sum(it => max(it.quantity, 0)) }
spec fn worth_held(rows: [Entry]) -> Int { rows.sum(it => max(it.quantity, 0) * cost_in(it)) }

// A fair cost is the weighted average of the rows above 0, with halves going up. If there are no
// such rows, it's the highest.
spec fn is_fair(rows: [Entry], units: Int) -> Bool {
  held = units_held(rows)
  if held > 0 { return -held < 2 * (units * held - worth_held(rows)) <= held }
  rows.any(it => cost_in(it) == units) and rows.all(it => cost_in(it) <= units)
}

// Only a code that isn't in the books has no cost.
pub spec fn is_cost_of(books: [Entry], code: Str, cost: Cost?) -> Bool {
  rows = priced_rows(books, code)
  if cost is some(known) { is_fair(rows, known.units) } else { rows.is_empty() }
}

pub fn item_costs(books: [Entry]) -> Map<Text, Cost> {
  claim every code: Text { is_cost_of(books, code, result.get(code)) }

  items = books.filter(it => it.cost is not none).group_by(it => it.place.code)
  var costs = Map<Text, Cost>()
  for code, rows in items {
    invariant every other: Text {
      costs.has(other) == (items.has(other) and not _rest.has(other))
    }

    invariant every other, cost in costs { is_fair(priced_rows(books, other), cost.units) }

    prove rows == priced_rows(books, code)
    costs[code] = one_cost(rows)
  }

  costs
}

// The cost that's used for each item whose rows don't all give the same one.
pub fn items_with_several_costs(books: [Entry]) -> Map<Text, Cost> {
  var first_costs = Map<Text, Cost?>(), disputed = Set<Text>()
  for row in books {
    if first_costs.get_or_insert(row.place.code, row.cost) != row.cost {
      _ = disputed.add(row.place.code)
    }
  }

  item_costs(books.filter(row => disputed.has(row.place.code)))
}

fn one_cost(rows: [Entry]) -> Cost {
  proved require not rows.is_empty() and rows.all(it => it.cost is not none)
  claim is_fair(rows, result.units)

  // A barcode in the cost column makes a row worth more than Money can hold.
  var held = 0, worth: i128 = 0, highest: Cost = 0
  for at, row in rows {
    spec done = rows[..at]

    invariant held == units_held(done) and worth == worth_held(done)
    invariant done.all(it => cost_in(it) <= highest.units)
    invariant highest == 0 or done.any(it => cost_in(it) == highest.units)

    cost = row.cost else panic("each of these rows has a cost")
    if cost > highest { highest = cost }
    if row.quantity <= 0 { continue }
    held += row.quantity
    worth += i128(cost.units) * row.quantity
  }

  if held == 0 { return highest }
  Money.units(Int(worth.div_round(held, :half_up) else panic("some units are held")))
}

// The order of the books' rows never changes an item's cost.
pub proof fn order_never_matters(books: [Entry], shuffled: [Entry], code: Str, a: Cost?, b: Cost?) {
  require is_permutation(books, shuffled)
  require is_cost_of(books, code, a) and is_cost_of(shuffled, code, b)

  claim a == b

  (rows, same_rows) = (priced_rows(books, code), priced_rows(shuffled, code))
  prove is_permutation(rows, same_rows)
}

// An item's cost lies between the lowest and the highest that the books give for it.
pub proof fn lies_within_the_books(books: [Entry], code: Str, cost: Cost) {
  require is_cost_of(books, code, cost)

  claim any it in books {
    it.place.code == code and it.cost is some(lower) and lower <= cost
  }

  claim any it in books {
    it.place.code == code and it.cost is some(higher) and higher >= cost
  }

  rows = priced_rows(books, code)
  worth_is_bounded(rows, cost.units + 1)
  worth_is_bounded(rows, cost.units - 1)
  prove rows.any(it => cost_in(it) <= cost.units)
  prove rows.any(it => cost_in(it) >= cost.units)
}

proof fn worth_is_bounded(rows: [Entry], bound: Int) {
  claim if rows.all(it => cost_in(it) >= bound) { worth_held(rows) >= bound * units_held(rows) }
  claim if rows.all(it => cost_in(it) <= bound) { worth_held(rows) <= bound * units_held(rows) }

  if rows.size > 0 { worth_is_bounded(rows[1..], bound) }
}
