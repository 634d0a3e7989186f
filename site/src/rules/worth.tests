import ../fixtures { at, mixed, moved, stocked, times }

fn storeroom() -> Ledger {
  Ledger([
    stocked("STEEL@A1", 10, 4, cost: 2.50),
    stocked("ZINC@A1", 10, 14, cost: 0.75),
    stocked("GOLD@A2", 1, 2, cost: 40),
    stocked("STEEL@A2", 0, 1, cost: 2.50),
    stocked("TIN@A3", 7, 7, cost: 99),
    stocked("ODD@A3", 0, 500, cost: none),
  ])
}

test "a mix-up gains or loses the difference in cost" {
  expect gain(storeroom(), mixed(4, "STEEL@A1", "ZINC@A1")) == -7
  expect gain(storeroom(), mixed(1, "STEEL@A1", "GOLD@A2")) == 37.50
}

test "a move or a miscount gains nothing, though it explains money" {
  miscount = times(2, :cartons_as_singles(at("STEEL@A1"), 4))
  expect gain(storeroom(), miscount) == 0
  expect explained_by(storeroom(), miscount) == 15
  expect explained_by(storeroom(), moved(1, "STEEL@A1", "STEEL@A2")) == 5
}

test "singles may be worth more than the carton that they came from" {
  ledger = Ledger([stocked("FUSE-BX@A1", 5, 3, cost: 9), stocked("FUSE@A1", 0, 20, cost: 1)])
  expect gain(ledger, times(2, :unpacked(at("FUSE-BX@A1"), at("FUSE@A1"), 10))) == 2
}

test "the recount list goes by the money that's left, and not by units or the first difference" {
  var ledger = storeroom()
  expect ledger.confirm(mixed(1, "STEEL@A1", "GOLD@A2"))
  expect ledger.confirm(mixed(1, "STEEL@A1", "ZINC@A1"))
  expect recount_list(ledger).map(it => it.line.place)
    == [at("STEEL@A1"), at("STEEL@A2"), at("ZINC@A1"), at("ODD@A3")]
  expect totals(ledger)
    == Totals { at_first: 60.50, missing: 10, extra: 4.75, gains: 37.50, losses: 1.75 }
}

test "what's accepted changes the book value, but isn't explained and isn't a mix-up" {
  lines = [stocked("STEEL@A1", 10, 4, cost: 5), stocked("ZINC@A1", 5, 10, cost: 3)]
  var ledger = Ledger(lines, tolerance: 10)
  ledger.confirm_each([
    mixed(4, "STEEL@A1", "ZINC@A1"),
    times(2, :written_off(at("STEEL@A1"))),
    times(1, :written_in(at("ZINC@A1"))),
  ])
  expect ledger.confirmed.map(it => gain(ledger, it)) == [-8, -10, 3]
  sums = totals(ledger)
  expect sums == Totals { at_first: 45, losses: 8, written_off: 10, written_in: 3 }
  expect sums.explained() == 32 and sums.book_change() == -15
}
