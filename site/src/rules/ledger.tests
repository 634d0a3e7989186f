import ../fixtures { at, mixed, moved, stocked, times }

fn figures(ledger: Ledger) -> List<(Int, Int)> {
  ledger.balances.values().map(balance => (balance.corrected, balance.unexplained))
}

test "a move explains the same units on both shelves, and leaves the rest" {
  var ledger = Ledger([stocked("BOLT@A1", 30, 20), stocked("BOLT@A2", 0, 8)])
  expect ledger.confirm(moved(8, "BOLT@A1", "BOLT@A2"))
  expect figures(ledger) == [(-8, -2), (8, 0)]
}

test "two surpluses can't both claim the same missing units" {
  var ledger =
    Ledger([stocked("BOLT@A1", 10, 4), stocked("BOLT@A2", 0, 5), stocked("NUT@A1", 0, 5)])
  expect ledger.confirm(moved(5, "BOLT@A1", "BOLT@A2"))
  expect not ledger.confirm(moved(5, "BOLT@A1", "BOLT@A2"))
  expect not ledger.confirm(mixed(2, "BOLT@A1", "NUT@A1"))
  expect ledger.confirm(mixed(1, "BOLT@A1", "NUT@A1"))
  expect figures(ledger) == [(-6, 0), (5, 0), (1, 4)]
}

test "a carton of 12 that was counted as one explains 11" {
  var ledger = Ledger([stocked("TAPE@A1", 120, 10), stocked("GLUE@A2", 3, 36)])
  expect ledger.confirm(times(10, :cartons_as_singles(at("TAPE@A1"), 12)))
  expect ledger.confirm(times(2, :singles_as_cartons(at("GLUE@A2"), 12)))
  expect figures(ledger) == [(-110, 0), (22, 11)]
}

test "an unpacked carton is one of its own code, and a whole pack of the other" {
  var ledger = Ledger([stocked("FUSE-BX@A1", 5, 3), stocked("FUSE@A1", 4, 25)])
  expect ledger.confirm(times(2, :unpacked(at("FUSE-BX@A1"), at("FUSE@A1"), 10)))
  expect figures(ledger) == [(-2, 0), (20, 1)]
}

test "a mix-up can't be passed off as something that costs nothing" {
  var ledger =
    Ledger([stocked("BOLT@A1", 5, 0), stocked("NUT@A2", 0, 5), stocked("ODD@A1", 0, 5, cost: none)])
  expect not ledger.confirm(moved(5, "BOLT@A1", "NUT@A2"))
  expect not ledger.confirm(times(5, :mistyped(at("BOLT@A1"), at("NUT@A2"))))
  expect not ledger.confirm(mixed(5, "BOLT@A1", "ODD@A1"))
}

test "an explanation is refused if it's backward, or names a line that isn't there" {
  var ledger = Ledger([stocked("BOLT@A1", 5, 0), stocked("BOLT@A2", 0, 5)])
  expect not ledger.confirm(moved(5, "BOLT@A2", "BOLT@A1"))
  expect not ledger.confirm(moved(5, "BOLT@A1", "BOLT@A1"))
  expect not ledger.confirm(moved(5, "BOLT@A1", "BOLT@Z9"))
}

test "an acceptance takes all that's left on its line or nothing, and only within the tolerance" {
  var ledger = Ledger([stocked("BOLT@A1", 20, 11), stocked("BOLT@A2", 0, 7)], tolerance: 5)
  loss = Cause.written_off(at("BOLT@A1"))
  expect not ledger.confirm(times(9, loss)) and not ledger.confirm(times(2, loss))
  expect ledger.confirm(moved(7, "BOLT@A1", "BOLT@A2"))
  expect not ledger.confirm(times(2, :written_in(at("BOLT@A1"))))
  expect ledger.confirm(times(2, loss)) and not ledger.confirm(times(2, loss))
  expect figures(ledger) == [(-9, 0), (7, 0)]
}
