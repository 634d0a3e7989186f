import ./fixtures { stocked }

test "a long aisle wraps, and the next begins below it" {
  lines = List.filled_by(9, i => stocked("NUT@A-{i}", 1, 1)) + [stocked("NUT@B-1-2", 1, 1)]
  plan = lay_out(Ledger(lines))
  expect plan.tiles[7..].map(it => (it.label, it.x, it.y))
    == [("7", 259, 24), ("8", 0, 61), ("1·2", 0, 122)]
  expect plan.height == 159
}

test "a shortage and a surplus on one shelf don't hide each other" {
  plan = lay_out(Ledger([stocked("NUT@A1", 9, 1), stocked("MOP@A1", 0, 1, cost: 10)]))
  expect plan.tiles.map(it => (it.state, it.at_stake)) == [(:over, 18)]
}

test "a large storeroom's map has only the shelves that disagreed" {
  lines = List.filled_by(401, i => stocked("NUT@A{i}", 1, if i == 77 { 0 } else { 1 }))
  expect lay_out(Ledger(lines)).tiles.map(it => it.shelf) == ["A77"]
}
