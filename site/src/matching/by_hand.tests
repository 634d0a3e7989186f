import ../fixtures { at, mixed, moved, stocked, times }
import ../rules/stock { Pack }

test "by hand, a carton and its singles are swapped one for one if they cancel, or fill no carton" {
  (gone, extra) = each((12, 12), (5, 3))
  ledger = Ledger([stocked("FUSE-BX@A1", gone, 0), stocked("FUSE@A1", 0, extra, pack: 10)])
  expect paired_by_hand(ledger, at("FUSE-BX@A1"), at("FUSE@A1"))?.explanation
    == mixed(extra, "FUSE-BX@A1", "FUSE@A1")
}

fn cartons_on(ledger: Ledger, place: Str) -> Int? {
  (try counted_in_cartons(ledger, at(place))).explanation.quantity
}

test "a line that's said to be in cartons gets as many as fit its shortage and its count" {
  cases: List<(Int, Int, Pack?, Int?)> = [
    (1201, 12, 100, 12),
    (65, 8, 12, 5),
    (500, 3, 50, 3),
    (25, 13, 12, 1),
    (24, 13, 12, 1),
    (24, 14, 12, none),
    (9, 4, 2, 4),
    (24, 0, 12, none),
    (24, 24, 12, none),
    (2, 25, 12, none),
    (-30, 2, 12, none),
    (120, 10, none, none),
  ]
  for (book, counted, pack, cartons) in cases {
    expect cartons_on(Ledger([stocked("NUT@A1", book, counted, pack: pack)]), "NUT@A1") == cartons
  }

  expect cartons_on(Ledger([]), "NUT@A1") is none
}

test "a line that's said to be in cartons takes no unit that a move has explained" {
  var ledger = Ledger([stocked("CLIP@A1", 65, 8, pack: 12), stocked("CLIP@A2", 0, 20, pack: 12)])
  expect ledger.confirm(moved(20, "CLIP@A1", "CLIP@A2"))
  expect cartons_on(ledger, "CLIP@A1") == 3
}

test "saying again that a line is in cartons never takes one of its count for a carton twice" {
  var ledger = Ledger([stocked("BOLT@A1", 500, 3, pack: 50)])
  for left in [3, 2, 1] {
    expect cartons_on(ledger, "BOLT@A1") == left
    expect ledger.confirm(times(1, :cartons_as_singles(at("BOLT@A1"), 50)))
  }

  expect ledger.unexplained(at("BOLT@A1")) == -350 and cartons_on(ledger, "BOLT@A1") is none
}
