import ../fixtures { at, stocked }

fn causes(lines: [Line]) -> List<Cause> { pair_leads(lines).map(found => found.cause) }

test "the same item is paired across shelves, however far apart" {
  leads =
    pair_leads([stocked("BOLT@A1", 10, 0), stocked("BOLT@A2", 0, 6), stocked("BOLT@F9", 1, 5)])
  expect leads.map(it => it.clues) == [
    [:same_item, :item_adds_up, :cancels_in_part, :next_shelf],
    [:same_item, :item_adds_up, :cancels_in_part, :far_apart],
  ]
}

test "similar codes are paired, and unrelated items aren't, even if they cancel" {
  lines = [stocked("BRG-6203@A1", 9, 4), stocked("BRG-6230@F9", 1, 6), stocked("MOP@A1", 0, 5)]
  expect pair_leads(lines) == [
    Lead {
      cause: :mix_up(at("BRG-6203@A1"), at("BRG-6230@F9")),
      clues: [:transposed, :cancels, :far_apart],
    },
  ]
}

test "similar names are paired only if they're kept close together" {
  lines = [
    stocked("1001@A1", 9, 4, name: "Nitrile gloves M"),
    stocked("7345@A2", 1, 6, name: "Nitrile gloves L"),
    stocked("8999@F9", 1, 6, name: "Nitrile gloves S"),
  ]
  expect causes(lines) == [:mix_up(at("1001@A1"), at("7345@A2"))]
}

test "running numbers that are each off by one, far apart, are just chance" {
  expect causes([stocked("10041@A1", 9, 8), stocked("10043@F9", 1, 2)]).is_empty()
}

test "a code that isn't in the books is a slip of the pen, but only on the same shelf" {
  lines = [
    stocked("OR-105@A1", 9, 0),
    stocked("0R-105@A1", 0, 9, cost: none),
    stocked("OR-150@B7", 0, 9, cost: none),
  ]
  expect causes(lines) == [:mistyped(at("OR-105@A1"), at("0R-105@A1"))]
}

test "a code that has lost its zeros is a likely slip on either sheet, however short it is" {
  (booked, written) =
    each(("000123", "123"), ("0123", "123"), ("007", "7"), ("7", "07"), ("000", "0"))
  leads = pair_leads([stocked("{booked}@A1", 5, 0), stocked("{written}@A1", 0, 5, cost: none)])
  expect leads.map(it => (it.cause, it.likelihood_by_clues()))
    == [(:mistyped(at("{booked}@A1"), at("{written}@A1")), :likely)]
}

test "zeros don't pair two booked codes, or a code on another shelf" {
  over = each(stocked("123@A1", 0, 5), stocked("123@A2", 0, 5, cost: none))
  expect causes([stocked("000123@A1", 5, 0), over]) == []
}

test "a carton's code is paired with its singles, in either direction" {
  (carton, single) = (at("FUSE-BX@A1"), at("FUSE@F9"))
  expect causes([stocked("FUSE-BX@A1", 5, 3), stocked("FUSE@F9", 0, 20)])
    == [:unpacked(carton, single, 10)]
  expect causes([stocked("FUSE-BX@A1", 3, 5), stocked("FUSE@F9", 20, 6, pack: 7)])
    == [:packed(single, carton, 7)]
}

test "a case of 100 isn't taken for a box of 10 because its singles come in tens" {
  expect causes([stocked("FUSE-CS@A1", 5, 4, pack: 100), stocked("FUSE@A1", 0, 100, pack: 10)])
    == [:unpacked(at("FUSE-CS@A1"), at("FUSE@A1"), 100)]
}

test "a card says so if its pack size was guessed from the differences" {
  expect pair_leads([stocked("FUSE-BX@A1", 5, 3), stocked("FUSE@A1", 0, 12)]).map(it => it.clues)
    == [[:carton_code, :guessed_pack, :cancels, :same_shelf]]
}
