import ../fixtures { at, stocked }

fn lead_for(book: Int, counted: Int, pack: Pack?) -> Lead? {
  carton_leads(Ledger([stocked("TAPE@A1", book, counted, pack: pack)])).first()
}

test "ten cartons of 12 were counted as ten, or the other way round" {
  expect lead_for(120, 10, 12)
    == Lead { cause: :cartons_as_singles(at("TAPE@A1"), 12), clues: [:listed_pack, :whole_line] }
  expect lead_for(10, 120, 12)?.cause == :singles_as_cartons(at("TAPE@A1"), 12)
}

test "three cartons and five loose were counted as eight" {
  expect lead_for(41, 8, 12).map(lead => lead.likelihood_by_clues()) == :possible
}

test "a pack size is guessed only if it's a common one, and is then less sure" {
  expect lead_for(72, 3, none)?.cause == :cartons_as_singles(at("TAPE@A1"), 24)
  expect lead_for(72, 3, none).map(lead => lead.likelihood_by_clues()) == :possible
  expect lead_for(69, 3, none) is none
}

test "there can't be more cartons than things that were counted" {
  expect lead_for(35, 2, 12) is none
  expect lead_for(11, 0, 12) is none
  expect lead_for(-1, 10, 12) is none
}

test "no cartons are offered if the gap isn't whole cartons, or if any gap would fit" {
  expect lead_for(120, 11, 12) is none
  expect lead_for(0, 0, none) is none
  expect lead_for(40, 37, 2) is none
}
