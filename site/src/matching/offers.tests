import ../fixtures { at, mixed, moved, stocked, times }
import ../rules/stock { Pack }
import ./by_hand { paired_by_hand }

fn offered(lines: [Line], dismissed: [Cause] = []) -> List<Explanation> {
  propose(Ledger(lines), ranked_leads(lines), dismissed).offers.map(it => it.explanation)
}

test "the stronger lead takes the units, and the weaker gets them if that's dismissed" {
  lines = [stocked("BRG-6203@A1", 9, 4), stocked("BRG-6230@F9", 2, 7), stocked("BRG-6203@A2", 0, 5)]
  move = moved(5, "BRG-6203@A1", "BRG-6203@A2")
  expect offered(lines) == [move]
  expect offered(lines, dismissed: [move.cause]) == [mixed(5, "BRG-6203@A1", "BRG-6230@F9")]
}

test "a card that can only be Possible doesn't take a Likely one's units" {
  lines = [
    stocked("BRG-6204@A1", 9, 4),
    stocked("BRG-6240@A1", 0, 5, cost: none),
    stocked("BRG-62O4@A1", 0, 5, cost: none),
  ]
  expect offered(lines) == [times(5, :mistyped(at("BRG-6204@A1"), at("BRG-62O4@A1")))]
}

test "a miscount that a recount has made doubtful doesn't take a Likely card's units" {
  short = stocked("TAPE@A1", 24, 2, pack: 12)
  over = stocked("TAPE@A2", 0, 30, pack: 12)
  expect offered([short, over]) == [times(2, :cartons_as_singles(short.place, 12))]
  expect offered([Line { ..short, source: :recount(2) }, over]) == [moved(22, "TAPE@A1", "TAPE@A2")]
}

test "one shortage can be shared among several cards" {
  lines = [stocked("BOLT@A1", 10, 0), stocked("BOLT@F9", 0, 7), stocked("BOLT@A2", 0, 6)]
  expect offered(lines) == [moved(6, "BOLT@A1", "BOLT@A2"), moved(4, "BOLT@A1", "BOLT@F9")]
}

test "cartons show up once a move has been taken off" {
  lines = [stocked("TAPE@A1", 125, 10, pack: 12), stocked("TAPE@A2", 0, 5, pack: 12)]
  expect offered(lines)
    == [moved(5, "TAPE@A1", "TAPE@A2"), times(10, :cartons_as_singles(at("TAPE@A1"), 12))]
}

test "cartons aren't offered once a move has left a gap that doesn't fit them" {
  lines = [stocked("TAPE@A1", 41, 8, pack: 12), stocked("TAPE@A2", 0, 5, pack: 12)]
  expect offered(lines) == [moved(5, "TAPE@A1", "TAPE@A2")]
}

// In each of these, a move of 11 made the miscount fit, and has since been taken back.
test "miscounts never come to more cartons than were counted" {
  (line, miscount) = each(
    (stocked("TAPE@A1", 35, 2, pack: 12), Cause.cartons_as_singles(at("TAPE@A1"), 12)),
    (stocked("TAPE@A1", -9, 24, pack: 12), Cause.singles_as_cartons(at("TAPE@A1"), 12)),
  )
  var ledger = Ledger([line])
  expect ledger.confirm(times(2, miscount))
  expect propose(ledger, ranked_leads([line]), []).offers == []
}

test "the rest of a miscount that was confirmed in part is still offered" {
  (line, miscount) = each(
    (stocked("TAPE@A1", 36, 3, pack: 12), Cause.cartons_as_singles(at("TAPE@A1"), 12)),
    (stocked("TAPE@A1", 3, 36, pack: 12), Cause.singles_as_cartons(at("TAPE@A1"), 12)),
  )
  var ledger = Ledger([line])
  expect ledger.confirm(times(1, miscount))
  expect propose(ledger, ranked_leads([line]), []).offers.map(it => it.explanation)
    == [times(2, miscount)]
}

type Few = Int where 0 <= it <= 13

// Nine lines that all resemble each other, so that their leads compete.
fn crowded(figures: [(Few, Few); 9]) -> List<Line> {
  codes: List<Text> = ["NUT-12", "NUT-21", "NUT-12-BX"]
  List.filled_by(9, i => stocked("{codes[i % 3]}@A{i / 3}", figures[i].0, figures[i].1, pack: 6))
}

test "the cards can be confirmed in any order, and none is offered twice" (
  figures: [(Few, Few); 9],
) {
  lines = crowded(figures)
  cards = offered(lines)
  expect Set.of(cards.map(card => card.cause)).size == cards.size

  var ledger = Ledger(lines)
  for card in reverse cards { expect ledger.confirm(card) }
  for line in lines {
    expect cards.sum(card => card.missing_at(line.place)) <= line.shortage()
    expect cards.sum(card => card.extra_at(line.place)) <= line.surplus()
  }
}

type Cartons = Int where 1 <= it <= 9
type SmallPack = Int where 2 <= it <= 50
type Listing = on_carton | on_single | nowhere

// The line that doesn't list the true size may list another, such as that of an outer case.
test "cartons under the wrong code are explained in full, on a card or by hand" (
  cartons: Cartons,
  listing: Listing,
  other: SmallPack?,
  were_opened: Bool,
) {
  carton_pack: Pack? = match listing {
    :on_carton => 12
    :on_single => other
    :nowhere => none
  }

  single_pack: Pack? = match listing {
    :on_carton => other
    :on_single => 12
    :nowhere => none
  }

  gone = if were_opened { cartons } else { -cartons }
  carton = stocked("FUSE-BX@A1", 500, 500 - gone, pack: carton_pack)
  single = stocked("FUSE@A1", 500, 500 + gone * 12, pack: single_pack)
  (short, over) = if were_opened {
    (carton.place, single.place)
  } else {
    (single.place, carton.place)
  }

  planted =
    times(cartons, if were_opened { :unpacked(short, over, 12) } else { :packed(short, over, 12) })

  lines = [carton, single]
  expect offered(lines) == [planted]
  expect ranked_leads(lines)[0].clues.has(:guessed_pack) == (listing == :nowhere)
  paired = paired_by_hand(Ledger(lines), short, over) else panic("these can be paired")
  expect paired.explanation == planted
  expect paired.lead.clues.has(:guessed_pack) == (listing == :nowhere)
}

test "a carton and its singles that are off by the same number are a Possible mix-up" {
  (code, shelf) = each(("FUSE", "A1"), ("FUSE", "A2"), ("FUSE", "F9"), ("ICE-PACK", "F9"))
  packs: List<Pack?> = [none, 10]
  name = each("", "Fuse")

  // With packs of 10, a count of 1 for 10 would also pass for a miscount.
  for gone in [1, -1, 3, -3, 9, -9, 10, -10] {
    for pack in packs {
      (carton, single) = ("{code}-BX@A1", "{code}@{shelf}")
      lines = [
        stocked(carton, 10, 10 - gone, pack: pack, name: name),
        stocked(single, 10, 10 + gone, pack: pack, name: name),
      ]
      planted = if gone > 0 { mixed(gone, carton, single) } else { mixed(-gone, single, carton) }
      cards = propose(Ledger(lines), ranked_leads(lines), []).offers
      expect cards.map(it => (it.explanation, it.likelihood(), it.lead.clues[0]))
        == [(planted, :possible, :carton_code)]
    }
  }
}

test "dismissing a carton's mix-up with its singles frees them for a repacking, or a miscount" {
  (carton, single) = (at("FUSE-BX@A1"), at("FUSE@A1"))
  (gone, next) =
    each((10, Cause.unpacked(carton, single, 10)), (5, Cause.singles_as_cartons(single, 6)))
  lines = [stocked("FUSE-BX@A1", 10, 10 - gone, pack: 10), stocked("FUSE@A1", 1, 1 + gone)]
  expect offered(lines, dismissed: [:mix_up(carton, single)]) == [times(1, next)]
}

test "singles that aren't in the books have no cost, so they're in no mix-up" {
  expect offered([stocked("FUSE-BX@A1", 15, 12), stocked("FUSE@A1", 0, 3, cost: none)]) == []
}
