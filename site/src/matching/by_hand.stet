// The two cards that the supervisor asks for, and that the search has no part in.
import ../rules/explanation { Cause, Explanation, Quantity }
import ../rules/ledger { Ledger }
import ../rules/postings { book_change_at }
import ../rules/stock { Place }
import ./cartons_used { count_left, miscounted }
import ./clues { Clue }
import ./offers { Offer, fullest }
import ./pairs { as_cartons, one_for_one }

// The card for a shortage and a surplus that the supervisor has paired.
pub fn paired_by_hand(ledger: Ledger, short: Place, over: Place) -> Offer? {
  (from, to) = (try ledger.line(short), try ledger.line(over))
  cancels_one_for_one = ledger.unexplained(short) + ledger.unexplained(over) == 0
  if not cancels_one_for_one
      and as_cartons(from, to) is some(lead)
      and fullest(ledger, lead.cause) is some(explanation) {
    return Offer.asked_for(explanation, [Clue.by_hand] + lead.clues)
  }

  cause = try one_for_one(from, to)
  Offer.asked_for(try fullest(ledger, cause), [:by_hand])
}

// The card for a line that the supervisor says was counted in cartons. Pieces may be gone as well,
// so the gap needn't be whole cartons.
pub fn counted_in_cartons(ledger: Ledger, place: Place) -> Offer? {
  spec shortage = -ledger.unexplained(place)
  claim if ledger.line(place) is some(line)
      and line.pack is some(pack)
      and not place.has_carton_code() {
    cartons = min(shortage / (pack - 1), line.counted - miscounted(ledger, place))
    match result {
      some(it) => it.explanation.cause == :cartons_as_singles(place, pack)
        and it.explanation.quantity == cartons
      none => cartons < 1
    }
  } else {
    result is none
  }

  // The card explains no unit that isn't missing, and no carton that wasn't counted.
  claim if result is some(it) {
    ledger.has_room_for(it.explanation)
      and miscounted(ledger, place) + it.explanation.quantity
        <= (ledger.line(place)?.counted else 0)
  }

  cause = Cause.cartons_as_singles(place, try ledger.balances.get(place)?.line.pack)
  if not ledger.suits(cause) { return none }
  most = (try fullest(ledger, cause)).quantity
  quantity = try Quantity.of(min(most, count_left(ledger, place)))
  Offer.asked_for(Explanation { cause, quantity }, [:said_in_cartons])
}

// Only the claims below use this, but a spec function can't assume that `confirm` returns.
fn after_confirming(ledger: Ledger, explanation: Explanation) -> Ledger {
  var after = ledger
  _ = after.confirm(explanation)
  after
}

// What comes of confirming a line's card for cartons, for any number that it allows.
pub proof fn cartons_fix_only_the_count(ledger: Ledger, place: Place, chosen: Explanation) {
  require counted_in_cartons(ledger, place) returns _
  require counted_in_cartons(ledger, place) is some(card)
    and chosen.cause == card.explanation.cause
    and chosen.quantity <= card.explanation.quantity

  // It's never refused, and the rest of the shortage stays.
  claim if after_confirming(ledger, chosen) returns after {
    after.confirmed == ledger.confirmed + [chosen]
      and after.unexplained(place) == ledger.unexplained(place) + chosen.missing()
  }

  // The books never change, and no line comes to be marked as recounted.
  claim if after_confirming(ledger, chosen) returns after {
    every here: Place {
      after.line(here) == ledger.line(here)
        and book_change_at(after.confirmed, here) == book_change_at(ledger.confirmed, here)
    }
  }

  // The rest can be accepted only after a real recount, or within the tolerance.
  claim if after_confirming(ledger, chosen) returns after
      and after.acceptance(place) returns offered
      and offered is some(rest) {
    ledger.line(place)?.source is some(:recount(_))
      or (ledger.line(place)?.cost is some(cost)
        and cost.units * rest.quantity <= ledger.tolerance.units)
  }
}
