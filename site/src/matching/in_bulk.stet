// What one click takes, when it confirms all the likely cards or accepts all the lines.
import ../rules/explanation { Cause, Explanation }
import ../rules/ledger { Ledger }
import ../rules/postings { count_change_at }
import ../rules/stock { Place }
import ./clues { Lead }
import ./lookalikes { read_the_same }
import ./offers { Offer, propose }
import ./recounts { heeds_recounts, was_recounted }

// What confirming all the likely cards takes.
pub fn likely_among(offers: [Offer]) -> List<Explanation> {
  claim every it in offers {
    if it.likelihood() == :likely { result.has(it.explanation) }
  }

  // No ledger can then take an unknown code for a booked one, unless the two read the same.
  claim every ledger: Ledger {
    every it in result {
      if ledger.suits(it.cause)
          and it.cause.short() is some(short)
          and it.cause.over() is some(over) {
        short.code == over.code
          or (ledger.line(short)?.cost is not none and ledger.line(over)?.cost is not none)
          or read_the_same(short.code, over.code)
      }
    }
  }

  offers.filter(it => it.likelihood() == :likely).map(it => it.explanation)
}

// Confirming all the likely cards, or those that a filter leaves, never corrects a recount.
pub proof fn likely_cards_leave_recounts(
  ledger: Ledger,
  leads: [Lead],
  dismissed: [Cause],
  listed: [Offer],
  place: Place,
) {
  require propose(ledger, leads, dismissed) returns _
  require every it in listed { propose(ledger, leads, dismissed).offers.has(it) }
  require was_recounted(ledger, place)

  claim if likely_among(listed) returns likely { count_change_at(likely, place) == 0 }

  prove every it in listed {
    heeds_recounts(ledger, it.explanation.cause, it.likelihood())
  }

  prove if likely_among(listed) returns likely {
    every it in likely { not (it.cause.is_miscount() and it.cause.is_at(place)) }
  }
}

// What accepting all takes: every line that may be accepted and is on none of these cards.
pub fn acceptable_without_card(ledger: Ledger, offers: [Offer]) -> List<Explanation> {
  claim every place, _ in ledger.balances {
    if ledger.acceptance(place) is some(it)
        and not offers.any(card => card.explanation.cause.is_at(place)) {
      result.has(it)
    }
  }

  claim every it in result { it.cause.is_acceptance() and ledger.permits(it) }

  // Goods that a card could explain are never swept up.
  claim every it in result {
    every card in offers {
      every place: Place {
        not (it.cause.is_at(place) and card.explanation.cause.is_at(place))
      }
    }
  }

  on_cards = Set.of(offers.flat_map(it => it.explanation.cause.places()))
  var acceptances = List<Explanation>()
  for place, _ in ledger.balances {
    if not on_cards.has(place) and ledger.acceptance(place) is some(it) { acceptances.push(it) }
  }

  acceptances
}
