// Turns leads into cards. The strongest lead takes its units first, so no two cards overlap.
import ../rules/explanation { Cause, Explanation, Quantity }
import ../rules/ledger { Ledger }
import ../rules/stock { Line, Place, are_joined }
import ./cartons { carton_leads }
import ./clues { Lead }
import ./pairs { one_for_one, pair_leads }

pub data Offer { explanation: Explanation, lead: Lead }

// `if_confirmed` is the ledger as it would be if every offer were confirmed.
pub data Proposal { offers: List<Offer>, if_confirmed: Ledger }

// These depend only on the first differences, so confirming one card doesn't reshuffle the others.
pub fn ranked_leads(lines: [Line]) -> List<Lead> {
  proved require are_joined(lines)

  (pair_leads(lines) + carton_leads(Ledger(lines))).sorted_by(lead => -lead.score())
}

// The most that this cause could explain of what's still unexplained.
fn fullest(ledger: Ledger, cause: Cause) -> Explanation? {
  var most = Int.max_value()
  if cause.short() is some(short) { most = -ledger.unexplained(short) / cause.missing_each() }
  if cause.over() is some(over) {
    most = min(most, ledger.unexplained(over) / cause.extra_each())
  }

  Explanation { cause, quantity: try Quantity.of(most) }
}

// The only evidence for a miscount is that the gap is a whole number of cartons.
fn is_still_plausible(ledger: Ledger, cause: Cause) -> Bool {
  match cause {
    :cartons_as_singles(place, pack) | :singles_as_cartons(place, pack) =>
      ledger.unexplained(place) % (pack - 1) == 0
    else => true
  }
}

fn Proposal.consider(edit self, leads: [Lead], dismissed: Set<Cause>) {
  claim @offers.size >= old @offers.size and @offers[..old @offers.size] == old @offers
  claim @if_confirmed.confirmed
    == old @if_confirmed.confirmed + @offers[old @offers.size..].map(it => it.explanation)
  claim every place: Place { @if_confirmed.line(place) == (old @if_confirmed).line(place) }

  for lead in leads {
    if dismissed.has(lead.cause) or not is_still_plausible(@if_confirmed, lead.cause) { continue }
    explanation = fullest(@if_confirmed, lead.cause) else continue
    if @if_confirmed.confirm(explanation) { @offers.push(Offer { explanation, lead }) }
  }
}

pub fn propose(ledger: Ledger, leads: [Lead], dismissed: [Cause]) -> Proposal {
  // One ledger, with the same lines, holds all the cards at once. So its claims cover them too.
  claim result.if_confirmed.confirmed == ledger.confirmed + result.offers.map(it => it.explanation)
  claim every place: Place { result.if_confirmed.line(place) == ledger.line(place) }

  turned_down = Set.of(dismissed)
  var proposal = Proposal { offers: [], if_confirmed: ledger }
  proposal.consider(leads, turned_down)

  // Some lines only come to whole cartons once their other differences are explained.
  proposal.consider(carton_leads(proposal.if_confirmed), turned_down)
  proposal
}

pub fn by_hand(ledger: Ledger, short: Place, over: Place) -> Offer? {
  cause = try one_for_one(try ledger.line(short), try ledger.line(over))
  Offer { explanation: try fullest(ledger, cause), lead: Lead { cause, clues: [:by_hand] } }
}
