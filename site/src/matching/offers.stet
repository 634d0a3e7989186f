// Turns leads into cards. The strongest lead takes its units first, so no two cards overlap.
import ../rules/explanation { Cause, Explanation, Quantity }
import ../rules/ledger { Ledger }
import ../rules/stock { Line, Place, are_joined }
import ./cartons { carton_leads }
import ./cartons_used { is_within_count, miscounted }
import ./clues { Clue, Lead, Likelihood }
import ./pairs { pair_leads }
import ./recounts { Doubt, doubt_about, graded, heeds_recounts, is_ruled_out }

pub type Offer {
  pub readonly explanation: Explanation,
  pub readonly lead: Lead,
  pub readonly doubt: Doubt? = none,
}
  claim @explanation.cause == @lead.cause

// A card that the supervisor asked for.
pub fn Offer.asked_for(explanation: Explanation, clues: [Clue]) -> Offer {
  Offer { explanation, lead: Lead { cause: explanation.cause, clues } }
}

pub fn Offer.likelihood(self) -> Likelihood { graded(@lead, @doubt) }

// `if_confirmed` is the ledger as it would be if every offer were confirmed.
pub data Proposal { offers: List<Offer>, if_confirmed: Ledger }

// These depend only on the first differences, so confirming one card doesn't reshuffle the others.
pub fn ranked_leads(lines: [Line]) -> List<Lead> {
  proved require are_joined(lines)

  (ledger, pairs) = (Ledger(lines), pair_leads(lines))

  // A miscount of one line would hide a carton mix-up of two, so it waits for what's left over.
  mixed_up = Set.of(pairs.filter(it => it.is_carton_mix_up()).flat_map(it => it.cause.places()))
  miscounts =
    carton_leads(ledger).filter(it => not it.cause.places().any(place => mixed_up.has(place)))
  (pairs + miscounts).sorted_by(
    lead => (Int(graded(lead, doubt_about(ledger, lead.cause))), -lead.score())
  )
}

// The most that this cause could explain of what's still unexplained.
pub fn fullest(ledger: Ledger, cause: Cause) -> Explanation? {
  var most = Int.max_value()
  if cause.short() is some(short) { most = -ledger.unexplained(short) / cause.missing_each() }
  if cause.over() is some(over) {
    most = min(most, ledger.unexplained(over) / cause.extra_each())
  }

  Explanation { cause, quantity: try Quantity.of(most) }
}

// The only evidence for a carton miscount is that the gap is a whole number of cartons.
fn is_still_plausible(ledger: Ledger, cause: Cause) -> Bool {
  match cause {
    :cartons_as_singles(place, pack) | :singles_as_cartons(place, pack) =>
      ledger.unexplained(place) % (pack - 1) == 0
    else => true
  }
}

fn Proposal.consider(edit self, leads: [Lead], dismissed: Set<Cause>) {
  claim @offers.size >= old @offers.size and @offers[..old @offers.size] == old @offers
  claim @if_confirmed.confirmed
    == old @if_confirmed.confirmed + @offers[old @offers.size..].map(it => it.explanation)
  claim every place: Place { @if_confirmed.line(place) == (old @if_confirmed).line(place) }
  claim every place: Place {
    miscounted(@if_confirmed, place)
      <= max(miscounted(old @if_confirmed, place), @if_confirmed.line(place)?.counted else 0)
  }

  claim every it in @offers[old @offers.size..] {
    heeds_recounts(old @if_confirmed, it.explanation.cause, it.likelihood())
  }

  for lead in leads {
    if dismissed.has(lead.cause) or is_ruled_out(@if_confirmed, lead.cause) { continue }
    if not is_still_plausible(@if_confirmed, lead.cause) { continue }
    explanation = fullest(@if_confirmed, lead.cause) else continue
    if not is_within_count(@if_confirmed, explanation) { continue }
    offer = Offer { explanation, lead, doubt: doubt_about(@if_confirmed, lead.cause) }
    if @if_confirmed.confirm(explanation) { @offers.push(offer) }
  }
}

pub fn propose(ledger: Ledger, leads: [Lead], dismissed: [Cause]) -> Proposal {
  // One ledger, with the same lines, holds all the cards at once. So its claims cover them too.
  claim result.if_confirmed.confirmed == ledger.confirmed + result.offers.map(it => it.explanation)
  claim every place: Place { result.if_confirmed.line(place) == ledger.line(place) }

  // No card brings a line's carton miscounts to more than was counted there.
  claim every place: Place {
    miscounted(result.if_confirmed, place)
      <= max(miscounted(ledger, place), ledger.line(place)?.counted else 0)
  }

  claim every it in result.offers {
    heeds_recounts(ledger, it.explanation.cause, it.likelihood())
  }

  turned_down = Set.of(dismissed)
  var proposal = Proposal { offers: [], if_confirmed: ledger }
  proposal.consider(leads, turned_down)

  // Some lines only come to whole cartons once their other differences are explained.
  proposal.consider(carton_leads(proposal.if_confirmed), turned_down)
  proposal
}
